a а 1
b б 1
v в 1
w в 1
g г 1
d д 1
ye е 1
e е 2
yo ё 1
j ж 1
zh ж 1
z з 1
i и 1
i й 1
y й 2
k к 1
l л 1
m м 1
n н 1
o о 1
o ө 2
u ө 2
ö ө 1
p п 1
r р 1
s с 1
t т 1
u у 1
u ү 2
v ү 2
ü ү 1
f ф 1
kh х 1
h х 1
x х 1
ts ц 1
c ц 2
ch ч 1
sh ш 1
shch щ 1
sh щ 2
i ъ 2
y ы 1
ii ы 2
i ь 1
' ь 1
e э 1
yu ю 1
ya я 1
a аа 3
i ий 3
o оо 3
o өө 3
u уу 3
u үү 4
e ээ 3
l ль 2
m мь 2
n нь 2
r рь 2
v вь 2
