a а 0
b б 0
v в 0
w в 0
g г 0
d д 0
ye е 0
e е 1
yo ё 0
j ж 0
zh ж 0
z з 0
i и 0
i й 0
y й 1
k к 0
l л 0
m м 0
n н 0
o о 0
o ө 1
u ө 1
ö ө 0
p п 0
r р 0
s с 0
t т 0
u у 0
u ү 1
v ү 1
ü ү 0
f ф 0
kh х 0
h х 0
x х 0
ts ц 0
c ц 1
ch ч 0
sh ш 0
shch щ 0
sh щ 1
i ъ 1
y ы 0
ii ы 1
i ь 0
' ь 0
e э 0
yu ю 0
ya я 0
a аа 2
i ий 2
o оо 2
o өө 2
u уу 2
u үү 3
e ээ 2
l ль 1
m мь 1
n нь 1
r рь 1
v вь 1
о ө 2
у ү 2
у ө 4
