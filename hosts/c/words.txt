аав
ах
багш
бичиг
бух
бүжиг
бөх
гол
гэр
дэвтэр
зун
зүүн
мод
монгол
морь
мөнгө
мөс
нам
намар
нар
ном
номын
нум
нуур
нүүр
од
ой
ол
он
сан
сар
сурагч
сургууль
тоо
туух
түүх
төл
ус
уул
уур
хавар
хичээл
хол
хот
хун
хүн
хүүхэд
хөл
цас
цэцэг
шувуу
ээж
үлгэр
үнэг
үнэн
үс
үсэг
үүл
үүр
өвс
өвөл
өвөө
өглөө
өдөр
