о ө 2
у ү 2
у ө 4
v ү 1
