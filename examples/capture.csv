tick,class,bytes
0,voice,200
0,web,8760
2,voice,200
2,web,8760
4,voice,200
4,web,8760
6,voice,200
6,web,8760
