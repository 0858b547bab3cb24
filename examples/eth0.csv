tick,class,bytes
0,voice,200
0,voice,200
0,web,1500
0,web,1500
0,guest,1000
0,guest,1000
1,voice,200
1,voice,200
1,web,1500
1,web,1500
1,guest,1000
1,guest,1000
2,voice,200
2,voice,200
2,web,1500
2,web,1500
2,guest,1000
2,guest,1000
3,voice,200
3,voice,200
3,web,1500
3,web,1500
3,guest,1000
3,guest,1000
4,voice,200
4,voice,200
4,web,1500
4,web,1500
4,guest,1000
4,guest,1000
5,voice,200
5,voice,200
5,web,1500
5,web,1500
5,guest,1000
5,guest,1000
6,voice,200
6,voice,200
6,web,1500
6,web,1500
6,guest,1000
6,guest,1000
7,voice,200
7,voice,200
7,web,1500
7,web,1500
7,guest,1000
7,guest,1000
8,voice,200
8,voice,200
8,web,1500
8,web,1500
8,guest,1000
8,guest,1000
9,voice,200
9,voice,200
9,web,1500
9,web,1500
9,guest,1000
9,guest,1000
10,voice,200
10,voice,200
10,web,1500
10,web,1500
10,guest,1000
10,guest,1000
11,voice,200
11,voice,200
11,web,1500
11,web,1500
11,guest,1000
11,guest,1000
