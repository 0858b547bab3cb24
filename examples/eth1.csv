tick,class,bytes
0,web,1200
0,web,1200
0,guest,1500
0,guest,1500
0,backup,1500
0,backup,1500
0,backup,1500
0,backup,1500
1,web,1200
1,web,1200
1,guest,1500
1,guest,1500
1,backup,1500
1,backup,1500
1,backup,1500
1,backup,1500
2,web,1200
2,web,1200
2,guest,1500
2,guest,1500
3,web,1200
3,web,1200
3,guest,1500
3,guest,1500
4,web,1200
4,web,1200
4,guest,1500
4,guest,1500
5,web,1200
5,web,1200
5,guest,1500
5,guest,1500
5,guest,1500
5,guest,1500
5,guest,1500
5,guest,1500
5,guest,1500
5,guest,1500
6,web,1200
6,web,1200
6,guest,1500
6,guest,1500
7,web,1200
7,web,1200
7,guest,1500
7,guest,1500
8,web,1200
8,web,1200
8,guest,1500
8,guest,1500
9,web,1200
9,web,1200
9,guest,1500
9,guest,1500
10,web,1200
10,web,1200
10,guest,1500
10,guest,1500
11,web,1200
11,web,1200
11,guest,1500
11,guest,1500
