# A doughnut, solved from the top to the hole in its middle.
start 50 0
finish 50 50

50 0
58.7 0.8
67.1 3
75 6.7
82.1 11.7
88.3 17.9
93.3 25
97 32.9
99.2 41.3
100 50
99.2 58.7
97 67.1
93.3 75
88.3 82.1
82.1 88.3
75 93.3
67.1 97
58.7 99.2
50 100
41.3 99.2
32.9 97
25 93.3
17.9 88.3
11.7 82.1
6.7 75
3 67.1
0.8 58.7
0 50
0.8 41.3
3 32.9
6.7 25
11.7 17.9
17.9 11.7
25 6.7
32.9 3
41.3 0.8

hole
50 36
54.8 36.8
59 39.3
62.1 43
63.8 47.6
63.8 52.4
62.1 57
59 60.7
54.8 63.2
50 64
45.2 63.2
41 60.7
37.9 57
36.2 52.4
36.2 47.6
37.9 43
41 39.3
45.2 36.8
