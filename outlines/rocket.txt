# A rocket.
50 0
62 12
72 30
78 52
79 78
77 98
96 116
100 150
72 134
66 134
69 146
31 146
34 134
28 134
0 150
4 116
23 98
21 78
22 52
28 30
38 12
