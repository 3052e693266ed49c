# A sitting cat. Its tail is too thin for most ages.
22 0
38 14
48 12
58 14
74 0
79 24
81 38
77 52
68 61
80 74
92 92
99 112
100 132
97 146
108 143
114 132
113 112
114 98
121 88
127 87
128 92
121 101
119 113
120 133
112 149
96 156
10 156
6 150
14 143
12 118
13 94
19 75
28 61
19 52
15 38
17 24
