# A fish.
0 52
8 36
22 23
40 15
52 2
76 0
74 17
90 28
102 40
116 24
136 14
130 36
128 52
130 68
136 90
116 80
102 64
90 76
72 86
72 102
54 98
44 89
24 82
10 70
3 60
12 56
