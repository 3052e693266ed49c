# A fish with an eye, solved from its mouth to its tail.
start 6 58
finish 130 56

0 48
8 32
22 19
40 11
52 0
76 0
74 13
88 23
101 37
116 22
136 12
132 36
130 56
132 76
136 100
116 90
101 75
88 89
72 98
72 112
54 110
44 101
24 93
10 81
2 67
10 58

hole  # the eye
28 35
30.5 35.7
32.3 37.5
33 40
32.3 42.5
30.5 44.3
28 45
25.5 44.3
23.7 42.5
23 40
23.7 37.5
25.5 35.7
