(A coaster with a dished top, and three mistakes)
G21 G90
G0 Z5
G0 X100 Y50
G1 Z-6 F600
G2 I-30 (cut the outline first)
G1 Z-12.2
G2 I-30
G0 Z-1
G0 X80 (then the dish)
G1 Z-2
G2 I-10
G0 Z5
G0 X0 Y50
M30
