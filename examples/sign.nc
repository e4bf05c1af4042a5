(A sign: pocketed, lettered with a V bit, and then cut out)
G21 G90
T1 M6
G0 X50 Y50
G43 H1 Z5
G1 Z-3 F900
X150
Y54
X50
G0 Z30
T2 M6
G0 X90 Y90
G43 H2 Z5
G1 Z-2
X100 Y70 Z-4
X110 Y90 Z-2
G0 Z30
T1 M6
G0 X30 Y20
G43 H1 Z5
G1 Z-6
X170
Y100
X30
Y20
Z-12.2
X170
Y100
X30
Y20
G0 Z30
M30
