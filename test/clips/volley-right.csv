time,x,y
0.20,1722,203
0.24,1740,189
0.28,1756,177
