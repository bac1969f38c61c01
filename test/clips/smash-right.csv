time,x,y
0.2138,1701,106
0.2305,1680,150
0.2472,1660,194
0.2638,1640,238
0.2805,1619,282
0.3305,1584,307
0.3472,1579,288
0.3638,1573,268
0.3805,1567,248
0.3972,1561,228
