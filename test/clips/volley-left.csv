time,x,y
0.20,665,119
0.24,641,109
0.28,619,100
0.32,631,109
0.36,677,135
0.40,725,162
0.44,774,192
0.48,824,224
0.52,877,259
0.56,927,287
0.60,966,284
0.64,1006,283
