time,x,y
0.1503,1057,329
0.1836,1097,365
0.2169,1138,404
0.2503,1181,445
0.2836,1223,488
0.3169,1261,509
0.3503,1257,503
0.3836,1245,497
0.4169,1233,491
0.4503,1220,488
0.4836,1208,486
0.5169,1196,484
0.5503,1187,479
0.5836,1180,472
0.6169,1173,467
0.6503,1166,463
