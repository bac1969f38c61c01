time,x,y
0.1503,1314,472
0.1836,1271,518
0.2169,1225,567
0.2503,1178,620
0.2836,1130,675
0.3169,1089,704
0.3503,1093,697
0.3836,1106,688
0.4169,1119,680
0.4503,1132,674
0.4836,1144,669
0.5169,1156,666
0.5503,1166,659
0.5836,1174,651
0.6169,1181,645
0.6503,1189,639
