time,x,y
0.002000,831.13,272.95
0.022000,844.06,276.43
0.042000,857.11,281.44
0.062000,870.34,285.42
0.082000,884.06,289.67
0.102000,898.58,295.73
0.122000,912.82,301.98
0.142000,927.30,309.22
0.162000,944.53,317.28
0.182000,959.69,324.97
0.202000,976.49,333.98
0.222000,994.54,343.99
0.242000,1012.63,353.88
0.262000,1032.14,364.93
0.282000,1052.99,377.47
0.302000,1073.84,391.06
0.322000,1095.95,403.81
0.342000,1118.42,418.69
0.362000,1141.90,436.72
0.382000,1166.68,452.93
0.402000,1192.84,471.72
0.422000,1219.94,491.27
0.442000,1248.90,513.43
0.462000,1278.03,535.98
0.482000,1309.66,560.78
0.502000,1342.12,586.59
0.522000,1366.97,586.91
0.542000,1392.60,588.66
0.562000,1420.26,589.41
0.582000,1447.66,591.19
0.602000,1478.28,593.96
0.622000,1508.03,596.11
0.642000,1540.08,599.04
0.662000,1574.95,603.77
0.682000,1611.11,609.28
0.702000,1648.66,614.98
0.722000,1687.57,620.29
0.742000,1729.81,629.63
0.762000,1773.76,636.16
0.782000,1820.21,646.96
0.802000,1868.76,657.34
0.822000,,
0.842000,,
0.862000,,
0.882000,,
0.902000,,
0.922000,,
0.942000,1846.96,592.06
0.962000,1784.43,561.57
0.982000,1726.53,534.14
1.002000,1670.91,510.80
1.022000,1620.33,488.86
1.042000,1573.69,467.24
1.062000,1529.76,449.73
1.082000,1488.74,433.21
1.102000,1450.64,417.35
1.122000,1413.65,405.01
1.142000,1380.82,392.08
1.162000,1347.72,381.64
1.182000,1317.36,372.74
1.202000,1289.40,364.36
1.222000,1261.95,355.91
1.242000,1237.34,349.21
1.262000,1212.43,343.08
1.282000,1189.22,337.90
1.302000,1168.01,332.10
1.322000,1147.39,328.35
1.342000,1128.46,324.20
1.362000,1108.68,321.44
1.382000,1090.58,317.67
1.402000,1074.41,316.17
1.422000,1058.30,314.11
1.442000,1040.76,313.44
1.462000,1027.44,313.15
1.482000,1013.42,311.91
1.502000,999.85,311.31
1.522000,986.57,310.87
1.542000,974.30,311.49
1.562000,961.84,312.86
1.582000,951.02,312.89
1.602000,940.52,314.22
1.622000,929.33,316.35
1.642000,918.82,317.54
1.662000,909.80,319.68
1.682000,899.68,320.30
1.702000,890.00,323.95
1.722000,881.72,325.23
1.742000,872.87,328.05
1.762000,865.40,331.06
1.782000,857.72,333.27
1.802000,850.15,336.38
1.822000,842.21,340.59
1.842000,835.36,342.87
1.862000,828.42,346.08
1.882000,822.73,350.42
1.902000,815.97,353.39
1.922000,810.00,356.93
1.942000,803.78,360.94
1.962000,797.87,365.44
1.982000,793.16,369.24
2.002000,785.96,373.55
2.022000,782.08,376.54
2.042000,776.70,381.55
2.062000,772.44,385.70
2.082000,767.22,389.66
2.102000,763.02,394.03
2.122000,757.76,398.10
2.142000,754.47,392.87
2.162000,752.12,386.43
2.182000,747.73,381.74
2.202000,744.20,377.38
2.222000,741.30,371.79
2.242000,737.08,366.60
2.262000,734.07,363.55
2.282000,730.78,359.16
2.302000,728.13,355.12
2.322000,725.23,351.20
2.342000,721.25,347.23
2.362000,719.15,344.41
2.382000,715.62,342.00
2.402000,712.52,339.66
2.422000,710.43,335.91
2.442000,707.02,334.32
2.462000,704.04,331.26
2.482000,701.98,329.67
2.502000,699.38,327.95
2.522000,696.63,326.07
2.542000,694.94,325.00
2.562000,691.62,324.27
2.582000,689.91,322.09
2.602000,694.80,320.54
2.622000,698.20,318.06
2.642000,702.25,316.56
2.662000,706.13,313.84
2.682000,710.16,313.71
2.702000,714.65,313.54
2.722000,718.90,312.26
2.742000,723.26,311.84
2.762000,727.82,311.74
2.782000,732.11,312.87
2.802000,737.91,311.20
2.822000,743.18,312.17
2.842000,747.98,313.52
2.862000,753.39,315.20
2.882000,759.26,315.95
2.902000,765.40,318.81
2.922000,772.48,320.73
2.942000,777.43,323.44
2.962000,785.02,326.29
2.982000,791.25,330.53
3.002000,798.79,334.33
3.022000,805.95,338.24
3.042000,813.85,343.51
3.062000,821.91,349.24
3.082000,830.73,355.29
3.102000,839.41,361.14
3.122000,847.68,369.15
3.142000,857.69,376.62
3.162000,866.93,384.94
3.182000,877.44,393.82
3.202000,888.12,403.46
3.222000,899.62,415.55
3.242000,910.84,426.62
3.262000,922.78,439.41
3.282000,936.93,451.92
3.302000,949.13,467.72
3.322000,963.27,482.61
3.342000,976.55,499.17
3.362000,993.19,517.87
3.382000,1008.92,536.06
3.402000,1024.89,556.02
3.422000,1042.14,579.53
3.442000,1060.92,601.91
3.462000,1080.85,627.03
3.482000,1100.99,654.77
3.502000,1121.73,684.24
3.522000,1143.99,715.54
3.542000,1167.32,747.93
3.562000,1191.68,782.88
3.582000,1217.67,822.09
3.602000,1243.52,851.22
3.622000,1265.34,856.16
3.642000,1286.22,861.28
3.662000,1309.05,870.08
3.682000,1333.94,876.96
3.702000,1359.73,885.19
3.722000,1386.57,895.76
