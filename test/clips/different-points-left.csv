time,x,y
0.000000,,
0.016667,,
0.033333,,
0.050000,,
0.066667,,
0.083333,,
0.100000,,
0.116667,,
0.133333,,
0.150000,248.34,10.99
0.166667,266.24,20.55
0.183333,284.61,30.67
0.200000,303.46,41.37
0.216667,322.81,52.67
0.233333,342.67,64.57
0.250000,363.04,77.09
0.266667,383.94,90.25
0.283333,405.37,104.07
0.300000,427.36,118.57
0.316667,449.91,133.75
0.333333,473.04,149.65
0.350000,496.74,166.26
0.366667,521.04,183.62
0.383333,545.95,201.74
0.400000,571.47,220.64
0.416667,597.61,240.33
0.433333,624.38,260.83
0.450000,651.80,282.16
0.466667,679.86,304.33
0.483333,708.57,327.36
0.500000,737.94,351.26
0.516667,758.97,354.70
0.533333,778.74,354.62
0.550000,799.09,354.90
0.566667,820.03,355.52
0.583333,841.59,356.52
0.600000,863.77,357.90
0.616667,886.59,359.68
0.633333,910.08,361.87
0.650000,934.24,364.50
0.666667,959.10,367.57
0.683333,984.68,371.11
0.700000,1010.98,375.14
0.716667,1038.03,379.67
0.733333,1065.84,384.72
0.750000,1094.44,390.31
0.766667,1123.84,396.46
0.783333,1154.05,403.20
0.800000,1185.10,410.55
0.816667,1216.99,418.52
0.833333,1249.75,427.14
0.850000,1283.39,436.43
0.866667,1317.93,446.41
0.883333,1353.37,457.12
0.900000,1389.73,468.56
0.916667,1427.02,480.77
0.933333,1465.25,493.77
0.950000,1504.44,507.58
0.966667,1454.98,479.64
0.983333,1392.62,446.40
1.000000,1333.19,415.35
1.016667,1276.56,386.37
1.033333,1222.59,359.35
1.050000,1171.16,334.16
1.066667,1122.14,310.69
1.083333,1075.41,288.84
1.100000,1030.86,268.52
1.116667,988.36,249.63
1.133333,947.82,232.08
1.150000,909.13,215.80
1.166667,872.20,200.69
1.183333,836.93,186.71
1.200000,803.22,173.76
1.216667,771.01,161.80
1.233333,740.21,150.77
1.250000,710.75,140.60
1.266667,682.56,131.25
1.283333,655.57,122.68
1.300000,629.72,114.83
1.316667,604.95,107.66
1.333333,581.21,101.14
1.350000,558.45,95.23
1.366667,536.61,89.89
1.383333,515.66,85.10
1.400000,495.55,80.82
1.416667,476.24,77.03
1.433333,457.68,73.70
1.450000,439.86,70.81
1.466667,422.72,68.33
1.483333,406.25,66.24
1.500000,390.40,64.52
1.516667,375.15,63.16
1.533333,360.48,62.13
1.550000,346.36,61.42
1.566667,332.77,61.02
1.583333,319.68,60.90
1.600000,307.07,61.06
1.616667,294.92,61.47
1.633333,283.21,62.14
1.650000,271.93,63.05
1.666667,261.06,64.18
1.683333,250.58,65.52
1.700000,240.47,67.08
1.716667,230.72,68.83
1.733333,221.33,70.77
1.750000,212.26,72.88
1.766667,203.52,75.17
1.783333,195.08,77.62
1.800000,186.95,80.23
1.816667,179.10,82.99
1.833333,171.53,85.90
1.850000,164.22,88.94
1.866667,157.17,92.11
1.883333,150.37,95.40
1.900000,143.81,98.82
1.916667,137.48,102.36
1.933333,131.38,106.00
1.950000,125.49,109.75
1.966667,119.81,113.60
1.983333,114.33,117.55
2.000000,109.05,121.59
2.016667,103.96,125.72
2.033333,99.05,129.94
2.050000,93.32,124.85
2.066667,87.57,118.25
2.083333,81.94,111.89
2.100000,76.41,105.78
2.116667,70.98,99.91
2.133333,65.67,94.28
2.150000,60.46,88.88
2.166667,55.35,83.72
2.183333,50.34,78.79
2.200000,45.44,74.08
2.216667,40.64,69.59
2.233333,35.94,65.33
2.250000,31.34,61.28
2.266667,26.84,57.45
2.283333,22.43,53.82
2.300000,18.12,50.41
2.316667,13.91,47.20
2.333333,9.79,44.20
2.350000,5.76,41.39
2.366667,,
2.383333,,
2.400000,,
2.416667,,
2.433333,,
2.450000,,
2.466667,,
2.483333,,
2.500000,,
2.516667,10.43,20.76
2.533333,21.17,19.03
2.550000,32.12,17.50
2.566667,43.28,16.19
2.583333,54.65,15.10
2.600000,66.24,14.22
2.616667,78.05,13.57
2.633333,90.07,13.15
2.650000,102.32,12.95
2.666667,114.79,13.00
2.683333,127.48,13.29
2.700000,140.41,13.82
2.716667,153.56,14.60
2.733333,166.94,15.64
2.750000,180.56,16.93
2.766667,194.41,18.49
2.783333,208.50,20.32
2.800000,222.83,22.43
2.816667,237.40,24.81
2.833333,252.20,27.47
2.850000,267.26,30.43
2.866667,282.55,33.67
2.883333,298.09,37.22
2.900000,313.88,41.07
2.916667,329.92,45.22
2.933333,346.20,49.70
2.950000,362.74,54.48
2.966667,379.52,59.60
2.983333,396.56,65.04
3.000000,413.84,70.81
3.016667,431.38,76.92
3.033333,449.16,83.38
3.050000,467.20,90.18
3.066667,485.48,97.33
3.083333,504.02,104.84
3.100000,522.80,112.71
3.116667,541.83,120.95
3.133333,561.10,129.55
3.150000,580.61,138.53
3.166667,600.36,147.88
3.183333,620.35,157.62
3.200000,640.58,167.73
3.216667,661.04,178.24
3.233333,681.72,189.13
3.250000,702.63,200.41
3.266667,723.75,212.09
3.283333,745.09,224.16
3.300000,766.64,236.62
3.316667,788.40,249.49
3.333333,810.35,262.75
3.350000,832.49,276.41
3.366667,854.81,290.47
3.383333,877.31,304.93
3.400000,899.98,319.78
3.416667,922.81,335.03
3.433333,942.59,342.23
3.450000,958.36,339.66
3.466667,974.36,337.34
3.483333,990.59,335.26
3.500000,1007.05,333.43
3.516667,1023.74,331.86
3.533333,1040.65,330.55
3.550000,1057.80,329.51
3.566667,1075.17,328.75
3.583333,1092.76,328.27
3.600000,1110.57,328.08
3.616667,1128.61,328.18
3.633333,1146.86,328.57
3.650000,1165.33,329.28
3.666667,1184.01,330.29
3.683333,1202.90,331.62
3.700000,1222.00,333.28
