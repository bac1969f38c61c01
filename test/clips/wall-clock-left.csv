time,x,y
1799330000.000000,,
1799330000.010000,,
1799330000.020000,,
1799330000.030000,,
1799330000.040000,,
1799330000.050000,,
1799330000.060000,,
1799330000.070000,,
1799330000.080000,,
1799330000.090000,,
1799330000.100000,,
1799330000.110000,,
1799330000.120000,,
1799330000.130000,,
1799330000.140000,,
1799330000.150000,,
1799330000.160000,334.36,7.04
1799330000.170000,350.00,12.15
1799330000.180000,365.81,17.43
1799330000.190000,381.80,22.90
1799330000.200000,397.96,28.55
1799330000.210000,414.29,34.38
1799330000.220000,430.80,40.39
1799330000.230000,447.48,46.59
1799330000.240000,464.34,52.98
1799330000.250000,481.38,59.55
1799330000.260000,498.59,66.32
1799330000.270000,515.97,73.27
1799330000.280000,533.53,80.43
1799330000.290000,551.27,87.77
1799330000.300000,569.18,95.31
1799330000.310000,587.27,103.05
1799330000.320000,605.53,110.99
1799330000.330000,623.96,119.13
1799330000.340000,642.57,127.47
1799330000.350000,661.35,136.02
1799330000.360000,680.30,144.77
1799330000.370000,699.42,153.72
1799330000.380000,718.71,162.88
1799330000.390000,738.17,172.25
1799330000.400000,757.79,181.82
1799330000.410000,777.58,191.60
1799330000.420000,797.53,201.59
1799330000.430000,817.64,211.79
1799330000.440000,837.91,222.20
1799330000.450000,858.33,232.82
1799330000.460000,878.90,243.65
1799330000.470000,899.63,254.70
1799330000.480000,920.50,265.95
1799330000.490000,941.52,277.41
1799330000.500000,962.68,289.08
1799330000.510000,979.22,291.03
1799330000.520000,993.95,289.65
1799330000.530000,1008.86,288.37
1799330000.540000,1023.94,287.19
1799330000.550000,1039.19,286.11
1799330000.560000,1054.61,285.13
1799330000.570000,1070.20,284.26
1799330000.580000,1085.97,283.50
1799330000.590000,1101.92,282.85
1799330000.600000,1118.04,282.31
1799330000.610000,1134.33,281.89
1799330000.620000,1150.80,281.58
1799330000.630000,1167.44,281.38
1799330000.640000,1184.26,281.31
1799330000.650000,1201.26,281.36
1799330000.660000,1218.43,281.53
1799330000.670000,1235.78,281.82
1799330000.680000,1253.30,282.25
1799330000.690000,1271.00,282.80
1799330000.700000,1288.87,283.48
1799330000.710000,1306.92,284.30
1799330000.720000,1325.14,285.25
1799330000.730000,1343.54,286.34
1799330000.740000,1362.11,287.56
1799330000.750000,1380.85,288.93
1799330000.760000,1399.76,290.44
1799330000.770000,1418.84,292.10
1799330000.780000,1438.10,293.90
1799330000.790000,1457.52,295.85
1799330000.800000,1477.11,297.95
1799330000.810000,1496.86,300.20
1799330000.820000,1473.03,289.60
1799330000.830000,1444.72,277.89
1799330000.840000,1416.82,266.52
1799330000.850000,1389.32,255.49
1799330000.860000,1362.23,244.79
1799330000.870000,1335.53,234.41
1799330000.880000,1309.23,224.36
1799330000.890000,1283.33,214.62
1799330000.900000,1257.81,205.19
1799330000.910000,1232.69,196.06
1799330000.920000,1207.95,187.23
1799330000.930000,1183.60,178.69
1799330000.940000,1159.63,170.44
1799330000.950000,1136.04,162.47
1799330000.960000,1112.81,154.78
1799330000.970000,1089.96,147.35
1799330000.980000,1067.47,140.19
1799330000.990000,1045.35,133.28
1799330001.000000,1023.58,126.63
1799330001.010000,1002.16,120.23
1799330001.020000,981.09,114.07
1799330001.030000,960.37,108.15
1799330001.040000,939.99,102.46
1799330001.050000,919.94,96.99
1799330001.060000,900.22,91.75
1799330001.070000,880.83,86.73
1799330001.080000,861.76,81.92
1799330001.090000,843.00,77.31
1799330001.100000,824.56,72.91
1799330001.110000,806.43,68.71
1799330001.120000,788.59,64.70
1799330001.130000,771.06,60.88
1799330001.140000,753.82,57.25
1799330001.150000,736.87,53.79
1799330001.160000,720.20,50.52
1799330001.170000,703.81,47.41
1799330001.180000,687.70,44.48
1799330001.190000,671.85,41.71
1799330001.200000,656.28,39.10
1799330001.210000,640.96,36.64
1799330001.220000,625.91,34.35
1799330001.230000,611.10,32.20
1799330001.240000,596.55,30.20
1799330001.250000,582.24,28.34
1799330001.260000,568.17,26.62
1799330001.270000,554.34,25.03
1799330001.280000,540.74,23.59
1799330001.290000,527.36,22.27
1799330001.300000,514.22,21.08
1799330001.310000,501.29,20.01
1799330001.320000,488.58,19.06
1799330001.330000,476.09,18.24
1799330001.340000,463.80,17.53
1799330001.350000,451.72,16.93
1799330001.360000,439.84,16.44
1799330001.370000,428.17,16.06
1799330001.380000,416.68,15.79
1799330001.390000,405.39,15.62
1799330001.400000,394.29,15.55
1799330001.410000,383.38,15.58
1799330001.420000,372.64,15.71
1799330001.430000,362.09,15.93
1799330001.440000,351.71,16.24
1799330001.450000,341.51,16.64
1799330001.460000,331.47,17.13
1799330001.470000,321.61,17.71
1799330001.480000,311.91,18.37
1799330001.490000,302.37,19.11
1799330001.500000,292.99,19.93
1799330001.510000,283.76,20.83
1799330001.520000,274.69,21.81
1799330001.530000,265.77,22.86
1799330001.540000,257.00,23.99
1799330001.550000,248.38,25.19
1799330001.560000,239.90,26.45
1799330001.570000,231.56,27.79
1799330001.580000,223.36,29.19
1799330001.590000,215.30,30.66
1799330001.600000,207.37,32.19
1799330001.610000,199.57,33.78
1799330001.620000,191.91,35.44
1799330001.630000,184.37,37.16
1799330001.640000,176.96,38.93
1799330001.650000,169.67,40.76
1799330001.660000,162.51,42.65
1799330001.670000,155.46,44.59
1799330001.680000,148.53,46.59
1799330001.690000,141.72,48.63
1799330001.700000,135.02,50.73
1799330001.710000,128.44,52.88
1799330001.720000,121.97,55.08
1799330001.730000,115.60,57.33
1799330001.740000,109.34,59.62
1799330001.750000,103.19,61.96
1799330001.760000,97.15,64.34
1799330001.770000,91.20,66.77
1799330001.780000,85.36,69.24
1799330001.790000,79.61,71.75
1799330001.800000,73.96,74.30
1799330001.810000,68.41,76.90
1799330001.820000,62.96,79.53
1799330001.830000,57.59,82.20
1799330001.840000,52.32,84.91
1799330001.850000,47.14,87.65
1799330001.860000,42.05,90.43
1799330001.870000,37.04,93.25
1799330001.880000,32.13,96.10
1799330001.890000,27.30,98.98
1799330001.900000,22.55,101.90
1799330001.910000,17.88,104.84
1799330001.920000,13.30,107.82
1799330001.930000,8.80,110.83
1799330001.940000,,
1799330001.950000,,
1799330001.960000,,
1799330001.970000,,
1799330001.980000,,
1799330001.990000,,
1799330002.000000,,
1799330002.010000,,
1799330002.020000,,
1799330002.030000,,
1799330002.040000,,
1799330002.050000,,
1799330002.060000,,
1799330002.070000,,
1799330002.080000,,
1799330002.090000,,
1799330002.100000,,
1799330002.110000,,
1799330002.120000,,
1799330002.130000,,
1799330002.140000,,
1799330002.150000,,
1799330002.160000,,
1799330002.170000,,
1799330002.180000,,
1799330002.190000,,
1799330002.200000,,
1799330002.210000,,
1799330002.220000,,
1799330002.230000,,
1799330002.240000,,
1799330002.250000,,
1799330002.260000,,
1799330002.270000,,
1799330002.280000,,
1799330002.290000,,
1799330002.300000,,
1799330002.310000,,
1799330002.320000,,
1799330002.330000,,
1799330002.340000,,
1799330002.350000,,
1799330002.360000,,
1799330002.370000,,
1799330002.380000,,
1799330002.390000,,
1799330002.400000,,
1799330002.410000,,
1799330002.420000,,
1799330002.430000,,
1799330002.440000,,
1799330002.450000,,
1799330002.460000,,
1799330002.470000,,
1799330002.480000,,
1799330002.490000,,
1799330002.500000,,
1799330002.510000,,
1799330002.520000,,
1799330002.530000,,
1799330002.540000,,
1799330002.550000,,
1799330002.560000,,
1799330002.570000,,
1799330002.580000,,
1799330002.590000,,
1799330002.600000,,
1799330002.610000,,
1799330002.620000,,
1799330002.630000,,
1799330002.640000,,
1799330002.650000,,
1799330002.660000,,
1799330002.670000,,
1799330002.680000,,
1799330002.690000,,
1799330002.700000,,
1799330002.710000,,
1799330002.720000,,
1799330002.730000,,
1799330002.740000,,
1799330002.750000,,
1799330002.760000,,
1799330002.770000,,
1799330002.780000,,
1799330002.790000,,
1799330002.800000,,
1799330002.810000,,
1799330002.820000,,
1799330002.830000,9.16,17.77
1799330002.840000,15.34,19.47
1799330002.850000,21.61,21.28
1799330002.860000,27.97,23.21
1799330002.870000,34.44,25.26
1799330002.880000,41.00,27.44
1799330002.890000,47.66,29.74
1799330002.900000,54.41,32.17
1799330002.910000,61.27,34.73
1799330002.920000,68.23,37.42
1799330002.930000,75.29,40.25
1799330002.940000,82.46,43.21
1799330002.950000,89.73,46.30
1799330002.960000,97.10,49.54
1799330002.970000,104.59,52.91
1799330002.980000,112.18,56.43
1799330002.990000,119.87,60.10
1799330003.000000,127.68,63.91
1799330003.010000,135.60,67.87
1799330003.020000,143.63,71.98
1799330003.030000,151.78,76.24
1799330003.040000,160.04,80.66
1799330003.050000,168.41,85.24
1799330003.060000,176.90,89.98
1799330003.070000,185.51,94.88
1799330003.080000,194.24,99.94
1799330003.090000,203.09,105.17
1799330003.100000,212.06,110.57
1799330003.110000,221.15,116.14
1799330003.120000,230.36,121.88
1799330003.130000,239.69,127.80
1799330003.140000,249.16,133.89
1799330003.150000,258.74,140.17
1799330003.160000,268.46,146.62
1799330003.170000,278.30,153.26
1799330003.180000,288.27,160.09
1799330003.190000,298.37,167.10
1799330003.200000,308.61,174.31
1799330003.210000,318.97,181.71
1799330003.220000,329.47,189.30
1799330003.230000,340.10,197.09
1799330003.240000,350.86,205.08
1799330003.250000,361.76,213.27
1799330003.260000,372.79,221.67
1799330003.270000,383.96,230.27
1799330003.280000,395.27,239.08
1799330003.290000,406.72,248.09
1799330003.300000,418.30,257.32
1799330003.310000,430.02,266.76
1799330003.320000,441.88,276.42
1799330003.330000,453.88,286.30
1799330003.340000,466.02,296.39
1799330003.350000,478.30,306.70
1799330003.360000,490.72,317.24
1799330003.370000,503.28,328.00
1799330003.380000,515.98,338.98
1799330003.390000,528.82,350.19
1799330003.400000,541.80,361.63
1799330003.410000,554.92,373.30
1799330003.420000,568.18,385.19
1799330003.430000,581.58,397.32
1799330003.440000,595.12,409.68
1799330003.450000,608.79,422.27
1799330003.460000,622.60,435.10
1799330003.470000,636.55,448.16
1799330003.480000,650.63,461.45
1799330003.490000,664.84,474.97
1799330003.500000,679.19,488.74
1799330003.510000,693.67,502.73
1799330003.520000,708.27,516.96
1799330003.530000,723.01,531.42
1799330003.540000,737.87,546.12
1799330003.550000,752.38,559.73
1799330003.560000,761.94,558.78
1799330003.570000,771.51,558.02
1799330003.580000,781.23,557.37
1799330003.590000,791.09,556.84
1799330003.600000,801.11,556.43
1799330003.610000,811.28,556.13
1799330003.620000,821.60,555.95
1799330003.630000,832.08,555.90
1799330003.640000,842.71,555.98
1799330003.650000,853.51,556.18
1799330003.660000,864.46,556.52
1799330003.670000,875.57,556.99
1799330003.680000,886.85,557.60
1799330003.690000,898.29,558.35
1799330003.700000,909.90,559.24
1799330003.710000,921.67,560.27
1799330003.720000,933.62,561.46
1799330003.730000,945.73,562.80
1799330003.740000,958.02,564.29
1799330003.750000,970.47,565.93
1799330003.760000,983.11,567.74
1799330003.770000,995.91,569.71
1799330003.780000,1008.89,571.85
1799330003.790000,1022.05,574.16
1799330003.800000,1035.39,576.64
1799330003.810000,1048.91,579.29
1799330003.820000,1062.61,582.12
1799330003.830000,1076.49,585.14
