time,x,y
0.000000,,
0.016667,,
0.033333,,
0.050000,,
0.066667,,
0.083333,,
0.100000,,
0.116667,,
0.133333,,
0.150000,251.30,8.54
0.166667,269.36,17.63
0.183333,287.84,27.23
0.200000,306.77,37.36
0.216667,326.14,48.03
0.233333,345.96,59.24
0.250000,366.24,71.02
0.266667,387.00,83.38
0.283333,408.22,96.32
0.300000,429.94,109.87
0.316667,452.15,124.02
0.333333,474.85,138.81
0.350000,498.06,154.23
0.366667,521.79,170.31
0.383333,546.03,187.05
0.400000,570.79,204.47
0.416667,596.09,222.58
0.433333,621.91,241.39
0.450000,648.27,260.91
0.466667,675.18,281.15
0.483333,702.62,302.13
0.500000,730.60,323.85
0.516667,750.52,326.19
0.533333,769.21,325.27
0.550000,788.39,324.66
0.566667,808.08,324.36
0.583333,828.28,324.38
0.600000,849.01,324.74
0.616667,870.27,325.45
0.633333,892.08,326.52
0.650000,914.45,327.97
0.666667,937.39,329.80
0.683333,960.92,332.04
0.700000,985.04,334.69
0.716667,1009.76,337.77
0.733333,1035.09,341.29
0.750000,1061.05,345.28
0.766667,1087.65,349.74
0.783333,1114.89,354.69
0.800000,1142.79,360.15
0.816667,1171.35,366.13
0.833333,1200.58,372.65
0.850000,1230.50,379.73
0.866667,1261.10,387.38
0.883333,1272.66,387.59
0.900000,1229.19,365.88
0.916667,1187.06,345.32
0.933333,1146.24,325.85
0.950000,1106.70,307.43
0.966667,1068.41,290.04
0.983333,1031.34,273.62
1.000000,995.45,258.14
1.016667,960.71,243.57
1.033333,927.08,229.86
1.050000,894.54,216.99
1.066667,863.04,204.91
1.083333,832.56,193.60
1.100000,803.07,183.02
1.116667,774.52,173.15
1.133333,746.90,163.95
1.150000,720.17,155.40
1.166667,694.29,147.46
1.183333,669.25,140.12
1.200000,645.01,133.35
1.216667,621.54,127.12
1.233333,598.83,121.42
1.250000,576.84,116.21
1.266667,555.55,111.48
1.283333,534.93,107.22
1.300000,514.97,103.39
1.316667,495.63,99.98
1.333333,476.91,96.98
1.350000,458.77,94.37
1.366667,441.20,92.13
1.383333,424.18,90.25
1.400000,407.69,88.71
1.416667,391.71,87.50
1.433333,376.24,86.60
1.450000,361.24,86.01
1.466667,346.70,85.71
1.483333,332.62,85.69
1.500000,318.97,85.94
1.516667,305.74,86.44
1.533333,292.92,87.20
1.550000,280.49,88.19
1.566667,268.45,89.41
1.583333,256.77,90.85
1.600000,245.46,92.50
1.616667,234.49,94.36
1.633333,223.86,96.41
1.650000,213.56,98.65
1.666667,203.57,101.07
1.683333,193.90,103.66
1.700000,184.52,106.42
1.716667,175.43,109.34
1.733333,166.62,112.42
1.750000,158.08,115.65
1.766667,149.81,119.02
1.783333,141.80,122.53
1.800000,134.04,126.17
1.816667,126.52,129.94
1.833333,119.24,133.83
1.850000,112.18,137.84
1.866667,105.35,141.97
1.883333,98.74,146.20
1.900000,92.34,150.54
1.916667,86.15,154.99
1.933333,80.15,159.53
1.950000,74.35,164.16
1.966667,67.77,158.74
1.983333,61.23,152.16
2.000000,54.80,145.83
2.016667,48.48,139.73
2.033333,42.27,133.88
2.050000,36.17,128.26
2.066667,30.17,122.87
2.083333,24.28,117.72
2.100000,18.50,112.80
2.116667,12.82,108.10
2.133333,7.24,103.63
2.150000,,
2.166667,,
2.183333,,
2.200000,,
2.216667,,
2.233333,,
2.250000,,
2.266667,,
2.283333,,
2.300000,,
2.316667,,
2.333333,,
2.350000,,
2.366667,,
2.383333,,
2.400000,,
2.416667,,
2.433333,,
2.450000,,
2.466667,,
2.483333,,
2.500000,,
2.516667,,
2.533333,,
2.550000,11.85,42.32
2.566667,25.39,40.86
2.583333,39.20,39.64
2.600000,53.29,38.67
2.616667,67.66,37.94
2.633333,82.32,37.46
2.650000,97.26,37.25
2.666667,112.49,37.30
2.683333,128.01,37.61
2.700000,143.83,38.21
2.716667,159.95,39.08
2.733333,176.37,40.24
2.750000,193.09,41.70
2.766667,210.12,43.45
2.783333,227.46,45.51
2.800000,245.11,47.88
2.816667,263.07,50.57
2.833333,281.35,53.58
2.850000,299.95,56.92
2.866667,318.87,60.60
2.883333,338.11,64.62
2.900000,357.68,68.99
2.916667,377.57,73.72
2.933333,397.78,78.81
2.950000,418.32,84.26
2.966667,439.19,90.09
2.983333,460.38,96.30
3.000000,481.91,102.90
3.016667,503.76,109.89
3.033333,525.93,117.27
3.050000,548.43,125.06
3.066667,571.25,133.27
3.083333,594.39,141.88
3.100000,617.85,150.91
3.116667,641.62,160.37
3.133333,665.71,170.26
3.150000,690.10,180.58
3.166667,714.80,191.34
3.183333,739.79,202.54
3.200000,765.07,214.19
3.216667,790.64,226.28
3.233333,816.48,238.82
3.250000,842.60,251.81
3.266667,868.98,265.25
3.283333,895.61,279.15
3.300000,922.48,293.50
3.316667,949.58,308.31
3.333333,976.91,323.56
3.350000,1004.45,339.27
3.366667,1032.18,355.43
3.383333,1060.10,372.03
3.400000,1088.19,389.08
3.416667,1116.43,406.56
3.433333,1144.82,424.48
3.450000,1173.32,442.82
3.466667,1195.04,442.04
3.483333,1216.15,439.58
3.500000,1237.57,437.39
3.516667,1259.29,435.48
3.533333,1281.29,433.85
3.550000,1303.59,432.52
3.566667,1326.18,431.49
3.583333,1349.05,430.76
3.600000,1372.21,430.35
3.616667,1395.64,430.26
3.633333,1419.34,430.50
3.650000,1443.31,431.07
3.666667,1467.55,431.99
3.683333,1492.04,433.25
3.700000,1516.78,434.87
3.716667,1541.76,436.85
3.733333,1566.98,439.20
3.750000,1592.42,441.92
3.766667,1618.09,445.03
3.783333,1643.97,448.51
3.800000,1670.06,452.39
3.816667,1696.34,456.67
3.833333,1722.81,461.35
3.850000,1749.46,466.43
3.866667,1717.68,450.56
3.883333,1650.61,422.53
3.900000,1586.10,396.20
3.916667,1524.07,371.50
3.933333,1464.45,348.34
3.950000,1407.13,326.66
3.966667,1352.06,306.37
3.983333,1299.15,287.43
4.000000,1248.32,269.74
4.016667,1199.49,253.25
4.033333,1152.59,237.90
4.050000,1107.53,223.63
4.066667,1064.25,210.38
4.083333,1022.68,198.10
4.100000,982.73,186.73
4.116667,944.35,176.23
4.133333,907.46,166.54
4.150000,872.00,157.63
4.166667,837.91,149.46
4.183333,805.13,141.98
4.200000,773.61,135.16
4.216667,743.28,128.95
4.233333,714.09,123.34
4.250000,686.01,118.29
4.266667,658.97,113.76
4.283333,632.93,109.74
4.300000,607.85,106.20
4.316667,583.69,103.10
4.333333,560.41,100.43
4.350000,537.97,98.17
4.366667,516.34,96.29
4.383333,495.48,94.79
4.400000,475.36,93.63
4.416667,455.95,92.80
4.433333,437.23,92.28
4.450000,419.15,92.07
4.466667,401.70,92.14
4.483333,384.86,92.49
4.500000,368.59,93.09
4.516667,352.88,93.94
4.533333,337.70,95.03
4.550000,323.04,96.34
4.566667,308.87,97.87
4.583333,295.17,99.60
4.600000,281.94,101.52
4.616667,269.14,103.63
4.633333,256.77,105.92
4.650000,244.81,108.39
4.666667,233.24,111.01
4.683333,222.06,113.79
4.700000,211.24,116.72
4.716667,200.77,119.79
4.733333,190.65,123.00
4.750000,180.86,126.33
4.766667,171.39,129.80
4.783333,162.23,133.38
4.800000,153.36,137.08
4.816667,144.79,140.88
4.833333,136.49,144.79
4.850000,128.44,142.31
4.866667,120.64,135.77
4.883333,112.98,129.49
4.900000,105.45,123.46
4.916667,98.05,117.69
4.933333,90.79,112.16
4.950000,83.66,106.89
4.966667,76.66,101.85
4.983333,69.79,97.06
5.000000,63.05,92.51
5.016667,56.44,88.18
5.033333,49.95,84.09
5.050000,43.58,80.23
5.066667,37.34,76.59
5.083333,31.23,73.16
5.100000,25.23,69.96
5.116667,19.35,66.97
5.133333,13.59,64.19
5.150000,7.95,61.62
5.166667,,
5.183333,,
5.200000,9.18,52.47
5.216667,19.40,48.34
5.233333,29.83,44.39
5.250000,40.46,40.61
5.266667,51.30,37.02
5.283333,62.36,33.60
5.300000,73.62,30.37
5.316667,85.10,27.33
5.333333,96.80,24.49
5.350000,108.72,21.84
5.366667,120.86,19.40
5.383333,133.22,17.17
5.400000,145.80,15.14
5.416667,158.61,13.34
5.433333,171.65,11.75
5.450000,184.92,10.39
5.466667,198.43,9.26
5.483333,212.16,8.36
5.500000,226.13,7.71
5.516667,240.34,7.29
5.533333,254.79,7.13
5.550000,269.48,7.22
5.566667,284.40,7.57
5.583333,299.57,8.18
5.600000,314.98,9.06
5.616667,330.64,10.22
5.633333,346.54,11.65
5.650000,362.69,13.37
5.666667,379.08,15.38
5.683333,395.72,17.68
5.700000,412.61,20.29
5.716667,429.75,23.19
5.733333,447.13,26.41
5.750000,464.76,29.94
5.766667,482.64,33.79
5.783333,500.76,37.97
5.800000,519.13,42.48
5.816667,537.74,47.32
5.833333,556.60,52.50
5.850000,575.69,58.02
5.866667,595.03,63.89
5.883333,614.60,70.12
5.900000,634.41,76.70
5.916667,654.45,83.64
5.933333,674.71,90.95
5.950000,695.21,98.63
5.966667,715.92,106.68
5.983333,736.86,115.10
6.000000,758.00,123.91
6.016667,779.36,133.09
6.033333,800.92,142.66
6.050000,822.67,152.61
6.066667,844.62,162.96
6.083333,866.75,173.69
6.100000,889.07,184.82
6.116667,911.55,196.33
6.133333,934.20,208.24
6.150000,957.00,220.54
6.166667,979.96,233.24
6.183333,1003.05,246.32
6.200000,1026.27,259.80
6.216667,1049.61,273.67
6.233333,1073.07,287.92
6.250000,1096.62,302.56
6.266667,1120.27,317.57
6.283333,1143.99,332.97
6.300000,1167.78,348.74
6.316667,1191.63,364.88
6.333333,1215.52,381.39
6.350000,1239.45,398.26
6.366667,1263.39,415.47
6.383333,1284.47,421.59
6.400000,1302.83,417.76
6.416667,1321.41,414.16
6.433333,1340.21,410.81
6.450000,1359.22,407.71
6.466667,1378.44,404.88
6.483333,1397.86,402.30
6.500000,1417.48,400.00
6.516667,1437.31,397.97
6.533333,1457.33,396.22
6.550000,1477.54,394.76
6.566667,1497.93,393.60
6.583333,1518.51,392.74
6.600000,1539.27,392.18
6.616667,1560.20,391.94
6.633333,1581.29,392.01
6.650000,1602.54,392.40
6.666667,1623.95,393.13
6.683333,1645.51,394.19
6.700000,1667.21,395.58
6.716667,1689.05,397.32
6.733333,1711.02,399.41
6.750000,1733.11,401.85
6.766667,1755.31,404.65
6.783333,1777.62,407.81
6.800000,1800.04,411.34
6.816667,1822.54,415.24
6.833333,1843.41,418.88
6.850000,1781.30,392.43
6.866667,1720.95,367.34
6.883333,1662.35,343.58
6.900000,1605.45,321.08
6.916667,1550.23,299.82
6.933333,1496.66,279.74
6.950000,1444.71,260.82
6.966667,1394.35,242.99
6.983333,1345.55,226.23
7.000000,1298.26,210.50
7.016667,1252.47,195.74
7.033333,1208.12,181.92
7.050000,1165.19,169.00
7.066667,1123.63,156.95
7.083333,1083.41,145.72
7.100000,1044.49,135.29
7.116667,1006.83,125.61
7.133333,970.39,116.65
7.150000,935.13,108.38
7.166667,901.01,100.77
7.183333,868.01,93.79
7.200000,836.07,87.41
7.216667,805.17,81.61
7.233333,775.28,76.35
7.250000,746.34,71.61
7.266667,718.34,67.38
7.283333,691.25,63.62
7.300000,665.02,60.32
7.316667,639.64,57.45
7.333333,615.06,55.00
7.350000,591.27,52.94
7.366667,568.24,51.26
7.383333,545.93,49.95
7.400000,524.33,48.98
7.416667,503.41,48.34
7.433333,483.15,48.01
7.450000,463.52,47.99
7.466667,444.50,48.26
7.483333,426.08,48.80
7.500000,408.22,49.61
7.516667,390.92,50.68
7.533333,374.16,51.98
7.550000,357.91,53.52
7.566667,342.16,55.27
7.583333,326.89,57.25
7.600000,312.09,59.42
7.616667,297.74,61.79
7.633333,283.83,64.35
7.650000,270.35,67.09
7.666667,257.27,69.99
7.683333,244.59,73.07
7.700000,232.29,76.30
7.716667,220.37,79.68
7.733333,208.81,83.21
7.750000,197.60,86.88
7.766667,186.73,90.68
7.783333,176.19,94.61
7.800000,165.97,98.66
7.816667,156.06,102.84
7.833333,146.45,107.12
7.850000,137.13,111.51
7.866667,128.10,116.01
7.883333,119.34,120.61
7.900000,110.85,125.30
7.916667,102.61,130.09
7.933333,94.64,134.96
7.950000,86.90,139.92
7.966667,79.41,144.96
7.983333,71.67,141.60
8.000000,63.97,134.97
8.016667,56.39,128.58
8.033333,48.93,122.44
8.050000,41.59,116.53
8.066667,34.36,110.86
8.083333,27.25,105.42
8.100000,20.26,100.21
8.116667,13.38,95.22
8.133333,6.62,90.46
8.150000,,
8.166667,,
8.183333,,
8.200000,,
8.216667,,
8.233333,,
8.250000,,
8.266667,,
8.283333,,
8.300000,,
8.316667,,
8.333333,,
8.350000,,
8.366667,,
8.383333,,
8.400000,,
8.416667,,
8.433333,,
8.450000,,
8.466667,,
8.483333,,
8.500000,,
8.516667,,
8.533333,5.62,27.28
8.550000,20.75,26.20
8.566667,36.19,25.38
8.583333,51.95,24.82
8.600000,68.04,24.53
8.616667,84.46,24.52
8.633333,101.22,24.80
8.650000,118.31,25.36
8.666667,135.74,26.22
8.683333,153.52,27.39
8.700000,171.65,28.86
8.716667,190.14,30.64
8.733333,208.98,32.75
8.750000,228.19,35.19
8.766667,247.76,37.96
8.783333,267.70,41.07
8.800000,288.02,44.54
8.816667,308.71,48.36
8.833333,329.77,52.55
8.850000,351.22,57.11
8.866667,373.06,62.04
8.883333,395.28,67.37
8.900000,417.89,73.09
8.916667,440.89,79.21
8.933333,464.27,85.73
8.950000,488.06,92.68
8.966667,512.23,100.04
8.983333,536.80,107.84
9.000000,561.76,116.07
9.016667,587.11,124.75
9.033333,612.85,133.87
9.050000,638.98,143.45
9.066667,665.50,153.50
9.083333,692.39,164.01
9.100000,719.66,174.99
9.116667,747.31,186.46
9.133333,775.32,198.40
9.150000,803.69,210.83
9.166667,832.42,223.76
9.183333,861.49,237.17
9.200000,890.90,251.08
9.216667,920.63,265.49
9.233333,950.68,280.40
9.250000,981.03,295.81
9.266667,1011.68,311.72
9.283333,1042.60,328.13
9.300000,1073.79,345.04
9.316667,1105.22,362.44
9.333333,1136.89,380.33
9.350000,1168.78,398.71
9.366667,1200.86,417.58
9.383333,1233.12,436.93
9.400000,1263.55,450.89
9.416667,1287.68,448.73
9.433333,1312.17,446.85
9.450000,1337.03,445.27
9.466667,1362.25,443.98
9.483333,1387.82,443.00
9.500000,1413.75,442.33
9.516667,1440.03,441.98
9.533333,1466.66,441.96
9.550000,1493.63,442.28
9.566667,1520.93,442.95
9.583333,1548.57,443.96
9.600000,1576.53,445.34
9.616667,1604.81,447.08
9.633333,1633.40,449.20
9.650000,1662.29,451.70
9.666667,1691.49,454.59
9.683333,1720.97,457.87
9.700000,1750.74,461.56
9.716667,1780.77,465.65
9.733333,1811.07,470.16
9.750000,1841.63,475.09
9.766667,1872.43,480.45
9.783333,1903.47,486.24
9.800000,,
9.816667,,
9.833333,1869.04,455.29
9.850000,1793.96,421.24
9.866667,1722.64,389.61
9.883333,1654.86,360.25
9.900000,1590.43,333.00
9.916667,1529.15,307.73
9.933333,1470.87,284.31
9.950000,1415.41,262.61
9.966667,1362.62,242.52
9.983333,1312.36,223.94
10.000000,1264.49,206.77
10.016667,1218.87,190.91
10.033333,1175.40,176.27
10.050000,1133.93,162.78
10.066667,1094.37,150.36
10.083333,1056.61,138.94
10.100000,1020.55,128.46
10.116667,986.10,118.85
10.133333,953.17,110.06
10.150000,921.68,102.04
10.166667,891.55,94.74
10.183333,862.70,88.11
10.200000,835.08,82.12
10.216667,808.61,76.73
10.233333,783.24,71.89
10.250000,758.91,67.58
10.266667,735.56,63.77
10.283333,713.15,60.43
10.300000,691.63,57.52
10.316667,670.96,55.03
10.333333,651.09,52.93
10.350000,631.99,51.20
10.366667,613.62,49.82
10.383333,595.94,48.77
10.400000,578.93,48.04
10.416667,562.55,47.60
10.433333,546.77,47.44
10.450000,531.57,47.55
10.466667,516.92,47.91
10.483333,502.80,48.52
10.500000,489.18,49.34
10.516667,476.04,50.39
10.533333,463.37,51.64
10.550000,451.13,53.09
10.566667,439.33,54.72
10.583333,427.93,56.53
10.600000,416.92,58.51
10.616667,406.28,60.66
10.633333,396.01,62.95
10.650000,386.08,65.39
10.666667,376.49,67.97
10.683333,367.21,70.69
10.700000,358.25,73.53
10.716667,349.58,76.49
10.733333,341.20,79.57
10.750000,333.09,82.76
10.766667,325.25,86.06
10.783333,317.67,89.46
10.800000,310.33,92.95
10.816667,303.24,96.52
10.833333,296.64,90.74
10.850000,290.26,84.63
10.866667,284.00,78.76
10.883333,277.85,73.13
10.900000,271.81,67.74
10.916667,265.88,62.59
10.933333,260.06,57.67
10.950000,254.34,52.98
10.966667,248.74,48.51
10.983333,243.23,44.26
11.000000,237.83,40.23
11.016667,232.54,36.41
11.033333,227.34,32.80
11.050000,222.24,29.40
11.066667,217.25,26.21
11.083333,212.35,23.21
11.100000,207.55,20.41
11.116667,202.84,17.81
11.133333,198.23,15.40
11.150000,193.71,13.17
11.166667,189.28,11.13
11.183333,184.95,9.27
11.200000,180.70,7.58
11.216667,177.99,5.63
11.233333,,
11.250000,,
11.266667,,
11.283333,,
11.300000,,
11.316667,,
11.333333,,
11.350000,,
11.366667,,
11.383333,,
11.400000,,
11.416667,,
11.433333,,
11.450000,,
11.466667,,
11.483333,,
11.500000,,
11.516667,,
11.533333,,
11.550000,,
11.566667,,
11.583333,,
11.600000,,
11.616667,,
11.633333,,
11.650000,,
11.666667,,
11.683333,,
11.700000,,
11.716667,250.27,7.95
11.733333,254.56,12.45
11.750000,259.01,17.34
11.766667,263.64,22.63
11.783333,268.43,28.34
11.800000,273.40,34.49
11.816667,278.55,41.08
11.833333,283.89,48.13
11.850000,289.42,55.67
11.866667,295.16,63.69
11.883333,301.10,72.23
11.900000,307.25,81.29
11.916667,313.62,90.90
11.933333,320.22,101.07
11.950000,327.05,111.82
11.966667,334.12,123.18
11.983333,341.44,135.16
12.000000,349.01,147.77
12.016667,356.85,161.06
12.033333,364.96,175.02
12.050000,373.35,189.70
12.066667,382.02,205.10
12.083333,391.00,221.26
12.100000,400.28,238.19
12.116667,409.88,255.93
12.133333,419.81,274.49
12.150000,430.07,293.91
12.166667,440.67,314.20
12.183333,451.63,335.40
12.200000,462.96,357.53
12.216667,474.66,380.61
12.233333,486.75,404.67
12.250000,499.24,429.75
12.266667,512.13,455.86
12.283333,525.44,483.02
12.300000,539.18,511.28
12.316667,553.36,540.65
12.333333,567.98,571.15
12.350000,583.06,602.81
12.366667,598.60,635.65
12.383333,614.62,669.68
12.400000,631.12,704.94
12.416667,648.10,741.43
12.433333,659.29,753.73
12.450000,668.74,758.46
12.466667,678.60,763.75
12.483333,688.87,769.64
12.500000,699.58,776.15
12.516667,710.75,783.31
12.533333,722.40,791.16
12.550000,734.54,799.73
12.566667,747.21,809.06
12.583333,760.42,819.18
12.600000,774.20,830.15
12.616667,788.57,841.99
12.633333,803.56,854.75
12.650000,819.21,868.49
12.666667,835.53,883.25
12.683333,852.56,899.07
12.700000,870.33,916.03
