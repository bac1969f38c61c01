time,x,y
0.000000,1721.51,176.77
0.016667,1716.61,198.14
0.033333,1711.43,220.70
0.050000,1705.97,244.52
0.066667,1700.20,269.65
0.083333,1694.12,296.16
0.100000,1687.69,324.13
0.116667,1680.91,353.62
0.133333,1673.74,384.71
0.150000,1666.18,417.49
0.166667,1658.19,452.04
0.183333,1649.75,488.45
0.200000,1647.26,498.85
0.216667,1645.61,505.57
0.233333,1643.80,513.01
0.250000,1641.80,521.20
0.266667,1639.62,530.20
0.283333,1637.23,540.07
0.300000,1634.62,550.85
0.316667,1631.77,562.62
0.333333,1628.67,575.44
0.350000,1625.30,589.39
0.366667,1621.64,604.55
0.383333,1617.66,621.02
0.400000,1613.34,638.88
0.416667,1608.66,658.24
0.433333,1603.58,679.23
0.450000,1598.07,701.98
0.466667,1592.10,726.62
0.483333,1585.61,753.32
0.500000,1583.25,746.51
0.516667,1588.50,681.57
0.533333,1593.11,622.82
0.550000,1597.14,569.53
0.566667,1600.68,521.10
0.583333,1603.78,476.99
0.600000,1606.50,436.75
0.616667,1608.89,399.97
0.633333,1610.99,366.30
0.650000,1612.83,335.45
0.666667,1614.43,307.14
0.683333,1615.83,281.14
0.700000,1617.04,257.24
0.716667,1618.09,235.26
0.733333,1618.98,215.02
0.750000,1619.74,196.39
0.766667,1620.37,179.23
0.783333,1620.89,163.43
0.800000,1621.31,148.87
0.816667,1621.63,135.47
0.833333,1621.86,123.14
0.850000,1622.02,111.80
0.866667,1622.10,101.38
0.883333,1622.11,91.81
0.900000,1622.06,83.04
0.916667,1621.95,75.01
0.933333,1621.78,67.67
0.950000,1621.56,60.99
0.966667,1621.30,54.91
0.983333,1620.99,49.40
1.000000,1620.64,44.42
1.016667,1620.25,39.95
1.033333,1619.83,35.95
1.050000,1619.37,32.39
1.066667,1618.88,29.26
1.083333,1618.36,26.51
1.100000,1617.81,24.15
1.116667,1617.23,22.13
1.133333,1616.63,20.45
1.150000,1616.01,19.08
1.166667,1615.36,18.02
1.183333,1614.70,17.23
1.200000,1614.01,16.72
1.216667,1613.31,16.46
1.233333,1612.58,16.44
1.250000,1611.85,16.66
1.266667,1611.09,17.09
1.283333,1610.33,17.73
1.300000,1609.54,18.57
1.316667,1608.75,19.59
1.333333,1607.94,20.80
1.350000,1607.13,22.18
1.366667,1606.30,23.72
1.383333,1605.46,25.42
1.400000,1604.61,27.27
1.416667,1603.75,29.26
1.433333,1602.88,31.39
1.450000,1602.01,33.64
1.466667,1601.12,36.03
1.483333,1600.23,38.53
1.500000,1599.34,41.14
1.516667,1598.43,43.86
1.533333,1597.52,46.69
1.550000,1596.60,49.62
1.566667,1595.68,52.64
1.583333,1594.76,55.76
1.600000,1593.82,58.96
1.616667,1592.89,62.25
1.633333,1591.95,65.62
1.650000,1591.00,69.06
1.666667,1590.06,72.56
1.683333,1590.85,66.71
1.700000,1591.70,60.55
1.716667,1592.52,54.63
1.733333,1593.30,48.92
1.750000,1594.04,43.43
1.766667,1594.75,38.16
1.783333,1595.42,33.10
1.800000,1596.07,28.25
1.816667,1596.67,23.60
1.833333,1597.25,19.16
1.850000,1597.79,14.91
1.866667,1598.30,10.87
1.883333,1598.78,7.01
1.900000,,
1.916667,,
1.933333,,
1.950000,,
1.966667,,
1.983333,,
2.000000,,
2.016667,,
2.033333,,
2.050000,,
2.066667,,
2.083333,,
2.100000,,
2.116667,,
2.133333,,
2.150000,,
2.166667,,
2.183333,,
2.200000,,
2.216667,,
2.233333,,
2.250000,,
2.266667,,
2.283333,,
2.300000,,
2.316667,,
2.333333,,
2.350000,,
2.366667,,
2.383333,,
2.400000,,
2.416667,,
2.433333,,
2.450000,,
2.466667,,
2.483333,,
2.500000,,
2.516667,,
2.533333,,
2.550000,,
2.566667,,
2.583333,,
2.600000,,
2.616667,,
2.633333,,
2.650000,,
2.666667,,
2.683333,1368.28,8.50
2.700000,1358.63,14.53
2.716667,1348.78,20.93
2.733333,1338.73,27.71
2.750000,1328.46,34.88
2.766667,1317.98,42.44
2.783333,1307.28,50.42
2.800000,1296.37,58.81
2.816667,1285.23,67.63
2.833333,1273.87,76.89
2.850000,1262.27,86.60
2.866667,1250.44,96.76
2.883333,1238.38,107.40
2.900000,1226.08,118.51
2.916667,1213.53,130.12
2.933333,1200.74,142.22
2.950000,1187.70,154.85
2.966667,1174.40,167.99
2.983333,1160.85,181.67
3.000000,1147.05,195.89
3.016667,1132.98,210.68
3.033333,1118.65,226.03
3.050000,1104.06,241.96
3.066667,1089.20,258.48
3.083333,1074.08,275.60
3.100000,1058.68,293.33
3.116667,1043.01,311.68
3.133333,1027.08,330.67
3.150000,1010.87,350.29
3.166667,994.39,370.57
3.183333,977.64,391.50
3.200000,960.62,413.10
3.216667,943.34,435.38
3.233333,926.11,456.73
3.250000,913.21,455.81
3.266667,900.10,455.33
3.283333,886.68,455.16
3.300000,872.95,455.29
3.316667,858.90,455.75
3.333333,844.52,456.54
3.350000,829.81,457.68
3.366667,814.76,459.17
3.383333,799.37,461.03
3.400000,783.63,463.28
3.416667,767.52,465.92
3.433333,751.05,468.97
3.450000,734.20,472.45
3.466667,716.98,476.37
3.483333,699.37,480.74
3.500000,681.37,485.57
