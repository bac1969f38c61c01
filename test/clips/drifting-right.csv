time,x,y
0.503334,,
0.520000,,
0.536666,,
0.553334,,
0.570000,,
0.586666,,
0.603334,,
0.620000,,
0.636666,,
0.653334,1698.84,12.00
0.670000,1688.99,22.56
0.686666,1678.84,33.71
0.703334,1668.36,45.48
0.720000,1657.55,57.88
0.736666,1646.41,70.93
0.753334,1634.92,84.66
0.770000,1623.07,99.08
0.786666,1610.86,114.23
0.803334,1598.26,130.12
0.820000,1585.26,146.78
0.836666,1571.86,164.24
0.853334,1558.04,182.52
0.870000,1543.79,201.65
0.886666,1529.08,221.66
0.903334,1513.92,242.59
0.920000,1498.27,264.45
0.936666,1482.13,287.29
0.953334,1465.48,311.13
0.970000,1448.30,336.01
0.986666,1430.57,361.96
1.003334,1412.89,387.07
1.020000,1402.36,388.47
1.036666,1391.47,390.36
1.053334,1380.18,392.66
1.070000,1368.45,395.38
1.086666,1356.27,398.56
1.103334,1343.63,402.21
1.120000,1330.51,406.35
1.136666,1316.88,411.02
1.153334,1302.72,416.22
1.170000,1288.01,422.00
1.186666,1272.73,428.37
1.203334,1256.84,435.38
1.220000,1240.33,443.04
1.236666,1223.17,451.40
1.253334,1205.32,460.49
1.270000,1186.77,470.34
1.286666,1167.46,481.00
1.303334,1147.38,492.51
1.320000,1126.48,504.91
1.336666,1104.73,518.24
1.353334,1082.09,532.56
1.370000,1058.51,547.92
1.386666,1060.16,535.82
1.403334,1085.24,499.02
1.420000,1108.80,464.89
1.436666,1130.96,433.22
1.453334,1151.83,403.80
1.470000,1171.50,376.48
1.486666,1190.06,351.10
1.503334,1207.60,327.51
1.520000,1224.17,305.57
1.536666,1239.86,285.18
1.553334,1254.73,266.23
1.570000,1268.82,248.60
1.586666,1282.19,232.22
1.603334,1294.89,217.00
1.620000,1306.96,202.87
1.636666,1318.43,189.74
1.653334,1329.36,177.57
1.670000,1339.76,166.28
1.686666,1349.67,155.84
1.703334,1359.13,146.17
1.720000,1368.14,137.24
1.736666,1376.75,129.01
1.753334,1384.97,121.43
1.770000,1392.82,114.47
1.786666,1400.33,108.09
1.803334,1407.51,102.26
1.820000,1414.37,96.95
1.836666,1420.94,92.13
1.853334,1427.23,87.78
1.870000,1433.26,83.87
1.886666,1439.03,80.39
1.903334,1444.55,77.30
1.920000,1449.85,74.58
1.936666,1454.93,72.23
1.953334,1459.80,70.22
1.970000,1464.46,68.54
1.986666,1468.94,67.16
2.003334,1473.23,66.08
2.020000,1477.35,65.28
2.036666,1481.30,64.75
2.053334,1485.09,64.47
2.070000,1488.73,64.44
2.086666,1492.22,64.64
2.103334,1495.57,65.07
2.120000,1498.78,65.71
2.136666,1501.86,66.55
2.153334,1504.82,67.59
2.170000,1507.66,68.81
2.186666,1510.38,70.21
2.203334,1512.99,71.78
2.220000,1515.49,73.52
2.236666,1517.89,75.41
2.253334,1520.19,77.45
2.270000,1522.40,79.64
2.286666,1524.51,81.96
2.303334,1526.53,84.42
2.320000,1528.47,87.01
2.336666,1530.33,89.71
2.353334,1532.10,92.54
2.370000,1533.80,95.47
2.386666,1535.42,98.52
2.403334,1536.98,101.67
2.420000,1538.46,104.91
2.436666,1539.87,108.26
2.453334,1541.44,109.68
2.470000,1543.78,103.08
2.486666,1546.06,96.73
2.503334,1548.29,90.61
2.520000,1550.47,84.72
2.536666,1552.60,79.07
2.553334,1554.68,73.64
2.570000,1556.71,68.44
2.586666,1558.69,63.46
2.603334,1560.62,58.69
2.620000,1562.51,54.15
2.636666,1564.34,49.81
2.653334,1566.13,45.69
2.670000,1567.87,41.77
2.686666,1569.57,38.06
2.703334,1571.22,34.55
2.720000,1572.83,31.24
2.736666,1574.39,28.12
2.753334,1575.91,25.19
2.770000,1577.38,22.46
2.786666,1578.81,19.91
2.803334,1580.20,17.55
2.820000,1581.55,15.37
2.836666,1582.85,13.36
2.853334,1584.12,11.54
2.870000,1585.34,9.88
2.886666,1586.52,8.40
2.903334,1587.67,7.09
2.920000,1588.77,5.94
2.936666,,
2.953334,,
2.970000,,
2.986666,,
3.003334,,
3.020000,,
3.036666,,
3.053334,,
3.070000,,
3.086666,,
3.103334,,
3.120000,,
3.136666,,
3.153334,,
3.170000,1562.41,6.22
3.186666,1559.87,8.21
3.203334,1557.23,10.49
3.220000,1554.49,13.07
3.236666,1551.65,15.97
3.253334,1548.70,19.19
3.270000,1545.63,22.75
3.286666,1542.45,26.66
3.303334,1539.16,30.93
3.320000,1535.74,35.56
3.336666,1532.19,40.58
3.353334,1528.52,46.00
3.370000,1524.72,51.82
3.386666,1520.78,58.07
3.403334,1516.70,64.75
3.420000,1512.47,71.89
3.436666,1508.09,79.50
3.453334,1503.56,87.59
3.470000,1498.87,96.18
3.486666,1494.02,105.29
3.503334,1488.99,114.94
3.520000,1483.79,125.14
3.536666,1478.41,135.92
3.553334,1472.85,147.29
3.570000,1467.09,159.28
3.586666,1461.13,171.91
3.603334,1454.97,185.19
3.620000,1448.60,199.17
3.636666,1442.01,213.84
3.653334,1435.19,229.25
3.670000,1428.14,245.42
3.686666,1420.84,262.37
3.703334,1413.30,280.14
3.720000,1405.50,298.75
3.736666,1397.43,318.22
3.753334,1389.09,338.59
3.770000,1380.46,359.90
3.786666,1371.54,382.16
3.803334,1362.32,405.42
3.820000,1352.78,429.71
3.836666,1342.91,455.05
3.853334,1332.72,481.49
3.870000,1322.18,509.06
3.886666,1311.28,537.78
3.903334,1300.02,567.71
3.920000,1288.38,598.87
3.936666,1276.36,631.29
3.953334,1265.71,655.80
3.970000,1258.74,661.01
3.986666,1251.49,666.78
4.003334,1243.93,673.13
4.020000,1236.07,680.10
4.036666,1227.88,687.71
4.053334,1219.35,695.99
4.070000,1210.47,704.99
4.086666,1201.21,714.73
4.103334,1191.57,725.26
4.120000,1181.53,736.60
4.136666,1171.06,748.82
4.153334,1160.14,761.94
4.170000,1148.77,776.02
4.186666,1136.90,791.10
4.203334,1124.54,807.24
4.220000,1111.64,824.49
4.236666,1098.18,842.90
4.253334,1084.14,862.55
4.270000,1069.50,883.49
4.286666,1054.22,905.79
4.303334,1038.26,929.53
4.320000,1021.61,954.77
4.336666,1004.23,981.60
4.353334,989.11,1004.83
4.370000,1040.91,912.11
4.386666,1087.02,830.06
4.403334,1128.26,757.15
4.420000,1165.30,692.14
4.436666,1198.68,633.98
4.453334,1228.89,581.80
4.470000,1256.31,534.87
4.486666,1281.29,492.54
4.503334,1304.11,454.29
4.520000,1325.02,419.65
4.536666,1344.23,388.22
4.553334,1361.93,359.65
4.570000,1378.27,333.66
4.586666,1393.39,309.98
4.603334,1407.40,288.39
4.620000,1420.43,268.68
4.636666,1432.54,250.68
4.653334,1443.84,234.23
4.670000,1454.39,219.21
4.686666,1464.24,205.48
4.703334,1473.47,192.93
4.720000,1482.12,181.48
4.736666,1490.24,171.03
4.753334,1497.86,161.51
4.770000,1505.03,152.84
4.786666,1511.77,144.97
4.803334,1518.13,137.82
4.820000,1524.11,131.36
4.836666,1529.76,125.54
4.853334,1535.09,120.30
4.870000,1540.12,115.61
4.886666,1544.87,111.44
4.903334,1549.36,107.75
4.920000,1553.61,104.51
4.936666,1557.62,101.69
4.953334,1561.42,99.27
4.970000,1565.02,97.22
4.986666,1568.42,95.53
5.003334,1571.65,94.16
5.020000,1574.70,93.10
5.036666,1577.58,92.34
5.053334,1580.32,91.85
5.070000,1582.91,91.63
5.086666,1585.36,91.65
5.103334,1587.68,91.91
5.120000,1589.87,92.39
5.136666,1591.95,93.08
5.153334,1593.91,93.97
5.170000,1595.76,95.05
5.186666,1597.52,96.30
5.203334,1599.17,97.73
5.220000,1600.73,99.32
5.236666,1602.20,101.07
5.253334,1603.59,102.96
5.270000,1604.90,105.00
5.286666,1606.13,107.16
5.303334,1607.28,109.46
5.320000,1608.36,111.87
5.336666,1609.49,113.60
5.353334,1611.79,106.42
5.370000,1614.01,99.63
5.386666,1616.16,93.11
5.403334,1618.25,86.86
5.420000,1620.28,80.88
5.436666,1622.24,75.15
5.453334,1624.15,69.67
5.470000,1626.00,64.45
5.486666,1627.79,59.47
5.503334,1629.52,54.72
5.520000,1631.20,50.22
5.536666,1632.82,45.94
5.553334,1634.39,41.89
5.570000,1635.91,38.06
5.586666,1637.37,34.46
5.603334,1638.78,31.06
5.620000,1640.14,27.88
5.636666,1641.46,24.90
5.653334,1642.72,22.13
5.670000,1643.94,19.55
5.686666,1644.17,16.93
5.703334,1643.85,14.32
5.720000,1643.49,11.87
5.736666,1643.08,9.59
5.753334,1642.62,7.46
5.770000,1642.12,5.51
5.786666,,
5.803334,,
5.820000,,
5.836666,,
5.853334,,
5.870000,,
5.886666,,
5.903334,,
5.920000,,
5.936666,,
5.953334,,
5.970000,,
5.986666,,
6.003334,,
6.020000,,
6.036666,,
6.053334,,
6.070000,1622.81,6.14
6.086666,1621.06,8.62
6.103334,1619.22,11.42
6.120000,1617.29,14.53
6.136666,1615.27,17.98
6.153334,1613.15,21.78
6.170000,1610.94,25.93
6.186666,1608.63,30.46
6.203334,1606.22,35.36
6.220000,1603.70,40.65
6.236666,1601.08,46.35
6.253334,1598.34,52.46
6.270000,1595.50,59.01
6.286666,1592.53,66.00
6.303334,1589.44,73.45
6.320000,1586.23,81.37
6.336666,1582.88,89.78
6.353334,1579.41,98.70
6.370000,1575.80,108.14
6.386666,1572.05,118.12
6.403334,1568.16,128.65
6.420000,1564.12,139.75
6.436666,1559.92,151.45
6.453334,1555.57,163.75
6.470000,1551.05,176.68
6.486666,1546.37,190.27
6.503334,1541.51,204.52
6.520000,1536.48,219.46
6.536666,1531.26,235.11
6.553334,1525.85,251.50
6.570000,1520.25,268.65
6.586666,1514.45,286.57
6.603334,1508.44,305.30
6.620000,1502.22,324.86
6.636666,1495.77,345.27
6.653334,1489.10,366.55
6.670000,1482.20,388.74
6.686666,1475.05,411.85
6.703334,1467.66,435.92
6.720000,1460.01,460.96
6.736666,1452.10,487.01
6.753334,1443.92,514.10
6.770000,1435.46,542.23
6.786666,1426.71,571.45
6.803334,1417.68,601.77
6.820000,1408.34,633.22
6.836666,1398.70,665.82
6.853334,1388.74,699.60
6.870000,1379.10,731.30
6.886666,1374.89,735.19
6.903334,1370.47,739.76
6.920000,1365.82,744.87
6.936666,1360.96,750.56
6.953334,1355.87,756.85
6.970000,1350.53,763.76
6.986666,1344.94,771.34
7.003334,1339.08,779.60
7.020000,1332.95,788.60
7.036666,1326.53,798.35
7.053334,1319.80,808.90
7.070000,1312.76,820.30
7.086666,1305.39,832.57
7.103334,1297.67,845.77
7.120000,1289.59,859.94
7.136666,1281.13,875.13
7.153334,1272.27,891.40
7.170000,1263.00,908.79
7.186666,1253.29,927.36
7.203334,1243.13,947.17
7.220000,1232.49,968.29
7.236666,1221.35,990.78
7.253334,1209.69,1014.71
7.270000,1197.48,1040.16
7.286666,1184.70,1067.20
7.303334,,
7.320000,,
7.336666,1177.28,1066.46
7.353334,1213.62,963.82
7.370000,1245.82,873.08
7.386666,1274.48,792.50
7.403334,1300.09,720.69
7.420000,1323.07,656.47
7.436666,1343.76,598.86
7.453334,1362.46,547.04
7.470000,1379.41,500.32
7.486666,1394.84,458.09
7.503334,1408.91,419.85
7.520000,1421.79,385.14
7.536666,1433.60,353.59
7.553334,1444.46,324.88
7.570000,1454.46,298.70
7.586666,1463.69,274.82
7.603334,1472.24,253.01
7.620000,1480.15,233.08
7.636666,1487.49,214.86
7.653334,1494.31,198.20
7.670000,1500.66,182.96
7.686666,1506.57,169.02
7.703334,1512.08,156.28
7.720000,1517.22,144.64
7.736666,1522.03,134.02
7.753334,1526.52,124.33
7.770000,1530.71,115.51
7.786666,1534.64,107.50
7.803334,1538.32,100.23
7.820000,1541.76,93.66
7.836666,1544.99,87.73
7.853334,1548.01,82.41
7.870000,1550.84,77.65
7.886666,1553.50,73.41
7.903334,1555.98,69.67
7.920000,1558.31,66.39
7.936666,1560.49,63.55
7.953334,1562.53,61.11
7.970000,1564.44,59.06
7.986666,1566.23,57.37
8.003334,1567.90,56.01
8.020000,1569.46,54.98
8.036666,1570.92,54.25
8.053334,1572.27,53.81
8.070000,1573.54,53.63
8.086666,1574.71,53.71
8.103334,1575.80,54.04
8.120000,1576.81,54.59
8.136666,1577.74,55.36
8.153334,1578.60,56.34
8.170000,1579.40,57.51
8.186666,1580.12,58.87
8.203334,1580.79,60.41
8.220000,1581.39,62.11
8.236666,1581.94,63.98
8.253334,1582.43,65.99
8.270000,1582.87,68.15
8.286666,1583.26,70.45
8.303334,1583.61,72.88
8.320000,1583.90,75.44
8.336666,1584.16,78.12
8.353334,1584.37,80.91
8.370000,1584.54,83.81
8.386666,1584.68,86.82
8.403334,1584.78,89.92
8.420000,1584.84,93.12
8.436666,1584.87,96.41
8.453334,1584.86,99.79
8.470000,1585.48,99.14
8.486666,1587.08,92.19
8.503334,1588.62,85.50
8.520000,1590.12,79.06
8.536666,1591.57,72.87
8.553334,1592.97,66.92
8.570000,1594.32,61.20
8.586666,1595.64,55.73
8.603334,1596.90,50.48
8.620000,1598.12,45.46
8.636666,1599.30,40.67
8.653334,1600.44,36.09
8.670000,1601.53,31.74
8.686666,1602.58,27.59
8.703334,1603.59,23.66
8.720000,1604.56,19.94
8.736666,1605.49,16.42
8.753334,1606.38,13.10
8.770000,1607.23,9.97
8.786666,1608.05,7.04
8.803334,,
8.820000,,
8.836666,,
8.853334,,
8.870000,,
8.886666,,
8.903334,,
8.920000,,
8.936666,,
8.953334,,
8.970000,,
8.986666,,
9.003334,,
9.020000,,
9.036666,,
9.053334,,
9.070000,,
9.086666,,
9.103334,,
9.120000,,
9.136666,,
9.153334,,
9.170000,,
9.186666,1579.69,5.73
9.203334,1576.82,9.24
9.220000,1573.82,13.12
9.236666,1570.70,17.38
9.253334,1567.45,22.03
9.270000,1564.07,27.09
9.286666,1560.55,32.57
9.303334,1556.88,38.48
9.320000,1553.07,44.86
9.336666,1549.11,51.70
9.353334,1544.99,59.03
9.370000,1540.70,66.87
9.386666,1536.25,75.24
9.403334,1531.62,84.15
9.420000,1526.81,93.64
9.436666,1521.81,103.71
9.453334,1516.61,114.41
9.470000,1511.22,125.74
9.486666,1505.61,137.73
9.503334,1499.78,150.42
9.520000,1493.72,163.83
9.536666,1487.43,177.98
9.553334,1480.90,192.92
9.570000,1474.11,208.66
9.586666,1467.05,225.26
9.603334,1459.72,242.73
9.620000,1452.10,261.12
9.636666,1444.18,280.46
9.653334,1435.95,300.79
9.670000,1427.39,322.16
9.686666,1418.50,344.61
9.703334,1409.25,368.18
9.720000,1399.64,392.92
9.736666,1389.64,418.88
9.753334,1379.25,446.11
9.770000,1368.44,474.65
9.786666,1357.19,504.56
9.803334,1345.50,535.90
9.820000,1333.34,568.72
9.836666,1320.69,603.08
9.853334,1307.54,639.03
9.870000,1293.86,676.64
9.886666,1279.86,714.95
9.903334,1271.70,723.47
9.920000,1263.29,732.41
9.936666,1254.48,742.14
9.953334,1245.26,752.70
9.970000,1235.58,764.13
9.986666,1225.44,776.49
10.003334,1214.81,789.83
10.020000,1203.65,804.20
10.036666,1191.94,819.68
10.053334,1179.65,836.32
10.070000,1166.73,854.21
10.086666,1153.17,873.41
10.103334,1138.91,894.02
10.120000,1123.91,916.11
10.136666,1108.13,939.78
10.153334,1091.53,965.15
10.170000,1074.05,992.31
10.186666,1055.63,1021.39
10.203334,1036.22,1052.51
10.220000,,
10.236666,,
10.253334,,
10.270000,,
10.286666,,
10.303334,,
10.320000,,
10.336666,1061.83,1047.42
10.353334,1132.47,944.86
10.370000,1194.66,854.97
10.386666,1249.70,775.82
10.403334,1298.63,705.84
10.420000,1342.33,643.74
10.436666,1381.54,588.45
10.453334,1416.85,539.06
10.470000,1448.78,494.83
10.486666,1477.75,455.10
10.503334,1504.14,419.34
10.520000,1528.24,387.08
10.536666,1550.32,357.93
10.553334,1570.60,331.54
10.570000,1589.28,307.61
10.586666,1606.52,285.91
10.603334,1622.47,266.19
10.620000,1637.24,248.26
10.636666,1650.96,231.97
10.653334,1663.72,217.15
10.670000,1675.60,203.68
10.686666,1686.68,191.43
10.703334,1697.03,180.31
10.720000,1706.70,170.22
10.736666,1715.74,161.07
10.753334,1724.22,152.80
10.770000,1732.16,145.34
10.786666,1739.61,138.62
10.803334,1746.60,132.59
10.820000,1753.17,127.20
10.836666,1759.34,122.40
10.853334,1765.14,118.16
10.870000,1770.60,114.44
10.886666,1775.73,111.20
10.903334,1780.55,108.40
10.920000,1785.10,106.04
10.936666,1789.37,104.06
10.953334,1793.39,102.46
10.970000,1797.18,101.20
10.986666,1800.74,100.27
11.003334,1804.09,99.65
11.020000,1807.24,99.32
11.036666,1810.20,99.26
11.053334,1812.99,99.46
11.070000,1815.60,99.91
11.086666,1818.05,100.58
11.103334,1820.35,101.47
11.120000,1822.51,102.57
11.136666,1824.53,103.86
11.153334,1826.42,105.33
11.170000,1828.18,106.98
11.186666,1829.82,108.80
11.203334,1831.36,110.77
11.220000,1832.78,112.89
11.236666,1834.10,115.16
11.253334,1835.32,117.55
11.270000,1836.45,120.08
11.286666,1837.49,122.73
11.303334,1838.45,125.50
11.320000,1841.10,120.10
11.336666,1844.11,112.82
11.353334,1847.03,105.82
11.370000,1849.87,99.11
11.386666,1852.61,92.67
11.403334,1855.27,86.51
11.420000,1857.85,80.61
11.436666,1860.34,74.98
11.453334,1862.75,69.60
11.470000,1865.08,64.47
11.486666,1867.33,59.60
11.503334,1869.51,54.97
11.520000,1871.60,50.58
11.536666,1873.63,46.42
11.553334,1875.57,42.49
11.570000,1877.45,38.79
11.586666,1879.25,35.32
11.603334,1880.98,32.06
11.620000,1882.64,29.02
11.636666,1884.24,26.18
11.653334,1885.76,23.55
11.670000,1887.22,21.13
11.686666,1888.62,18.90
11.703334,1888.42,16.57
11.720000,1879.60,12.75
11.736666,1870.59,9.09
11.753334,1861.39,5.60
11.770000,,
11.786666,,
11.803334,,
11.820000,,
11.836666,,
11.853334,,
11.870000,,
11.886666,,
11.903334,,
11.920000,,
11.936666,,
11.953334,,
11.970000,,
11.986666,,
12.003334,,
12.020000,,
12.036666,,
12.053334,,
12.070000,,
12.086666,,
12.103334,,
12.120000,,
12.136666,,
12.153334,,
12.170000,,
12.186666,,
12.203334,,
12.220000,,
12.236666,,
12.253334,,
12.270000,1470.45,5.41
12.286666,1454.03,9.75
12.303334,1437.34,14.42
12.320000,1420.40,19.43
12.336666,1403.19,24.79
12.353334,1385.71,30.51
12.370000,1367.96,36.58
12.386666,1349.95,43.02
12.403334,1331.67,49.83
12.420000,1313.12,57.02
12.436666,1294.30,64.59
12.453334,1275.20,72.56
12.470000,1255.84,80.93
12.486666,1236.21,89.69
12.503334,1216.31,98.87
12.520000,1196.15,108.46
12.536666,1175.71,118.48
12.553334,1155.01,128.92
12.570000,1134.05,139.80
12.586666,1112.82,151.11
12.603334,1091.34,162.87
12.620000,1069.61,175.07
12.636666,1047.62,187.73
12.653334,1025.38,200.84
12.670000,1002.91,214.41
12.686666,980.19,228.45
12.703334,957.25,242.95
12.720000,934.08,257.92
12.736666,910.69,273.36
12.753334,887.09,289.27
12.770000,863.28,305.65
12.786666,839.28,322.51
12.803334,815.10,339.84
12.820000,790.73,357.64
12.836666,766.20,375.92
12.853334,741.51,394.66
12.870000,716.67,413.87
12.886666,691.69,433.54
12.903334,666.59,453.67
12.920000,645.15,457.61
12.936666,625.35,454.82
12.953334,605.23,452.27
12.970000,584.79,450.00
12.986666,564.05,447.99
13.003334,542.99,446.26
13.020000,521.61,444.81
13.036666,499.91,443.66
13.053334,477.90,442.81
13.070000,455.56,442.28
13.086666,432.91,442.05
13.103334,409.93,442.16
13.120000,386.63,442.60
13.136666,363.01,443.38
13.153334,339.06,444.51
13.170000,314.79,446.00
13.186666,290.18,447.86
