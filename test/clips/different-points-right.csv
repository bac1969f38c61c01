time,x,y
0.003333,,
0.020000,,
0.036667,,
0.053333,,
0.070000,,
0.086667,,
0.103333,,
0.120000,,
0.136667,,
0.153333,1716.83,14.51
0.170000,1709.09,25.53
0.186667,1701.06,37.19
0.203333,1692.75,49.52
0.220000,1684.13,62.55
0.236667,1675.21,76.28
0.253333,1665.97,90.76
0.270000,1656.39,106.01
0.286667,1646.48,122.05
0.303333,1636.20,138.92
0.320000,1625.56,156.65
0.336667,1614.54,175.27
0.353333,1603.12,194.81
0.370000,1591.28,215.31
0.386667,1579.01,236.81
0.403333,1566.30,259.35
0.420000,1553.13,282.97
0.436667,1539.47,307.70
0.453333,1525.31,333.59
0.470000,1510.62,360.69
0.486667,1495.40,389.05
0.503333,1480.00,417.35
0.520000,1471.70,420.11
0.536667,1463.12,423.26
0.553333,1454.17,426.89
0.570000,1444.82,431.03
0.586667,1435.06,435.70
0.603333,1424.86,440.92
0.620000,1414.21,446.74
0.636667,1403.08,453.18
0.653333,1391.45,460.27
0.670000,1379.30,468.06
0.686667,1366.58,476.57
0.703333,1353.28,485.86
0.720000,1339.37,495.97
0.736667,1324.81,506.93
0.753333,1309.56,518.81
0.770000,1293.60,531.65
0.786667,1276.87,545.52
0.803333,1259.34,560.48
0.820000,1240.96,576.58
0.836667,1249.79,565.66
0.853333,1280.24,533.49
0.870000,1309.23,503.24
0.886667,1336.84,474.81
0.903333,1363.14,448.09
0.920000,1388.22,422.98
0.936667,1412.14,399.40
0.953333,1434.96,377.26
0.970000,1456.74,356.47
0.986667,1477.55,336.97
1.003333,1497.42,318.68
1.020000,1516.42,301.52
1.036667,1534.60,285.46
1.053333,1551.98,270.41
1.070000,1568.62,256.33
1.086667,1584.55,243.18
1.103333,1599.80,230.89
1.120000,1614.42,219.42
1.136667,1628.43,208.74
1.153333,1641.86,198.81
1.170000,1654.73,189.58
1.186667,1667.08,181.02
1.203333,1678.93,173.10
1.220000,1690.30,165.79
1.236667,1701.21,159.06
1.253333,1711.68,152.89
1.270000,1721.73,147.24
1.286667,1731.38,142.09
1.303333,1740.64,137.43
1.320000,1749.53,133.22
1.336667,1758.07,129.45
1.353333,1766.27,126.10
1.370000,1774.15,123.15
1.386667,1781.71,120.58
1.403333,1788.97,118.38
1.420000,1795.94,116.53
1.436667,1802.62,115.02
1.453333,1809.05,113.83
1.470000,1815.21,112.95
1.486667,1821.12,112.36
1.503333,1826.79,112.06
1.520000,1832.23,112.02
1.536667,1837.45,112.25
1.553333,1842.45,112.73
1.570000,1847.25,113.45
1.586667,1851.84,114.40
1.603333,1856.24,115.58
1.620000,1860.46,116.96
1.636667,1864.49,118.55
1.653333,1868.35,120.33
1.670000,1872.04,122.31
1.686667,1875.56,124.46
1.703333,1878.93,126.79
1.720000,1882.15,129.28
1.736667,1885.22,131.94
1.753333,1888.14,134.74
1.770000,1890.93,137.70
1.786667,1893.59,140.80
1.803333,1896.11,144.04
1.820000,1898.51,147.41
1.836667,1900.79,150.90
1.853333,1902.95,154.52
1.870000,1904.99,158.25
1.886667,1906.93,162.10
1.903333,1908.76,166.05
1.920000,1910.49,170.11
1.936667,1913.07,169.91
1.953333,,
1.970000,,
1.986667,,
2.003333,,
2.020000,,
2.036667,,
2.053333,,
2.070000,,
2.086667,,
2.103333,,
2.120000,,
2.136667,,
2.153333,,
2.170000,,
2.186667,,
2.203333,,
2.220000,,
2.236667,,
2.253333,,
2.270000,,
2.286667,,
2.303333,,
2.320000,,
2.336667,,
2.353333,,
2.370000,,
2.386667,,
2.403333,,
2.420000,,
2.436667,,
2.453333,,
2.470000,,
2.486667,,
2.503333,,
2.520000,,
2.536667,1903.56,29.87
2.553333,1890.92,27.70
2.570000,1878.08,25.73
2.586667,1865.04,23.98
2.603333,1851.81,22.44
2.620000,1838.38,21.12
2.636667,1824.75,20.03
2.653333,1810.92,19.16
2.670000,1796.89,18.52
2.686667,1782.66,18.11
2.703333,1768.23,17.95
2.720000,1753.60,18.02
2.736667,1738.77,18.34
2.753333,1723.74,18.91
2.770000,1708.50,19.73
2.786667,1693.06,20.80
2.803333,1677.42,22.14
2.820000,1661.57,23.74
2.836667,1645.52,25.61
2.853333,1629.27,27.76
2.870000,1612.82,30.18
2.886667,1596.16,32.88
2.903333,1579.31,35.86
2.920000,1562.25,39.13
2.936667,1544.99,42.70
2.953333,1527.53,46.56
2.970000,1509.87,50.72
2.986667,1492.02,55.19
3.003333,1473.97,59.96
3.020000,1455.72,65.04
3.036667,1437.28,70.44
3.053333,1418.65,76.15
3.070000,1399.83,82.19
3.086667,1380.82,88.55
3.103333,1361.62,95.24
3.120000,1342.25,102.26
3.136667,1322.69,109.62
3.153333,1302.96,117.31
3.170000,1283.06,125.34
3.186667,1262.99,133.71
3.203333,1242.75,142.43
3.220000,1222.35,151.49
3.236667,1201.80,160.90
3.253333,1181.10,170.66
3.270000,1160.25,180.77
3.286667,1139.26,191.23
3.303333,1118.14,202.04
3.320000,1096.89,213.20
3.336667,1075.52,224.72
3.353333,1054.04,236.58
3.370000,1032.45,248.80
3.386667,1010.76,261.37
3.403333,988.97,274.28
3.420000,967.11,287.54
3.436667,945.16,301.15
3.453333,923.16,315.10
3.470000,901.09,329.38
3.486667,878.97,344.01
3.503333,856.82,358.96
3.520000,834.63,374.24
3.536667,812.43,389.85
3.553333,794.47,390.60
3.570000,777.95,386.76
3.586667,761.25,383.16
3.603333,744.38,379.79
3.620000,727.32,376.66
3.636667,710.09,373.78
3.653333,692.69,371.15
3.670000,675.12,368.78
3.686667,657.38,366.67
3.703333,639.47,364.82
3.720000,621.40,363.25
3.736667,603.18,361.96
3.753333,584.80,360.95
3.770000,566.26,360.22
3.786667,547.58,359.79
3.803333,528.75,359.66
3.820000,509.79,359.82
