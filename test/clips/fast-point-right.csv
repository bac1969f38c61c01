time,x,y
7.091500,,
7.099833,,
7.108167,,
7.116500,,
7.124833,,
7.133167,,
7.141500,,
7.149833,,
7.158167,,
7.166500,,
7.174833,,
7.183167,,
7.191500,,
7.199833,,
7.208167,,
7.216500,,
7.224833,,
7.233167,1727.89,9.17
7.241500,1724.56,14.47
7.249833,1721.18,19.92
7.258167,1717.73,25.54
7.266500,1714.22,31.32
7.274833,1710.64,37.26
7.283167,1706.99,43.37
7.291500,1703.27,49.66
7.299833,1699.49,56.11
7.308167,1695.63,62.75
7.316500,1691.71,69.57
7.324833,1687.71,76.57
7.333167,1683.64,83.75
7.341500,1679.49,91.13
7.349833,1675.26,98.71
7.358167,1670.96,106.48
7.366500,1666.57,114.45
7.374833,1662.11,122.63
7.383167,1657.56,131.02
7.391500,1652.92,139.63
7.399833,1648.21,148.45
7.408167,1643.40,157.49
7.416500,1638.50,166.76
7.424833,1633.52,176.26
7.433167,1628.44,185.99
7.441500,1623.26,195.97
7.449833,1617.99,206.18
7.458167,1612.62,216.65
7.466500,1607.15,227.37
7.474833,1601.58,238.35
7.483167,1595.90,249.60
7.491500,1590.12,261.11
7.499833,1584.23,272.90
7.508167,1578.22,284.97
7.516500,1572.11,297.32
7.524833,1565.87,309.96
7.533167,1559.52,322.91
7.541500,1553.05,336.15
7.549833,1546.46,349.70
7.558167,1539.73,363.57
7.566500,1532.88,377.76
7.574833,1525.90,392.27
7.583167,1518.79,407.12
7.591500,1511.70,421.78
7.599833,1508.00,423.81
7.608167,1504.47,425.32
7.616500,1500.85,426.95
7.624833,1497.15,428.70
7.633167,1493.36,430.57
7.641500,1489.49,432.57
7.649833,1485.53,434.70
7.658167,1481.48,436.96
7.666500,1477.33,439.35
7.674833,1473.09,441.89
7.683167,1468.75,444.57
7.691500,1464.31,447.40
7.699833,1459.77,450.38
7.708167,1455.12,453.51
7.716500,1450.37,456.81
7.724833,1445.50,460.27
7.733167,1440.52,463.90
7.741500,1435.42,467.70
7.749833,1430.20,471.68
7.758167,1424.86,475.84
7.766500,1419.39,480.19
7.774833,1413.79,484.74
7.783167,1408.06,489.49
7.791500,1402.19,494.44
7.799833,1396.19,499.60
7.808167,1390.03,504.98
7.816500,1383.73,510.59
7.824833,1377.28,516.42
7.833167,1370.67,522.49
7.841500,1363.90,528.81
7.849833,1356.96,535.37
7.858167,1349.85,542.20
7.866500,1342.56,549.29
7.874833,1335.10,556.66
7.883167,1327.45,564.31
7.891500,1319.61,572.25
7.899833,1324.02,564.93
7.908167,1337.08,546.91
7.916500,1349.74,529.54
7.924833,1362.02,512.77
7.933167,1373.94,496.59
7.941500,1385.50,480.98
7.949833,1396.73,465.92
7.958167,1407.62,451.38
7.966500,1418.21,437.35
7.974833,1428.48,423.81
7.983167,1438.47,410.73
7.991500,1448.17,398.11
7.999833,1457.61,385.93
8.008167,1466.78,374.17
8.016500,1475.70,362.82
8.024833,1484.37,351.86
8.033167,1492.81,341.27
8.041500,1501.02,331.06
8.049833,1509.01,321.20
8.058167,1516.79,311.68
8.066500,1524.36,302.49
8.074833,1531.73,293.62
8.083167,1538.91,285.05
8.091500,1545.91,276.79
8.099833,1552.73,268.82
8.108167,1559.37,261.12
8.116500,1565.84,253.70
8.124833,1572.15,246.54
8.133167,1578.30,239.63
8.141500,1584.30,232.97
8.149833,1590.15,226.55
8.158167,1595.85,220.36
8.166500,1601.41,214.40
8.174833,1606.84,208.65
8.183167,1612.13,203.11
8.191500,1617.30,197.78
8.199833,1622.34,192.64
8.208167,1627.26,187.70
8.216500,1632.06,182.95
8.224833,1636.75,178.38
8.233167,1641.33,173.98
8.241500,1645.79,169.76
8.249833,1650.15,165.70
8.258167,1654.41,161.81
8.266500,1658.57,158.07
8.274833,1662.63,154.49
8.283167,1666.60,151.06
8.291500,1670.48,147.77
8.299833,1674.26,144.62
8.308167,1677.96,141.61
8.316500,1681.57,138.74
8.324833,1685.10,136.00
8.333167,1688.54,133.38
8.341500,1691.91,130.89
8.349833,1695.20,128.51
8.358167,1698.41,126.26
8.366500,1701.55,124.12
8.374833,1704.62,122.09
8.383167,1707.62,120.17
8.391500,1710.55,118.36
8.399833,1713.41,116.65
8.408167,1716.21,115.04
8.416500,1718.94,113.52
8.424833,1721.61,112.11
8.433167,1724.22,110.79
8.441500,1726.77,109.56
8.449833,1729.26,108.42
8.458167,1731.69,107.36
8.466500,1734.07,106.40
8.474833,1736.39,105.51
8.483167,1738.66,104.71
8.491500,1740.88,103.98
8.499833,1743.04,103.33
8.508167,1745.16,102.76
8.516500,1747.23,102.26
8.524833,1749.24,101.84
8.533167,1751.22,101.48
8.541500,1753.14,101.19
8.549833,1755.02,100.97
8.558167,1756.86,100.82
8.566500,1758.65,100.73
8.574833,1760.40,100.70
8.583167,1762.11,100.74
8.591500,1763.78,100.83
8.599833,1765.41,100.99
8.608167,1767.00,101.20
8.616500,1768.55,101.47
8.624833,1770.07,101.79
8.633167,1771.55,102.16
8.641500,1772.99,102.59
8.649833,1774.39,103.07
8.658167,1775.77,103.60
8.666500,1777.10,104.18
8.674833,1778.41,104.81
8.683167,1779.68,105.49
8.691500,1780.92,106.21
8.699833,1782.13,106.98
8.708167,1783.30,107.79
8.716500,1784.45,108.64
8.724833,1785.57,109.54
8.733167,1786.66,110.48
8.741500,1787.71,111.46
8.749833,1788.75,112.48
8.758167,1789.75,113.54
8.766500,1790.73,114.64
8.774833,1791.68,115.77
8.783167,1792.60,116.94
8.791500,1793.50,118.15
8.799833,1794.37,119.39
8.808167,1795.22,120.67
8.816500,1796.04,121.98
8.824833,1796.84,123.32
8.833167,1797.62,124.69
8.841500,1798.37,126.10
8.849833,1799.10,127.54
8.858167,1799.81,129.01
8.866500,1800.50,130.51
8.874833,1801.16,132.04
8.883167,1801.81,133.59
8.891500,1802.43,135.18
8.899833,1803.04,136.79
8.908167,1803.62,138.43
8.916500,1804.18,140.10
8.924833,1804.94,140.72
8.933167,1806.50,137.12
8.941500,1808.02,133.69
8.949833,1809.51,130.32
8.958167,1810.99,127.01
8.966500,1812.45,123.77
8.974833,1813.89,120.59
8.983167,1815.31,117.47
8.991500,1816.71,114.41
8.999833,1818.09,111.41
9.008167,1819.46,108.47
9.016500,1820.80,105.60
9.024833,1822.13,102.78
9.033167,1823.44,100.03
9.041500,1824.73,97.33
9.049833,1826.00,94.69
9.058167,1827.26,92.11
9.066500,1828.50,89.59
9.074833,1829.72,87.13
9.083167,1830.92,84.72
9.091500,1832.10,82.37
9.099833,1833.27,80.08
9.108167,1834.42,77.84
9.116500,1835.55,75.66
9.124833,1836.66,73.53
9.133167,1837.76,71.46
9.141500,1838.84,69.45
9.149833,1839.90,67.49
9.158167,1840.95,65.58
9.166500,1841.98,63.73
9.174833,1842.99,61.93
9.183167,1843.99,60.18
9.191500,1844.97,58.48
9.199833,1845.93,56.84
9.208167,1846.88,55.25
9.216500,1847.81,53.71
9.224833,1848.72,52.22
9.233167,1849.62,50.78
9.241500,1850.50,49.39
9.249833,1851.37,48.06
9.258167,1852.22,46.77
9.266500,1853.05,45.53
9.274833,1853.87,44.34
9.283167,1854.67,43.20
9.291500,1855.46,42.10
9.299833,1856.23,41.06
9.308167,1854.49,39.90
9.316500,1852.08,38.74
9.324833,1849.64,37.62
9.333167,1847.16,36.56
9.341500,1844.63,35.54
9.349833,1842.07,34.58
9.358167,1839.48,33.66
9.366500,1836.84,32.79
9.374833,1834.16,31.97
9.383167,1831.44,31.20
9.391500,1828.68,30.49
9.399833,1825.87,29.82
9.408167,1823.03,29.21
9.416500,1820.14,28.66
9.424833,1817.21,28.16
9.433167,1814.24,27.71
9.441500,1811.23,27.32
9.449833,1808.17,26.99
9.458167,1805.06,26.72
9.466500,1801.91,26.50
9.474833,1798.72,26.35
9.483167,1795.47,26.25
9.491500,1792.19,26.22
9.499833,1788.85,26.24
9.508167,1785.47,26.34
9.516500,1782.04,26.49
9.524833,1778.56,26.71
9.533167,1775.03,26.99
9.541500,1771.45,27.34
9.549833,1767.83,27.76
9.558167,1764.15,28.25
9.566500,1760.42,28.80
9.574833,1756.64,29.43
9.583167,1752.81,30.13
9.591500,1748.92,30.90
9.599833,1744.98,31.74
9.608167,1740.99,32.66
9.616500,1736.95,33.65
9.624833,1732.84,34.72
9.633167,1728.69,35.86
9.641500,1724.47,37.09
9.649833,1720.20,38.39
9.658167,1715.88,39.77
9.666500,1711.49,41.24
9.674833,1707.05,42.79
9.683167,1702.55,44.42
9.691500,1697.98,46.14
9.699833,1693.36,47.95
9.708167,1688.68,49.84
9.716500,1683.93,51.82
9.724833,1679.13,53.90
9.733167,1674.25,56.06
9.741500,1669.32,58.32
9.749833,1664.32,60.67
9.758167,1659.26,63.11
9.766500,1654.13,65.66
9.774833,1648.93,68.30
9.783167,1643.67,71.04
9.791500,1638.34,73.88
9.799833,1632.94,76.82
9.808167,1627.47,79.87
9.816500,1621.93,83.02
9.824833,1616.32,86.28
9.833167,1610.64,89.65
9.841500,1604.89,93.13
9.849833,1599.06,96.72
9.858167,1593.16,100.42
9.866500,1587.19,104.23
9.874833,1581.14,108.17
9.883167,1575.01,112.21
9.891500,1568.81,116.38
9.899833,1562.53,120.67
9.908167,1556.17,125.08
9.916500,1549.73,129.62
9.924833,1543.21,134.28
9.933167,1536.61,139.07
9.941500,1529.92,143.99
9.949833,1523.16,149.04
9.958167,1516.31,154.23
9.966500,1509.37,159.55
9.974833,1502.35,165.00
9.983167,1495.25,170.60
9.991500,1488.05,176.33
9.999833,1480.77,182.21
10.008167,1473.40,188.23
10.016500,1465.93,194.40
10.024833,1458.38,200.71
10.033167,1450.74,207.18
10.041500,1443.00,213.80
10.049833,1435.17,220.57
10.058167,1427.24,227.50
10.066500,1419.22,234.58
10.074833,1411.10,241.83
10.083167,1402.89,249.24
10.091500,1394.57,256.81
10.099833,1386.16,264.55
10.108167,1377.65,272.45
10.116500,1369.04,280.53
10.124833,1360.32,288.78
10.133167,1351.50,297.21
10.141500,1342.58,305.81
10.149833,1333.56,314.59
10.158167,1324.43,323.55
10.166500,1315.19,332.69
10.174833,1305.85,342.02
10.183167,1296.40,351.53
10.191500,1286.84,361.23
10.199833,1277.17,371.13
10.208167,1267.40,381.21
10.216500,1257.51,391.49
10.224833,1247.51,401.97
10.233167,1237.40,412.65
10.241500,1227.18,423.52
10.249833,1216.85,434.60
10.258167,1206.40,445.88
10.266500,1195.85,457.37
10.274833,1185.17,469.07
10.283167,1174.39,480.97
10.291500,1163.49,493.08
10.299833,1152.47,505.41
10.308167,1141.34,517.95
10.316500,1130.10,530.71
10.324833,1118.74,543.68
10.333167,1107.27,556.87
10.341500,1095.68,570.28
10.349833,1083.98,583.90
10.358167,1072.16,597.75
10.366500,1060.23,611.82
10.374833,1048.18,626.12
10.383167,1036.02,640.64
10.391500,1024.36,653.07
10.399833,1015.84,653.78
10.408167,1007.25,654.73
10.416500,998.54,655.78
10.424833,989.70,656.94
10.433167,980.74,658.21
10.441500,971.65,659.58
10.449833,962.43,661.07
10.458167,953.08,662.67
10.466500,943.60,664.38
10.474833,933.98,666.22
10.483167,924.22,668.17
10.491500,914.33,670.25
10.499833,904.30,672.45
10.508167,894.13,674.78
10.516500,883.82,677.23
10.524833,873.36,679.82
10.533167,862.75,682.55
10.541500,852.00,685.41
10.549833,841.09,688.41
10.558167,830.03,691.56
10.566500,818.82,694.85
10.574833,807.46,698.29
10.583167,795.94,701.88
10.591500,784.25,705.62
10.599833,772.41,709.52
10.608167,760.41,713.58
10.616500,748.24,717.80
10.624833,735.90,722.19
10.633167,723.40,726.74
10.641500,710.72,731.47
10.649833,697.88,736.37
10.658167,684.85,741.45
10.666500,671.66,746.70
10.674833,658.29,752.15
