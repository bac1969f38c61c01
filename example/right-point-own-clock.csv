time,x,y
41.3900,1733.4,8.1
41.4000,1729.7,14.5
41.4100,1725.9,21.2
41.4200,1722.1,28.2
41.4300,1718.1,35.4
41.4400,1714.0,42.9
41.4500,1709.9,50.6
41.4600,1705.6,58.6
41.4700,1701.3,66.8
41.4800,1696.8,75.4
41.4900,1692.3,84.2
41.5000,1687.6,93.3
41.5100,1682.8,102.8
41.5200,1677.9,112.5
41.5300,1672.9,122.5
41.5400,1667.8,132.9
41.5500,1662.5,143.6
41.5600,1657.1,154.6
41.5700,1651.6,166.0
41.5800,1645.9,177.8
41.5900,1640.1,189.9
41.6000,1634.2,202.3
41.6100,1628.1,215.2
41.6200,1621.9,228.4
41.6300,1615.5,242.1
41.6400,1609.0,256.2
41.6500,1602.3,270.7
41.6600,1595.5,285.6
41.6700,1588.5,301.0
41.6800,1581.3,316.8
41.6900,1573.9,333.1
41.7000,1566.3,349.9
41.7100,1558.6,367.2
41.7200,1550.7,385.0
41.7300,1542.5,403.3
41.7400,1534.2,422.1
41.7500,1525.6,441.5
41.7600,1520.4,448.3
41.7700,1516.3,450.7
41.7800,1512.2,453.3
41.7900,1507.8,456.1
41.8000,1503.4,459.1
41.8100,1498.8,462.4
41.8200,1494.1,465.8
41.8300,1489.3,469.5
41.8400,1484.3,473.4
41.8500,1479.1,477.5
41.8600,1473.8,481.9
41.8700,1468.3,486.6
41.8800,1462.7,491.5
41.8900,1456.9,496.7
41.9000,1450.9,502.2
41.9100,1444.8,508.0
41.9200,1438.4,514.1
41.9300,1431.8,520.5
41.9400,1425.1,527.2
41.9500,1418.1,534.3
41.9600,1410.9,541.7
41.9700,1403.5,549.6
41.9800,1395.8,557.8
41.9900,1387.9,566.4
42.0000,1379.8,575.4
42.0100,1371.4,584.8
42.0200,1362.7,594.7
42.0300,1353.7,605.1
42.0400,1344.4,616.0
42.0500,1334.8,627.3
42.0600,1324.9,639.2
42.0700,1314.7,651.6
42.0800,1304.1,664.6
42.0900,1293.2,678.2
42.1000,1281.8,692.4
42.1100,1270.1,707.3
42.1200,1258.0,722.8
42.1300,1245.5,739.1
42.1400,1232.5,756.0
42.1500,1219.0,773.8
42.1600,1205.1,792.3
42.1700,1190.7,811.6
42.1800,1175.7,831.9
42.1900,1160.2,853.0
42.2000,1144.2,875.0
42.2100,1132.8,891.3
42.2200,1167.4,848.4
42.2300,1200.3,807.7
42.2400,1231.7,769.1
42.2500,1261.6,732.4
42.2600,1290.1,697.6
42.2700,1317.3,664.6
42.2800,1343.2,633.2
42.2900,1368.0,603.4
42.3000,1391.6,575.1
42.3100,1414.3,548.2
42.3200,1435.9,522.5
42.3300,1456.6,498.2
42.3400,1476.4,475.0
42.3500,1495.4,452.9
42.3600,1513.6,431.9
42.3700,1531.1,412.0
42.3800,1547.9,392.9
42.3900,1564.0,374.8
42.4000,1579.5,357.5
42.4100,1594.3,341.0
42.4200,1608.7,325.3
42.4300,1622.4,310.3
42.4400,1635.7,296.1
42.4500,1648.4,282.4
42.4600,1660.7,269.5
42.4700,1672.6,257.1
42.4800,1684.0,245.3
42.4900,1695.1,234.1
42.5000,1705.7,223.3
42.5100,1716.0,213.1
42.5200,1725.9,203.4
42.5300,1735.5,194.1
42.5400,1744.8,185.2
42.5500,1753.7,176.8
42.5600,1762.4,168.7
42.5700,1770.7,161.1
42.5800,1778.8,153.8
42.5900,1786.7,146.9
42.6000,1794.2,140.3
42.6100,1801.6,134.1
42.6200,1808.7,128.1
42.6300,1815.6,122.5
42.6400,1822.2,117.1
42.6500,1828.7,112.1
42.6600,1834.9,107.3
42.6700,1841.0,102.7
42.6800,1846.8,98.4
42.6900,1852.5,94.4
42.7000,1858.0,90.6
42.7100,1863.3,87.0
42.7200,1868.5,83.6
42.7300,1873.5,80.4
42.7400,1878.4,77.4
42.7500,1883.1,74.7
42.7600,1887.6,72.1
42.7700,1892.0,69.7
42.7800,1896.3,67.4
42.7900,1900.5,65.4
42.8000,1904.5,63.5
42.8100,1908.4,61.8
42.8200,1912.2,60.2
44.0100,1910.2,7.5
44.0200,1903.5,7.7
44.0300,1896.7,8.0
44.0400,1889.8,8.4
44.0500,1882.9,8.9
44.0600,1875.8,9.5
44.0700,1868.7,10.2
44.0800,1861.4,11.0
44.0900,1854.1,11.9
44.1000,1846.7,12.9
44.1100,1839.1,14.0
44.1200,1831.5,15.3
44.1300,1823.8,16.6
44.1400,1816.0,18.1
44.1500,1808.0,19.6
44.1600,1800.0,21.3
44.1700,1791.9,23.2
44.1800,1783.7,25.1
44.1900,1775.3,27.1
44.2000,1766.9,29.3
44.2100,1758.4,31.6
44.2200,1749.7,34.0
44.2300,1741.0,36.6
44.2400,1732.1,39.3
44.2500,1723.1,42.1
44.2600,1714.1,45.0
44.2700,1704.9,48.1
44.2800,1695.6,51.3
44.2900,1686.2,54.7
44.3000,1676.6,58.2
44.3100,1667.0,61.8
44.3200,1657.3,65.6
44.3300,1647.4,69.5
44.3400,1637.4,73.6
44.3500,1627.3,77.8
44.3600,1617.1,82.2
44.3700,1606.7,86.7
44.3800,1596.3,91.4
44.3900,1585.7,96.2
44.4000,1575.0,101.2
44.4100,1564.2,106.4
44.4200,1553.2,111.7
44.4300,1542.1,117.2
44.4400,1530.9,122.9
44.4500,1519.6,128.7
44.4600,1508.2,134.7
44.4700,1496.6,140.9
44.4800,1484.9,147.2
44.4900,1473.0,153.8
44.5000,1461.1,160.5
44.5100,1449.0,167.4
44.5200,1436.7,174.4
44.5300,1424.4,181.7
44.5400,1411.9,189.2
44.5500,1399.2,196.8
44.5600,1386.5,204.6
44.5700,1373.6,212.7
44.5800,1360.5,220.9
44.5900,1347.3,229.3
44.6000,1334.0,238.0
44.6100,1320.6,246.8
44.6200,1307.0,255.8
44.6300,1293.3,265.1
44.6400,1279.5,274.5
44.6500,1265.5,284.2
44.6600,1251.4,294.0
44.6700,1237.1,304.1
44.6800,1222.7,314.4
44.6900,1208.2,324.9
44.7000,1193.5,335.7
44.7100,1178.7,346.6
44.7200,1163.8,357.8
44.7300,1148.8,369.2
44.7400,1133.6,380.8
44.7500,1118.3,392.6
44.7600,1102.8,404.7
44.7700,1087.3,416.9
44.7800,1071.6,429.4
44.7900,1055.8,442.2
44.8000,1039.8,455.1
44.8100,1023.8,468.3
44.8200,1007.6,481.7
44.8300,991.3,495.3
44.8400,974.9,509.2
44.8500,958.4,523.2
44.8600,941.8,537.5
44.8700,925.1,552.0
44.8800,908.2,566.8
44.8900,893.7,573.2
44.9000,881.5,572.4
44.9100,869.1,571.7
44.9200,856.5,571.1
44.9300,843.8,570.6
44.9400,830.9,570.2
44.9500,817.9,569.9
44.9600,804.7,569.8
44.9700,791.3,569.8
44.9800,777.8,569.9
44.9900,764.1,570.2
45.0000,750.2,570.6
45.0100,736.1,571.1
45.0200,721.9,571.7
45.0300,707.5,572.5
45.0400,693.0,573.5
45.0500,678.2,574.6
45.0600,663.3,575.8
45.0700,648.2,577.2
45.0800,632.9,578.7
45.0900,617.5,580.4
45.1000,601.9,582.2
45.1100,586.0,584.2
45.1200,570.1,586.4
45.1300,553.9,588.8
45.1400,537.5,591.3
45.1500,521.0,593.9
45.1600,504.3,596.8
45.1700,487.4,599.8
45.1800,470.3,603.1
45.1900,453.0,606.5
45.2000,435.6,610.1
45.2100,417.9,613.8
45.2200,400.1,617.8
45.2300,382.1,622.0
45.2400,363.8,626.4
45.2500,345.4,630.9
45.2600,326.8,635.7
45.2700,308.0,640.7
45.2800,289.0,645.9
45.2900,269.9,651.3
45.3000,250.5,657.0
45.3100,230.9,662.9
45.3200,211.1,669.0
45.3300,191.1,675.3
45.3400,170.8,681.8
45.3500,150.4,688.6
45.3600,129.7,695.7
45.3700,108.8,703.0
45.3800,87.7,710.5
45.3900,66.4,718.3
45.4000,44.8,726.4
45.4100,23.0,734.7
