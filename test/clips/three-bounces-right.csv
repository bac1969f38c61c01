time,x,y
0.1400,1729.5,6.6
0.1500,1725.6,12.9
0.1600,1721.5,19.4
0.1700,1717.4,26.1
0.1800,1713.1,33.1
0.1900,1708.8,40.3
0.2000,1704.4,47.8
0.2100,1699.9,55.5
0.2200,1695.2,63.4
0.2300,1690.5,71.6
0.2400,1685.7,80.1
0.2500,1680.7,88.9
0.2600,1675.7,97.9
0.2700,1670.5,107.3
0.2800,1665.2,116.9
0.2900,1659.8,126.8
0.3000,1654.3,137.0
0.3100,1648.7,147.6
0.3200,1642.9,158.4
0.3300,1637.0,169.6
0.3400,1631.0,181.1
0.3500,1624.8,192.9
0.3600,1618.5,205.2
0.3700,1612.1,217.7
0.3800,1605.5,230.6
0.3900,1598.8,243.9
0.4000,1591.9,257.6
0.4100,1584.8,271.7
0.4200,1577.6,286.2
0.4300,1570.2,301.1
0.4400,1562.7,316.4
0.4500,1555.0,332.1
0.4600,1547.1,348.3
0.4700,1539.1,365.0
0.4800,1530.8,382.1
0.4900,1522.4,399.7
0.5000,1513.7,417.7
0.5100,1508.4,423.7
0.5200,1504.1,425.5
0.5300,1499.7,427.5
0.5400,1495.3,429.6
0.5500,1490.7,432.0
0.5600,1485.9,434.5
0.5700,1481.1,437.2
0.5800,1476.1,440.1
0.5900,1470.9,443.2
0.6000,1465.7,446.5
0.6100,1460.2,450.1
0.6200,1454.7,453.8
0.6300,1448.9,457.8
0.6400,1443.0,462.1
0.6500,1437.0,466.5
0.6600,1430.7,471.3
0.6700,1424.3,476.3
0.6800,1417.7,481.5
0.6900,1410.9,487.1
0.7000,1404.0,492.9
0.7100,1396.8,499.1
0.7200,1389.4,505.5
0.7300,1381.8,512.3
0.7400,1374.0,519.4
0.7500,1365.9,526.9
0.7600,1357.7,534.7
0.7700,1349.1,542.9
0.7800,1340.3,551.5
0.7900,1331.3,560.4
0.8000,1322.0,569.8
0.8100,1322.7,566.8
0.8200,1338.4,545.1
0.8300,1353.5,524.4
0.8400,1368.0,504.6
0.8500,1382.1,485.6
0.8600,1395.6,467.4
0.8700,1408.7,450.0
0.8800,1421.3,433.2
0.8900,1433.5,417.2
0.9000,1445.3,401.9
0.9100,1456.7,387.1
0.9200,1467.7,373.0
0.9300,1478.3,359.5
0.9400,1488.6,346.5
0.9500,1498.6,334.1
0.9600,1508.2,322.2
0.9700,1517.6,310.7
0.9800,1526.6,299.8
0.9900,1535.3,289.3
1.0000,1543.8,279.2
1.0100,1552.1,269.6
1.0200,1560.0,260.4
1.0300,1567.8,251.5
1.0400,1575.2,243.1
1.0500,1582.5,234.9
1.0600,1589.6,227.2
1.0700,1596.4,219.8
1.0800,1603.1,212.6
1.0900,1609.5,205.9
1.1000,1615.8,199.4
1.1100,1621.8,193.1
1.1200,1627.7,187.2
1.1300,1633.5,181.6
1.1400,1639.1,176.2
1.1500,1644.5,171.0
1.1600,1649.7,166.1
1.1700,1654.8,161.4
1.1800,1659.8,157.0
1.1900,1664.6,152.8
1.2000,1669.3,148.7
1.2100,1673.9,144.9
1.2200,1678.3,141.3
1.2300,1682.6,137.9
1.2400,1686.8,134.7
1.2500,1690.9,131.6
1.2600,1694.9,128.7
1.2700,1698.7,126.0
1.2800,1702.5,123.5
1.2900,1706.1,121.1
1.3000,1709.7,118.9
1.3100,1713.1,116.8
1.3200,1716.5,114.9
1.3300,1719.7,113.1
1.3400,1722.9,111.4
1.3500,1726.0,109.9
1.3600,1729.0,108.5
1.3700,1731.9,107.3
1.3800,1734.8,106.1
1.3900,1737.5,105.1
1.4000,1740.2,104.2
1.4100,1742.8,103.4
1.4200,1745.4,102.7
1.4300,1747.8,102.1
1.4400,1750.2,101.6
1.4500,1752.6,101.3
1.4600,1754.8,101.0
1.4700,1757.0,100.8
1.4800,1759.2,100.7
1.4900,1761.3,100.7
1.5000,1763.3,100.8
1.5100,1765.3,101.0
1.5200,1767.2,101.2
1.5300,1769.0,101.6
1.5400,1770.8,102.0
1.5500,1772.6,102.5
1.5600,1774.3,103.0
1.5700,1775.9,103.7
1.5800,1777.5,104.4
1.5900,1779.0,105.1
1.6000,1780.6,106.0
1.6100,1782.0,106.9
1.6200,1783.4,107.9
1.6300,1784.8,108.9
1.6400,1786.1,110.0
1.6500,1787.4,111.2
1.6600,1788.6,112.4
1.6700,1789.8,113.6
1.6800,1791.0,115.0
1.6900,1792.1,116.4
1.7000,1793.2,117.8
1.7100,1794.3,119.3
1.7200,1795.3,120.8
1.7300,1796.3,122.4
1.7400,1797.2,124.0
1.7500,1798.1,125.7
1.7600,1799.0,127.4
1.7700,1799.9,129.2
1.7800,1800.7,131.0
1.7900,1801.5,132.8
1.8000,1802.2,134.7
1.8100,1803.0,136.6
1.8200,1803.7,138.6
1.8300,1804.3,140.6
1.8400,1805.7,138.9
1.8500,1807.6,134.7
1.8600,1809.4,130.7
1.8700,1811.1,126.7
1.8800,1812.9,122.8
1.8900,1814.6,119.0
1.9000,1816.3,115.3
1.9100,1818.0,111.7
1.9200,1819.6,108.2
1.9300,1821.2,104.7
1.9400,1822.8,101.4
1.9500,1824.3,98.1
1.9600,1825.9,95.0
1.9700,1827.4,91.9
1.9800,1828.9,88.8
1.9900,1830.3,85.9
2.0000,1831.7,83.1
2.0100,1833.2,80.3
2.0200,1834.5,77.6
2.0300,1835.9,75.0
2.0400,1837.2,72.5
2.0500,1838.5,70.0
2.0600,1839.8,67.7
2.0700,1841.1,65.4
2.0800,1842.3,63.2
2.0900,1843.5,61.0
2.1000,1844.7,59.0
2.1100,1845.8,57.0
2.1200,1847.0,55.1
2.1300,1848.1,53.3
2.1400,1849.2,51.5
2.1500,1850.2,49.8
2.1600,1851.3,48.2
2.1700,1852.3,46.6
2.1800,1853.3,45.2
2.1900,1854.3,43.8
2.2000,1855.2,42.4
2.2100,1856.2,41.2
2.2200,1854.2,39.8
2.2300,1851.4,38.4
2.2400,1848.4,37.1
2.2500,1845.4,35.8
2.2600,1842.3,34.7
2.2700,1839.2,33.6
2.2800,1836.0,32.5
2.2900,1832.8,31.6
2.3000,1829.5,30.7
2.3100,1826.2,29.9
2.3200,1822.7,29.2
2.3300,1819.3,28.5
2.3400,1815.7,27.9
2.3500,1812.1,27.4
2.3600,1808.5,27.0
2.3700,1804.7,26.7
2.3800,1801.0,26.4
2.3900,1797.1,26.3
2.4000,1793.2,26.2
2.4100,1789.2,26.2
2.4200,1785.1,26.3
2.4300,1781.0,26.5
2.4400,1776.8,26.8
2.4500,1772.5,27.2
2.4600,1768.2,27.7
2.4700,1763.8,28.3
2.4800,1759.3,29.0
2.4900,1754.7,29.8
2.5000,1750.1,30.7
2.5100,1745.4,31.7
2.5200,1740.6,32.8
2.5300,1735.7,34.0
2.5400,1730.8,35.3
2.5500,1725.7,36.7
2.5600,1720.6,38.3
2.5700,1715.4,39.9
2.5800,1710.2,41.7
2.5900,1704.8,43.6
2.6000,1699.4,45.6
2.6100,1693.8,47.8
2.6200,1688.2,50.0
2.6300,1682.5,52.4
2.6400,1676.7,55.0
2.6500,1670.8,57.6
2.6600,1664.8,60.4
2.6700,1658.7,63.4
2.6800,1652.6,66.4
2.6900,1646.3,69.7
2.7000,1639.9,73.0
2.7100,1633.5,76.5
2.7200,1626.9,80.2
2.7300,1620.3,84.0
2.7400,1613.5,88.0
2.7500,1606.6,92.1
2.7600,1599.7,96.4
2.7700,1592.6,100.8
2.7800,1585.4,105.4
2.7900,1578.1,110.2
2.8000,1570.7,115.1
2.8100,1563.2,120.2
2.8200,1555.5,125.5
2.8300,1547.8,131.0
2.8400,1539.9,136.7
2.8500,1531.9,142.5
2.8600,1523.8,148.5
2.8700,1515.6,154.8
2.8800,1507.3,161.2
2.8900,1498.8,167.8
2.9000,1490.2,174.6
2.9100,1481.5,181.6
2.9200,1472.7,188.8
2.9300,1463.7,196.3
2.9400,1454.6,203.9
2.9500,1445.3,211.8
2.9600,1436.0,219.9
2.9700,1426.4,228.2
2.9800,1416.8,236.7
2.9900,1407.0,245.5
3.0000,1397.1,254.5
3.0100,1387.0,263.8
3.0200,1376.8,273.3
3.0300,1366.4,283.0
3.0400,1355.9,293.0
3.0500,1345.3,303.2
3.0600,1334.5,313.7
3.0700,1323.5,324.5
3.0800,1312.4,335.5
3.0900,1301.1,346.7
3.1000,1289.7,358.3
3.1100,1278.1,370.1
3.1200,1266.4,382.2
3.1300,1254.5,394.6
3.1400,1242.5,407.3
3.1500,1230.3,420.2
3.1600,1217.9,433.5
3.1700,1205.4,447.0
3.1800,1192.7,460.9
3.1900,1179.8,475.0
3.2000,1166.8,489.4
3.2100,1153.6,504.2
3.2200,1140.2,519.2
3.2300,1126.7,534.6
3.2400,1113.0,550.2
3.2500,1099.2,566.2
3.2600,1085.2,582.5
3.2700,1071.0,599.1
3.2800,1056.6,616.1
3.2900,1042.1,633.3
3.3000,1027.5,650.9
3.3100,1016.7,653.7
3.3200,1006.4,654.8
3.3300,995.9,656.1
3.3400,985.2,657.6
3.3500,974.4,659.2
3.3600,963.4,660.9
3.3700,952.1,662.8
3.3800,940.7,664.9
3.3900,929.1,667.2
3.4000,917.3,669.6
3.4100,905.3,672.2
3.4200,893.1,675.0
3.4300,880.7,678.0
3.4400,868.1,681.2
3.4500,855.2,684.5
3.4600,842.2,688.1
3.4700,828.9,691.9
3.4800,815.4,695.9
3.4900,801.7,700.1
3.5000,787.8,704.5
3.5100,773.6,709.1
3.5200,759.2,714.0
3.5300,744.6,719.1
3.5400,729.7,724.4
3.5500,714.5,730.0
3.5600,699.2,735.9
3.5700,683.5,742.0
3.5800,667.7,748.3
3.5900,651.5,754.9
3.6000,635.1,761.8
3.6100,618.5,769.0
3.6200,601.6,776.5
3.6300,584.4,784.2
3.6400,566.9,792.2
3.6500,549.2,800.6
3.6600,531.1,809.2
3.6700,512.8,818.2
3.6800,494.2,827.5
3.6900,475.3,837.1
3.7000,456.1,847.1
3.7100,436.6,857.4
3.7200,416.8,868.1
3.7300,396.7,879.1
3.7400,376.3,890.5
3.7500,355.5,902.2
3.7600,334.4,914.4
3.7700,313.0,927.0
3.7800,291.2,939.9
3.7900,269.0,953.3
3.8000,246.5,967.1
3.8100,223.6,981.4
3.8200,200.3,996.1
3.8300,176.6,1011.3
3.8400,152.5,1027.0
3.8500,127.9,1043.2
3.8600,102.8,1059.9
