time,x,y
0.0000,1636.6,351.4
0.0100,1635.7,354.0
0.0200,1634.7,356.8
0.0300,1633.7,359.6
0.0400,1632.7,362.6
0.0500,1631.7,365.6
0.0600,1630.6,368.8
0.0700,1629.5,372.0
0.0800,1628.4,375.4
0.0900,1627.3,378.8
0.1000,1626.1,382.4
0.1100,1624.9,386.0
0.1200,1623.7,389.8
0.1300,1622.5,393.7
0.1400,1621.3,397.6
0.1500,1620.0,401.7
0.1600,1618.7,405.8
0.1700,1617.4,410.1
0.1800,1616.1,414.4
0.1900,1614.8,418.9
0.2000,1613.4,423.5
0.2100,1612.0,428.1
0.2200,1610.6,432.9
0.2300,1609.2,437.7
0.2400,1607.7,442.6
0.2500,1606.3,447.7
0.2600,1604.8,452.8
0.2700,1603.3,458.0
0.2800,1601.7,463.4
0.2900,1600.2,468.8
0.3000,1598.9,473.1
0.3100,1599.1,470.7
0.3200,1599.3,468.5
0.3300,1599.4,466.5
0.3400,1599.5,464.6
0.3500,1599.6,462.7
0.3600,1599.7,461.0
0.3700,1599.7,459.3
0.3800,1599.7,457.7
0.3900,1599.8,456.2
0.4000,1599.7,454.8
0.4100,1599.7,453.5
0.4200,1599.7,452.3
0.4300,1599.6,451.2
0.4400,1599.5,450.2
0.4500,1599.4,449.3
0.4600,1599.2,448.5
0.4700,1599.1,447.8
0.4800,1598.9,447.1
0.4900,1598.7,446.6
0.5000,1598.5,446.2
0.5100,1598.3,445.8
0.5200,1598.0,445.6
0.5300,1597.7,445.5
0.5400,1597.4,445.5
0.5500,1597.1,445.5
0.5600,1596.7,445.7
0.5700,1596.4,446.0
0.5800,1596.0,446.4
0.5900,1595.6,446.9
0.6000,1595.1,447.5
0.6100,1594.7,448.1
0.6200,1594.2,448.9
0.6300,1593.7,449.8
0.6400,1593.2,450.8
0.6500,1592.6,452.0
0.6600,1592.0,453.2
0.6700,1591.4,454.5
0.6800,1590.8,455.9
0.6900,1590.2,457.4
0.7000,1589.5,459.1
0.7100,1588.9,460.8
0.7200,1588.2,462.6
0.7300,1587.4,464.6
0.7400,1586.7,466.7
0.7500,1585.9,468.8
0.7600,1585.2,471.1
0.7700,1584.3,473.4
0.7800,1583.5,475.9
0.7900,1582.7,478.5
0.8000,1581.8,481.2
0.8100,1580.9,484.0
0.8200,1580.0,486.9
0.8300,1579.0,489.9
0.8400,1578.1,493.0
0.8500,1577.1,496.2
0.8600,1576.1,499.5
0.8700,1575.1,502.9
0.8800,1574.0,506.4
0.8900,1573.0,510.1
0.9000,1571.9,513.8
0.9100,1570.8,517.6
0.9200,1569.6,521.5
0.9300,1568.5,525.5
0.9400,1567.3,529.7
0.9500,1566.1,533.9
0.9600,1565.4,536.1
0.9700,1565.5,534.4
0.9800,1565.6,532.7
0.9900,1565.7,531.2
1.0000,1565.7,529.8
1.0100,1565.8,528.5
1.0200,1565.8,527.2
1.0300,1565.8,526.1
1.0400,1565.8,525.1
1.0500,1565.7,524.2
1.0600,1565.7,523.3
1.0700,1565.6,522.6
1.0800,1565.5,522.0
1.0900,1565.3,521.5
1.1000,1565.2,521.0
1.1100,1565.0,520.7
1.1200,1564.8,520.5
1.1300,1564.6,520.4
1.1400,1564.3,520.4
1.1500,1564.1,520.5
1.1600,1563.8,520.7
1.1700,1563.5,521.0
1.1800,1563.2,521.4
1.1900,1562.8,522.0
1.2000,1562.5,522.6
1.2100,1562.1,523.3
1.2200,1561.7,524.2
1.2300,1561.2,525.1
1.2400,1560.8,526.2
1.2500,1560.3,527.3
1.2600,1559.8,528.6
1.2700,1559.3,530.0
1.2800,1558.8,531.4
1.2900,1558.2,533.0
1.3000,1557.6,534.7
1.3100,1557.0,536.5
1.3200,1556.4,538.4
1.3300,1555.8,540.4
1.3400,1555.1,542.5
1.3500,1554.4,544.8
1.3600,1553.7,547.1
1.3700,1553.0,549.5
1.3800,1552.2,552.1
1.3900,1551.5,554.7
1.4000,1550.7,557.5
1.4100,1549.8,560.3
1.4200,1549.0,563.3
1.4300,1548.2,566.3
1.4400,1547.3,569.5
1.4500,1546.6,571.9
1.4600,1546.7,570.5
1.4700,1546.8,569.2
1.4800,1546.8,568.1
1.4900,1546.9,567.0
1.5000,1546.9,566.1
1.5100,1546.9,565.3
1.5200,1546.8,564.5
1.5300,1546.8,563.9
1.5400,1546.7,563.4
1.5500,1546.6,563.0
1.5600,1546.5,562.6
1.5700,1546.4,562.4
1.5800,1546.3,562.3
1.5900,1546.1,562.3
1.6000,1545.9,562.5
1.6100,1545.7,562.7
1.6200,1545.4,563.0
1.6300,1545.2,563.4
1.6400,1544.9,564.0
1.6500,1544.6,564.6
1.6600,1544.3,565.4
1.6700,1543.9,566.2
1.6800,1543.6,567.2
1.6900,1543.2,568.2
1.7000,1542.8,569.4
1.7100,1542.4,570.7
1.7200,1541.9,572.1
1.7300,1541.4,573.6
1.7400,1540.9,575.2
