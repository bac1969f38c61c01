time,x,y
1.241500,,
1.258167,,
1.274833,,
1.291500,,
1.308167,,
1.324833,,
1.341500,,
1.358167,,
1.374833,,
1.391500,1681.33,15.15
1.408167,1669.56,26.03
1.424833,1657.42,37.53
1.441500,1644.90,49.67
1.458167,1631.99,62.48
1.474833,1618.68,75.97
1.491500,1604.96,90.18
1.508167,1590.81,105.13
1.524833,1576.21,120.84
1.541500,1561.16,137.33
1.558167,1545.64,154.64
1.574833,1671.62,157.55
1.591500,1513.11,191.83
1.608167,1496.08,211.77
1.624833,1478.50,232.64
1.641500,1460.36,254.48
1.658167,1441.65,277.33
1.674833,1422.34,301.21
1.691500,1402.42,326.17
1.708167,1381.85,352.25
1.724833,1360.63,379.47
1.741500,1341.30,399.85
1.758167,1327.89,401.80
1.774833,1313.98,404.18
1.791500,1299.55,407.00
1.808167,1284.57,410.28
1.824833,1269.02,414.04
1.841500,1252.88,418.32
1.858167,1236.11,423.13
1.874833,1218.71,428.51
1.891500,1200.62,434.47
1.908167,1181.84,441.06
1.924833,1162.32,448.30
1.941500,1142.03,456.22
1.958167,1120.94,464.86
1.974833,1099.01,474.27
1.991500,1076.20,484.47
2.008167,1052.48,495.50
2.024833,1027.80,507.43
2.041500,1002.13,520.28
2.058167,975.40,534.11
2.074833,947.58,548.97
2.091500,918.62,564.92
2.108167,888.47,582.01
2.124833,857.07,600.30
2.141500,824.36,619.86
2.158167,790.29,640.75
2.174833,754.80,663.04
2.191500,746.10,662.37
2.208167,799.98,608.55
2.224833,849.76,559.47
2.241500,,
2.258167,,
2.274833,,
2.291500,,
2.308167,,
2.324833,,
2.341500,,
2.358167,,
2.374833,,
2.391500,,
2.408167,,
2.424833,,
2.441500,1257.23,194.84
2.458167,1276.75,180.06
2.474833,1295.20,166.46
2.491500,1312.66,153.96
2.508167,1329.18,142.48
2.524833,1344.84,131.95
2.541500,1359.69,122.30
2.558167,1373.79,113.46
2.574833,1387.18,105.39
2.591500,1399.92,98.03
2.608167,1412.04,91.34
2.624833,1423.58,85.27
2.641500,1434.57,79.78
2.658167,1445.06,74.84
2.674833,1455.06,70.42
2.691500,1464.60,66.48
2.708167,1473.71,63.00
2.724833,1482.42,59.95
2.741500,1490.74,57.30
2.758167,1498.70,55.03
2.774833,1506.32,53.12
2.791500,1513.60,51.56
2.808167,1520.58,50.31
2.824833,1527.25,49.38
2.841500,1533.65,48.73
2.858167,1539.78,48.36
2.874833,1545.65,48.24
2.891500,1551.28,48.38
2.908167,1556.68,48.75
2.924833,1561.86,49.34
2.941500,1566.82,50.15
2.958167,1571.58,51.16
2.974833,1576.15,52.36
2.991500,1580.53,53.75
3.008167,1584.74,55.31
3.024833,1588.77,57.03
3.041500,1592.64,58.92
3.058167,1596.36,60.96
3.074833,1599.92,63.14
3.091500,1603.34,65.46
3.108167,1606.63,67.92
3.124833,1609.77,70.50
3.141500,894.32,284.24
3.158167,1615.69,76.02
3.174833,1618.47,78.95
3.191500,1621.14,81.98
3.208167,1623.69,85.12
3.224833,1626.14,88.35
3.241500,1628.49,91.67
3.258167,1630.73,95.09
3.274833,1633.22,95.56
3.291500,1636.37,88.92
3.308167,1639.45,82.52
3.324833,1642.47,76.37
3.341500,1645.42,70.45
3.358167,1648.30,64.77
3.374833,1651.12,59.31
3.391500,1653.87,54.09
3.408167,1656.56,49.09
3.424833,1659.18,44.31
3.441500,1661.75,39.74
3.458167,1664.25,35.39
3.474833,1666.69,31.25
3.491500,1669.07,27.32
3.508167,1671.40,23.60
3.524833,1673.66,20.07
3.541500,1675.87,16.75
3.558167,1678.02,13.62
3.574833,1680.11,10.68
3.591500,1682.15,7.93
3.608167,1684.13,5.37
3.624833,,
3.641500,,
3.658167,,
3.674833,,
3.691500,,
3.708167,,
3.724833,,
3.741500,,
3.758167,,
3.774833,,
3.791500,,
3.808167,,
3.824833,,
3.841500,,
3.858167,,
3.874833,,
3.891500,,
3.908167,,
3.924833,,
3.941500,,
3.958167,,
3.974833,,
3.991500,1665.27,7.07
4.008167,1662.84,10.17
4.024833,1660.31,13.58
4.041500,1657.68,17.30
4.058167,1654.95,21.35
4.074833,1652.11,25.73
4.091500,1649.17,30.46
4.108167,1646.12,35.54
4.124833,1642.95,40.98
4.141500,1639.67,46.79
4.158167,1636.27,52.99
4.174833,1632.75,59.59
4.191500,1629.10,66.59
4.208167,1625.32,74.01
4.224833,1621.42,81.86
4.241500,1617.37,90.16
4.258167,1613.19,98.91
4.274833,1608.87,108.13
4.291500,1604.40,117.84
4.308167,1599.78,128.04
4.324833,1595.01,138.75
4.341500,1590.08,149.99
4.358167,1584.99,161.77
4.374833,1579.74,174.11
4.391500,1574.31,187.02
4.408167,1568.71,200.52
4.424833,1562.93,214.62
4.441500,1556.96,229.34
4.458167,1550.80,244.71
4.474833,1544.45,260.73
4.491500,1537.90,277.43
4.508167,1531.14,294.82
4.524833,1524.17,312.92
4.541500,1516.99,331.76
4.558167,1509.58,351.35
4.574833,1501.95,371.70
4.591500,1494.08,392.85
4.608167,1485.97,414.81
4.624833,1477.61,437.59
4.641500,1469.00,461.23
4.658167,1460.14,485.72
4.674833,1455.84,489.59
4.691500,1451.94,491.57
4.708167,1028.77,595.24
4.724833,1443.65,496.69
4.741500,1439.25,499.86
4.758167,1434.67,503.46
4.774833,1429.91,507.50
4.791500,1424.95,512.01
4.808167,1419.80,516.99
4.824833,1414.45,522.48
4.841500,1408.88,528.49
4.858167,1403.09,535.04
4.874833,1397.08,542.15
4.891500,1390.83,549.85
4.908167,1384.34,558.15
4.924833,1377.60,567.09
4.941500,1370.60,576.69
