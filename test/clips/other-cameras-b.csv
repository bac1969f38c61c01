time,x,y
3.503000,1292.20,514.47
3.523000,1213.29,486.42
3.543000,1145.99,464.15
3.563000,1089.55,447.60
3.583000,1041.90,434.00
3.603000,999.83,421.90
3.623000,963.03,412.61
3.643000,932.06,405.94
3.663000,903.76,400.72
3.683000,879.17,395.35
3.703000,856.47,391.88
3.723000,836.05,388.73
3.743000,818.59,387.06
3.763000,801.84,386.74
3.783000,786.89,386.12
3.803000,773.28,386.04
3.823000,760.93,384.65
3.843000,749.73,386.05
3.863000,737.42,387.16
3.883000,728.58,387.70
3.903000,719.00,390.12
3.923000,711.45,392.16
3.943000,703.38,394.10
3.963000,694.08,395.31
3.983000,688.44,396.64
4.003000,682.24,400.57
4.023000,676.67,390.66
4.043000,672.01,382.13
4.063000,668.05,373.97
4.083000,663.31,366.50
4.103000,659.56,359.61
4.123000,655.93,351.68
4.143000,651.24,346.18
4.163000,648.03,340.53
4.183000,645.12,334.85
4.203000,640.44,329.18
4.223000,638.24,324.55
4.243000,635.30,320.68
4.263000,631.90,316.28
4.283000,628.59,311.55
4.303000,625.63,309.93
4.323000,622.47,306.14
4.343000,620.17,303.79
4.363000,617.16,301.57
4.383000,615.93,299.22
4.403000,621.36,294.86
4.423000,628.15,291.53
4.443000,632.21,288.98
4.463000,638.26,285.45
4.483000,644.18,282.86
4.503000,649.99,280.11
4.523000,657.37,277.86
4.543000,663.27,275.23
4.563000,669.43,273.24
4.583000,675.46,272.30
4.603000,682.10,269.31
4.623000,688.92,268.73
4.643000,696.48,267.03
4.663000,703.21,266.49
4.683000,709.87,265.57
4.703000,717.79,265.23
4.723000,725.84,264.56
4.743000,732.57,264.47
4.763000,741.66,264.18
4.783000,749.86,264.42
4.803000,758.67,266.05
4.823000,767.56,266.41
4.843000,776.99,268.35
4.863000,784.79,269.41
4.883000,793.78,271.29
4.903000,804.52,274.18
4.923000,813.76,275.18
4.943000,823.94,279.65
4.963000,834.40,282.86
4.983000,845.31,286.63
5.003000,856.02,289.55
5.023000,867.05,295.58
5.043000,877.96,298.24
5.063000,890.95,304.66
5.083000,901.56,309.90
5.103000,913.38,316.78
5.123000,926.82,322.81
5.143000,939.45,330.13
5.163000,953.45,337.99
5.183000,967.19,345.95
5.203000,980.13,354.97
5.223000,994.46,364.60
5.243000,1009.89,375.28
5.263000,1023.87,385.98
5.283000,1039.87,397.45
5.303000,1055.53,408.22
5.323000,1072.21,421.63
5.343000,1088.18,434.73
5.363000,1105.49,449.01
5.383000,1122.00,463.16
5.403000,1140.74,479.59
5.423000,1158.74,495.09
5.443000,1178.39,513.16
5.463000,1196.35,532.32
5.483000,1217.04,551.14
5.503000,1236.94,570.90
5.523000,1256.51,591.56
5.543000,1278.10,613.75
5.563000,1299.52,635.78
5.583000,1320.77,659.96
5.603000,1343.18,684.53
5.623000,1364.76,708.81
5.643000,1384.59,706.92
5.663000,1403.85,703.87
5.683000,1422.96,703.51
5.703000,1442.29,701.16
5.723000,1463.05,701.33
5.743000,1485.01,699.88
5.763000,1506.71,700.00
5.783000,1529.26,700.95
5.803000,1551.96,701.32
5.823000,1575.12,702.84
5.843000,1599.09,703.30
5.863000,1623.00,706.57
5.883000,1647.76,709.28
5.903000,1673.03,713.09
5.923000,1699.08,716.93
5.943000,1724.87,720.88
5.963000,1751.96,725.88
5.983000,1779.49,732.27
6.003000,1806.71,738.31
6.023000,1835.66,746.27
6.043000,1865.66,754.96
6.063000,1893.18,762.97
6.083000,1887.50,751.89
6.103000,1805.45,698.53
6.123000,1729.94,651.62
6.143000,1662.03,610.58
6.163000,1598.85,573.40
6.183000,1542.88,540.13
6.203000,1491.64,511.84
6.223000,1445.09,489.12
6.243000,1403.16,466.68
6.263000,1364.14,445.57
6.283000,1328.00,429.24
6.303000,1295.14,413.44
6.323000,1263.62,401.56
6.343000,1237.19,388.76
6.363000,1210.40,378.16
6.383000,1185.92,369.25
6.403000,1164.18,360.49
6.423000,1142.96,353.31
6.443000,1123.69,346.82
6.463000,1105.80,341.60
6.483000,1088.09,336.27
6.503000,1072.61,333.21
6.523000,1057.16,328.11
6.543000,1042.33,326.54
6.563000,1029.00,324.21
6.583000,1015.99,321.95
6.603000,1004.38,318.73
6.623000,992.45,318.63
6.643000,981.46,317.46
6.663000,972.23,317.33
6.683000,962.00,316.52
6.703000,951.21,317.04
6.723000,943.53,317.27
6.743000,935.09,318.63
6.763000,926.47,319.03
6.783000,918.56,320.64
6.803000,912.39,321.60
6.823000,904.14,322.43
6.843000,897.44,324.85
6.863000,890.67,326.92
6.883000,884.17,328.11
6.903000,879.43,331.09
6.923000,872.79,332.82
6.943000,868.70,335.36
6.963000,861.00,337.39
6.983000,858.14,339.26
7.003000,852.46,341.50
7.023000,848.03,344.93
7.043000,843.04,348.72
7.063000,836.82,350.55
7.083000,834.10,353.59
7.103000,830.22,353.71
7.123000,828.06,348.40
7.143000,824.15,343.73
7.163000,822.50,338.35
7.183000,819.35,333.96
7.203000,816.34,328.67
7.223000,814.28,324.88
