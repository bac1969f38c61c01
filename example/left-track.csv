time,x,y
12.050000,889.82,196.91
12.058333,905.24,202.52
12.066667,919.18,209.03
12.075000,932.84,214.86
12.083333,948.86,219.98
12.091667,962.77,227.22
12.100000,977.34,233.94
12.108333,992.63,239.51
12.116667,1008.09,247.26
12.125000,1023.25,254.47
12.133333,1038.16,260.77
12.141667,1052.61,268.11
12.150000,1068.33,274.80
12.158333,1083.47,281.91
12.166667,1099.39,290.54
12.175000,1114.27,296.80
12.183333,1131.13,306.03
12.191667,1147.10,312.27
12.200000,1161.43,321.45
12.208333,1178.28,328.89
12.216667,1195.17,338.33
12.225000,1210.86,346.36
12.233333,1227.18,355.63
12.241667,1243.52,363.83
12.250000,1259.81,371.66
12.258333,1276.55,381.93
12.266667,1292.63,389.61
12.275000,1308.55,400.29
12.283333,1324.53,409.19
12.291667,1342.57,418.18
12.300000,1359.54,428.79
12.308333,1372.60,430.62
12.316667,1385.95,430.10
12.325000,1399.24,429.36
12.333333,1411.60,429.95
12.341667,1425.06,428.80
12.350000,1438.86,429.86
12.358333,1451.61,428.41
12.366667,1465.31,429.09
12.375000,1478.87,430.00
12.383333,1492.25,430.16
12.391667,1505.97,429.44
12.400000,1520.86,430.80
12.408333,1535.01,430.89
12.416667,1548.79,431.36
12.425000,1563.23,431.86
12.433333,1577.41,432.99
12.441667,1591.70,433.93
