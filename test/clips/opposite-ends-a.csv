time,x,y
0.000000,1160.85,464.79
0.004167,1161.77,471.62
0.008333,1161.14,476.39
0.012500,1161.33,483.19
0.016667,1161.74,488.86
0.020833,1162.47,495.19
0.025000,1162.47,500.90
0.029167,1162.96,507.19
0.033333,1161.84,512.98
0.037500,1163.06,519.74
0.041667,1162.53,526.30
0.045833,1164.52,532.75
0.050000,1163.18,539.71
0.054167,1162.90,546.89
0.058333,1163.59,553.39
0.062500,1162.56,560.84
0.066667,1163.75,567.27
0.070833,1162.08,574.50
0.075000,1162.95,581.74
0.079167,1163.41,588.87
0.083333,1164.29,596.90
0.087500,1164.51,604.00
0.091667,1163.87,612.96
0.095833,1164.23,619.77
0.100000,1163.70,627.84
0.104167,1164.21,636.62
0.108333,1164.42,644.89
0.112500,1164.87,652.92
0.116667,1165.19,661.71
0.120833,1164.52,669.85
0.125000,1164.69,678.28
0.129167,1164.09,687.53
0.133333,1164.60,696.79
0.137500,1164.64,705.65
0.141667,1165.13,714.60
0.145833,1165.20,723.85
0.150000,1164.95,734.14
0.154167,1165.45,743.37
0.158333,1164.91,753.52
0.162500,1166.41,761.97
0.166667,1165.99,773.26
0.170833,1166.08,783.96
0.175000,1165.05,794.61
0.179167,1165.33,804.10
0.183333,1166.01,814.83
0.187500,1165.87,825.42
0.191667,1165.25,836.65
0.195833,1165.27,848.44
0.200000,1166.00,859.74
0.204167,1165.28,869.39
0.208333,1164.79,881.85
0.212500,1165.33,893.98
0.216667,1165.28,905.00
0.220833,1166.20,917.60
0.225000,1166.43,930.47
0.229167,1166.28,941.86
0.233333,1165.67,956.24
0.237500,1166.02,968.01
0.241667,1166.21,980.80
0.245833,1166.06,993.65
0.250000,1165.98,1002.99
0.254167,1167.31,1010.08
0.258333,1165.97,1016.73
0.262500,1167.18,1022.14
0.266667,1166.76,1030.15
0.270833,1167.49,1036.20
0.275000,1167.91,1042.59
0.279167,1167.44,1050.25
0.283333,1167.69,1056.26
