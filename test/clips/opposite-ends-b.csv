time,x,y
0.000000,849.94,198.59
0.004167,850.30,196.76
0.008333,852.19,193.98
0.012500,853.78,189.92
0.016667,855.58,187.67
0.020833,855.61,185.17
0.025000,856.19,182.87
0.029167,858.15,180.05
0.033333,859.28,178.10
0.037500,861.13,175.93
0.041667,862.99,173.19
0.045833,863.37,170.92
0.050000,864.07,168.24
0.054167,866.03,165.89
0.058333,865.79,164.00
0.062500,868.05,162.82
0.066667,868.67,159.53
0.070833,870.20,157.91
0.075000,871.37,155.74
0.079167,872.43,153.77
0.083333,873.91,152.31
0.087500,874.76,150.08
0.091667,874.78,148.50
0.095833,876.53,147.27
0.100000,878.08,144.95
0.104167,878.59,142.76
0.108333,879.60,141.70
0.112500,880.41,139.41
0.116667,882.27,137.89
0.120833,883.44,137.41
0.125000,884.35,134.85
0.129167,884.85,133.08
0.133333,885.29,131.55
0.137500,886.05,130.65
0.141667,887.84,130.07
0.145833,888.09,128.02
0.150000,888.71,126.25
0.154167,889.19,125.43
0.158333,891.30,123.89
0.162500,892.07,122.46
0.166667,892.25,121.57
0.170833,894.08,120.40
0.175000,894.88,119.35
0.179167,894.79,117.40
0.183333,895.96,116.84
0.187500,897.50,116.50
0.191667,897.04,115.67
0.195833,898.96,112.77
0.200000,898.97,113.39
0.204167,899.50,111.96
0.208333,901.37,111.53
0.212500,902.13,110.82
0.216667,902.24,110.85
0.220833,903.73,109.88
0.225000,904.10,108.26
0.229167,905.17,107.11
0.233333,905.91,106.55
0.237500,906.92,105.84
0.241667,907.28,105.20
0.245833,908.71,104.29
0.250000,909.02,103.65
0.254167,908.43,102.44
0.258333,909.52,100.42
0.262500,910.18,98.44
0.266667,911.13,97.29
0.270833,912.12,96.00
0.275000,911.36,93.97
0.279167,912.52,92.03
0.283333,912.81,90.14
