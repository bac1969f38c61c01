time,x,y
1.000000,591.19,143.67
1.016667,609.69,151.94
1.033333,628.55,160.67
1.050000,647.78,169.89
1.066667,667.40,179.59
1.083333,687.39,189.80
1.100000,707.76,200.51
1.116667,728.51,211.74
1.133333,749.65,223.50
1.150000,771.18,235.80
1.166667,793.09,248.64
1.183333,815.39,262.03
1.200000,838.07,275.99
1.216667,861.14,290.52
1.233333,884.59,305.63
1.250000,908.43,321.33
1.266667,932.64,337.62
1.283333,957.22,354.50
1.300000,982.17,371.99
1.316667,1007.49,390.09
1.333333,1033.16,408.81
1.350000,1059.16,428.12
1.366667,1078.51,429.69
1.383333,1097.38,430.03
1.400000,1116.63,430.70
1.416667,1136.23,431.69
1.433333,1156.21,433.02
1.450000,1176.57,434.70
1.466667,1197.30,436.74
1.483333,1218.41,439.14
1.500000,1239.90,441.92
1.516667,1261.77,445.09
1.533333,1284.02,448.65
1.550000,1306.66,452.62
1.566667,1329.68,457.01
1.583333,1353.08,461.82
1.600000,1376.87,467.08
1.616667,1401.03,472.78
1.633333,1425.58,478.93
1.650000,1450.50,485.56
1.666667,1475.80,492.66
1.683333,1501.47,500.25
4.000000,591.19,143.67
4.016667,609.69,151.94
4.033333,628.55,160.67
4.050000,647.78,169.89
4.066667,667.40,179.59
4.083333,687.39,189.80
4.100000,707.76,200.51
4.116667,728.51,211.74
4.133333,749.65,223.50
4.150000,771.18,235.80
4.166667,793.09,248.64
4.183333,815.39,262.03
4.200000,838.07,275.99
4.216667,861.14,290.52
4.233333,884.59,305.63
4.250000,908.43,321.33
4.266667,932.64,337.62
4.283333,957.22,354.50
4.300000,982.17,371.99
4.316667,1007.49,390.09
4.333333,1033.16,408.81
4.350000,1059.16,428.12
4.366667,1078.51,429.69
4.383333,1097.38,430.03
4.400000,1116.63,430.70
4.416667,1136.23,431.69
4.433333,1156.21,433.02
4.450000,1176.57,434.70
4.466667,1197.30,436.74
4.483333,1218.41,439.14
4.500000,1239.90,441.92
4.516667,1261.77,445.09
4.533333,1284.02,448.65
4.550000,1306.66,452.62
4.566667,1329.68,457.01
4.583333,1353.08,461.82
4.600000,1376.87,467.08
4.616667,1401.03,472.78
4.633333,1425.58,478.93
4.650000,1450.50,485.56
4.666667,1475.80,492.66
4.683333,1501.47,500.25
