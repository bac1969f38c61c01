time,x,y
0.000000,,
0.008333,,
0.016667,,
0.025000,,
0.033333,,
0.041667,,
0.050000,,
0.058333,,
0.066667,,
0.075000,,
0.083333,,
0.091667,,
0.100000,,
0.108333,,
0.116667,,
0.125000,,
0.133333,,
0.141667,,
0.150000,278.35,5.58
0.158333,288.88,9.86
0.166667,299.53,14.27
0.175000,310.28,18.80
0.183333,321.15,23.46
0.191667,332.14,28.24
0.200000,343.23,33.15
0.208333,354.44,38.19
0.216667,365.77,43.36
0.225000,377.21,48.66
0.233333,388.77,54.09
0.241667,400.45,59.66
0.250000,412.25,65.36
0.258333,424.16,71.19
0.266667,436.20,77.17
0.275000,448.35,83.28
0.283333,460.62,89.53
0.291667,473.02,95.92
0.300000,485.53,102.45
0.308333,498.17,109.13
0.316667,510.93,115.95
0.325000,523.82,122.92
0.333333,536.82,130.03
0.341667,549.95,137.29
0.350000,563.21,144.70
0.358333,576.58,152.26
0.366667,590.09,159.98
0.375000,603.71,167.84
0.383333,617.46,175.86
0.391667,631.34,184.03
0.400000,645.34,192.36
0.408333,659.46,200.85
0.416667,673.71,209.49
0.425000,688.08,218.29
0.433333,702.57,227.25
0.441667,717.19,236.37
0.450000,731.93,245.65
0.458333,746.80,255.09
0.466667,761.79,264.69
0.475000,776.89,274.46
0.483333,792.12,284.39
0.491667,807.47,294.48
0.500000,822.94,304.73
0.508333,835.00,307.23
0.516667,845.39,306.34
0.525000,855.90,305.52
0.533333,866.53,304.77
0.541667,877.27,304.09
0.550000,888.14,303.49
0.558333,899.14,302.96
0.566667,910.25,302.50
0.575000,921.50,302.12
0.583333,932.86,301.82
0.591667,944.36,301.59
0.600000,955.98,301.45
0.608333,967.73,301.39
0.616667,979.60,301.41
0.625000,991.61,301.51
0.633333,1003.75,301.70
0.641667,1016.02,301.98
0.650000,1028.42,302.34
0.658333,1040.96,302.80
0.666667,1053.63,303.34
0.675000,1066.43,303.98
0.683333,1079.37,304.71
0.691667,1092.45,305.53
0.700000,1105.66,306.46
0.708333,1119.01,307.48
0.716667,1132.49,308.60
0.725000,1146.12,309.82
0.733333,1159.88,311.14
0.741667,1173.78,312.56
0.750000,1187.83,314.09
0.758333,1202.01,315.73
0.766667,1216.33,317.48
0.775000,1230.80,319.34
0.783333,1245.40,321.30
0.791667,1260.15,323.38
0.800000,1275.04,325.58
0.808333,1280.80,324.39
0.816667,1262.94,314.43
0.825000,1245.39,304.75
0.833333,1228.14,295.34
0.841667,1211.18,286.19
0.850000,1194.51,277.30
0.858333,1178.12,268.66
0.866667,1162.00,260.27
0.875000,1146.16,252.12
0.883333,1130.58,244.21
0.891667,1115.27,236.52
0.900000,1100.22,229.06
0.908333,1085.42,221.83
0.916667,1070.86,214.81
0.925000,1056.56,207.99
0.933333,1042.49,201.39
0.941667,1028.66,194.99
0.950000,1015.06,188.78
0.958333,1001.69,182.77
0.966667,988.54,176.94
0.975000,975.61,171.30
0.983333,962.90,165.84
0.991667,950.39,160.55
1.000000,938.10,155.44
1.008333,926.00,150.49
1.016667,914.11,145.71
1.025000,902.41,141.09
1.033333,890.91,136.62
1.041667,879.59,132.31
1.050000,868.46,128.15
1.058333,857.51,124.14
1.066667,846.74,120.27
1.075000,836.14,116.54
1.083333,825.72,112.95
1.091667,815.46,109.49
1.100000,805.37,106.16
1.108333,795.44,102.96
1.116667,785.67,99.89
1.125000,776.06,96.94
1.133333,766.60,94.11
1.141667,757.29,91.40
1.150000,748.14,88.80
1.158333,739.12,86.32
1.166667,730.25,83.94
1.175000,721.52,81.68
1.183333,712.93,79.52
1.191667,704.47,77.46
1.200000,696.14,75.51
1.208333,687.95,73.65
1.216667,679.88,71.89
1.225000,671.94,70.22
1.233333,664.12,68.65
1.241667,656.43,67.17
1.250000,648.85,65.78
1.258333,641.39,64.47
1.266667,634.05,63.25
1.275000,626.81,62.11
1.283333,619.69,61.06
1.291667,612.68,60.08
1.300000,605.78,59.19
1.308333,598.98,58.37
1.316667,592.28,57.63
1.325000,585.69,56.96
1.333333,579.20,56.36
1.341667,572.80,55.83
1.350000,566.50,55.38
1.358333,560.30,54.99
1.366667,554.19,54.67
1.375000,548.17,54.41
1.383333,542.25,54.22
1.391667,536.41,54.09
1.400000,530.66,54.02
1.408333,524.99,54.01
1.416667,519.41,54.06
1.425000,513.91,54.17
1.433333,508.50,54.34
1.441667,503.16,54.56
1.450000,497.91,54.84
1.458333,492.73,55.17
1.466667,487.63,55.55
1.475000,482.60,55.99
1.483333,477.65,56.47
1.491667,472.77,57.01
1.500000,467.97,57.59
1.508333,463.23,58.22
1.516667,458.57,58.90
1.525000,453.97,59.62
1.533333,449.44,60.39
1.541667,444.98,61.21
1.550000,440.58,62.06
1.558333,436.25,62.96
1.566667,431.98,63.91
1.575000,427.77,64.89
1.583333,423.62,65.91
1.591667,419.54,66.97
1.600000,415.51,68.07
1.608333,411.55,69.21
1.616667,407.64,70.39
1.625000,403.79,71.60
1.633333,399.99,72.85
1.641667,396.25,74.13
1.650000,392.57,75.45
1.658333,388.94,76.81
1.666667,385.36,78.19
1.675000,381.84,79.61
1.683333,378.36,81.06
1.691667,374.94,82.54
1.700000,371.57,84.06
1.708333,368.24,85.60
1.716667,364.97,87.18
1.725000,361.74,88.78
1.733333,358.56,90.41
1.741667,355.43,92.07
1.750000,352.34,93.76
1.758333,349.30,95.47
1.766667,346.30,97.22
1.775000,343.35,98.98
1.783333,340.44,100.78
1.791667,337.57,102.60
1.800000,334.74,104.44
1.808333,331.96,106.31
1.816667,329.22,108.20
1.825000,326.52,110.12
1.833333,323.87,112.01
1.841667,321.16,109.39
1.850000,318.53,106.38
1.858333,315.92,103.43
1.866667,313.33,100.54
1.875000,310.77,97.71
1.883333,308.22,94.93
1.891667,305.69,92.20
1.900000,303.19,89.53
1.908333,300.70,86.91
1.916667,298.24,84.35
1.925000,295.79,81.85
1.933333,293.37,79.39
1.941667,290.96,76.99
1.950000,288.58,74.65
1.958333,286.21,72.36
1.966667,283.87,70.12
1.975000,281.55,67.93
1.983333,279.24,65.79
1.991667,276.96,63.71
2.000000,274.69,61.68
2.008333,272.45,59.69
2.016667,270.22,57.76
2.025000,268.02,55.88
2.033333,265.83,54.05
2.041667,263.66,52.27
2.050000,261.52,50.54
2.058333,259.39,48.86
2.066667,257.28,47.23
2.075000,255.19,45.65
2.083333,253.12,44.11
2.091667,251.07,42.63
2.100000,249.03,41.19
2.108333,247.02,39.79
2.116667,245.02,38.45
2.125000,243.05,37.15
2.133333,241.09,35.90
2.141667,239.15,34.70
2.150000,237.23,33.54
2.158333,235.33,32.43
2.166667,233.44,31.36
2.175000,231.58,30.34
2.183333,229.73,29.36
2.191667,227.90,28.42
2.200000,226.09,27.54
2.208333,224.30,26.69
2.216667,225.01,25.62
2.225000,228.25,24.33
2.233333,231.53,23.08
2.241667,234.85,21.87
2.250000,238.21,20.71
2.258333,241.61,19.60
2.266667,245.06,18.53
2.275000,248.55,17.50
2.283333,252.08,16.52
2.291667,255.66,15.59
2.300000,259.28,14.71
2.308333,262.95,13.88
2.316667,266.66,13.09
2.325000,270.42,12.36
2.333333,274.22,11.67
2.341667,278.07,11.04
2.350000,281.97,10.46
2.358333,285.91,9.93
2.366667,289.90,9.45
2.375000,293.94,9.03
2.383333,298.03,8.67
2.391667,302.17,8.35
2.400000,306.35,8.10
2.408333,310.59,7.90
2.416667,314.88,7.76
2.425000,319.22,7.67
2.433333,323.61,7.65
2.441667,328.05,7.69
2.450000,332.55,7.78
2.458333,337.10,7.94
2.466667,341.70,8.16
2.475000,346.36,8.45
2.483333,351.07,8.80
2.491667,355.84,9.21
2.500000,360.66,9.69
2.508333,365.54,10.23
2.516667,370.47,10.85
2.525000,375.47,11.53
2.533333,380.52,12.28
2.541667,385.63,13.10
2.550000,390.80,14.00
2.558333,396.02,14.96
2.566667,401.31,16.00
2.575000,406.66,17.11
2.583333,412.07,18.30
2.591667,417.55,19.56
2.600000,423.08,20.91
2.608333,428.68,22.33
2.616667,434.34,23.83
2.625000,440.07,25.41
2.633333,445.86,27.07
2.641667,451.71,28.81
2.650000,457.63,30.64
2.658333,463.62,32.55
2.666667,469.68,34.55
2.675000,475.80,36.63
2.683333,481.99,38.81
2.691667,488.25,41.07
2.700000,494.59,43.42
2.708333,500.99,45.87
2.716667,507.46,48.41
2.725000,514.00,51.04
2.733333,520.61,53.77
2.741667,527.30,56.59
2.750000,534.06,59.51
2.758333,540.90,62.53
2.766667,547.81,65.66
2.775000,554.79,68.88
2.783333,561.85,72.20
2.791667,568.99,75.63
2.800000,576.20,79.17
2.808333,583.49,82.81
2.816667,590.86,86.56
2.825000,598.30,90.42
2.833333,605.83,94.39
2.841667,613.43,98.48
2.850000,621.12,102.67
2.858333,628.89,106.98
2.866667,636.73,111.41
2.875000,644.66,115.96
2.883333,652.68,120.62
2.891667,660.77,125.40
2.900000,668.95,130.31
2.908333,677.21,135.34
2.916667,685.56,140.49
2.925000,693.99,145.77
2.933333,702.51,151.18
2.941667,711.12,156.72
2.950000,719.81,162.38
2.958333,728.58,168.18
2.966667,737.45,174.11
2.975000,746.40,180.18
2.983333,755.44,186.38
2.991667,764.57,192.72
3.000000,773.79,199.20
3.008333,783.09,205.81
3.016667,792.49,212.57
3.025000,801.98,219.47
3.033333,811.55,226.52
3.041667,821.22,233.71
3.050000,830.97,241.05
3.058333,840.82,248.53
3.066667,850.76,256.17
3.075000,860.78,263.95
3.083333,870.90,271.89
3.091667,881.11,279.98
3.100000,891.41,288.22
3.108333,901.80,296.62
3.116667,912.29,305.18
3.125000,922.86,313.89
3.133333,933.52,322.77
3.141667,944.27,331.80
3.150000,955.12,340.99
3.158333,966.05,350.35
3.166667,977.07,359.87
3.175000,988.19,369.55
3.183333,999.39,379.39
3.191667,1010.68,389.41
3.200000,1022.05,399.58
3.208333,1033.52,409.93
3.216667,1045.07,420.44
3.225000,1056.71,431.12
3.233333,1068.43,441.97
3.241667,1080.24,452.99
3.250000,1092.13,464.18
3.258333,1104.10,475.54
3.266667,1116.16,487.07
3.275000,1128.30,498.77
3.283333,1140.51,510.65
3.291667,1152.81,522.69
3.300000,1165.14,534.84
3.308333,1174.92,536.30
3.316667,1184.21,536.22
3.325000,1193.60,536.22
3.333333,1203.09,536.31
3.341667,1212.68,536.48
3.350000,1222.39,536.73
3.358333,1232.19,537.07
3.366667,1242.11,537.50
3.375000,1252.13,538.02
3.383333,1262.26,538.64
3.391667,1272.50,539.34
3.400000,1282.85,540.14
3.408333,1293.31,541.04
3.416667,1303.89,542.03
3.425000,1314.57,543.13
3.433333,1325.37,544.32
3.441667,1336.28,545.62
3.450000,1347.30,547.02
3.458333,1358.44,548.53
3.466667,1369.70,550.14
3.475000,1381.07,551.87
3.483333,1392.55,553.71
3.491667,1404.15,555.66
3.500000,1415.87,557.72
3.508333,1427.71,559.90
3.516667,1439.67,562.20
3.525000,1451.74,564.62
3.533333,1463.94,567.16
3.541667,1476.25,569.82
3.550000,1488.69,572.61
3.558333,1501.24,575.52
3.566667,1513.91,578.57
3.575000,1526.71,581.74
3.583333,1539.62,585.05
