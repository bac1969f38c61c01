time,x,y
11.801200,1579.64,325.44
11.809533,1575.63,336.66
11.817867,1571.31,347.54
11.826200,1566.85,360.10
11.834533,1562.38,371.12
11.842867,1558.44,382.94
11.851200,1553.48,395.81
11.859533,1549.42,407.41
11.867867,1545.52,419.84
11.876200,1539.75,433.48
11.884533,1534.39,447.53
11.892867,1529.34,461.44
11.901200,1523.25,474.68
11.909533,1518.98,489.65
11.917867,1512.69,504.49
11.926200,1508.24,521.09
11.934533,1502.61,536.16
11.942867,1495.99,552.39
11.951200,1490.36,570.52
11.959533,1483.37,587.71
11.967867,1478.00,604.50
11.976200,1470.05,623.41
11.984533,1464.37,641.00
11.992867,1457.84,660.58
12.001200,1451.44,679.43
12.009533,1444.15,700.75
12.017867,1437.02,720.51
12.026200,1428.47,742.22
12.034533,1421.26,763.42
12.042867,1414.09,785.42
12.051200,1404.28,807.90
12.059533,1399.90,816.96
12.067867,1396.76,823.11
12.076200,1392.26,830.96
12.084533,1387.84,838.62
12.092867,1383.18,846.17
12.101200,1379.23,854.45
12.109533,1373.29,862.39
12.117867,1367.69,870.03
12.126200,1362.50,880.05
12.134533,1357.57,888.79
12.142867,1352.64,898.42
12.151200,1346.83,908.54
12.159533,1342.25,918.81
12.167867,1335.68,930.05
12.176200,1329.19,940.07
12.184533,1322.71,952.79
12.192867,1315.67,963.95
