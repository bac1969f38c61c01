time,x,y
12.051200,1579.64,325.44
12.059533,1575.63,336.66
12.067867,1571.31,347.54
12.076200,1566.85,360.10
12.084533,1562.38,371.12
12.092867,1558.44,382.94
12.101200,1553.48,395.81
12.109533,1549.42,407.41
12.117867,1545.52,419.84
12.126200,1539.75,433.48
12.134533,1534.39,447.53
12.142867,1529.34,461.44
12.151200,1523.25,474.68
12.159533,1518.98,489.65
12.167867,1512.69,504.49
12.176200,1508.24,521.09
12.184533,1502.61,536.16
12.192867,1495.99,552.39
12.201200,1490.36,570.52
12.209533,1483.37,587.71
12.217867,1478.00,604.50
12.226200,1470.05,623.41
12.234533,1464.37,641.00
12.242867,1457.84,660.58
12.251200,1451.44,679.43
12.259533,1444.15,700.75
12.267867,1437.02,720.51
12.276200,1428.47,742.22
12.284533,1421.26,763.42
12.292867,1414.09,785.42
12.301200,1404.28,807.90
12.309533,1399.90,816.96
12.317867,1396.76,823.11
12.326200,1392.26,830.96
12.334533,1387.84,838.62
12.342867,1383.18,846.17
12.351200,1379.23,854.45
12.359533,1373.29,862.39
12.367867,1367.69,870.03
12.376200,1362.50,880.05
12.384533,1357.57,888.79
12.392867,1352.64,898.42
12.401200,1346.83,908.54
12.409533,1342.25,918.81
12.417867,1335.68,930.05
12.426200,1329.19,940.07
12.434533,1322.71,952.79
12.442867,1315.67,963.95
