time,x,y
0.003333,1570.03,190.16
0.020000,1559.35,201.18
0.036667,1548.35,212.82
0.053333,1537.01,225.09
0.070000,1525.33,238.03
0.086667,1513.29,251.64
0.103333,1500.88,265.96
0.120000,1488.10,281.00
0.136667,1474.93,296.78
0.153333,1461.37,313.34
0.170000,1447.40,330.69
0.186667,1433.00,348.86
0.203333,1418.18,367.87
0.220000,1402.92,387.75
0.236667,1387.20,408.53
0.253333,1371.02,430.23
0.270000,1354.36,452.88
0.286667,1337.21,476.49
0.303333,1319.57,501.11
0.320000,1301.41,526.75
0.336667,1282.73,553.44
0.353333,1264.31,578.55
0.370000,1252.26,582.42
0.386667,1239.80,587.06
0.403333,1226.91,592.21
0.420000,1213.60,597.87
0.436667,1199.84,604.08
0.453333,1185.62,610.85
0.470000,1170.93,618.21
0.486667,1155.74,626.18
0.503333,1140.05,634.79
0.520000,1123.84,644.07
0.536667,1107.09,654.03
0.553333,1089.77,664.72
0.570000,1071.88,676.15
0.586667,1053.40,688.36
0.603333,1034.30,701.38
0.620000,1014.58,715.25
0.636667,994.20,729.99
0.653333,973.15,745.64
0.670000,951.40,762.24
0.686667,928.95,779.82
