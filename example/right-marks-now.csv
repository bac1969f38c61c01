mark,x,y
far-baseline/left-doubles,1512.66,58.33
far-baseline/left-singles,1575.23,66.13
far-baseline/centre,1785.75,94.17
far-baseline/right-singles,,
far-baseline/right-doubles,,
far-service/left-singles,1458.71,112.40
far-service/centre,1690.41,149.26
far-service/right-singles,,
near-service/left-singles,991.74,297.04
near-service/centre,1286.12,382.01
near-service/right-singles,1682.13,497.84
near-baseline/left-doubles,539.32,409.42
near-baseline/left-singles,618.40,446.82
near-baseline/centre,928.35,588.53
near-baseline/right-singles,1393.52,800.83
near-baseline/right-doubles,1602.76,896.86
