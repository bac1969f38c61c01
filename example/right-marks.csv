mark,x,y
far-baseline/left-doubles,1512.49,57.97
far-baseline/left-singles,1575.42,66.35
far-baseline/centre,1785.85,94.20
far-baseline/right-singles,,
far-baseline/right-doubles,,
far-service/left-singles,1458.52,112.33
far-service/centre,1690.54,149.55
far-service/right-singles,,
near-service/left-singles,991.90,296.67
near-service/centre,1286.36,381.94
near-service/right-singles,1682.00,498.29
near-baseline/left-doubles,539.31,409.03
near-baseline/left-singles,619.00,446.92
near-baseline/centre,928.38,588.78
near-baseline/right-singles,1393.37,800.85
near-baseline/right-doubles,1603.20,896.61
