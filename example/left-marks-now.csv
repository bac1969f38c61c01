mark,x,y
far-baseline/left-doubles,,
far-baseline/left-singles,,
far-baseline/centre,188.04,91.83
far-baseline/right-singles,394.95,59.51
far-baseline/right-doubles,457.61,51.47
far-service/left-singles,8.69,192.53
far-service/centre,280.87,144.14
far-service/right-singles,510.82,105.14
near-service/left-singles,288.98,491.89
near-service/centre,683.20,372.96
near-service/right-singles,976.60,284.95
near-baseline/left-doubles,371.99,887.23
near-baseline/left-singles,579.06,791.31
near-baseline/centre,1042.50,576.26
near-baseline/right-singles,1350.36,433.95
near-baseline/right-doubles,1429.87,396.69
