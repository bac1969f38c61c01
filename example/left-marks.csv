mark,x,y
far-baseline/left-doubles,,
far-baseline/left-singles,,
far-baseline/centre,188.12,91.68
far-baseline/right-singles,395.02,59.60
far-baseline/right-doubles,457.89,51.53
far-service/left-singles,8.36,192.40
far-service/centre,280.56,144.07
far-service/right-singles,510.70,105.08
near-service/left-singles,289.48,491.63
near-service/centre,683.05,372.81
near-service/right-singles,977.11,285.47
near-baseline/left-doubles,372.26,887.37
near-baseline/left-singles,578.97,791.32
near-baseline/centre,1042.34,576.45
near-baseline/right-singles,1350.27,433.83
near-baseline/right-doubles,1430.07,396.17
