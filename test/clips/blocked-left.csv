time,x,y
0.0000,723.7,302.1
0.0167,754.2,316.8
0.0333,785.7,332.5
0.0500,818.2,349.2
0.0667,851.8,366.9
0.0833,886.4,385.7
0.1000,922.1,405.6
0.1167,958.8,426.5
0.1333,996.7,448.7
0.1500,1035.8,472.0
0.1667,1076.0,496.5
0.1833,1117.3,522.3
0.2000,1159.7,549.4
0.2167,1190.2,557.7
0.2333,1182.1,552.8
0.2500,1174.0,548.2
0.2667,1166.0,543.9
0.2833,1158.1,540.0
0.3000,1150.2,536.4
0.3167,1142.4,533.1
0.3333,1134.6,530.1
0.3500,1127.0,527.5
0.3667,1119.4,525.1
0.3833,1112.0,522.9
0.4000,1107.1,519.1
0.4167,1102.2,515.6
0.4333,1097.3,512.5
0.4500,1092.4,509.6
0.4667,1087.6,507.1
0.4833,1082.7,504.8
