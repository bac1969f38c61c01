time,x,y
0.0000,1335.6,335.8
0.0167,1313.2,353.8
0.0333,1289.7,373.1
0.0500,1265.3,393.6
0.0667,1239.8,415.5
0.0833,1213.3,438.9
0.1000,1185.6,463.7
0.1167,1156.7,490.0
0.1333,1126.6,518.0
0.1500,1095.2,547.8
0.1667,1062.5,579.3
0.1833,1028.4,612.6
0.2000,992.9,647.9
0.2167,967.7,661.6
0.2333,975.7,655.5
0.2500,983.7,649.9
0.2667,991.5,644.6
0.2833,999.3,639.7
0.3000,1007.0,635.1
0.3167,1014.6,630.9
0.3333,1022.1,627.1
0.3500,1029.5,623.6
0.3667,1036.8,620.5
0.3833,1043.8,617.5
0.4000,1048.7,613.0
0.4167,1053.5,608.9
0.4333,1058.3,605.1
0.4500,1063.0,601.6
0.4667,1067.7,598.5
0.4833,1072.4,595.7
