time,x,y
0.0000,1412.5,274.1
0.0200,1397.2,289.2
0.0400,1381.3,305.2
0.0600,1365.0,322.1
0.0800,1348.0,339.9
0.1000,1330.5,358.6
0.1200,1312.4,378.3
0.1400,1293.6,399.0
0.1600,1274.2,420.8
0.1800,1254.2,443.7
0.2000,1233.4,467.7
0.2200,1249.2,448.7
0.2400,1264.6,430.4
0.2600,1279.5,413.1
0.2800,1294.1,396.5
0.3000,1308.2,380.8
0.3200,1321.9,365.8
0.3400,1335.3,351.5
0.3600,1348.3,338.0
0.3800,1360.9,325.2
