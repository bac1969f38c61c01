time,x,y
0.0000,869.8,211.4
0.0100,871.8,213.2
0.0200,873.9,215.1
0.0300,875.9,217.0
0.0400,878.0,219.0
0.0500,880.0,221.1
0.0600,882.1,223.3
0.0700,884.1,225.6
0.0800,886.2,227.9
0.0900,888.3,230.3
0.1000,890.3,232.9
0.1100,892.4,235.4
0.1200,894.5,238.1
0.1300,896.6,240.9
0.1400,898.6,243.7
0.1500,900.7,246.6
0.1600,902.8,249.6
0.1700,904.9,252.6
0.1800,906.9,255.8
0.1900,909.0,259.0
0.2000,911.1,262.3
0.2100,913.2,265.7
0.2200,915.2,269.1
0.2300,917.3,272.6
0.2400,919.4,276.2
0.2500,921.5,279.9
0.2600,923.5,283.7
0.2700,925.6,287.5
0.2800,927.7,291.4
0.2900,929.7,295.4
0.3000,931.7,298.5
0.3100,933.1,296.1
0.3200,934.4,294.0
0.3300,935.8,292.0
0.3400,937.2,290.1
0.3500,938.6,288.2
0.3600,940.0,286.4
0.3700,941.3,284.7
0.3800,942.7,283.1
0.3900,944.1,281.5
0.4000,945.5,280.0
0.4100,946.9,278.6
0.4200,948.3,277.3
0.4300,949.8,276.1
0.4400,951.2,274.9
0.4500,952.6,273.8
0.4600,954.0,272.8
0.4700,955.4,271.9
0.4800,956.9,271.0
0.4900,958.3,270.3
0.5000,959.7,269.6
0.5100,961.1,269.0
0.5200,962.6,268.5
0.5300,964.0,268.0
0.5400,965.5,267.7
0.5500,966.9,267.4
0.5600,968.3,267.2
0.5700,969.8,267.1
0.5800,971.2,267.0
0.5900,972.7,267.1
0.6000,974.1,267.2
0.6100,975.6,267.4
0.6200,977.0,267.7
0.6300,978.5,268.1
0.6400,979.9,268.6
0.6500,981.4,269.1
0.6600,982.8,269.7
0.6700,984.3,270.5
0.6800,985.8,271.3
0.6900,987.2,272.1
0.7000,988.7,273.1
0.7100,990.1,274.1
0.7200,991.6,275.3
0.7300,993.0,276.5
0.7400,994.5,277.8
0.7500,995.9,279.2
0.7600,997.4,280.6
0.7700,998.8,282.2
0.7800,1000.3,283.8
0.7900,1001.7,285.5
0.8000,1003.2,287.3
0.8100,1004.6,289.2
0.8200,1006.1,291.2
0.8300,1007.5,293.2
0.8400,1009.0,295.4
0.8500,1010.4,297.6
0.8600,1011.8,299.9
0.8700,1013.3,302.2
0.8800,1014.7,304.7
0.8900,1016.1,307.2
0.9000,1017.6,309.8
0.9100,1019.0,312.5
0.9200,1020.4,315.3
0.9300,1021.8,318.2
0.9400,1023.2,321.1
0.9500,1024.6,324.1
0.9600,1025.9,325.6
0.9700,1027.0,323.9
0.9800,1028.0,322.3
0.9900,1029.0,320.8
1.0000,1030.1,319.4
1.0100,1031.1,318.0
1.0200,1032.2,316.8
1.0300,1033.2,315.6
1.0400,1034.3,314.5
1.0500,1035.3,313.5
1.0600,1036.3,312.6
1.0700,1037.4,311.7
1.0800,1038.4,310.9
1.0900,1039.5,310.2
1.1000,1040.5,309.6
1.1100,1041.5,309.1
1.1200,1042.6,308.7
1.1300,1043.6,308.3
1.1400,1044.6,308.0
1.1500,1045.7,307.9
1.1600,1046.7,307.7
1.1700,1047.7,307.7
1.1800,1048.7,307.8
1.1900,1049.8,307.9
1.2000,1050.8,308.2
1.2100,1051.8,308.5
1.2200,1052.8,308.9
1.2300,1053.8,309.3
1.2400,1054.9,309.9
1.2500,1055.9,310.6
1.2600,1056.9,311.3
1.2700,1057.9,312.1
1.2800,1058.9,313.0
1.2900,1059.9,314.0
1.3000,1060.9,315.1
1.3100,1061.9,316.2
1.3200,1062.9,317.5
1.3300,1063.9,318.8
1.3400,1064.9,320.2
1.3500,1065.8,321.7
1.3600,1066.8,323.2
1.3700,1067.8,324.9
1.3800,1068.8,326.6
1.3900,1069.7,328.5
1.4000,1070.7,330.4
1.4100,1071.7,332.4
1.4200,1072.6,334.4
1.4300,1073.6,336.6
1.4400,1074.5,338.8
1.4500,1075.4,340.4
1.4600,1076.2,339.1
1.4700,1076.9,337.9
1.4800,1077.7,336.8
1.4900,1078.4,335.8
1.5000,1079.2,334.8
1.5100,1079.9,333.9
1.5200,1080.7,333.2
1.5300,1081.4,332.5
1.5400,1082.1,331.9
1.5500,1082.9,331.3
1.5600,1083.6,330.9
1.5700,1084.3,330.5
1.5800,1085.1,330.2
1.5900,1085.8,330.0
1.6000,1086.5,329.9
1.6100,1087.2,329.9
1.6200,1087.9,329.9
1.6300,1088.6,330.1
1.6400,1089.3,330.3
1.6500,1090.0,330.6
1.6600,1090.7,331.0
1.6700,1091.4,331.5
1.6800,1092.1,332.0
1.6900,1092.8,332.7
1.7000,1093.5,333.4
1.7100,1094.2,334.2
1.7200,1094.8,335.1
1.7300,1095.5,336.1
1.7400,1096.2,337.2
