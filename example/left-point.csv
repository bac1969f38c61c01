time,x,y
0.1600,302.6,10.6
0.1700,316.2,16.0
0.1800,330.0,21.5
0.1900,344.0,27.3
0.2000,358.1,33.2
0.2100,372.5,39.3
0.2200,387.0,45.6
0.2300,401.7,52.1
0.2400,416.5,58.8
0.2500,431.6,65.7
0.2600,446.8,72.8
0.2700,462.2,80.1
0.2800,477.8,87.6
0.2900,493.6,95.3
0.3000,509.5,103.3
0.3100,525.7,111.4
0.3200,542.0,119.8
0.3300,558.6,128.3
0.3400,575.3,137.1
0.3500,592.2,146.1
0.3600,609.3,155.4
0.3700,626.5,164.8
0.3800,644.0,174.5
0.3900,661.7,184.4
0.4000,679.5,194.5
0.4100,697.6,204.9
0.4200,715.8,215.5
0.4300,734.2,226.3
0.4400,752.8,237.4
0.4500,771.6,248.7
0.4600,790.6,260.2
0.4700,809.7,272.0
0.4800,829.1,284.1
0.4900,848.6,296.3
0.5000,868.3,308.8
0.5100,883.5,311.2
0.5200,896.9,310.2
0.5300,910.6,309.3
0.5400,924.4,308.5
0.5500,938.4,307.8
0.5600,952.6,307.2
0.5700,967.0,306.8
0.5800,981.6,306.4
0.5900,996.4,306.2
0.6000,1011.4,306.0
0.6100,1026.5,306.0
0.6200,1041.9,306.2
0.6300,1057.5,306.4
0.6400,1073.2,306.8
0.6500,1089.2,307.3
0.6600,1105.4,307.9
0.6700,1121.7,308.7
0.6800,1138.3,309.6
0.6900,1155.1,310.6
0.7000,1172.1,311.8
0.7100,1189.3,313.1
0.7200,1206.7,314.6
0.7300,1224.3,316.2
0.7400,1242.1,318.0
0.7500,1260.2,319.9
0.7600,1278.4,322.0
0.7700,1296.9,324.3
0.7800,1315.6,326.7
0.7900,1334.4,329.3
0.8000,1353.5,332.0
0.8100,1372.9,334.9
0.8200,1392.4,338.0
0.8300,1412.1,341.3
0.8400,1432.1,344.7
0.8500,1452.2,348.4
0.8600,1472.6,352.2
0.8700,1493.2,356.2
0.8800,1514.0,360.4
0.8900,1535.0,364.7
0.9000,1556.2,369.3
0.9100,1577.6,374.1
0.9200,1599.2,379.0
0.9300,1621.0,384.2
0.9400,1643.0,389.6
0.9500,1665.3,395.1
0.9600,1682.4,398.4
0.9700,1651.8,379.8
0.9800,1622.0,361.9
0.9900,1593.0,344.7
1.0000,1564.6,328.0
1.0100,1537.0,312.0
1.0200,1510.0,296.6
1.0300,1483.7,281.8
1.0400,1458.1,267.5
1.0500,1433.1,253.8
1.0600,1408.6,240.6
1.0700,1384.8,227.9
1.0800,1361.6,215.6
1.0900,1338.9,203.9
1.1000,1316.7,192.6
1.1100,1295.1,181.7
1.1200,1274.0,171.2
1.1300,1253.4,161.2
1.1400,1233.3,151.6
1.1500,1213.7,142.3
1.1600,1194.5,133.4
1.1700,1175.8,124.9
1.1800,1157.6,116.7
1.1900,1139.7,108.9
1.2000,1122.3,101.4
1.2100,1105.2,94.2
1.2200,1088.6,87.3
1.2300,1072.3,80.7
1.2400,1056.4,74.3
1.2500,1040.9,68.3
1.2600,1025.7,62.5
1.2700,1010.9,57.0
1.2800,996.3,51.7
1.2900,982.1,46.6
1.3000,968.3,41.8
1.3100,954.7,37.3
1.3200,941.4,32.9
1.3300,928.4,28.8
1.3400,915.7,24.8
1.3500,903.3,21.1
1.3600,891.1,17.5
1.3700,879.2,14.2
1.3800,867.5,11.0
1.3900,856.1,8.0
1.9100,490.4,6.1
1.9200,486.3,7.9
1.9300,482.2,9.7
1.9400,478.3,11.6
1.9500,474.4,13.5
1.9600,470.5,15.5
1.9700,466.8,17.5
1.9800,463.1,19.5
1.9900,459.5,21.6
2.0000,455.9,23.7
2.0100,452.4,25.9
2.0200,448.9,28.1
2.0300,445.6,30.3
2.0400,442.2,32.5
2.0500,439.0,34.8
2.0600,435.8,37.1
2.0700,432.6,39.4
2.0800,429.5,41.8
2.0900,426.5,44.2
2.1000,423.5,46.6
2.1100,420.6,49.1
2.1200,417.7,51.6
2.1300,414.9,54.1
2.1400,412.1,56.6
2.1500,409.4,59.2
2.1600,406.7,61.8
2.1700,404.0,64.4
2.1800,401.5,67.0
2.1900,398.9,68.1
2.2000,396.2,64.4
2.2100,393.6,60.9
2.2200,391.0,57.4
2.2300,388.4,53.9
2.2400,385.9,50.6
2.2500,383.4,47.3
2.2600,380.9,44.1
2.2700,378.4,41.0
2.2800,376.0,38.0
2.2900,373.6,35.0
2.3000,371.2,32.1
2.3100,368.8,29.2
2.3200,366.4,26.5
2.3300,364.1,23.8
2.3400,361.8,21.1
2.3500,359.5,18.6
2.3600,357.3,16.1
2.3700,355.0,13.7
2.3800,352.8,11.3
2.3900,350.6,9.0
2.4000,348.4,6.8
3.0100,504.0,8.1
3.0200,509.0,11.2
3.0300,514.1,14.4
3.0400,519.2,17.8
3.0500,524.5,21.3
3.0600,529.8,24.9
3.0700,535.2,28.7
3.0800,540.6,32.7
3.0900,546.2,36.8
3.1000,551.9,41.1
3.1100,557.6,45.5
3.1200,563.4,50.1
3.1300,569.3,54.9
3.1400,575.3,59.8
3.1500,581.5,64.9
3.1600,587.6,70.2
3.1700,593.9,75.6
3.1800,600.3,81.2
3.1900,606.8,87.1
3.2000,613.4,93.1
3.2100,620.1,99.3
3.2200,626.9,105.7
3.2300,633.8,112.2
3.2400,640.8,119.0
3.2500,647.9,126.0
3.2600,655.1,133.2
3.2700,662.4,140.6
3.2800,669.8,148.3
3.2900,677.4,156.1
3.3000,685.0,164.2
3.3100,692.8,172.5
3.3200,700.7,181.0
3.3300,708.7,189.7
3.3400,716.8,198.7
3.3500,725.0,208.0
3.3600,733.4,217.5
3.3700,741.9,227.2
3.3800,750.5,237.2
3.3900,759.2,247.4
3.4000,768.1,257.9
3.4100,777.1,268.6
3.4200,786.2,279.7
3.4300,795.4,291.0
3.4400,804.8,302.5
3.4500,814.3,314.4
3.4600,824.0,326.5
3.4700,833.8,339.0
3.4800,843.7,351.7
3.4900,853.7,364.7
3.5000,863.9,378.0
3.5100,874.2,391.6
3.5200,884.7,405.5
3.5300,895.3,419.7
3.5400,906.0,434.2
3.5500,916.9,449.1
3.5600,928.0,464.2
3.5700,939.1,479.7
3.5800,950.4,495.5
3.5900,961.9,511.7
3.6000,973.5,528.1
3.6100,985.2,544.9
3.6200,997.1,562.0
3.6300,1009.1,579.5
3.6400,1019.5,588.2
3.6500,1028.1,589.1
3.6600,1037.0,590.1
3.6700,1046.0,591.3
3.6800,1055.1,592.7
3.6900,1064.4,594.2
3.7000,1073.9,595.8
3.7100,1083.6,597.6
3.7200,1093.4,599.6
3.7300,1103.4,601.8
3.7400,1113.5,604.1
3.7500,1123.9,606.6
3.7600,1134.4,609.2
3.7700,1145.1,612.1
3.7800,1156.0,615.2
3.7900,1167.1,618.4
3.8000,1178.4,621.8
3.8100,1189.9,625.5
3.8200,1201.5,629.3
3.8300,1213.4,633.4
3.8400,1225.5,637.7
3.8500,1237.8,642.2
3.8600,1250.4,647.0
3.8700,1263.1,652.0
3.8800,1276.1,657.2
3.8900,1289.3,662.7
3.9000,1302.7,668.4
3.9100,1316.3,674.4
3.9200,1330.2,680.6
3.9300,1344.3,687.1
3.9400,1358.7,693.9
3.9500,1373.3,701.0
3.9600,1388.2,708.4
3.9700,1403.3,716.1
3.9800,1418.6,724.0
3.9900,1434.2,732.3
4.0000,1450.1,740.9
4.0100,1466.3,749.9
4.0200,1482.7,759.1
4.0300,1499.4,768.7
4.0400,1516.4,778.7
4.0500,1533.6,789.0
4.0600,1551.1,799.6
4.0700,1568.9,810.7
4.0800,1587.0,822.1
4.0900,1605.4,833.8
4.1000,1624.1,846.0
4.1100,1643.0,858.6
4.1200,1662.3,871.6
4.1300,1681.8,885.0
4.1400,1701.7,898.8
4.1500,1721.9,913.0
4.1600,1742.3,927.7
4.1700,1763.1,942.9
4.1800,1784.2,958.4
4.1900,1805.6,974.5
4.2000,1827.4,991.0
4.2100,1849.4,1008.0
4.2200,1871.8,1025.5
4.2300,1894.5,1043.5
