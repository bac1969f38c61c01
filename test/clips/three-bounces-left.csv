time,x,y
0.1600,291.0,10.7
0.1700,303.8,16.1
0.1800,316.8,21.6
0.1900,329.9,27.3
0.2000,343.2,33.2
0.2100,356.7,39.2
0.2200,370.3,45.5
0.2300,384.1,51.9
0.2400,398.1,58.5
0.2500,412.2,65.4
0.2600,426.6,72.4
0.2700,441.0,79.6
0.2800,455.7,87.0
0.2900,470.5,94.6
0.3000,485.5,102.5
0.3100,500.7,110.5
0.3200,516.1,118.7
0.3300,531.6,127.2
0.3400,547.3,135.8
0.3500,563.2,144.7
0.3600,579.3,153.8
0.3700,595.5,163.1
0.3800,611.9,172.6
0.3900,628.6,182.4
0.4000,645.3,192.4
0.4100,662.3,202.6
0.4200,679.4,213.0
0.4300,696.8,223.6
0.4400,714.3,234.5
0.4500,731.9,245.6
0.4600,749.8,257.0
0.4700,767.8,268.6
0.4800,786.0,280.4
0.4900,804.4,292.4
0.5000,822.9,304.7
0.5100,837.1,307.0
0.5200,849.6,306.0
0.5300,862.3,305.1
0.5400,875.1,304.2
0.5500,888.1,303.5
0.5600,901.4,302.9
0.5700,914.7,302.3
0.5800,928.3,301.9
0.5900,942.0,301.6
0.6000,956.0,301.5
0.6100,970.1,301.4
0.6200,984.4,301.4
0.6300,998.9,301.6
0.6400,1013.6,301.9
0.6500,1028.4,302.3
0.6600,1043.5,302.9
0.6700,1058.7,303.6
0.6800,1074.2,304.4
0.6900,1089.8,305.4
0.7000,1105.7,306.5
0.7100,1121.7,307.7
0.7200,1137.9,309.1
0.7300,1154.4,310.6
0.7400,1171.0,312.3
0.7500,1187.8,314.1
0.7600,1204.9,316.1
0.7700,1222.1,318.2
0.7800,1239.5,320.5
0.7900,1257.2,323.0
0.8000,1275.0,325.6
0.8100,1277.2,322.4
0.8200,1255.9,310.5
0.8300,1235.0,299.1
0.8400,1214.5,288.0
0.8500,1194.5,277.3
0.8600,1174.9,267.0
0.8700,1155.6,257.0
0.8800,1136.8,247.3
0.8900,1118.3,238.0
0.9000,1100.2,229.1
0.9100,1082.5,220.4
0.9200,1065.1,212.1
0.9300,1048.1,204.0
0.9400,1031.4,196.3
0.9500,1015.1,188.8
0.9600,999.0,181.6
0.9700,983.3,174.7
0.9800,968.0,168.0
0.9900,952.9,161.6
1.0000,938.1,155.4
1.0100,923.6,149.5
1.0200,909.4,143.8
1.0300,895.5,138.4
1.0400,881.8,133.2
1.0500,868.5,128.2
1.0600,855.3,123.4
1.0700,842.5,118.8
1.0800,829.9,114.4
1.0900,817.5,110.2
1.1000,805.4,106.2
1.1100,793.5,102.3
1.1200,781.8,98.7
1.1300,770.4,95.2
1.1400,759.1,91.9
1.1500,748.1,88.8
1.1600,737.3,85.8
1.1700,726.7,83.0
1.1800,716.3,80.4
1.1900,706.1,77.9
1.2000,696.1,75.5
1.2100,686.3,73.3
1.2200,676.7,71.2
1.2300,667.2,69.3
1.2400,658.0,67.5
1.2500,648.9,65.8
1.2600,639.9,64.2
1.2700,631.1,62.8
1.2800,622.5,61.5
1.2900,614.1,60.3
1.3000,605.8,59.2
1.3100,597.6,58.2
1.3200,589.6,57.3
1.3300,581.8,56.6
1.3400,574.1,55.9
1.3500,566.5,55.4
1.3600,559.1,54.9
1.3700,551.8,54.6
1.3800,544.6,54.3
1.3900,537.6,54.1
1.4000,530.7,54.0
1.4100,523.9,54.0
1.4200,517.2,54.1
1.4300,510.7,54.3
1.4400,504.2,54.5
1.4500,497.9,54.8
1.4600,491.7,55.2
1.4700,485.6,55.7
1.4800,479.6,56.3
1.4900,473.7,56.9
1.5000,468.0,57.6
1.5100,462.3,58.4
1.5200,456.7,59.2
1.5300,451.2,60.1
1.5400,445.9,61.0
1.5500,440.6,62.1
1.5600,435.4,63.1
1.5700,430.3,64.3
1.5800,425.3,65.5
1.5900,420.4,66.8
1.6000,415.5,68.1
1.6100,410.8,69.4
1.6200,406.1,70.9
1.6300,401.5,72.3
1.6400,397.0,73.9
1.6500,392.6,75.5
1.6600,388.2,77.1
1.6700,383.9,78.8
1.6800,379.7,80.5
1.6900,375.6,82.2
1.7000,371.6,84.1
1.7100,367.6,85.9
1.7200,363.7,87.8
1.7300,359.8,89.8
1.7400,356.0,91.7
1.7500,352.3,93.8
1.7600,348.7,95.8
1.7700,345.1,97.9
1.7800,341.6,100.1
1.7900,338.1,102.2
1.8000,334.7,104.4
1.8100,331.4,106.7
1.8200,328.1,109.0
1.8300,324.9,111.3
1.8400,321.7,110.0
1.8500,318.5,106.4
1.8600,315.4,102.9
1.8700,312.3,99.4
1.8800,309.2,96.0
1.8900,306.2,92.7
1.9000,303.2,89.5
1.9100,300.2,86.4
1.9200,297.3,83.3
1.9300,294.3,80.4
1.9400,291.4,77.5
1.9500,288.6,74.6
1.9600,285.7,71.9
1.9700,282.9,69.2
1.9800,280.2,66.6
1.9900,277.4,64.1
2.0000,274.7,61.7
2.0100,272.0,59.3
2.0200,269.3,57.0
2.0300,266.7,54.8
2.0400,264.1,52.6
2.0500,261.5,50.5
2.0600,259.0,48.5
2.0700,256.4,46.6
2.0800,253.9,44.7
2.0900,251.5,42.9
2.1000,249.0,41.2
2.1100,246.6,39.5
2.1200,244.2,37.9
2.1300,241.9,36.4
2.1400,239.5,34.9
2.1500,237.2,33.5
2.1600,234.9,32.2
2.1700,232.7,30.9
2.1800,230.5,29.7
2.1900,228.3,28.6
2.2000,226.1,27.5
2.2100,223.9,26.5
2.2200,226.3,25.1
2.2300,230.2,23.6
2.2400,234.2,22.1
2.2500,238.2,20.7
2.2600,242.3,19.4
2.2700,246.5,18.1
2.2800,250.7,16.9
2.2900,254.9,15.8
2.3000,259.3,14.7
2.3100,263.7,13.7
2.3200,268.2,12.8
2.3300,272.7,11.9
2.3400,277.3,11.2
2.3500,282.0,10.5
2.3600,286.7,9.8
2.3700,291.5,9.3
2.3800,296.4,8.8
2.3900,301.3,8.4
2.4000,306.4,8.1
2.4100,311.4,7.9
2.4200,316.6,7.7
2.4300,321.8,7.7
2.4400,327.2,7.7
2.4500,332.5,7.8
2.4600,338.0,8.0
2.4700,343.6,8.3
2.4800,349.2,8.6
2.4900,354.9,9.1
2.5000,360.7,9.7
2.5100,366.5,10.4
2.5200,372.5,11.1
2.5300,378.5,12.0
2.5400,384.6,12.9
2.5500,390.8,14.0
2.5600,397.1,15.2
2.5700,403.4,16.4
2.5800,409.9,17.8
2.5900,416.4,19.3
2.6000,423.1,20.9
2.6100,429.8,22.6
2.6200,436.6,24.4
2.6300,443.5,26.4
2.6400,450.5,28.5
2.6500,457.6,30.6
2.6600,464.8,32.9
2.6700,472.1,35.4
2.6800,479.5,37.9
2.6900,487.0,40.6
2.7000,494.6,43.4
2.7100,502.3,46.4
2.7200,510.1,49.4
2.7300,518.0,52.7
2.7400,526.0,56.0
2.7500,534.1,59.5
2.7600,542.3,63.2
2.7700,550.6,66.9
2.7800,559.0,70.9
2.7900,567.6,74.9
2.8000,576.2,79.2
2.8100,585.0,83.6
2.8200,593.8,88.1
2.8300,602.8,92.8
2.8400,611.9,97.6
2.8500,621.1,102.7
2.8600,630.4,107.9
2.8700,639.9,113.2
2.8800,649.5,118.7
2.8900,659.1,124.4
2.9000,669.0,130.3
2.9100,678.9,136.4
2.9200,688.9,142.6
2.9300,699.1,149.0
2.9400,709.4,155.6
2.9500,719.8,162.4
2.9600,730.4,169.4
2.9700,741.0,176.5
2.9800,751.8,183.9
2.9900,762.7,191.4
3.0000,773.8,199.2
3.0100,785.0,207.2
3.0200,796.3,215.3
3.0300,807.7,223.7
3.0400,819.3,232.3
3.0500,831.0,241.0
3.0600,842.8,250.0
3.0700,854.8,259.3
3.0800,866.8,268.7
3.0900,879.1,278.3
3.1000,891.4,288.2
3.1100,903.9,298.3
3.1200,916.5,308.6
3.1300,929.2,319.2
3.1400,942.1,330.0
3.1500,955.1,341.0
3.1600,968.2,352.2
3.1700,981.5,363.7
3.1800,994.9,375.4
3.1900,1008.4,387.4
3.2000,1022.1,399.6
3.2100,1035.8,412.0
3.2200,1049.7,424.7
3.2300,1063.7,437.6
3.2400,1077.9,450.8
3.2500,1092.1,464.2
3.2600,1106.5,477.8
3.2700,1121.0,491.7
3.2800,1135.6,505.9
3.2900,1150.3,520.3
3.3000,1165.1,534.8
3.3100,1176.8,536.3
3.3200,1188.0,536.2
3.3300,1199.3,536.3
3.3400,1210.8,536.4
3.3500,1222.4,536.7
3.3600,1234.2,537.2
3.3700,1246.1,537.7
3.3800,1258.2,538.4
3.3900,1270.4,539.2
3.4000,1282.9,540.1
3.4100,1295.4,541.2
3.4200,1308.1,542.5
3.4300,1321.0,543.8
3.4400,1334.1,545.4
3.4500,1347.3,547.0
3.4600,1360.7,548.8
3.4700,1374.2,550.8
3.4800,1387.9,553.0
3.4900,1401.8,555.3
3.5000,1415.9,557.7
3.5100,1430.1,560.3
3.5200,1444.5,563.2
3.5300,1459.0,566.1
3.5400,1473.8,569.3
3.5500,1488.7,572.6
3.5600,1503.8,576.1
3.5700,1519.0,579.8
3.5800,1534.4,583.7
3.5900,1550.0,587.8
3.6000,1565.8,592.1
3.6100,1581.8,596.5
3.6200,1597.9,601.2
3.6300,1614.2,606.1
3.6400,1630.7,611.2
3.6500,1647.3,616.5
3.6600,1664.1,622.0
3.6700,1681.1,627.7
3.6800,1698.3,633.7
3.6900,1715.7,639.9
3.7000,1733.2,646.3
3.7100,1750.9,652.9
3.7200,1768.7,659.8
3.7300,1786.8,666.9
3.7400,1805.0,674.2
3.7500,1823.4,681.8
3.7600,1841.9,689.7
3.7700,1860.6,697.8
3.7800,1879.5,706.1
3.7900,1898.6,714.7
