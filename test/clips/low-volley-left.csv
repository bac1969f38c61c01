time,x,y
0.0000,689.9,233.7
0.0200,709.5,246.7
0.0400,729.7,260.3
0.0600,750.4,274.7
0.0800,771.7,289.8
0.1000,793.5,305.7
0.1200,816.0,322.4
0.1400,839.1,340.0
0.1600,862.9,358.3
0.1800,887.2,377.5
0.2000,912.2,397.6
0.2200,892.4,381.9
0.2400,872.9,366.8
0.2600,853.8,352.5
0.2800,835.1,338.7
0.3000,816.8,325.6
0.3200,798.9,313.2
0.3400,781.4,301.3
0.3600,764.2,290.1
0.3800,747.5,279.4
