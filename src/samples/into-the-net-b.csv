time,x,y
0.043180,1037.39,278.67
0.051513,1034.23,281.36
0.059846,1029.99,283.25
0.068180,1026.89,286.56
0.076513,1022.57,288.98
0.084846,1019.72,291.82
0.093180,1014.64,295.36
0.101513,1009.46,297.91
0.109846,1006.73,301.34
0.118180,1002.25,304.51
0.126513,997.66,307.78
0.134846,993.93,310.45
0.143180,989.03,314.38
0.151513,985.48,317.15
0.159846,980.53,321.97
0.168180,976.15,324.42
0.176513,972.31,328.89
0.184846,967.63,331.71
0.193180,963.56,336.29
0.201513,959.13,339.46
0.209846,954.12,344.25
0.218180,949.36,348.39
0.226513,945.25,351.76
0.234846,939.63,356.35
0.243180,941.36,365.35
0.251513,929.38,365.20
0.259846,924.43,369.37
0.268180,920.13,373.75
0.276513,915.02,379.10
0.284846,910.00,382.91
0.293180,896.85,388.18
0.301513,900.61,391.87
0.309846,900.09,391.07
0.318180,900.45,389.69
0.326513,900.88,390.00
0.334846,901.31,389.21
0.343180,902.07,386.81
0.351513,901.05,386.92
0.359846,901.22,385.80
