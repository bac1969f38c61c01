time,x,y
0.27,1809,171
0.29,1815,170
0.31,1822,166
0.33,1828,159
0.35,1834,152
0.37,1840,146
0.39,1845,139
