time,x,y
0.17,467,128
0.19,455,126
0.21,444,125
0.23,434,124
0.25,423,124
0.27,414,123
0.29,404,123
0.31,396,120
0.33,388,114
0.35,381,108
0.37,374,103
0.39,368,98
