time,x,y
0.2138,578,53
0.2305,597,91
0.2472,617,130
0.2638,637,168
0.2805,656,206
0.2972,676,245
0.3138,689,244
0.3305,699,225
0.3472,709,207
0.3638,720,189
0.3805,732,170
0.3972,743,151
