time,x,y
0.046904,399.55,324.06
0.055238,402.40,327.40
0.063571,405.22,331.72
0.071904,410.27,334.99
0.080238,414.39,337.61
0.088571,417.21,341.80
0.096904,421.05,344.90
0.105238,425.44,347.37
0.113571,428.98,351.45
0.121904,432.32,355.28
0.130238,437.48,359.44
0.138571,441.24,363.44
0.146904,445.70,366.82
0.155238,450.24,371.61
0.163571,453.33,374.24
0.171904,457.57,378.97
0.180238,462.58,384.19
0.188571,466.86,387.50
0.196904,471.23,392.68
0.205238,475.26,397.61
0.213571,478.41,402.42
0.221904,483.88,406.48
0.230238,489.27,411.83
0.238571,494.85,416.61
0.246904,499.58,421.81
0.255238,503.84,427.48
0.263571,510.23,432.40
0.271904,513.26,437.67
0.280238,519.41,444.51
0.288571,524.73,450.02
0.296904,529.70,455.59
0.305238,531.67,457.08
0.313571,530.76,454.98
0.321904,531.28,455.07
0.330238,531.15,453.35
0.338571,530.55,451.66
0.346904,530.34,451.99
0.355238,529.59,450.06
