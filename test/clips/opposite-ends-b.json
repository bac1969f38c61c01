{
  "width": 1920,
  "height": 1080,
  "position": {"x": 0.009085180188400379, "y": 22.060578965916815, "z": 9.040847711443023},
  "pan": -179.87030129430522,
  "tilt": 27.42024587496611,
  "roll": 2.1355655307831083,
  "focal": 1909.03487052513,
  "centre": {"x": 969.3350329724431, "y": 530.8508474850063},
  "k1": -0.028996702458457684,
  "k2": 0.062188355495906344,
  "covariance": [
    [3.879084180791564e-05, 6.57885671136304e-05, 3.448003569091642e-05, 0.0003374798186079137, -0.0004381581643492206, 0.00025413957774269517, 0.007270541089645124, 0.007276920114147419, -0.014334164068211487, -1.07390654834854e-06, 2.6002479099930535e-06],
    [6.57885671136304e-05, 0.0298879432712901, 0.015588894346209019, -2.3739271600553396e-05, -0.19425749452847904, -1.732433400169169e-05, 3.2408721824976627, 0.24040008908050403, -6.461312772932069, 0.0001740731781995295, -0.0007078120423888663],
    [3.448003569091642e-05, 0.015588894346209019, 0.008161702991974659, -1.2321184937711103e-05, -0.10158128561415201, -8.724492449467932e-06, 1.6888111770165164, 0.12579964116865158, -3.3816289190615776, 8.843446475710928e-05, -0.0003568443375950665],
    [0.0003374798186079137, -2.3739271600553396e-05, -1.2321184937711103e-05, 0.006231628576752737, 7.632390586524514e-05, 0.00371394887717844, -0.004023026761839472, 0.16012975995728732, 0.00854859494897711, 1.7392615600653297e-05, -7.729424522826298e-05],
    [-0.0004381581643492206, -0.19425749452847904, -0.10158128561415201, 7.632390586524514e-05, 1.2837699286657327, 5.863381465270617e-05, -21.219183631743295, -1.5914281335179117, 42.738259584596584, 0.00022309293436960188, 0.0018170883624455153],
    [0.00025413957774269517, -1.732433400169169e-05, -8.724492449467932e-06, 0.00371394887717844, 5.863381465270617e-05, 0.0025107011379223005, -0.002194701390195246, 0.09028129767631404, 0.00533645089511518, 4.347768660133256e-06, -2.472174215791663e-05],
    [0.007270541089645124, 3.2408721824976627, 1.6888111770165164, -0.004023026761839472, -21.219183631743295, -0.002194701390195246, 357.0064583587648, 26.198580228201294, -705.6609862113679, -0.026772677119370994, 0.05356246383089996],
    [0.007276920114147419, 0.24040008908050403, 0.12579964116865158, 0.16012975995728732, -1.5914281335179117, 0.09028129767631404, 26.198580228201294, 6.2939855835570295, -52.827875935309464, 0.0003710624019417135, -0.004938435776272288],
    [-0.014334164068211487, -6.461312772932069, -3.3816289190615776, 0.00854859494897711, 42.738259584596584, 0.00533645089511518, -705.6609862113679, -52.827875935309464, 1423.1110020167498, 0.007954637253351665, 0.05894173383744532],
    [-1.07390654834854e-06, 0.0001740731781995295, 8.843446475710928e-05, 1.7392615600653297e-05, 0.00022309293436960188, 4.347768660133256e-06, -0.026772677119370994, 0.0003710624019417135, 0.007954637253351665, 0.0004187872266487961, -0.0012687640841587229],
    [2.6002479099930535e-06, -0.0007078120423888663, -0.0003568443375950665, -7.729424522826298e-05, 0.0018170883624455153, -2.472174215791663e-05, 0.05356246383089996, -0.004938435776272288, 0.05894173383744532, -0.0012687640841587229, 0.004080284287691084]
  ]
}
