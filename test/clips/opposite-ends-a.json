{
  "width": 1920,
  "height": 1080,
  "position": {"x": 0.00762916546205403, "y": -21.957457304911344, "z": 8.974204590363383},
  "pan": 0.009541484958783673,
  "tilt": 28.129710854864673,
  "roll": 0.08594553232477349,
  "focal": 1899.62671407101,
  "centre": {"x": 980.4865216801003, "y": 537.9393578787524},
  "k1": -0.11751925888829667,
  "k2": 0.05302469735837621,
  "covariance": [
    [3.834774560768828e-05, -1.448903425407039e-07, 3.2401196570745997e-08, -0.0004074130621338944, -3.9025155217523726e-08, -0.00029029983501909553, -1.34920408445356e-05, -0.00859058264615197, -1.1741874985143659e-05, 3.396461339765696e-07, -1.08922677898715e-06],
    [-1.448903425407039e-07, 0.006538301742711232, -0.0037241647637198923, 1.813239921692669e-05, 0.05096192087819884, 1.5426212595347435e-05, -0.69489249616691, -0.0021271889800598314, 1.691126792290571, -0.0002001831579992752, 0.00036080932297191415],
    [3.2401196570745997e-08, -0.0037241647637198923, 0.0021593560638497474, -1.0010803830649547e-05, -0.029550750180501916, -8.567610066910991e-06, 0.3946272559220892, 0.00124630426260224, -0.9840614353700153, 0.00010866534898643727, -0.00018517572137391794],
    [-0.0004074130621338944, 1.813239921692669e-05, -1.0010803830649547e-05, 0.011279029649834781, 0.00010691124771250769, 0.006349571001412475, -0.003082379934689364, 0.29982993713547773, 0.00399230868426884, 1.2738048734526938e-05, -5.461184322554382e-05],
    [-3.9025155217523726e-08, 0.05096192087819884, -0.029550750180501916, 0.00010691124771250769, 0.4267154675165088, 0.00010623709502735615, -5.551814404713769, -0.019012721015189752, 14.214437670711657, -0.0004481174156505913, 0.0006106771996771838],
    [-0.00029029983501909553, 1.5426212595347435e-05, -8.567610066910991e-06, 0.006349571001412475, 0.00010623709502735615, 0.0038947866585643588, -0.0021263139786446765, 0.16286088702732307, 0.003771202427704151, 5.1037466293617385e-06, -2.300107582075466e-05],
    [-1.34920408445356e-05, -0.69489249616691, 0.3946272559220892, -0.003082379934689364, -5.551814404713769, -0.0021263139786446765, 79.387641311776, 0.19597361393197052, -184.0790389608018, -0.023003949759187552, 0.09364919289509005],
    [-0.00859058264615197, -0.0021271889800598314, 0.00124630426260224, 0.29982993713547773, -0.019012721015189752, 0.16286088702732307, 0.19597361393197052, 8.19954982275445, -0.6216265362946045, 0.00043183314282565057, -0.0017437181858186944],
    [-1.1741874985143659e-05, 1.691126792290571, -0.9840614353700153, 0.00399230868426884, 14.214437670711657, 0.003771202427704151, -184.0790389608018, -0.6216265362946045, 473.8276699757291, -0.014617489823175062, 0.019088345705989922],
    [3.396461339765696e-07, -0.0002001831579992752, 0.00010866534898643727, 1.2738048734526938e-05, -0.0004481174156505913, 5.1037466293617385e-06, -0.023003949759187552, 0.00043183314282565057, -0.014617489823175062, 0.0004040861581385375, -0.0012725615265421094],
    [-1.08922677898715e-06, 0.00036080932297191415, -0.00018517572137391794, -5.461184322554382e-05, 0.0006106771996771838, -2.300107582075466e-05, 0.09364919289509005, -0.0017437181858186944, 0.019088345705989922, -0.0012725615265421094, 0.00423166057900451]
  ]
}
