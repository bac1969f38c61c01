{
  "width": 1920,
  "height": 1080,
  "position": {
    "x": 3.0082305366505526,
    "y": 18.99197043154303,
    "z": 4.998429699580852
  },
  "pan": 190.84164538985942,
  "tilt": 16.783892941155074,
  "roll": 0.9498057712350465,
  "focal": 1199.1440380407018,
  "centre": {
    "x": 950.871562485433,
    "y": 515.4475251854689
  },
  "k1": -0.11433279538879858,
  "k2": 0.01739816679886465,
  "covariance": [
    [
      0.00011176435940671441,
      0.0004178864157946448,
      0.0001629111708629267,
      0.000533946216742789,
      -0.005306080906170068,
      0.00033683330782653697,
      0.025849641619789487,
      0.010659824423835621,
      -0.1115698600384618,
      0.00004129839766875453,
      -0.00004593143151028387
    ],
    [
      0.0004178864157946448,
      0.002202159907760123,
      0.0008656546819988656,
      0.0007667136777224878,
      -0.024649313092704555,
      0.0005478536098038486,
      0.13654093129160835,
      0.024696499230501698,
      -0.5203791180385018,
      0.00025407875883078356,
      -0.0003104177395179621
    ],
    [
      0.0001629111708629267,
      0.0008656546819988656,
      0.0003596106233720685,
      0.00014749200415092325,
      -0.010035199191673104,
      0.00015344324494707436,
      0.05242936466995251,
      0.006654737706766755,
      -0.21324937841561303,
      0.00009752573969783563,
      -0.00011860949860191609
    ],
    [
      0.000533946216742789,
      0.0007667136777224878,
      0.00014749200415092325,
      0.016067342249335145,
      -0.009222961156027974,
      0.006565257199932057,
      0.06372758237052674,
      0.3099644543055798,
      -0.1761776714015212,
      -0.00012003148413660178,
      0.00045446825374878275
    ],
    [
      -0.005306080906170068,
      -0.024649313092704555,
      -0.010035199191673104,
      -0.009222961156027974,
      0.34318893965702757,
      -0.009110039972469711,
      -1.6030577521421672,
      -0.264902012889498,
      7.251134632590775,
      -0.0013584748864593726,
      0.0014982512008274616
    ],
    [
      0.00033683330782653697,
      0.0005478536098038486,
      0.00015344324494707436,
      0.006565257199932057,
      -0.009110039972469711,
      0.003255990938865991,
      0.04145378256933207,
      0.12348917381481582,
      -0.18411141119825186,
      -0.000048092016433548674,
      0.000172180972307379
    ],
    [
      0.025849641619789487,
      0.13654093129160835,
      0.05242936466995251,
      0.06372758237052674,
      -1.6030577521421672,
      0.04145378256933207,
      9.86184355459518,
      1.9133880907330674,
      -33.680031125777774,
      0.007021393967429189,
      -0.007457324887443383
    ],
    [
      0.010659824423835621,
      0.024696499230501698,
      0.006654737706766755,
      0.3099644543055798,
      -0.264902012889498,
      0.12348917381481582,
      1.9133880907330674,
      6.137175784845696,
      -5.236289218776762,
      -0.0014163745909167615,
      0.0077449928085166235
    ],
    [
      -0.1115698600384618,
      -0.5203791180385018,
      -0.21324937841561303,
      -0.1761776714015212,
      7.251134632590775,
      -0.18411141119825186,
      -33.680031125777774,
      -5.236289218776762,
      153.33437266970574,
      -0.029329049252836362,
      0.032613638823853555
    ],
    [
      0.00004129839766875453,
      0.00025407875883078356,
      0.00009752573969783563,
      -0.00012003148413660178,
      -0.0013584748864593726,
      -0.000048092016433548674,
      0.007021393967429189,
      -0.0014163745909167615,
      -0.029329049252836362,
      0.0001157880174084507,
      -0.00016255969854900266
    ],
    [
      -0.00004593143151028387,
      -0.0003104177395179621,
      -0.00011860949860191609,
      0.00045446825374878275,
      0.0014982512008274616,
      0.000172180972307379,
      -0.007457324887443383,
      0.0077449928085166235,
      0.032613638823853555,
      -0.00016255969854900266,
      0.00024042591232233893
    ]
  ]
}
