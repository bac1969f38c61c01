{
  "width": 1920,
  "height": 1080,
  "position": {
    "x": -3.001425363862495,
    "y": -19.01213212512695,
    "z": 5.000771845291623
  },
  "pan": 10.571315441436013,
  "tilt": 16.555582851455224,
  "roll": -1.4965179706007001,
  "focal": 1202.3605669245273,
  "centre": {
    "x": 977.3784874251897,
    "y": 530.3073957245999
  },
  "k1": -0.06151944917278212,
  "k2": 0.034456364125294854,
  "covariance": [
    [
      0.0003713325275492628,
      0.0017909931667452962,
      -0.0006061488626596756,
      -0.000419711233550906,
      0.02233087532632877,
      -0.00034613339229476437,
      -0.12455347081792391,
      0.006065181671881945,
      0.46999230166612327,
      -0.00003720401903384314,
      0.00004439182864256435
    ],
    [
      0.0017909931667452962,
      0.00943616148977631,
      -0.0032156332595073733,
      -0.0005725355110605299,
      0.11459514603454128,
      -0.0007855238575585135,
      -0.65450705923014,
      0.053112484847423744,
      2.413142419385532,
      -0.00025254035074778584,
      0.0003243733186679665
    ],
    [
      -0.0006061488626596756,
      -0.0032156332595073733,
      0.0011120982369914765,
      0.00008315084350726168,
      -0.03909200310156783,
      0.00020753175706942557,
      0.2216132499435076,
      -0.020292028880766977,
      -0.8243675643686574,
      0.00008930667003519802,
      -0.00011497037614692625
    ],
    [
      -0.000419711233550906,
      -0.0005725355110605299,
      0.00008315084350726168,
      0.009024466012309424,
      -0.00628171401446971,
      0.0038647005333377845,
      0.05050272342068631,
      0.16586036887780659,
      -0.12712406722882139,
      -0.00011293259005026068,
      0.0003961976379910444
    ],
    [
      0.02233087532632877,
      0.11459514603454128,
      -0.03909200310156783,
      -0.00628171401446971,
      1.4587885349968737,
      -0.011468952221156977,
      -8.059354190151405,
      0.7405872776656384,
      30.72053303533804,
      -0.0011429190531541949,
      0.0016638391689362392
    ],
    [
      -0.00034613339229476437,
      -0.0007855238575585135,
      0.00020753175706942557,
      0.0038647005333377845,
      -0.011468952221156977,
      0.0021670329682756655,
      0.060889733776511565,
      0.061801386871996544,
      -0.23829740567106927,
      -0.00006548757146722785,
      0.00016983453321443967
    ],
    [
      -0.12455347081792391,
      -0.65450705923014,
      0.2216132499435076,
      0.05050272342068631,
      -8.059354190151405,
      0.060889733776511565,
      46.859955964117944,
      -3.518971018107975,
      -169.57254008329028,
      0.007508730151788875,
      -0.00962642902041098
    ],
    [
      0.006065181671881945,
      0.053112484847423744,
      -0.020292028880766977,
      0.16586036887780659,
      0.7405872776656384,
      0.061801386871996544,
      -3.518971018107975,
      3.678024474382366,
      15.694813546369287,
      -0.002251638174805399,
      0.007984465881896451
    ],
    [
      0.46999230166612327,
      2.413142419385532,
      -0.8243675643686574,
      -0.12712406722882139,
      30.72053303533804,
      -0.23829740567106927,
      -169.57254008329028,
      15.694813546369287,
      647.0449647542924,
      -0.02456878500680354,
      0.03562259196128939
    ],
    [
      -0.00003720401903384314,
      -0.00025254035074778584,
      0.00008930667003519802,
      -0.00011293259005026068,
      -0.0011429190531541949,
      -0.00006548757146722785,
      0.007508730151788875,
      -0.002251638174805399,
      -0.02456878500680354,
      0.00011358427292054635,
      -0.0001533132530861945
    ],
    [
      0.00004439182864256435,
      0.0003243733186679665,
      -0.00011497037614692625,
      0.0003961976379910444,
      0.0016638391689362392,
      0.00016983453321443967,
      -0.00962642902041098,
      0.007984465881896451,
      0.03562259196128939,
      -0.0001533132530861945,
      0.00022135865706858683
    ]
  ]
}
