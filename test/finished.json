{"number":1,"heading":0,"acts":[0,12715,0,12824,0,3,12492,0,12378,0,3,12264,0,12269,0,0,12044,0,11818,0,1,12159,1,11935,0,0,11599,1,11937,1,1,11488,0,11375,1,0,11379,0,11266,0,1,11043,0,11493,0,1,11270,1,11047,1,1,11497,1,11274,1,1,11164,1,11612,1,1,11502,2,11279,1,1,11727,1,11729,2,1,11611,3,3,11051,3,11273,3,0,11495,3,11494,0,3,11045,3,11492,3,3,11042,3,11265,3,3,10928,3,10927,3,3,11037,3,11035,0,3,10700,3,10811,0,0,10921,3,10474,3,0,10584,0,10695,3,3,10249,3,10358,0,0,10468,0,9910,3,3,9909,3,9907,0,0,9687,0,9573,0,0,9458,0,9238,0,0,9234,3,9232,0,0,8897,3,9119,3,0,9342,3,8893,3,3,9115,3,9338,3,3,8888,3,9111,3,3,9446,3,9108,3,3,9444,2,9218,3,2,9217,3,9440,2,3,9776,3,9326,3,3,9661,2,9998,3,3,9771,2,9995,3,2,9325,0,1,9666,0,9442,1,0,9219,1,9556,1,1,8996,1,8997,1,0,9336,1,9112,0,1,8889,1,9339,0,1,9116,1,9341,1,1,9343,1,8896,1,1,8898,1,9235,1,1,9348,1,9350,1,2,9682,1,2,2,9908,2,10022,2,2,10243,2,10357,2,2,10360,2,10694,1,2,1,10362,2,1,10475,1,10922,1,2,10589,1,10590,2,1,10815,2,10591,1,1,10593,1,10706,1,1,10595,1,10821,1,0,10710,0,10373,1,1,10147,1,10151,0,0,9925,0,9811,0,0,9591,0,9477,0,0,9251,0,9143,0,0,8918,0,8805,0,0,9033,1,8809,0,1,8586,0,8923,1,1,8588,1,8362,1,0,8366,1,8252,0,0,8026,0,7918,0,0,7692,0,7579,0,0,7583,0,7471,0,1,7248,1,7474,1,0,7475,1,7364,1,1,7813,1,7591,1,2,7816,1,7817,1,1,7595,1,7820,1,1,7598,1,7599,1,1,8047,-78,1,8046,-79,1,-40,1,8048,-84,2,8051,2,2,8383,2,8386,2,1,8388,2,8722,2,1,0,7936,0,7934,3,3,7714,0,7709,0,0,7374,0,7373,0,3,7819,3,7818,3,3,7368,3,7815,3,3,7701,3,7253,3,3,7698,3,7697,0,3,7472,3,7695,3,3,7806,3,7468,3,3,7917,2,8031,3,2,8142,2,8254,2,2,8478,3,8474,2,2,8472,2,8812,2,2,8584,3,8583,3,2,9144,3,8693,2,3,8916,3,9027,2,3,8579,3,8690,3,0,8800,3,8355,3,0,8241,3,8239,0,0,8019,0,7904,0,0,7790,0,7569,0,3,7566,0,7564,0,3,7229,3,7340,0,0,7562,3,7003,3,0,7224,3,7335,3,0,6778,3,6776,3,0,6662,0,6554,0,0,6327,0,6325,0,0,5992,0,6101,3,0,6211,0,5653,3,3,5874,3,5650,0,0,5537,3,5759,3,3,5981,0,5645,3,3,5980,3,6206,3,2,6089,2,6202,3,2,6538,2,6200,3,3,6536,3,6649,2,2,6421,2,6645,3,3,6868,2,6419,3,3,6641,3,6864,3,3,6414,3,6525,3,3,6635,3,6190,3,0,6076,3,6077,0,0,5852,0,5961,0,3,6183,0,5735,3,3,5957,3,6180,3,3,5842,3,6178,3,3,6401,2,6063,3,2,6512,3,6510,3,2,6621,2,6734,2,2,6958,2,6732,3,3,6513,0,6176,0,1,6291,1,6065,1,0,6181,0,6293,0,0,5845,1,5846,1,1,6184,1,5736,1,1,5738,0,6298,1,1,6189,-144,1,6301,1,2,6522,2,6415,2,2,6750,2,6862,1,1,1,6642,1,2,6867,1,6644,1,1,6422,1,6310,1,1,6199,1,6650,1,0,6427,1,6540,0,1,6091,1,5977,1,0,5869,0,5756,0,0,5533,0,5983,0,1,5536,1,5985,1,1,6098,1,5876,1,1,5654,2,6213,1,1,6214,1,6216,1,2,6437,2,6441,2,2,6665,1,6773,2,2,7000,2,7110,2,2,7334,1,7227,2,2,7560,2,7674,2,1,7453,1,7342,2,1,7901,1,7680,1,2,8012,2,8124,1,2,8129,2,8349,2,2,8573,2,8687,1,2,8799,2,8913,2,2,9137,1,9138,1,1,2,2,1,1,1,1,9034,1,1,1,0,8360,1,0,0,8136,0,0,7913,0,7802,0,0,7578,0,7466,1,1,7467,0,7356,0,0,7247,1,7135,0,1,7137,1,1,0,7252,1,7140,1,1,6915,1,7031,0,0,6806,0,6580,1,0,6697,1,6584,0,0,6248,1,6475,0,1,6137,0,6023,1,0,5915,0,5801,0,0,5576,0,5693,0,0,5355,0,5129,1,1,5133,0,5020,0,0,4797,0,5247,0,1,5024,1,4801,1,1,5362,1,5251,1,1,5254,1,5474,2,2,5700,2,5702,1,2,5923,2,6037,2,2,6151,1,6260,2,-581,2,6375,2,6377,2,1,6710,2,6601,1,2,6491,1,6937,2,1,0,6262,0,6485,3,3,5927,3,5925,0,3,5922,0,5810,0,0,5476,0,5366,3,0,5252,0,5140,0,0,5136,0,4802,0,0,5248,3,4799,3,3,4909,3,5132,3,3,5470,2,5130,3,3,5579,2,5577,2,3,5688,2,5916,2,2,6139,2,6251,3,2,6361,2,6474,3,2,6470,2,6698,2,3,6809,2,6692,2,2,6804,2,3,3,6578,3,6577,3,3,6687,3,6798,3,3,6353,3,6351,0,0,6125,0,6017,0,0,5791,0,5677,0,0,5457,0,5343,0,0,5228,0,5007,0,0,5115,3,5338,0,3,4778,3,4889,3,3,4886,3,4666,0,0,4440,3,4549,0,0,4217,0,4103,0,3,3989,0,3881,0,0,3656,0,3542,0,0,3434,0,3321,1,0,3095,0,3099,0,1,2873,0,2759,0,0,2539,0,2425,0,0,2199,0,2204,0,0,1979,0,1755,0,1,1870,1,1644,0,1,1530,0,1422,-451,0,-15,0,1196,0,1082,0,0,862,0,749,0,0,524,0,752,0,1]}
