carton,destination,assortment,color,XS,S,M,L,XL,XXL
1-219,D0,A0,Navy,3,3,2,2,0,0
220-227,D0,A0,Navy,0,3,2,2,0,0
228-385,D0,A1,White,2,2,5,1,0,0
386-396,D0,A1,White,2,0,5,1,0,0
397-488,D0,A2,White,5,6,3,2,0,0
489-496,D0,A2,White,5,0,3,2,0,0
497-531,D0,A3,White,1,3,2,2,0,0
497-531,D0,A3,Navy,1,3,3,1,0,0
532-535,D0,A3,White,1,3,2,2,0,0
532-535,D0,A3,Navy,0,3,3,1,0,0
536-538,D0,A3,White,1,0,2,2,0,0
536-538,D0,A3,Navy,1,3,3,1,0,0
539-674,D0,A4,Navy,2,5,2,1,0,0
675-679,D0,A4,Navy,0,5,2,1,0,0
680-722,D0,A5,White,2,3,2,1,0,0
680-722,D0,A5,Navy,1,3,3,1,0,0
723-725,D0,A5,White,2,3,2,1,0,0
723-725,D0,A5,Navy,0,3,3,1,0,0
726-727,D0,A5,White,2,0,2,1,0,0
726-727,D0,A5,Navy,1,3,3,1,0,0
728-851,D0,A6,Navy,5,4,7,2,0,0
852-864,D0,A6,Navy,0,4,7,2,0,0
865-895,D0,A7,Navy,0,20,0,0,0,0
896-951,D0,A8,Navy,12,0,0,0,0,0
952-956,D0,A9,White,0,0,0,24,0,0
957-1033,D1,A0,Navy,3,3,2,2,0,0
1034-1036,D1,A0,Navy,0,3,2,2,0,0
1037-1202,D1,A1,White,2,2,5,1,0,0
1203-1219,D1,A1,White,2,0,5,1,0,0
1220-1316,D1,A2,White,5,6,3,2,0,0
1317-1326,D1,A2,White,5,0,3,2,0,0
1327-1370,D1,A3,White,1,3,2,2,0,0
1327-1370,D1,A3,Navy,1,3,3,1,0,0
1371-1372,D1,A3,White,1,3,2,2,0,0
1371-1372,D1,A3,Navy,0,3,3,1,0,0
1373-1375,D1,A3,White,1,0,2,2,0,0
1373-1375,D1,A3,Navy,1,3,3,1,0,0
1376-1441,D1,A4,Navy,2,5,2,1,0,0
1442-1446,D1,A4,Navy,0,5,2,1,0,0
1447-1638,D1,A5,White,2,3,2,1,0,0
1447-1638,D1,A5,Navy,1,3,3,1,0,0
1639-1646,D1,A5,White,2,3,2,1,0,0
1639-1646,D1,A5,Navy,0,3,3,1,0,0
1647-1658,D1,A5,White,2,0,2,1,0,0
1647-1658,D1,A5,Navy,1,3,3,1,0,0
1659-1753,D1,A6,Navy,5,4,7,2,0,0
1754-1760,D1,A6,Navy,0,4,7,2,0,0
1761-1786,D1,A7,Navy,0,20,0,0,0,0
1787-1831,D1,A8,Navy,12,0,0,0,0,0
1832-1840,D1,A9,White,0,0,0,24,0,0
1841-2070,D2,A0,Navy,3,3,2,2,0,0
2071-2085,D2,A0,Navy,0,3,2,2,0,0
2086-2224,D2,A1,White,2,2,5,1,0,0
2225-2234,D2,A1,White,2,0,5,1,0,0
2235-2465,D2,A2,White,5,6,3,2,0,0
2466-2484,D2,A2,White,5,0,3,2,0,0
2485-2573,D2,A3,White,1,3,2,2,0,0
2485-2573,D2,A3,Navy,1,3,3,1,0,0
2574-2579,D2,A3,White,1,3,2,2,0,0
2574-2579,D2,A3,Navy,0,3,3,1,0,0
2580-2583,D2,A3,White,1,0,2,2,0,0
2580-2583,D2,A3,Navy,1,3,3,1,0,0
2584-2694,D2,A4,Navy,2,5,2,1,0,0
2695-2705,D2,A4,Navy,0,5,2,1,0,0
2706-2801,D2,A5,White,2,3,2,1,0,0
2706-2801,D2,A5,Navy,1,3,3,1,0,0
2802-2812,D2,A5,White,2,3,2,1,0,0
2802-2812,D2,A5,Navy,0,3,3,1,0,0
2813-2822,D2,A5,White,2,0,2,1,0,0
2813-2822,D2,A5,Navy,1,3,3,1,0,0
2823-2921,D2,A6,Navy,5,4,7,2,0,0
2922-2925,D2,A6,Navy,0,4,7,2,0,0
2926-2961,D2,A7,Navy,0,20,0,0,0,0
2962-2998,D2,A8,Navy,12,0,0,0,0,0
2999-3048,D2,A9,White,0,0,0,24,0,0
3049-3162,D3,A0,Navy,3,3,2,2,0,0
3163-3172,D3,A0,Navy,0,3,2,2,0,0
3173-3209,D3,A1,White,2,2,5,1,0,0
3210-3212,D3,A1,White,2,0,5,1,0,0
3213-3364,D3,A2,White,5,6,3,2,0,0
3365-3370,D3,A2,White,5,0,3,2,0,0
3371-3466,D3,A3,White,1,3,2,2,0,0
3371-3466,D3,A3,Navy,1,3,3,1,0,0
3467-3477,D3,A3,White,1,3,2,2,0,0
3467-3477,D3,A3,Navy,0,3,3,1,0,0
3478-3483,D3,A3,White,1,0,2,2,0,0
3478-3483,D3,A3,Navy,1,3,3,1,0,0
3484-3710,D3,A4,Navy,2,5,2,1,0,0
3711-3718,D3,A4,Navy,0,5,2,1,0,0
3719-3848,D3,A5,White,2,3,2,1,0,0
3719-3848,D3,A5,Navy,1,3,3,1,0,0
3849-3858,D3,A5,White,2,3,2,1,0,0
3849-3858,D3,A5,Navy,0,3,3,1,0,0
3859-3864,D3,A5,White,2,0,2,1,0,0
3859-3864,D3,A5,Navy,1,3,3,1,0,0
3865-3988,D3,A6,Navy,5,4,7,2,0,0
3989-3998,D3,A6,Navy,0,4,7,2,0,0
3999-4054,D3,A7,Navy,0,20,0,0,0,0
4055-4066,D3,A8,Navy,12,0,0,0,0,0
4067-4076,D3,A9,White,0,0,0,24,0,0
4077-4269,D4,A0,Navy,3,3,2,2,0,0
4270-4288,D4,A0,Navy,0,3,2,2,0,0
4289-4385,D4,A1,White,2,2,5,1,0,0
4386-4395,D4,A1,White,2,0,5,1,0,0
4396-4543,D4,A2,White,5,6,3,2,0,0
4544-4555,D4,A2,White,5,0,3,2,0,0
4556-4753,D4,A3,White,1,3,2,2,0,0
4556-4753,D4,A3,Navy,1,3,3,1,0,0
4754-4771,D4,A3,White,1,3,2,2,0,0
4754-4771,D4,A3,Navy,0,3,3,1,0,0
4772-4792,D4,A3,White,1,0,2,2,0,0
4772-4792,D4,A3,Navy,1,3,3,1,0,0
4793-4840,D4,A4,Navy,2,5,2,1,0,0
4841-4844,D4,A4,Navy,0,5,2,1,0,0
4845-4988,D4,A5,White,2,3,2,1,0,0
4845-4988,D4,A5,Navy,1,3,3,1,0,0
4989-5002,D4,A5,White,2,3,2,1,0,0
4989-5002,D4,A5,Navy,0,3,3,1,0,0
5003-5012,D4,A5,White,2,0,2,1,0,0
5003-5012,D4,A5,Navy,1,3,3,1,0,0
5013-5125,D4,A6,Navy,5,4,7,2,0,0
5126-5136,D4,A6,Navy,0,4,7,2,0,0
5137-5173,D4,A7,Navy,0,20,0,0,0,0
5174-5219,D4,A8,Navy,12,0,0,0,0,0
5220-5222,D4,A9,White,0,0,0,24,0,0
5223-5386,D5,A0,Navy,3,3,2,2,0,0
5387-5403,D5,A0,Navy,0,3,2,2,0,0
5404-5573,D5,A1,White,2,2,5,1,0,0
5574-5590,D5,A1,White,2,0,5,1,0,0
5591-5636,D5,A2,White,5,6,3,2,0,0
5637-5639,D5,A2,White,5,0,3,2,0,0
5640-5690,D5,A3,White,1,3,2,2,0,0
5640-5690,D5,A3,Navy,1,3,3,1,0,0
5691-5695,D5,A3,White,1,3,2,2,0,0
5691-5695,D5,A3,Navy,0,3,3,1,0,0
5696-5699,D5,A3,White,1,0,2,2,0,0
5696-5699,D5,A3,Navy,1,3,3,1,0,0
5700-5774,D5,A4,Navy,2,5,2,1,0,0
5775-5778,D5,A4,Navy,0,5,2,1,0,0
5779-5936,D5,A5,White,2,3,2,1,0,0
5779-5936,D5,A5,Navy,1,3,3,1,0,0
5937-5953,D5,A5,White,2,3,2,1,0,0
5937-5953,D5,A5,Navy,0,3,3,1,0,0
5954-5964,D5,A5,White,2,0,2,1,0,0
5954-5964,D5,A5,Navy,1,3,3,1,0,0
5965-6056,D5,A6,Navy,5,4,7,2,0,0
6057-6065,D5,A6,Navy,0,4,7,2,0,0
6066-6073,D5,A7,Navy,0,20,0,0,0,0
6074-6101,D5,A8,Navy,12,0,0,0,0,0
6102-6136,D5,A9,White,0,0,0,24,0,0
6137-6181,D6,A0,Navy,3,3,2,2,0,0
6182-6186,D6,A0,Navy,0,3,2,2,0,0
6187-6376,D6,A1,White,2,2,5,1,0,0
6377-6385,D6,A1,White,2,0,5,1,0,0
6386-6505,D6,A2,White,5,6,3,2,0,0
6506-6518,D6,A2,White,5,0,3,2,0,0
6519-6607,D6,A3,White,1,3,2,2,0,0
6519-6607,D6,A3,Navy,1,3,3,1,0,0
6608-6610,D6,A3,White,1,3,2,2,0,0
6608-6610,D6,A3,Navy,0,3,3,1,0,0
6611-6613,D6,A3,White,1,0,2,2,0,0
6611-6613,D6,A3,Navy,1,3,3,1,0,0
6614-6693,D6,A4,Navy,2,5,2,1,0,0
6694-6699,D6,A4,Navy,0,5,2,1,0,0
6700-6804,D6,A5,White,2,3,2,1,0,0
6700-6804,D6,A5,Navy,1,3,3,1,0,0
6805-6810,D6,A5,White,2,3,2,1,0,0
6805-6810,D6,A5,Navy,0,3,3,1,0,0
6811-6819,D6,A5,White,2,0,2,1,0,0
6811-6819,D6,A5,Navy,1,3,3,1,0,0
6820-6886,D6,A6,Navy,5,4,7,2,0,0
6887-6889,D6,A6,Navy,0,4,7,2,0,0
6890-6903,D6,A7,Navy,0,20,0,0,0,0
6904-6940,D6,A8,Navy,12,0,0,0,0,0
6941-6974,D6,A9,White,0,0,0,24,0,0
6975-7020,D7,A0,Navy,3,3,2,2,0,0
7021-7024,D7,A0,Navy,0,3,2,2,0,0
7025-7119,D7,A1,White,2,2,5,1,0,0
7120-7128,D7,A1,White,2,0,5,1,0,0
7129-7300,D7,A2,White,5,6,3,2,0,0
7301-7312,D7,A2,White,5,0,3,2,0,0
7313-7507,D7,A3,White,1,3,2,2,0,0
7313-7507,D7,A3,Navy,1,3,3,1,0,0
7508-7528,D7,A3,White,1,3,2,2,0,0
7508-7528,D7,A3,Navy,0,3,3,1,0,0
7529-7547,D7,A3,White,1,0,2,2,0,0
7529-7547,D7,A3,Navy,1,3,3,1,0,0
7548-7595,D7,A4,Navy,2,5,2,1,0,0
7596-7597,D7,A4,Navy,0,5,2,1,0,0
7598-7745,D7,A5,White,2,3,2,1,0,0
7598-7745,D7,A5,Navy,1,3,3,1,0,0
7746-7751,D7,A5,White,2,3,2,1,0,0
7746-7751,D7,A5,Navy,0,3,3,1,0,0
7752-7767,D7,A5,White,2,0,2,1,0,0
7752-7767,D7,A5,Navy,1,3,3,1,0,0
7768-7883,D7,A6,Navy,5,4,7,2,0,0
7884-7895,D7,A6,Navy,0,4,7,2,0,0
7896-7904,D7,A7,Navy,0,20,0,0,0,0
7905-7956,D7,A8,Navy,12,0,0,0,0,0
7957-7986,D7,A9,White,0,0,0,24,0,0
7987-8143,D8,A0,Navy,3,3,2,2,0,0
8144-8153,D8,A0,Navy,0,3,2,2,0,0
8154-8207,D8,A1,White,2,2,5,1,0,0
8208-8211,D8,A1,White,2,0,5,1,0,0
8212-8294,D8,A2,White,5,6,3,2,0,0
8295-8301,D8,A2,White,5,0,3,2,0,0
8302-8351,D8,A3,White,1,3,2,2,0,0
8302-8351,D8,A3,Navy,1,3,3,1,0,0
8352-8353,D8,A3,White,1,3,2,2,0,0
8352-8353,D8,A3,Navy,0,3,3,1,0,0
8354-8357,D8,A3,White,1,0,2,2,0,0
8354-8357,D8,A3,Navy,1,3,3,1,0,0
8358-8405,D8,A4,Navy,2,5,2,1,0,0
8406-8407,D8,A4,Navy,0,5,2,1,0,0
8408-8483,D8,A5,White,2,3,2,1,0,0
8408-8483,D8,A5,Navy,1,3,3,1,0,0
8484-8489,D8,A5,White,2,3,2,1,0,0
8484-8489,D8,A5,Navy,0,3,3,1,0,0
8490-8494,D8,A5,White,2,0,2,1,0,0
8490-8494,D8,A5,Navy,1,3,3,1,0,0
8495-8734,D8,A6,Navy,5,4,7,2,0,0
8735-8744,D8,A6,Navy,0,4,7,2,0,0
8745-8782,D8,A7,Navy,0,20,0,0,0,0
8783-8793,D8,A8,Navy,12,0,0,0,0,0
8794-8837,D8,A9,White,0,0,0,24,0,0
