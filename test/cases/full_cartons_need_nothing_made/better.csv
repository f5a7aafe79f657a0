carton,destination,assortment,color,XS,S,M,L,XL,XXL
1-276,D0,A0,Navy,3,3,2,2,,
277-465,D0,A1,White,2,2,5,1,,
466-583,D0,A2,White,5,6,3,2,,
584-597,D0,A3,Navy,1,3,3,1,,
584-597,D0,A3,White,1,3,2,2,,
598-599,D0,A4,Navy,2,5,2,1,,
600-795,D0,A6,Navy,5,4,7,2,,
796-853,D0,A7,Navy,,20,,,,
854-905,D0,A8,Navy,12,,,,,
906-912,D0,A9,White,,,,24,,
913-1032,D1,A0,Navy,3,3,2,2,,
1033-1257,D1,A1,White,2,2,5,1,,
1258-1427,D1,A2,White,5,6,3,2,,
1428-1480,D1,A3,Navy,1,3,3,1,,
1428-1480,D1,A3,White,1,3,2,2,,
1481-1483,D1,A4,Navy,2,5,2,1,,
1484-1495,D1,A5,Navy,1,3,3,1,,
1484-1495,D1,A5,White,2,3,2,1,,
1496-1689,D1,A6,Navy,5,4,7,2,,
1690-1737,D1,A7,Navy,,20,,,,
1738-1763,D1,A8,Navy,12,,,,,
1764-1773,D1,A9,White,,,,24,,
1774-2053,D2,A0,Navy,3,3,2,2,,
2054-2208,D2,A1,White,2,2,5,1,,
2209-2479,D2,A2,White,5,6,3,2,,
2480-2600,D2,A3,Navy,1,3,3,1,,
2480-2600,D2,A3,White,1,3,2,2,,
2601-2623,D2,A4,Navy,2,5,2,1,,
2624-2672,D2,A5,Navy,1,3,3,1,,
2624-2672,D2,A5,White,2,3,2,1,,
2673-2813,D2,A6,Navy,5,4,7,2,,
2814-2868,D2,A7,Navy,,20,,,,
2869-2902,D2,A8,Navy,12,,,,,
2903-2951,D2,A9,White,,,,24,,
2952-3146,D3,A0,Navy,3,3,2,2,,
3147-3205,D3,A1,White,2,2,5,1,,
3206-3354,D3,A2,White,5,6,3,2,,
3355-3400,D3,A3,Navy,1,3,3,1,,
3355-3400,D3,A3,White,1,3,2,2,,
3401-3408,D3,A4,Navy,2,5,2,1,,
3409-3591,D3,A5,Navy,1,3,3,1,,
3409-3591,D3,A5,White,2,3,2,1,,
3592-3783,D3,A6,Navy,5,4,7,2,,
3784-3878,D3,A7,Navy,,20,,,,
3879-3889,D3,A8,Navy,12,,,,,
3890-3903,D3,A9,White,,,,24,,
3904-4167,D4,A0,Navy,3,3,2,2,,
4168-4391,D4,A1,White,2,2,5,1,,
4392-4608,D4,A2,White,5,6,3,2,,
4609-4610,D4,A4,Navy,2,5,2,1,,
4611-4637,D4,A5,Navy,1,3,3,1,,
4611-4637,D4,A5,White,2,3,2,1,,
4638-4923,D4,A6,Navy,5,4,7,2,,
4924-4989,D4,A7,Navy,,20,,,,
4990-4996,D4,A8,Navy,12,,,,,
4997-5015,D4,A9,White,,,,24,,
5016-5231,D5,A0,Navy,3,3,2,2,,
5232-5434,D5,A1,White,2,2,5,1,,
5435-5532,D5,A2,White,5,6,3,2,,
5533-5639,D5,A3,Navy,1,3,3,1,,
5533-5639,D5,A3,White,1,3,2,2,,
5640,D5,A4,Navy,2,5,2,1,,
5641-5666,D5,A5,Navy,1,3,3,1,,
5641-5666,D5,A5,White,2,3,2,1,,
5667-5828,D5,A6,Navy,5,4,7,2,,
5829-5855,D5,A7,Navy,,20,,,,
5856-5874,D5,A8,Navy,12,,,,,
5875-5907,D5,A9,White,,,,24,,
5908-5991,D6,A0,Navy,3,3,2,2,,
5992-6204,D6,A1,White,2,2,5,1,,
6205-6373,D6,A2,White,5,6,3,2,,
6374-6494,D6,A3,Navy,1,3,3,1,,
6374-6494,D6,A3,White,1,3,2,2,,
6495-6500,D6,A5,Navy,1,3,3,1,,
6495-6500,D6,A5,White,2,3,2,1,,
6501-6623,D6,A6,Navy,5,4,7,2,,
6624-6656,D6,A7,Navy,,20,,,,
6657-6687,D6,A8,Navy,12,,,,,
6688-6720,D6,A9,White,,,,24,,
6721-6808,D7,A0,Navy,3,3,2,2,,
6809-6970,D7,A1,White,2,2,5,1,,
6971-7212,D7,A2,White,5,6,3,2,,
7213-7385,D7,A3,Navy,1,3,3,1,,
7213-7385,D7,A3,White,1,3,2,2,,
7386-7616,D7,A6,Navy,5,4,7,2,,
7617-7646,D7,A7,Navy,,20,,,,
7647-7675,D7,A8,Navy,12,,,,,
7676-7710,D7,A9,White,,,,24,,
7711-7897,D8,A0,Navy,3,3,2,2,,
7898-7966,D8,A1,White,2,2,5,1,,
7967-8077,D8,A2,White,5,6,3,2,,
8078-8139,D8,A3,Navy,1,3,3,1,,
8078-8139,D8,A3,White,1,3,2,2,,
8140-8142,D8,A4,Navy,2,5,2,1,,
8143-8164,D8,A5,Navy,1,3,3,1,,
8143-8164,D8,A5,White,2,3,2,1,,
8165-8447,D8,A6,Navy,5,4,7,2,,
8448-8496,D8,A7,Navy,,20,,,,
8497-8500,D8,A8,Navy,12,,,,,
8501-8544,D8,A9,White,,,,24,,
