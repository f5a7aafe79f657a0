carton,destination,assortment,color,XS,S,M,L,XL
1-81,Hamburg,Navy-MIX,Navy,2,6,8,6,2
82-83,Newark,Navy-XL,Navy,,,,,24
84,Newark,Navy-XL,Navy,,,,,19
85-87,Hamburg,Navy-XS,Navy,24,,,,
88,Hamburg,Navy-XS,Navy,19,,,,
89-91,Osaka,Navy-XS,Navy,24,,,,
92,Osaka,Navy-XS,Navy,19,,,,
93-97,Hamburg,Navy-S,Navy,,24,,,
98,Hamburg,Navy-S,Navy,,17,,,
99-110,Hamburg,Navy-M,Navy,,,24,,
111,Hamburg,Navy-M,Navy,,,15,,
112-113,Hamburg,Navy-L,Navy,,,,24,
114,Hamburg,Navy-L,Navy,,,,20,
115-117,Hamburg,Navy-XL,Navy,,,,,24
118,Hamburg,Navy-XL,Navy,,,,,17
119-144,Hamburg,Black-MIX,Black,2,6,8,6,2
145-155,Hamburg,Black-M,Black,,,24,,
156,Hamburg,Black-M,Black,,,12,,
157,Hamburg,Black-XS,Black,24,,,,
158,Hamburg,Black-XS,Black,23,,,,
159-160,Hamburg,Black-S,Black,,24,,,
161,Hamburg,Black-S,Black,,19,,,
162-163,Osaka,Black-M,Black,,,24,,
164,Osaka,Black-M,Black,,,21,,
165-166,Hamburg,Black-L,Black,,,,24,
167,Hamburg,Black-L,Black,,,,13,
168-171,Osaka,Black-L,Black,,,,24,
172,Osaka,Black-L,Black,,,,21,
173,Hamburg,Black-XL,Black,,,,,21
174-231,Hamburg,White-MIX,White,2,6,8,6,2
232-234,Osaka,White-XS,White,24,,,,
235,Osaka,White-XS,White,17,,,,
236-240,Hamburg,White-S,White,,24,,,
241-242,Osaka,White-S,White,,24,,,
243,Osaka,White-S,White,,17,,,
244-246,Hamburg,White-M,White,,,24,,
247,Hamburg,White-M,White,,,21,,
248-257,Hamburg,White-L,White,,,,24,
258,Hamburg,White-L,White,,,,20,
259-266,Osaka,White-L,White,,,,24,
267,Osaka,White-L,White,,,,9,
268-271,Hamburg,White-XL,White,,,,,24
272-347,Leeds,Navy-MIX,Navy,2,6,8,6,2
348,Leeds,Navy-XS,Navy,24,,,,
349,Leeds,Navy-XS,Navy,12,,,,
350-357,Leeds,Navy-S,Navy,,24,,,
358,Leeds,Navy-S,Navy,,16,,,
359-369,Leeds,Navy-M,Navy,,,24,,
370,Leeds,Navy-M,Navy,,,17,,
371-381,Leeds,Navy-L,Navy,,,,24,
382,Leeds,Navy-L,Navy,,,,7,
383-385,Leeds,Navy-XL,Navy,,,,,24
386,Leeds,Navy-XL,Navy,,,,,6
387,Osaka,Navy-XL,Navy,,,,,24
388,Osaka,Navy-XL,Navy,,,,,22
389-403,Leeds,Black-MIX,Black,2,6,8,6,2
404-451,Osaka,Black-MIX,Black,2,6,8,6,2
452,Leeds,Black-XS,Black,24,,,,
453,Leeds,Black-XS,Black,11,,,,
454-460,Leeds,Black-S,Black,,24,,,
461,Leeds,Black-S,Black,,7,,,
462-477,Leeds,Black-M,Black,,,24,,
478,Leeds,Black-M,Black,,,19,,
479-490,Leeds,Black-L,Black,,,,24,
491,Leeds,Black-L,Black,,,,10,
492-493,Leeds,Black-XL,Black,,,,,24
494,Leeds,Black-XL,Black,,,,,10
495-537,Leeds,White-MIX,White,2,6,8,6,2
538-563,Osaka,White-MIX,White,2,6,8,6,2
564,Leeds,White-XS,White,21,,,,
565-569,Leeds,White-S,White,,24,,,
570,Leeds,White-S,White,,12,,,
571-574,Leeds,White-M,White,,,24,,
575,Leeds,White-M,White,,,18,,
576-577,Leeds,White-L,White,,,,24,
578,Leeds,White-L,White,,,,14,
579-581,Leeds,White-XL,White,,,,,24
582,Leeds,White-XL,White,,,,,22
583-617,Newark,Navy-MIX,Navy,2,6,8,6,2
618,Newark,Navy-XS,Navy,20,,,,
619-626,Newark,Navy-S,Navy,,24,,,
627,Newark,Navy-S,Navy,,15,,,
628-638,Newark,Navy-M,Navy,,,24,,
639,Newark,Navy-M,Navy,,,22,,
640-644,Newark,Navy-L,Navy,,,,24,
645,Newark,Navy-L,Navy,,,,23,
646-707,Newark,Black-MIX,Black,2,6,8,6,2
708-710,Newark,Black-XS,Black,24,,,,
711,Newark,Black-XS,Black,19,,,,
712-722,Newark,Black-S,Black,,24,,,
723,Newark,Black-S,Black,,6,,,
724-736,Newark,Black-M,Black,,,24,,
737,Newark,Black-M,Black,,,7,,
738-741,Newark,Black-L,Black,,,,24,
742,Newark,Black-L,Black,,,,7,
743,Newark,Black-XL,Black,,,,,12
744-768,Newark,White-MIX,White,2,6,8,6,2
769,Newark,White-XS,White,24,,,,
770,Newark,White-XS,White,18,,,,
771-772,Newark,White-S,White,,24,,,
773,Newark,White-S,White,,16,,,
774-785,Newark,White-M,White,,,24,,
786,Newark,White-M,White,,,9,,
787-796,Newark,White-L,White,,,,24,
797,Newark,White-L,White,,,,23,
798,Newark,White-XL,White,,,,,21
799-868,Lyon,Navy-MIX,Navy,2,6,8,6,2
869,Lyon,Navy-XS,Navy,19,,,,
870-871,Lyon,Navy-S,Navy,,24,,,
872,Lyon,Navy-S,Navy,,17,,,
873-888,Lyon,Navy-M,Navy,,,24,,
889,Lyon,Navy-M,Navy,,,10,,
890-900,Lyon,Navy-L,Navy,,,,24,
901,Lyon,Navy-L,Navy,,,,15,
902,Lyon,Navy-XL,Navy,,,,,24
903,Lyon,Navy-XL,Navy,,,,,18
904-955,Lyon,Black-MIX,Black,2,6,8,6,2
956-959,Lyon,Black-XS,Black,24,,,,
960,Lyon,Black-XS,Black,9,,,,
961-972,Lyon,Black-S,Black,,24,,,
973,Lyon,Black-S,Black,,13,,,
974-981,Lyon,Black-M,Black,,,24,,
982,Lyon,Black-M,Black,,,14,,
983-993,Lyon,Black-L,Black,,,,24,
994,Lyon,Black-L,Black,,,,18,
995-996,Lyon,Black-XL,Black,,,,,24
997,Lyon,Black-XL,Black,,,,,23
998-1069,Lyon,White-MIX,White,2,6,8,6,2
1070,Lyon,White-XS,White,21,,,,
1071-1072,Lyon,White-S,White,,24,,,
1073,Lyon,White-S,White,,23,,,
1074-1085,Lyon,White-M,White,,,24,,
1086,Lyon,White-M,White,,,13,,
1087-1093,Lyon,White-L,White,,,,24,
1094,Lyon,White-L,White,,,,23,
1095,Lyon,White-XL,White,,,,,23
1096-1135,Osaka,Navy-MIX,Navy,2,6,8,6,2
1136-1138,Osaka,Navy-S,Navy,,24,,,
1139,Osaka,Navy-S,Navy,,7,,,
1140-1143,Osaka,Navy-M,Navy,,,24,,
1144,Osaka,Navy-M,Navy,,,8,,
1145-1156,Osaka,Navy-L,Navy,,,,24,
1157,Osaka,Navy-L,Navy,,,,13,
1158,Osaka,Black-XL,Black,,,,,17
1159,Osaka,Black-XS,Black,24,,,,
1160,Osaka,Black-XS,Black,22,,,,
1161-1165,Osaka,Black-S,Black,,24,,,
1166,Osaka,Black-S,Black,,17,,,
1167,Hamburg,White-XS,White,18,,,,
1168-1171,Osaka,White-M,White,,,24,,
1172,Osaka,White-M,White,,,14,,
1173-1175,Osaka,White-XL,White,,,,,24
1176,Osaka,White-XL,White,,,,,23
