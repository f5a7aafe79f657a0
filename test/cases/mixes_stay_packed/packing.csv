carton,destination,assortment,color,XS,S,M,L,XL
1-36,Hamburg,Navy-MIX,Navy,2,6,8,6,2
37,Hamburg,Navy-MIX,Navy,3,6,8,5,2
38-80,Hamburg,Navy-MIX,Navy,2,6,8,6,2
81-84,Hamburg,Navy-XS,Navy,24,,,,
85-90,Hamburg,Navy-S,Navy,,24,,,
91-102,Hamburg,Navy-M,Navy,,,24,,
103-105,Hamburg,Navy-L,Navy,,,,24,
106-109,Hamburg,Navy-XL,Navy,,,,,24
110-133,Hamburg,Black-MIX,Black,2,6,8,6,2
134,Hamburg,Black-MIX,Black,1,6,8,7,2
135,Hamburg,Black-MIX,Black,2,6,8,6,2
136-137,Hamburg,Black-XS,Black,24,,,,
138-140,Hamburg,Black-S,Black,,24,,,
141-152,Hamburg,Black-M,Black,,,24,,
153-155,Hamburg,Black-L,Black,,,,24,
156,Hamburg,Black-XL,Black,,,,,24
157-214,Hamburg,White-MIX,White,2,6,8,6,2
215,Hamburg,White-XS,White,24,,,,
216-221,Hamburg,White-S,White,,24,,,
222-225,Hamburg,White-M,White,,,24,,
226-237,Hamburg,White-L,White,,,,24,
238-241,Hamburg,White-XL,White,,,,,24
242-314,Leeds,Navy-MIX,Navy,2,6,8,6,2
315-316,Leeds,Navy-XS,Navy,24,,,,
317-325,Leeds,Navy-S,Navy,,24,,,
326-337,Leeds,Navy-M,Navy,,,24,,
338-349,Leeds,Navy-L,Navy,,,,24,
350-353,Leeds,Navy-XL,Navy,,,,,24
354-373,Leeds,Black-MIX,Black,2,6,8,6,2
374,Leeds,Black-XS,Black,24,,,,
375-380,Leeds,Black-S,Black,,24,,,
381-396,Leeds,Black-M,Black,,,24,,
397-408,Leeds,Black-L,Black,,,,24,
409-410,Leeds,Black-XL,Black,,,,,24
411-454,Leeds,White-MIX,White,2,6,8,6,2
455,Leeds,White-XS,White,24,,,,
456-461,Leeds,White-S,White,,24,,,
462-465,Leeds,White-M,White,,,24,,
466-468,Leeds,White-L,White,,,,24,
469-472,Leeds,White-XL,White,,,,,24
473-500,Newark,Navy-MIX,Navy,2,6,8,6,2
501,Newark,Navy-MIX,Navy,1,6,8,7,2
502-506,Newark,Navy-MIX,Navy,2,6,8,6,2
507,Newark,Navy-XS,Navy,24,,,,
508-516,Newark,Navy-S,Navy,,24,,,
517-528,Newark,Navy-M,Navy,,,24,,
529-534,Newark,Navy-L,Navy,,,,24,
535-537,Newark,Navy-XL,Navy,,,,,24
538-596,Newark,Black-MIX,Black,2,6,8,6,2
597-600,Newark,Black-XS,Black,24,,,,
601-612,Newark,Black-S,Black,,24,,,
613-628,Newark,Black-M,Black,,,24,,
629-634,Newark,Black-L,Black,,,,24,
635,Newark,Black-XL,Black,,,,,24
636-659,Newark,White-MIX,White,2,6,8,6,2
660-661,Newark,White-XS,White,24,,,,
662-664,Newark,White-S,White,,24,,,
665-676,Newark,White-M,White,,,24,,
677-688,Newark,White-L,White,,,,24,
689,Newark,White-XL,White,,,,,24
690-709,Lyon,Navy-MIX,Navy,2,6,8,6,2
710,Lyon,Navy-MIX,Navy,2,7,7,6,2
711-759,Lyon,Navy-MIX,Navy,2,6,8,6,2
760,Lyon,Navy-XS,Navy,24,,,,
761-763,Lyon,Navy-S,Navy,,24,,,
764-779,Lyon,Navy-M,Navy,,,24,,
780-791,Lyon,Navy-L,Navy,,,,24,
792-793,Lyon,Navy-XL,Navy,,,,,24
794-849,Lyon,Black-MIX,Black,2,6,8,6,2
850-853,Lyon,Black-XS,Black,24,,,,
854-865,Lyon,Black-S,Black,,24,,,
866-873,Lyon,Black-M,Black,,,24,,
874-885,Lyon,Black-L,Black,,,,24,
886-888,Lyon,Black-XL,Black,,,,,24
889-901,Lyon,White-MIX,White,2,6,8,6,2
902,Lyon,White-MIX,White,2,7,8,5,2
903-961,Lyon,White-MIX,White,2,6,8,6,2
962,Lyon,White-XS,White,24,,,,
963-965,Lyon,White-S,White,,24,,,
966-977,Lyon,White-M,White,,,24,,
978-986,Lyon,White-L,White,,,,24,
987,Lyon,White-XL,White,,,,,24
988-1028,Osaka,Navy-MIX,Navy,2,6,8,6,2
1029-1031,Osaka,Navy-XS,Navy,24,,,,
1032,Osaka,Navy-XS,Navy,11,,,,
1033-1035,Osaka,Navy-S,Navy,,24,,,
1036-1039,Osaka,Navy-M,Navy,,,24,,
1040-1051,Osaka,Navy-L,Navy,,,,24,
1052,Osaka,Navy-XL,Navy,,,,,18
1053-1094,Osaka,Black-MIX,Black,2,6,8,6,2
1095,Osaka,Black-MIX,Black,1,6,8,7,2
1096-1097,Osaka,Black-MIX,Black,2,6,8,6,2
1098,Osaka,Black-MIX,Black,4,6,1,7,6
1099,Osaka,Black-MIX,Black,4,11,,9,
1100-1101,Osaka,Black-XS,Black,24,,,,
1102-1106,Osaka,Black-S,Black,,24,,,
1107,Osaka,Black-S,Black,,5,,,
1108,Osaka,Black-L,Black,,,,24,
1109,Osaka,Black-L,Black,,,,9,
1110-1122,Osaka,White-MIX,White,2,6,8,6,2
1123,Osaka,White-MIX,White,2,6,8,7,1
1124-1135,Osaka,White-MIX,White,2,6,8,6,2
1136-1137,Osaka,White-XS,White,24,,,,
1138,Osaka,White-XS,White,21,,,,
1139,Osaka,White-S,White,,16,,,
1140-1143,Osaka,White-M,White,,,24,,
1144-1147,Osaka,White-L,White,,,,24,
1148,Osaka,White-L,White,,,,12,
1149-1151,Osaka,White-XL,White,,,,,24
1152,Osaka,White-XL,White,,,,,18
1153-1154,Osaka,Navy-L,Navy,,,,24,
1155,Osaka,Navy-L,Navy,,,,19,
1156-1160,Osaka,Navy-M,Navy,,,24,,
1161,Osaka,Navy-M,Navy,,,5,,
1162,Osaka,Navy-S,Navy,,3,,,
1163-1164,Osaka,White-M,White,,,24,,
1165,Osaka,White-M,White,,,6,,
