carton,destination,assortment,color,XS,S,M,L,XL
1-38,Hamburg,Navy-MIX,Navy,2,6,8,6,2
39,Hamburg,Navy-MIX,Navy,2,7,8,6,1
40,Hamburg,Navy-MIX,Navy,2,6,8,6,2
41,Hamburg,Navy-MIX,Navy,2,6,8,5,3
42-45,Hamburg,Navy-MIX,Navy,2,6,8,6,2
46,Hamburg,Navy-XS,Navy,24,,,,
47-49,Hamburg,Navy-S,Navy,,24,,,
50-53,Hamburg,Navy-M,Navy,,,24,,
54-62,Hamburg,Navy-L,Navy,,,,24,
63,Hamburg,Navy-XL,Navy,,,,,24
64-81,Hamburg,Black-MIX,Black,2,6,8,6,2
82,Hamburg,Black-MIX,Black,2,5,8,6,3
83-143,Hamburg,Black-MIX,Black,2,6,8,6,2
144-145,Hamburg,Black-XS,Black,24,,,,
146-148,Hamburg,Black-S,Black,,24,,,
149-164,Hamburg,Black-M,Black,,,24,,
165-167,Hamburg,Black-L,Black,,,,24,
168-169,Hamburg,Black-XL,Black,,,,,24
170-195,Hamburg,White-MIX,White,2,6,8,6,2
196,Hamburg,White-XS,White,24,,,,
197-199,Hamburg,White-S,White,,24,,,
200-207,Hamburg,White-M,White,,,24,,
208-219,Hamburg,White-L,White,,,,24,
220-223,Hamburg,White-XL,White,,,,,24
224-231,Leeds,Navy-MIX,Navy,2,6,8,6,2
232,Leeds,Navy-MIX,Navy,1,6,8,6,3
233-301,Leeds,Navy-MIX,Navy,2,6,8,6,2
302-303,Leeds,Navy-XS,Navy,24,,,,
304-306,Leeds,Navy-S,Navy,,24,,,
307-310,Leeds,Navy-M,Navy,,,24,,
311-322,Leeds,Navy-L,Navy,,,,24,
323-326,Leeds,Navy-XL,Navy,,,,,24
327-348,Leeds,Black-MIX,Black,2,6,8,6,2
349-350,Leeds,Black-XS,Black,24,,,,
351-359,Leeds,Black-S,Black,,24,,,
360-375,Leeds,Black-M,Black,,,24,,
376-381,Leeds,Black-L,Black,,,,24,
382,Leeds,Black-XL,Black,,,,,24
383-410,Leeds,White-MIX,White,2,6,8,6,2
411,Leeds,White-MIX,White,1,6,9,6,2
412-434,Leeds,White-MIX,White,2,6,8,6,2
435,Leeds,White-MIX,White,3,6,7,6,2
436-451,Leeds,White-MIX,White,2,6,8,6,2
452-454,Leeds,White-XS,White,24,,,,
455-466,Leeds,White-S,White,,24,,,
467-482,Leeds,White-M,White,,,24,,
483-491,Leeds,White-L,White,,,,24,
492-494,Leeds,White-XL,White,,,,,24
495-499,Newark,Navy-MIX,Navy,2,6,8,6,2
500,Newark,Navy-MIX,Navy,2,6,7,7,2
501-518,Newark,Navy-MIX,Navy,2,6,8,6,2
519-520,Newark,Navy-XS,Navy,24,,,,
521,Newark,Navy-S,Navy,,24,,,
522,Newark,Navy-S,Navy,,10,,,
523-538,Newark,Navy-M,Navy,,,24,,
539,Newark,Navy-L,Navy,,,,24,
540,Newark,Navy-L,Navy,,,,9,
541,Newark,Navy-XL,Navy,,,,,17
542,Newark,Black-MIX,Black,2,6,8,6,2
543,Newark,Black-MIX,Black,3,6,8,5,2
544-547,Newark,Black-MIX,Black,2,6,8,6,2
548,Newark,Black-MIX,Black,3,6,7,6,2
549-576,Newark,Black-MIX,Black,2,6,8,6,2
577,Newark,Black-MIX,Black,2,7,8,6,1
578-584,Newark,Black-MIX,Black,2,6,8,6,2
585,Newark,Black-MIX,Black,2,7,8,6,1
586,Newark,Black-MIX,Black,2,6,8,6,2
587,Newark,Black-MIX,Black,1,6,8,6,3
588-597,Newark,Black-MIX,Black,2,6,8,6,2
598-600,Newark,Black-XS,Black,24,,,,
601-605,Newark,Black-S,Black,,24,,,
606,Newark,Black-S,Black,,14,,,
607-610,Newark,Black-M,Black,,,24,,
611-614,Newark,Black-L,Black,,,,24,
615,Newark,Black-L,Black,,,,5,
616-618,Newark,Black-XL,Black,,,,,24
619-653,Newark,White-MIX,White,2,6,8,6,2
654-655,Newark,White-XS,White,24,,,,
656-661,Newark,White-S,White,,24,,,
662-664,Newark,White-M,White,,,24,,
665,Newark,White-M,White,,,2,,
666-673,Newark,White-L,White,,,,24,
674,Newark,White-L,White,,,,6,
675-678,Newark,White-XL,White,,,,,24
679-681,Newark,Black-M,Black,,,24,,
682,Newark,Black-M,Black,,,8,,
683,Newark,Black-XL,Black,,,,,2
684,Newark,Black-XS,Black,16,,,,
685,Newark,Navy-M,Navy,,,3,,
686,Newark,Navy-XS,Navy,5,,,,
687,Newark,White-S,White,,24,,,
688,Newark,White-S,White,,9,,,
689,Newark,White-XS,White,9,,,,
