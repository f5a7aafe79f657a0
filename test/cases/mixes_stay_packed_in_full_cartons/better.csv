carton,destination,assortment,color,XS,S,M,L,XL
1-43,Hamburg,Navy-MIX,Navy,2,6,8,6,2
44-46,Newark,Navy-S,Navy,,24,,,
47-49,Newark,Navy-L,Navy,,,,24,
50,Hamburg,Navy-XS,Navy,24,,,,
51-53,Hamburg,Navy-S,Navy,,24,,,
54-58,Hamburg,Navy-M,Navy,,,24,,
59-67,Hamburg,Navy-L,Navy,,,,24,
68,Hamburg,Navy-XL,Navy,,,,,24
69-148,Hamburg,Black-MIX,Black,2,6,8,6,2
149-155,Newark,Black-S,Black,,24,,,
156-157,Hamburg,Black-XS,Black,24,,,,
158-159,Hamburg,Black-S,Black,,24,,,
160-177,Hamburg,Black-M,Black,,,24,,
178-179,Hamburg,Black-L,Black,,,,24,
180-185,Newark,Black-L,Black,,,,24,
186-187,Hamburg,Black-XL,Black,,,,,24
188-213,Hamburg,White-MIX,White,2,6,8,6,2
214-281,Leeds,White-MIX,White,2,6,8,6,2
282,Hamburg,White-XS,White,24,,,,
283-285,Hamburg,White-S,White,,24,,,
286-293,Hamburg,White-M,White,,,24,,
294-305,Hamburg,White-L,White,,,,24,
306-309,Hamburg,White-XL,White,,,,,24
310-387,Leeds,Navy-MIX,Navy,2,6,8,6,2
388-389,Leeds,Navy-XS,Navy,24,,,,
390-391,Leeds,Navy-S,Navy,,24,,,
392-395,Leeds,Navy-M,Navy,,,24,,
396-406,Leeds,Navy-L,Navy,,,,24,
407-410,Leeds,Navy-XL,Navy,,,,,24
411,Newark,Navy-XL,Navy,,,,,24
412-433,Leeds,Black-MIX,Black,2,6,8,6,2
434-485,Newark,Black-MIX,Black,2,6,8,6,2
486-487,Leeds,Black-XS,Black,24,,,,
488-496,Leeds,Black-S,Black,,24,,,
497-511,Leeds,Black-M,Black,,,24,,
512-517,Leeds,Black-L,Black,,,,24,
518,Leeds,Black-XL,Black,,,,,24
519-521,Leeds,White-XS,White,24,,,,
522-534,Leeds,White-S,White,,24,,,
535-549,Leeds,White-M,White,,,24,,
550-554,Newark,White-M,White,,,24,,
555-563,Leeds,White-L,White,,,,24,
564-566,Leeds,White-XL,White,,,,,24
567-589,Newark,Navy-MIX,Navy,2,6,8,6,2
590-591,Newark,Navy-XS,Navy,24,,,,
592-607,Newark,Navy-M,Navy,,,24,,
608-610,Newark,Black-XS,Black,24,,,,
611-616,Newark,Black-M,Black,,,24,,
617-619,Newark,Black-XL,Black,,,,,24
620-652,Newark,White-MIX,White,2,6,8,6,2
653-654,Newark,White-XS,White,24,,,,
655-661,Newark,White-S,White,,24,,,
662-670,Newark,White-L,White,,,,24,
671-674,Newark,White-XL,White,,,,,24
