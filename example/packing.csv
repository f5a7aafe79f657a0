carton,destination,assortment,color,S,M,L,XL
1-9,Hamburg,NAVY-MIX,Navy,2,4,4,2
10,Hamburg,NAVY-MIX,Navy,2,5,3,2
11,Hamburg,NAVY-MIX,Navy,2,4,4,2
12-14,Hamburg,NAVY-M,Navy,,24,,
15,Hamburg,NAVY-M,Navy,,20,,
16-19,Hamburg,NAVY-L,Navy,,,24,
20,Hamburg,NAVY-L,Navy,,,3,
21-25,New York,NAVY-MIX,Navy,2,4,4,2
26-30,New York,DUO,Navy,,3,3,
26-30,New York,DUO,White,,3,3,
