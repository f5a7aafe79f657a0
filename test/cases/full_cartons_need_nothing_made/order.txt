sizes XS S M L XL XXL
assortment A0 Navy XS=3 Navy S=3 Navy M=2 Navy L=2
assortment A1 White XS=2 White S=2 White M=5 White L=1
assortment A2 White XS=5 White S=6 White M=3 White L=2
assortment A3 White XS=1 White S=3 White M=2 White L=2 Navy XS=1 Navy S=3 Navy M=3 Navy L=1
assortment A4 Navy XS=2 Navy S=5 Navy M=2 Navy L=1
assortment A5 White XS=2 White S=3 White M=2 White L=1 Navy XS=1 Navy S=3 Navy M=3 Navy L=1
assortment A6 Navy XS=5 Navy S=4 Navy M=7 Navy L=2
assortment A7 Navy S=20
assortment A8 Navy XS=12
assortment A9 White L=24
limit color short=4%
limit  short=1% over=2%
ship D0 A0=227
ship D0 A1=169
ship D0 A2=100
ship D0 A3=42
ship D0 A4=141
ship D0 A5=48
ship D0 A6=137
ship D0 A7=31
ship D0 A8=60
ship D0 A9=5
ship D1 A0=80
ship D1 A1=183
ship D1 A2=107
ship D1 A3=49
ship D1 A4=71
ship D1 A5=212
ship D1 A6=102
ship D1 A7=26
ship D1 A8=47
ship D1 A9=9
ship D2 A0=245
ship D2 A1=149
ship D2 A2=250
ship D2 A3=99
ship D2 A4=122
ship D2 A5=117
ship D2 A6=103
ship D2 A7=36
ship D2 A8=39
ship D2 A9=50
ship D3 A0=124
ship D3 A1=40
ship D3 A2=158
ship D3 A3=113
ship D3 A4=235
ship D3 A5=146
ship D3 A6=134
ship D3 A7=56
ship D3 A8=13
ship D3 A9=10
ship D4 A0=212
ship D4 A1=107
ship D4 A2=160
ship D4 A3=237
ship D4 A4=52
ship D4 A5=168
ship D4 A6=124
ship D4 A7=37
ship D4 A8=48
ship D4 A9=3
ship D5 A0=181
ship D5 A1=187
ship D5 A2=49
ship D5 A3=60
ship D5 A4=79
ship D5 A5=186
ship D5 A6=101
ship D5 A7=8
ship D5 A8=31
ship D5 A9=35
ship D6 A0=50
ship D6 A1=199
ship D6 A2=133
ship D6 A3=95
ship D6 A4=86
ship D6 A5=120
ship D6 A6=70
ship D6 A7=14
ship D6 A8=40
ship D6 A9=34
ship D7 A0=50
ship D7 A1=104
ship D7 A2=184
ship D7 A3=235
ship D7 A4=50
ship D7 A5=170
ship D7 A6=128
ship D7 A7=9
ship D7 A8=57
ship D7 A9=30
ship D8 A0=167
ship D8 A1=58
ship D8 A2=90
ship D8 A3=56
ship D8 A4=50
ship D8 A5=87
ship D8 A6=250
ship D8 A7=38
ship D8 A8=11
ship D8 A9=44
