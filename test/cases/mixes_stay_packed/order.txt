sizes XS S M L XL
assortment Navy-MIX Navy XS=2 S=6 M=8 L=6 XL=2
assortment Navy-XS Navy XS=24
assortment Navy-S Navy S=24
assortment Navy-M Navy M=24
assortment Navy-L Navy L=24
assortment Navy-XL Navy XL=24
assortment Black-MIX Black XS=2 S=6 M=8 L=6 XL=2
assortment Black-XS Black XS=24
assortment Black-S Black S=24
assortment Black-M Black M=24
assortment Black-L Black L=24
assortment Black-XL Black XL=24
assortment White-MIX White XS=2 S=6 M=8 L=6 XL=2
assortment White-XS White XS=24
assortment White-S White S=24
assortment White-M White M=24
assortment White-L White L=24
assortment White-XL White XL=24
ship Hamburg Navy-MIX=80
ship Hamburg Navy-XS=4
ship Hamburg Navy-S=6
ship Hamburg Navy-M=12
ship Hamburg Navy-L=3
ship Hamburg Navy-XL=4
ship Leeds Navy-MIX=73
ship Leeds Navy-XS=2
ship Leeds Navy-S=9
ship Leeds Navy-M=12
ship Leeds Navy-L=12
ship Leeds Navy-XL=4
ship Newark Navy-MIX=34
ship Newark Navy-XS=1
ship Newark Navy-S=9
ship Newark Navy-M=12
ship Newark Navy-L=6
ship Newark Navy-XL=3
ship Lyon Navy-MIX=70
ship Lyon Navy-XS=1
ship Lyon Navy-S=3
ship Lyon Navy-M=16
ship Lyon Navy-L=12
ship Lyon Navy-XL=2
ship Osaka Navy-MIX=41
ship Osaka Navy-XS=4
ship Osaka Navy-S=3
ship Osaka Navy-M=4
ship Osaka Navy-L=12
ship Osaka Navy-XL=2
ship Hamburg Black-MIX=26
ship Hamburg Black-XS=2
ship Hamburg Black-S=3
ship Hamburg Black-M=12
ship Hamburg Black-L=3
ship Hamburg Black-XL=1
ship Leeds Black-MIX=20
ship Leeds Black-XS=1
ship Leeds Black-S=6
ship Leeds Black-M=16
ship Leeds Black-L=12
ship Leeds Black-XL=2
ship Newark Black-MIX=59
ship Newark Black-XS=4
ship Newark Black-S=12
ship Newark Black-M=16
ship Newark Black-L=6
ship Newark Black-XL=1
ship Lyon Black-MIX=56
ship Lyon Black-XS=4
ship Lyon Black-S=12
ship Lyon Black-M=8
ship Lyon Black-L=12
ship Lyon Black-XL=3
ship Osaka Black-MIX=47
ship Osaka Black-XS=2
ship Osaka Black-S=6
ship Osaka Black-M=4
ship Osaka Black-L=6
ship Osaka Black-XL=1
ship Hamburg White-MIX=58
ship Hamburg White-XS=1
ship Hamburg White-S=6
ship Hamburg White-M=4
ship Hamburg White-L=12
ship Hamburg White-XL=4
ship Leeds White-MIX=44
ship Leeds White-XS=1
ship Leeds White-S=6
ship Leeds White-M=4
ship Leeds White-L=3
ship Leeds White-XL=4
ship Newark White-MIX=24
ship Newark White-XS=2
ship Newark White-S=3
ship Newark White-M=12
ship Newark White-L=12
ship Newark White-XL=1
ship Lyon White-MIX=73
ship Lyon White-XS=1
ship Lyon White-S=3
ship Lyon White-M=12
ship Lyon White-L=9
ship Lyon White-XL=1
ship Osaka White-MIX=26
ship Osaka White-XS=4
ship Osaka White-S=3
ship Osaka White-M=4
ship Osaka White-L=9
ship Osaka White-XL=4
limit destination color size short=5%
limit destination color size over=5%
limit destination color short=3%
limit destination short=2%
limit  over=3%
