sizes XS S M L XL
assortment Navy-MIX Navy XS=2 S=6 M=8 L=6 XL=2
assortment Navy-XS Navy XS=24
assortment Navy-S Navy S=24
assortment Navy-M Navy M=24
assortment Navy-L Navy L=24
assortment Navy-XL Navy XL=24
assortment Black-MIX Black XS=2 S=6 M=8 L=6 XL=2
assortment Black-XS Black XS=24
assortment Black-S Black S=24
assortment Black-M Black M=24
assortment Black-L Black L=24
assortment Black-XL Black XL=24
assortment White-MIX White XS=2 S=6 M=8 L=6 XL=2
assortment White-XS White XS=24
assortment White-S White S=24
assortment White-M White M=24
assortment White-L White L=24
assortment White-XL White XL=24
ship Hamburg Navy-MIX=45
ship Hamburg Navy-XS=1
ship Hamburg Navy-S=3
ship Hamburg Navy-M=4
ship Hamburg Navy-L=9
ship Hamburg Navy-XL=1
ship Leeds Navy-MIX=78
ship Leeds Navy-XS=2
ship Leeds Navy-S=3
ship Leeds Navy-M=4
ship Leeds Navy-L=12
ship Leeds Navy-XL=4
ship Newark Navy-MIX=24
ship Newark Navy-XS=2
ship Newark Navy-S=3
ship Newark Navy-M=16
ship Newark Navy-L=3
ship Newark Navy-XL=1
ship Hamburg Black-MIX=80
ship Hamburg Black-XS=2
ship Hamburg Black-S=3
ship Hamburg Black-M=16
ship Hamburg Black-L=3
ship Hamburg Black-XL=2
ship Leeds Black-MIX=22
ship Leeds Black-XS=2
ship Leeds Black-S=9
ship Leeds Black-M=16
ship Leeds Black-L=6
ship Leeds Black-XL=1
ship Newark Black-MIX=56
ship Newark Black-XS=3
ship Newark Black-S=6
ship Newark Black-M=4
ship Newark Black-L=6
ship Newark Black-XL=3
ship Hamburg White-MIX=26
ship Hamburg White-XS=1
ship Hamburg White-S=3
ship Hamburg White-M=8
ship Hamburg White-L=12
ship Hamburg White-XL=4
ship Leeds White-MIX=69
ship Leeds White-XS=3
ship Leeds White-S=12
ship Leeds White-M=16
ship Leeds White-L=9
ship Leeds White-XL=3
ship Newark White-MIX=35
ship Newark White-XS=2
ship Newark White-S=6
ship Newark White-M=4
ship Newark White-L=9
ship Newark White-XL=4
limit destination color size short=5%
limit destination color size over=5%
limit destination color short=3%
limit destination short=2%
limit  over=3%
