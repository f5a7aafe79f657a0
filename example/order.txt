sizes S M L XL

# What one carton of each assortment holds
assortment NAVY-MIX  Navy S=2 M=4 L=4 XL=2
assortment DUO       Navy M=3 L=3  White M=3 L=3
assortment NAVY-M    Navy M=24
assortment NAVY-L    Navy L=24

# How many cartons each destination gets
ship Hamburg     NAVY-MIX=10 NAVY-M=4 NAVY-L=3
ship "New York"  NAVY-MIX=6 DUO=5

limit destination color size  short=5% over=5%
limit destination color       short=3%
limit destination             short=2%
limit destination assortment  short=10%
limit size=XL                 short=0
