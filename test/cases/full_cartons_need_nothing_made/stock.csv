color,XS,S,M,L,XL,XXL
Navy,0,7,19,4,0,0
White,29,0,31,0,0,0
Navy,1094,0,0,0,0,0
