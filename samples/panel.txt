title Stair at Rua das Flores
size 140 x 140
glaze glossy

tile star
  yyobwwlb
  yoobwwwl
  oobwwgww
  bbwwbwww
  wwwblbww
  wwgwbwwb
  lwwwwwbl
  blwwwbly

tile chip
  yy????lb
  yoo??wwl
  oobwwgww
  bbwwbwww
  wwwblbww
  wwgwbwwb
  lwwwwwbl
  blwwwbly

tile worn
  yyobwwlb
  yoobwwwl
  oobwwgww
  bbwwbwww
  wwwblbw?
  wwgwbw??
  lwwww???
  blww????

# Each place has a tile and its clockwise turn, or _ for a gap, or . if it was never tiled.
layout
  star/180  star/270  worn/180  star/270  .
  star/90   _         _         chip      star/90
  chip/180  _         _         star/270  _
  worn/90   star      star/90   star      star/90

gap E3 138 x 138
