# Salvaged tiles. In a grid, each letter is a color, and ? is a missing or chipped area.

color w #f3efe2
color b #1d3f94
color l #7fa6dc
color y #f2c230
color o #cf7d1e
color g #3f8a52
color m #6a3058

tile estrela
  copies 2
  size 140 x 140
  glaze glossy
  location crate 1
  yyobwwlb
  yoobwwwl
  oobwwgww
  bbwwbwww
  wwwblbww
  wwgwbwwb
  lwwwwwbl
  blwwwbly

tile estrela lascada
  copies 1
  size 140 x 140
  glaze glossy
  location crate 1
  blwwb???
  lwwwbo??
  wwgwwbo?
  wwwbwwbb
  wwblbwww
  bwwbwgww
  lbwwwwwl
  ylbwwwlb

tile estrela do Porto
  copies 2
  size 137 x 138
  glaze glossy
  location crate 3
  ylbwwwlb
  lbwwwwwl
  bwwbowww
  wwbbywww
  wwoywwbb
  wwwwwboo
  lwwwboyy
  blwwboyy

tile estrela verde
  copies 4
  size 140 x 140
  glaze matte
  location crate 2
  yyobwwlb
  yoobwwwl
  oobwwwww
  bbwwwgww
  wwwwgwwg
  wwwgwwgg
  lwwwwgom
  blwwggmo

tile folha
  copies 1
  size 142 x 142
  glaze glossy
  location crate 2
  blwwmmwm
  lwwwwwyw
  wwwwlwwm
  wwwbllwm
  bbwbbwww
  oobwwwww
  yoobwwwl
  yyobwwlb

tile rosa
  copies 6
  size 140 x 140
  glaze glossy
  location crate 3
  mmowwglb
  mowwggwl
  owwwwwww
  wwwmwwww
  wgwwlbww
  ggwwbwwb
  lwwwwwbl
  blwwwbly

tile vento
  copies 12
  size 140 x 140
  glaze glossy
  location shelf A
  wwwbbwww
  wwwbbbww
  wbwwbbww
  bbbywwbb
  bbwwybbb
  wwbbwwbw
  wwbbbwww
  wwwbbwww

tile xadrez
  copies 20
  size 135 x 135
  glaze matte
  location shelf A
  bbwwbbww
  bbwwbbww
  wwbbwwbb
  wwbbwwbb
  bbwwbbww
  bbwwbbww
  wwbbwwbb
  wwbbwwbb
