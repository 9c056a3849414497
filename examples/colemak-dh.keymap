// Colemak-DH, with the same layers as qwerty.keymap.
layer base
  tab     q  w  f  p  b     j  l  u  y  ;  --
  --      a  r  s  t  g     m  n  e  i  o  '
  [shift] z  x  c  d  v     k  h  ,  .  /  [shift]
  -- [numbers] [symbols]    enter space --

layer numbers
  __ -- -- -- -- --    *  7  8  9  +  --
  -- -- -- -- -- --    0  4  5  6  -  =
  __ -- -- -- -- --    .  1  2  3  /  __
           __ __ __    __ __ __

layer symbols
  __ !  @  #  $  %     ^  &  *  [  ]  \
  -- `  _  -  =  +     |  (  )  {  }  "
  __ ~  -- -- -- --    -- -- __ __ __ __
           __ __ __    __ __ __
