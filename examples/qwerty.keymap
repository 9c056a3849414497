// QWERTY, with numbers and symbols on layers that the left thumb holds.
layer base
  tab     q  w  e  r  t     y  u  i  o  p  --
  --      a  s  d  f  g     h  j  k  l  ;  '
  [shift] z  x  c  v  b     n  m  ,  .  /  [shift]
  -- [numbers] [symbols]    enter space --

layer numbers
  __ -- -- -- -- --    *  7  8  9  +  --
  -- -- -- -- -- --    0  4  5  6  -  =
  __ -- -- -- -- --    .  1  2  3  /  __
           __ __ __    __ __ __

layer symbols
  __ !  @  #  $  %     ^  &  *  [  ]  \
  -- `  _  -  =  +     |  (  )  {  }  "
  __ ~  -- -- -- --    -- -- __ __ __ __
           __ __ __    __ __ __
