// QWERTY, with shift on the home row too, and combos for common symbols.
layer base
  tab     q  w  e  r        t     y  u        i  o  p  --
  --      a  s  d  f[shift] g     h  j[shift] k  l  ;  '
  [shift] z  x  c  v        b     n  m        ,  .  /  [shift]
        -- [numbers] [symbols]    enter space --

  combo J K (
  combo K L )
  combo D F =
  combo S D _
  combo E D -  // one finger, between the two keys

layer numbers
  __ -- -- -- -- --    *  7  8  9  +  --
  -- -- -- -- -- --    0  4  5  6  -  =
  __ -- -- -- -- --    .  1  2  3  /  __
           __ __ __    __ __ __

layer symbols
  __ !  @  #  $  %     ^  &  *  [  ]  \
  -- `  _  -  =  +     |  (  )  {  }  "
  __ ~  -- -- -- --    -- -- __ __ __ __
           __ __ __    __ __ __
