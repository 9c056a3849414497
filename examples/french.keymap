// QWERTY with dead keys for French. Shift and both layers can be tapped or held.
layer base
  tab            q  w  e  r  t     y  u  i  o  p  <circumflex>
  <grave>        a  s  d  f  g     h  j  k  l  ;  '
  {shift}[shift] z  x  c  v  b     n  m  ,  .  /  {shift}[shift]
  -- {numbers}[numbers] {symbols}[symbols]    enter space <acute>

layer numbers
  __ -- -- €  -- --    *  7  8  9  +  --
  -- æ  œ  «  »  --    0  4  5  6  -  =
  __ -- -- -- -- --    .  1  2  3  /  __
           __ __ __    __ __ __

layer symbols
  __ !  @  #         $  %     ^  &  *  [  ]  \
  -- `  _  -         =  +     |  (  )  {  }  "
  __ ~  -- <cedilla> -- --    -- ’  __ __ __ __
                  __ __ __    __ __ __

shifted <circumflex> <diaeresis>

dead acute       e é  E É
dead grave       a à  A À  e è  E È  u ù  U Ù  space `
dead circumflex  a â  A Â  e ê  E Ê  i î  I Î  o ô  O Ô  u û  U Û  space ^
dead diaeresis   e ë  E Ë  i ï  I Ï  u ü  U Ü  y ÿ  Y Ÿ
dead cedilla     c ç  C Ç
