# Work this with --circular. Each repeat narrows from 8 stitches to 1.
title: Cabled hat crown

legend:
  .    = k
  -    = p
  /    = k2tog
  \    = ssk
  %    = p2tog
  <<>> = 2/2 RC
  x    = no stitch

chart:
  | x x x x / x x x |  8
  | x x x \ / x x x |  7
  | x x - . . - x x |  6
  | x x - \ / - x x |  5
  | x - . . . . - x |  4
  | x % . . . . % x |  3
  | - - < < > > - - |  2
  | - - . . . . - - |  1
