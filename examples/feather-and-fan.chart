# A Shetland lace with a garter stitch on each side.
title: Feather and fan

legend:
  . = k
  - = p
  O = yo
  / = k2tog

chart:
  4 - | - - - - - - - - - - - - - - - - - - | -
    . | / / / . O . O . O . O . O . O / / / | .  3
  2 - | . . . . . . . . . . . . . . . . . . | -
    . | . . . . . . . . . . . . . . . . . . | .  1
