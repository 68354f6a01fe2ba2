title: Horseshoe scarf
plain rows: stockinette
garter edge: 3
legend:
. = k
O = yo
A = sk2p
chart:
.... | ...OAO.... | ... 7
.... | ..O.A.O... | ... 5
.... | .O..A..O.. | ... 3
.... | O...A...O. | ... 1
