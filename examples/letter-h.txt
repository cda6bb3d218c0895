# A figure from graph paper, with negative numbers.
title Magic H
numbers -3..3
circle A at 0 2
circle C at 0 0
circle D at 2 2
circle F at 2 0
line A B C
line D E F
line B middle E
