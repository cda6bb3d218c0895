# Only the corners need places. The circles between them are spaced evenly.
title Fraction Pentagon
numbers 1/12-10/12 by 1/12
around A B C D E radius 10
line A ab B
line B bc C
line C cd D
line D de E
line E ea A
