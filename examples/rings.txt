# Three rings and three lines across them, each with six circles.
title Magic Rings
around A1 A2 A3 A4 A5 A6 radius 3
around B1 B2 B3 B4 B5 B6 radius 2
around C1 C2 C3 C4 C5 C6 radius 1
ring A1 A2 A3 A4 A5 A6
ring B1 B2 B3 B4 B5 B6
ring C1 C2 C3 C4 C5 C6
line A1 B1 C1 C4 B4 A4
line A2 B2 C2 C5 B5 A5
line A3 B3 C3 C6 B6 A6
