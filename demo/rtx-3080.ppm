P3 2 2 255
20 60 120   240 240 250
30 90 160   30 90 160
