valve,rooms,stuck,refill
Main,101-202,no,30
Floor 1,101-103,no,15
Bath 102,102,yes,
Floor 2,201-202,no,
