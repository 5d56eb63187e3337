valve,rooms,stuck,refill
Main,"101-218, 3A-3F",no,
Floor 1,101-104,no,
1 East,101-103,no,
1 West,103-104,no,
Floor 2,201-218,no,20
2 East,201-203,yes,
2 West,209-219,no,
Annex,3A-3F,no,
Annex bath,03C,no,
