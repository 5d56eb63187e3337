room,occupied,needs water
101,yes,
102,no,
103,yes,21:00-06:00
104,yes,
201,yes,
202,yes,
203,no,
209,yes,08:00-12:30
210,no,
218,yes,
3A,yes,
3B,no,
3C,yes,
3F,yes,
