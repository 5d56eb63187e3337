room,occupied,needs water
101,yes,08:00-09:30
102,no,
103,yes,
201,yes,
202,yes,
