repair,rooms
Running toilet,210
Shower mixer,202
Dripping tap,3C
Leak in the party wall,203-209
Kitchen sink,103
