repair,rooms,minutes
Running toilet,210,30
Shower mixer,202,60
Dripping tap,3C,20
Leak in the party wall,203-209,120
Kitchen sink,103,45
