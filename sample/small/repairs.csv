repair,rooms,minutes
Running toilet,102,30
Dripping tap,103,20
