date,hours
2027-01-11,08:00-12:00; 13:00-17:00
2027-01-12,08:00-12:00
