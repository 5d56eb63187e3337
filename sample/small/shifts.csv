date,hours
2027-01-11,08:00-12:00
