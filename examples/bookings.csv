booking,pickup,return
B-101,2027-03-12 10:00,2027-03-20 11:20
B-102,2027-11-05 09:00,2027-11-07 01:30
B-103,2027-12-16 09:00,2027-12-20 17:00
