when,direction,minutes
2027-03-14 02:00,forward,60
2027-11-07 02:00,back,60
