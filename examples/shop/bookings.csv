booking,class,quantity,pickup,return
B-7,van,3,2027-05-01 09:00,2027-05-06 09:00
B-8,Car,,2027-05-01 09:00,2027-05-03 09:30
B-9,Boat,0,2027-05-01 09:00,2027-05-02 09:00
B-10,CAR,2,2027-05-01 09:00,2027-05-01 17:00
