class,band,first_date,last_date,day_price,week_price,weeks_allowed
Car,High,2027-03-15,2027-12-17,60.00,330.00,yes
Van,Year,2027-01-01,2027-12-17,95.00,400.00,yes
CAR,Low,2027-01-01,2027-03-14,40.00,200.00,yes
Bike,Summer,2027-04-01,2027-11-30,12.50,,no
car,Festive,2027-12-18,2027-12-31,90.00,,no
