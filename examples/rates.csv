band,first_date,last_date,day_price,week_price,weeks_allowed
Low,2027-01-01,2027-03-14,40.00,200.00,yes
High,2027-03-15,2027-12-17,60.00,330.00,yes
Festive,2027-12-18,2027-12-31,90.00,,no
