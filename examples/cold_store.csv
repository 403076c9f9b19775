name,rating_kw,priority,min_off_minutes,critical,catch_up_percent,min_on_minutes
Lights,50,9,0,yes,,
Chiller,60,2,10,no,100,12
