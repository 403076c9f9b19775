name,rating_kw,priority,min_off_minutes,critical
Server room,90,9,0,yes
Lifts and lighting,110,9,0,yes
Chiller,220,4,20,no
Air handlers,80,3,10,no
Water pump,30,2,5,no
Car chargers east,44,1,15,no
Car chargers west,44,1,15,no
