name,rating_kw,priority,min_off_minutes,critical,catch_up_percent,catch_up_minutes
Lifts and lighting,110,9,0,yes,,
Chiller,90,2,20,no,60,30
Air handlers,30,3,10,no,,
Van chargers,44,1,15,no,100,
