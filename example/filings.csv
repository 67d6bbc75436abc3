teacher,date,claim,event,on,amount,note
Okafor,2027-01-15,weekly planning,filed,2027-01-19,,
Okafor,2027-01-15,weekly planning,paid,2027-01-25,40.00,one sum for the week
Okafor,2027-01-14,daily planning,filed,2027-01-19,,
Reyes,2027-01-15,weekly planning,paid,2027-01-25,20.00,
