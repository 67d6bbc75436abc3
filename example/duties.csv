teacher,date,building,period,start,end,activity,note
Okafor,2027-01-14,High,3,,,cover,for Chen
Reyes,2027-01-26,High,,9:10,9:20,duty,fire drill
