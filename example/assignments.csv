teacher,building,period,activity,note
Okafor,High,1,class,Algebra
Okafor,High,2,class,Algebra
Okafor,High,4,class,Geometry
Okafor,High,Lunch,lunch,
Okafor,High,5,class,Geometry
Reyes,High,1,class,Band
Reyes,High,3,class,Choir
Reyes,High,4,class,Theory
Reyes,High,Lunch,lunch,
Reyes,Middle,5,class,Band
