building,schedule,period,start,end,all_staff
High,regular,1,8:00,8:50,
High,regular,2,8:55,9:45,
High,regular,3,9:50,10:40,
High,regular,4,10:45,11:35,
High,regular,Lunch,11:40,12:10,
High,regular,5,12:15,13:05,
High,late start,1,9:20,9:50,
High,late start,2,9:55,10:25,
High,late start,3,10:30,11:00,
High,late start,4,11:05,11:35,
High,late start,Lunch,11:40,12:10,
High,late start,5,12:15,13:05,
High,assembly,1,8:00,8:35,
High,assembly,2,8:40,9:15,
High,assembly,3,9:20,9:55,
High,assembly,4,10:00,10:35,
High,assembly,Pep rally,10:40,11:35,yes
High,assembly,Lunch,11:40,12:10,
High,assembly,5,12:15,13:05,
Middle,regular,1,8:10,9:00,
Middle,regular,2,9:05,9:55,
Middle,regular,3,10:00,10:50,
Middle,regular,4,10:55,11:45,
Middle,regular,Lunch,11:50,12:20,
Middle,regular,5,12:25,13:15,
Middle,late start,1,9:20,9:50,
Middle,late start,2,9:55,10:25,
Middle,late start,3,10:30,11:00,
Middle,late start,4,11:05,11:35,
Middle,late start,Lunch,11:40,12:10,
Middle,late start,5,12:15,13:15,
