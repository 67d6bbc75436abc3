term,value,note
daily_planning,40,minutes on each workday
weekly_planning,250,minutes in each week
shortest_planning,20,a shorter free stretch doesn't count
short_weeks,prorated,
lunch,30,unbroken minutes
shortest_day_with_lunch,210,no lunch is owed on a half day
longest_run,170,minutes of teaching in a row
shortest_break,10,a shorter gap doesn't end a run
hourly_rate,42.00,
lunch_hourly_rate,63.00,time and a half
filing_window,5 school days,
