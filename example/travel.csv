from,to,minutes
High,Middle,15
