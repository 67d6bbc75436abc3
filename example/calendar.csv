date,schedule,building,note
2027-01-11,regular,,
2027-01-12,late start,,snow
2027-01-13,regular,,
2027-01-14,regular,,
2027-01-15,regular,,
2027-01-18,closed,,Martin Luther King Day
2027-01-19,regular,,
2027-01-20,regular,,
2027-01-21,regular,,
2027-01-22,regular,,
2027-01-22,assembly,High,
2027-01-25,regular,,
2027-01-26,regular,,
2027-01-27,regular,,
2027-01-28,regular,,
2027-01-29,regular,,
