#!/usr/bin/env python3
"""Runs the built program on a whole year of a large district, whose total is known by hand."""
import datetime
import os
import pathlib
import subprocess

TEACHERS = int(os.environ.get("TEACHERS", 1000))
BUILDINGS = 20
WEEKS = 36
BELLS = {
    "regular": "1,8:00,8:50 2,8:55,9:45 3,9:50,10:40 4,10:45,11:35 L,11:40,12:10 5,12:15,13:05",
    "late": "1,9:20,9:50 2,9:55,10:25 3,10:30,10:59 4,11:05,11:35 L,11:40,12:10 5,12:15,13:05",
}


def write(name, header, rows):
    pathlib.Path("district", name).write_text("\n".join([header, *rows]))


def run(*arguments):
    return subprocess.check_output([os.environ["PROGRAM"], *arguments], encoding="utf-8")


monday = datetime.date(2026, 8, 31)
days = [monday + datetime.timedelta(7 * week + day) for week in range(WEEKS) for day in range(5)]

os.mkdir("district")
write("contract.csv", "term,value", [
    "daily_planning,30", "weekly_planning,200", "shortest_planning,20", "lunch,30",
    "longest_run,170", "shortest_break,10", "hourly_rate,60", "filing_window,10 school days",
])
write("bells.csv", "building,schedule,period,start,end", [
    f"B{building},{schedule},{period}"
    for building in range(BUILDINGS)
    for schedule, periods in BELLS.items()
    for period in periods.split()
])
write("calendar.csv", "date,schedule", [
    f"{day},{'late' if day.weekday() == 2 else 'regular'}" for day in days
])
write("travel.csv", "from,to,minutes", [
    f"B{building},B{(building + 1) % BUILDINGS},15" for building in range(BUILDINGS)
])
write("assignments.csv", "teacher,building,period,activity", [
    f"T{teacher},B{(teacher + hop) % BUILDINGS},{task}"
    for teacher in range(TEACHERS)
    for hop, task in [(0, "1,class"), (0, "2,class"), (1, "4,class"), (1, "L,lunch"), (1, "5,class")]
])
write("duties.csv", "teacher,date,building,start,end,activity", [
    f"T{teacher},{day},B{(teacher + 1) % BUILDINGS},12:05,12:10,duty"
    for teacher in range(TEACHERS)
    for day in days[::5]
])

# Travel leaves 40 minutes of period 3, and only a scrap on the late Wednesday. So each week pays 30
# minutes for that day, 10 more for the week and 5 for Monday's lunch, at a dollar a minute.
assert f"Total owed: ${45 * WEEKS * TEACHERS:,}.00\n" in run("report", "district")
assert run("report", "district", "--csv").count("\n") == 1 + 3 * WEEKS * TEACHERS
assert run("day", "district", "T7", "2026-09-02").startswith("T7, 2026-09-02: 0 min of planning")

# Each week's planning is paid $45 as one sum, which settles Wednesday and leaves $5 over. Each
# lunch is filed, and paid $2 of its $5.
write("filings.csv", "teacher,date,claim,event,on,amount", [
    f"T{teacher},{day},{claim},{event},{day + datetime.timedelta(7)},{amount}"
    for day in reversed(days[::5])
    for teacher in range(TEACHERS)
    for claim, event, amount in [
        ("weekly planning", "paid", 45), ("lunch", "filed", ""), ("lunch", "paid", 2),
    ]
])
assert run("status", "district", "2027-06-30").endswith(
    "To file: $0.00\n"
    f"Awaiting payment: ${3 * WEEKS * TEACHERS:,}.00\n"
    "Missed or dropped: $0.00\n"
    f"Overpaid: ${5 * WEEKS * TEACHERS:,}.00\n"
    f"Paid so far: ${47 * WEEKS * TEACHERS:,}.00\n"
    "* The calendar ends on this day, so the real deadline may be later.\n"
)

# A cover in the last 5 minutes of each regular day's planning leaves that day above its minimum.
# Each is paid under its own day, and the weekly claim still pays 10.
with open("district/contract.csv", "a") as contract:
    contract.write("\ncover_pay,always")
with open("district/duties.csv", "a") as duties:
    duties.writelines(
        f"\nT{teacher},{day},B{(teacher + 1) % BUILDINGS},10:35,10:40,cover"
        for teacher in range(TEACHERS)
        for day in days
        if day.weekday() != 2
    )
report = run("report", "district")
assert f"Total owed: ${65 * WEEKS * TEACHERS:,}.00\n" in report
assert report.count("; 5 min lost to covers\n") == 4 * WEEKS * TEACHERS

# A warning that can't be written changes neither the output nor the exit status.
with open("district/assignments.csv", "a") as assignments:
    assignments.write("\nT7,B8,1,duty")
reader, broken_pipe = os.pipe()
os.close(reader)
for arguments in [["report", "district"], ["status", "district", "2027-06-30"]]:
    command = [os.environ["PROGRAM"], *arguments, "--teacher", "T7"]
    warned = subprocess.run(command, capture_output=True, check=True)
    assert warned.stderr.count(b"\n") == len(days)
    assert subprocess.check_output(command, stderr=broken_pipe) == warned.stdout
