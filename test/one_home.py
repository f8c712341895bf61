#!/usr/bin/env python3
"""Plans two years for 200 students who live in one place, and audits how fairly they're treated.

Each specialty has a near site and two far ones, and Children has too few places. One student in
five leaves early.
"""
import csv
import datetime
import os
import random
import subprocess

import fair_shares
from fair_shares import Site, Specialty, Student

STUDENTS, WEEKS, WEEKLY_HOURS = 200, 104, 40
SPECIALTIES = {
    "Basics": Specialty(320, 4, []),
    "Medical": Specialty(480, 4, ["Basics"]),
    "Surgical": Specialty(360, 3, ["Basics"]),
    "Community": Specialty(400, 4, []),
    "Children": Specialty(640, 4, ["Basics"]),
}
COMMUTES = {f"{name}{minutes}": minutes for name in SPECIALTIES for minutes in (20, 50, 60)}
SITES = {site: Site(site[:-2], WEEKLY_HOURS) for site in COMMUTES}


def day(week, offset=0):
    return datetime.date(2027, 9, 6) + datetime.timedelta(weeks=week, days=offset)


def week_of(date):
    return (datetime.date.fromisoformat(date) - day(0)).days // 7


def write(name, header, rows):
    with open(f"in/{name}.csv", "w") as file:
        print(header, *(",".join(map(str, row)) for row in rows), sep="\n", file=file)


def places_at(site):
    return STUDENTS // (25 if SITES[site].specialty == "Children" else 20)


def write_input(students):
    os.mkdir("in")
    write("college", "start,exam,long_commute_minutes", [(day(0), day(WEEKS), fair_shares.LONG_COMMUTE)])
    write("specialties", "specialty,hours,block_weeks,prerequisites",
          [(name, s.hours, s.block_weeks, ";".join(s.prerequisites)) for name, s in SPECIALTIES.items()])
    write("sites", "site,specialty,hours_per_week", [(name, *site) for name, site in SITES.items()])
    write("supervisors", "site,supervisor,from,to,students",
          [(site, "Pat", day(0), day(WEEKS), places_at(site)) for site in SITES])
    write("students", "student,home,travel_limit_minutes", [(n, "Town", s.limit) for n, s in students.items()])
    write("travel", "home," + ",".join(COMMUTES), [("Town", *COMMUTES.values())])
    write("absences", "student,from,to",
          [(name, day(s.away[0]), day(WEEKS)) for name, s in students.items() if s.away])


def main():
    rng, students = random.Random(1), {}
    for n in range(STUDENTS):
        away = range(rng.randrange(20, WEEKS) if n % 5 == 4 else WEEKS, WEEKS)
        students[f"s{n}"] = Student(COMMUTES, 60, earned={}, away=away, booked=(), calendar={})
    write_input(students)

    blocks = subprocess.check_output([os.environ["PROGRAM"], "blocks", "in"], text=True)
    for name, site, first, last in list(csv.reader(blocks.splitlines()))[1:]:
        students[name].calendar.update(dict.fromkeys(range(week_of(first), week_of(last) + 1), site))
    assert all(student.calendar for student in students.values())
    places = {(site, week): places_at(site) for site in SITES for week in range(WEEKS)}
    fair_shares.Plan(SPECIALTIES, SITES, students, places).audit()


main()
