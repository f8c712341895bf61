#!/usr/bin/env python3
"""Plans two years for 200 students who live in one place, and audits how fairly they're treated.

Each specialty has a near site and two far ones, and Children has too few places. One student in
five leaves early.
"""
import random

import fair_shares
from fair_shares import Site, Specialty, Student
from folder import calendars_in, day, new_folder, run, write

STUDENTS, WEEKS, WEEKLY_HOURS = 200, 104, 40
SPECIALTIES = {
    "Basics": Specialty(320, 4, []),
    "Medical": Specialty(480, 4, ["Basics"]),
    "Surgical": Specialty(360, 3, ["Basics"]),
    "Community": Specialty(400, 4, []),
    "Children": Specialty(640, 4, ["Basics"]),
}
COMMUTES = {f"{name}{minutes}": minutes for name in SPECIALTIES for minutes in (20, 50, 60)}
SITES = {site: Site(site[:-2], WEEKLY_HOURS) for site in COMMUTES}


def places_at(site):
    return STUDENTS // (25 if SITES[site].specialty == "Children" else 20)


def write_input(students):
    new_folder()
    write("college", "start,exam,long_commute_minutes", [(day(0), day(WEEKS), fair_shares.LONG_COMMUTE)])
    write("specialties", "specialty,hours,block_weeks,prerequisites",
          [(name, s.hours, s.block_weeks, ";".join(s.prerequisites)) for name, s in SPECIALTIES.items()])
    write("sites", "site,specialty,hours_per_week", [(name, *site) for name, site in SITES.items()])
    write("supervisors", "site,supervisor,from,to,students",
          [(site, "Pat", day(0), day(WEEKS), places_at(site)) for site in SITES])
    write("students", "student,home,travel_limit_minutes", [(n, "Town", s.limit) for n, s in students.items()])
    write("travel", "home," + ",".join(COMMUTES), [("Town", *COMMUTES.values())])
    write("absences", "student,from,to",
          [(name, day(s.away[0]), day(WEEKS)) for name, s in students.items() if s.away])


def main():
    rng, students = random.Random(1), {}
    for n in range(STUDENTS):
        away = range(rng.randrange(20, WEEKS) if n % 5 == 4 else WEEKS, WEEKS)
        students[f"s{n}"] = Student(COMMUTES, 60, earned={}, away=away, booked=(), calendar={})
    write_input(students)

    for name, calendar in calendars_in(run("blocks")).items():
        students[name].calendar.update(calendar)
    assert all(student.calendar for student in students.values())
    places = {(site, week): places_at(site) for site in SITES for week in range(WEEKS)}
    fair_shares.Plan(SPECIALTIES, SITES, students, places).audit()


main()
