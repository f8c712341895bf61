#!/usr/bin/env python3
"""Plans drawn classes of 80 that are short of places, and audits the printed plans and requests.

The proofs stop at a college and its plans. This goes from the text of the files to the text that's
printed. Some students are away for too long to finish, and half of the classes have bookings.
"""
import collections
import csv
import random
import re

import fair_shares
from folder import calendars_in, day, new_folder, run, weeks_between, write

CLASSES, STUDENTS, WEEKS = 12, 80, 52
Specialty = collections.namedtuple("Specialty", "hours block_weeks prerequisites")
SPECIALTIES = {
    "Basics": Specialty(225, 6, []),
    "Medical": Specialty(300, 4, ["Basics"]),
    "Surgical": Specialty(300, 4, ["Basics"]),
    "Community": Specialty(180, 6, []),
    "Mental": Specialty(150, 4, ["Basics"]),
    "Intensive": Specialty(150, 4, ["Medical", "Surgical"]),
}
SITES = {f"{name}{n}": name for name in SPECIALTIES for n in range(3)}
Student = collections.namedtuple("Student", "commutes limit away earned")
College = collections.namedtuple("College", "weekly_hours places students")


def new_student(rng):
    first = rng.randrange(WEEKS)
    return Student(
        commutes={site: rng.randrange(5, 80) for site in SITES},
        limit=rng.choice([60, 75, 90]),
        away=range(first, first + rng.choice([1, 1, 2, 12, 18, 24])),
        earned={name: rng.choice([0] * 8 + [40.5, needs.hours]) for name, needs in SPECIALTIES.items()},
    )


def write_college(rng):
    # Hours that differ by specialty tempt the search to trade one specialty's weeks for another's.
    usual = {name: rng.choice([30, 37.5, 40]) for name in SPECIALTIES}
    weekly_hours = {site: usual[name] - rng.choice([0, 0, 7.5]) for site, name in SITES.items()}
    students = {f"s{n}": new_student(rng) for n in range(STUDENTS)}
    duties, places = [], collections.Counter()
    for site in SITES:
        for supervisor in "AB":
            first, last, count = rng.randrange(15), rng.randrange(25, WEEKS), rng.randint(1, 4)
            duties.append((site, supervisor, day(first), day(last, 4), count))
            places.update({(site, week): count for week in range(first, last + 1)})

    new_folder()
    write("college", "start,exam,long_commute_minutes", [(day(0), day(WEEKS), 45)])
    write("specialties", "specialty,hours,block_weeks,prerequisites",
          [(name, s.hours, s.block_weeks, ";".join(s.prerequisites)) for name, s in SPECIALTIES.items()])
    write("sites", "site,specialty,hours_per_week", [(s, SITES[s], weekly_hours[s]) for s in SITES])
    write("supervisors", "site,supervisor,from,to,students", duties)
    write("students", "student,home,travel_limit_minutes", [(n, n, s.limit) for n, s in students.items()])
    write("travel", "home," + ",".join(SITES), [(n, *s.commutes.values()) for n, s in students.items()])
    write("earned", "student,specialty,hours", [(n, *e) for n, s in students.items() for e in s.earned.items()])
    write("absences", "student,from,to",
          [(n, day(s.away[0], 2), day(s.away[-1], 2)) for n, s in students.items()])
    return College(weekly_hours, places, students)


def needs_first(name):
    direct = SPECIALTIES[name].prerequisites
    return direct + [further for each in direct for further in needs_first(each)]


def hours_short(college, student, calendar):
    """Checks one calendar's rules, and returns its hours short in each specialty."""
    done = dict(student.earned)
    for week, site in calendar.items():
        assert 0 <= week < WEEKS and week not in student.away
        assert student.commutes[site] <= student.limit
        assert all(done[each] >= SPECIALTIES[each].hours for each in needs_first(SITES[site]))
        done[SITES[site]] += college.weekly_hours[site]
    return [max(needs.hours - done[name], 0) for name, needs in SPECIALTIES.items()]


def headcounts(calendars):
    return collections.Counter((site, week) for each in calendars.values() for week, site in each.items())


def could_take(college, student, calendar, site, week):
    """Whether the student is short of this site's specialty, and could work there in this week."""
    done = {name: student.earned[name] for name in SPECIALTIES}
    for at, other in calendar.items():
        if at < week or SITES[other] == SITES[site]:
            done[SITES[other]] += college.weekly_hours[other]
    return (done[SITES[site]] < SPECIALTIES[SITES[site]].hours
            and all(done[each] >= SPECIALTIES[each].hours for each in needs_first(SITES[site]))
            and student.commutes[site] <= student.limit
            and week not in student.away and week not in calendar)


def places_asked_for(requests):
    asked = collections.Counter()
    for site, total, body in re.findall(r"^(\w+): \w+, ([\d,]+) student-.*\n((?:  .*\n)*)", requests, re.M):
        rows = [line.split() for line in body.splitlines()[1:]]
        here = {(site, week): int(row[4]) for row in rows for week in weeks_between(row[1], row[2])}
        assert sum(here.values()) == int(total.replace(",", ""))
        asked.update(here)
    return asked


def audit_fairness(college, booked, calendars):
    sites = {site: fair_shares.Site(name, college.weekly_hours[site]) for site, name in SITES.items()}
    students = {name: fair_shares.Student(s.commutes, s.limit, s.earned, s.away, booked[name], calendars[name])
                for name, s in college.students.items()}
    fair_shares.Plan(SPECIALTIES, sites, students, college.places).audit()


def audit(college, booked):
    now, granted = calendars_in(run("blocks")), calendars_in(run("blocks", "--if-granted"))
    requests = run("requests")
    assert not headcounts(now) - college.places
    assert headcounts(granted) - college.places == places_asked_for(requests)
    audit_fairness(college, booked, now)

    ready, stuck, empty = 0, [], college.places - headcounts(now)
    for name, student in college.students.items():
        shorts = [hours_short(college, student, plan[name]) for plan in (now, granted)]
        assert all(was > 0 or hours == 0 for was, hours in zip(*shorts)), f"{name} loses a specialty"
        before, after = map(sum, shorts)
        assert after <= before and (before > 0 or granted[name] == now[name])
        assert booked[name].items() <= now[name].items() & granted[name].items()
        assert before == 0 or not any(could_take(college, student, now[name], *place) for place in empty)
        ready += before == 0
        stuck += [name] * (after > 0)
    assert f"ready now: {ready} of {STUDENTS}\n" in requests
    assert f"is granted: {STUDENTS - len(stuck)} of {STUDENTS}\n" in requests
    assert re.findall(r"^  (s\d+) ", requests, re.M) == stuck
    assert 0 < ready < STUDENTS - len(stuck) < STUDENTS, "the class should have students of every kind"


def main():
    for seed in range(CLASSES):
        rng = random.Random(seed)
        college, booked = write_college(rng), ""
        if seed % 2:
            header, *rows = run("blocks").splitlines()
            chosen, end = rng.sample(list(college.students), 20), str(day(rng.randrange(10, 30)))
            rows = [row for row in csv.reader(rows) if row[0] in chosen and row[2] < end]
            write("booked", header, rows)
            booked = open("in/booked.csv").read()
        audit(college, calendars_in(booked))


main()
