#!/usr/bin/env python3
"""Plans two years for 1,000 students, and audits the printed report against the input.

The input is made from a hidden plan in which everyone is ready, and each site gets exactly the
places that this plan uses. So a full answer exists, but there's nothing to spare.
"""
import collections
import math
import random
import re

import fair_shares
from folder import day, new_folder, run, weeks_between, write

STUDENTS, WEEKS, WEEKLY_HOURS, SITES_EACH = 1000, 104, 37.5, 12
BREAKS = {15, 16, 30, 31, 45, 46, 47, 48, 67, 68, 82, 83}
Specialty = collections.namedtuple("Specialty", "blocks block_weeks prerequisites")
SPECIALTIES = {
    "Basics": Specialty(2, 4, []),
    "Medical": Specialty(2, 4, ["Basics"]),
    "Surgical": Specialty(2, 4, ["Basics"]),
    "Community": Specialty(2, 4, []),
    "Mental": Specialty(2, 3, ["Basics"]),
    "Children": Specialty(1, 4, ["Basics"]),
    "Maternity": Specialty(1, 4, []),
    "Intensive": Specialty(1, 4, ["Medical", "Surgical"]),
}
SITES = {f"{name}{n}": name for name in SPECIALTIES for n in range(SITES_EACH)}
Student = collections.namedtuple("Student", "commutes limit absent")
rng = random.Random(1)


def weeks_required(name):
    return SPECIALTIES[name].blocks * SPECIALTIES[name].block_weeks


def new_student(locations):
    home = (rng.random(), rng.random())
    commutes = {site: int(5 + 90 * math.dist(home, at)) for site, at in locations.items()}
    nearest = [min(commutes[s] for s in SITES if SITES[s] == name) for name in SPECIALTIES]
    return Student(commutes, max(rng.choice([45, 60, 90]), *nearest), rng.randrange(WEEKS))


def hidden_calendar(student):
    """Returns (site, week) pairs that make the student ready."""
    left = {name: specialty.blocks for name, specialty in SPECIALTIES.items()}
    calendar, week = [], 0
    while any(left.values()):
        name = rng.choice([name for name in left if left[name]
                           and not any(left[p] for p in SPECIALTIES[name].prerequisites)])
        site = rng.choice([s for s in SITES
                           if SITES[s] == name and student.commutes[s] <= student.limit])
        length = SPECIALTIES[name].block_weeks
        week += rng.choice([0, 0, 1, 2, 5])
        while (BREAKS | {student.absent}) & set(range(week, week + length)):
            week += 1
        calendar += [(site, each) for each in range(week, week + length)]
        week += length
        left[name] -= 1
    return calendar if week <= WEEKS else hidden_calendar(student)


def write_input(students, places):
    new_folder()
    write("college", "start,exam,long_commute_minutes", [(day(0), day(WEEKS), 45)])
    write("specialties", "specialty,hours,block_weeks,prerequisites",
          [(name, weeks_required(name) * WEEKLY_HOURS, s.block_weeks, ";".join(s.prerequisites))
           for name, s in SPECIALTIES.items()])
    write("sites", "site,specialty,hours_per_week", [(*site, WEEKLY_HOURS) for site in SITES.items()])
    write("supervisors", "site,supervisor,from,to,students",
          [(site, "Pat", day(week), day(week, 4), count) for (site, week), count in places.items()])
    write("students", "student,home,travel_limit_minutes",
          [(name, name, student.limit) for name, student in students.items()])
    write("travel", "home," + ",".join(SITES),
          [(name, *student.commutes.values()) for name, student in students.items()])
    write("breaks", "from,to", [(day(week), day(week, 4)) for week in BREAKS])
    write("absences", "student,from,to",
          [(name, day(s.absent, 2), day(s.absent, 2)) for name, s in students.items()])


def entries(section):
    """Yields each heading's name and the rest of it, and the cells of its rows that have dates."""
    for name, rest, body in re.findall(r"^(\w+): (.*)\n((?:(?:  .*)?\n)*)", section, re.M):
        rows = [re.split(r"  +", line.strip()) for line in body.splitlines()]
        yield name, rest, [row for row in rows if row[0][:1].isdigit()]


def audit_calendar(student, status, rows):
    site_by_week, done = {}, collections.Counter()
    for _, first, last, specialty, site, *_ in rows:
        assert SITES[site] == specialty and student.commutes[site] <= student.limit
        assert all(done[p] >= weeks_required(p) for p in SPECIALTIES[specialty].prerequisites)
        for week in weeks_between(first, last):
            assert max(site_by_week, default=-1) < week < WEEKS
            assert week not in BREAKS and week != student.absent
            site_by_week[week] = site
            done[specialty] += 1
    assert (status == "ready") == all(done[name] >= weeks_required(name) for name in SPECIALTIES)
    return site_by_week


def audit_fairness(students, places, calendars):
    fair_shares.Plan(
        {name: fair_shares.Specialty(weeks_required(name) * WEEKLY_HOURS, s.block_weeks, s.prerequisites)
         for name, s in SPECIALTIES.items()},
        {site: fair_shares.Site(name, WEEKLY_HOURS) for site, name in SITES.items()},
        {name: fair_shares.Student(s.commutes, s.limit, {}, BREAKS | {s.absent}, (), calendars[name])
         for name, s in students.items()},
        places,
    ).audit()


def main():
    locations = {site: (rng.random(), rng.random()) for site in SITES}
    students = {f"s{n}": new_student(locations) for n in range(STUDENTS)}
    places = collections.Counter(p for each in students.values() for p in hidden_calendar(each))
    write_input(students, places)
    report = run("report")
    summary, calendars, rosters, requests = re.split(r"\n(?:CALENDARS|ROSTERS|EXTRA PLACES)\n", report)

    present, statuses, planned = collections.defaultdict(list), {}, {}
    for name, status, rows in entries(calendars):
        statuses[name] = status
        planned[name] = audit_calendar(students[name], status, rows)
        for week, site in planned[name].items():
            present[site, week].append(name)
    assert list(statuses) == list(students)
    assert dict(re.findall(r"^  (s\d+) +(ready|NOT READY)", summary, re.M)) == statuses
    assert all(len(names) <= places[at] for at, names in present.items())
    audit_fairness(students, places, planned)

    listed = {(site, week): row[4].split("; ") for site, _, rows in entries(rosters)
              for row in rows if len(row) == 5 for week in weeks_between(row[1], row[2])}
    assert listed == present

    ready = list(statuses.values()).count("ready")
    extra = sum(int(row[4]) * len(weeks_between(row[1], row[2]))
                for _, _, rows in entries(requests) for row in rows)
    print(f"{ready} are ready, and {extra} of {sum(places.values())} student-weeks are asked for")
    assert f"Students ready: {ready} of {STUDENTS}" in summary
    assert ready == STUDENTS or f"is granted: {STUDENTS} of {STUDENTS}" in requests
    assert ready >= 0.97 * STUDENTS and extra <= 0.005 * sum(places.values())


main()
