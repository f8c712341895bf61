#!/usr/bin/env python3
"""Gives drawn classes lab sessions, and audits their plans, repairs and calendars from the files' text."""
import random
import re

from drawn_college import College
from folder import calendars_in, day, run


def add_sessions(college, per_student, hours):
    rng = college.rng
    weekends = [day(week, offset) for week in range(college.weeks) for offset in (5, 6)]
    for name in college.limits:
        for date in rng.sample(weekends, per_student):
            college.lab[name][date] = rng.choice(list(college.specialties)), rng.choice(hours)


def audit_printed_hours(college, plan):
    calendars = re.split(r"\n(?=s\d+: )", run("calendars"))
    for name, text in zip(college.limits, calendars, strict=True):
        lines = [f"  Lab on {date}: {hours / 100:g} hours of {specialty}"
                 for date, (specialty, hours) in sorted(college.lab[name].items())
                 if date >= day(college.now) and date not in college.away[name]]
        assert text.splitlines()[1:1 + len(lines)] == lines and text.count("Lab on") == len(lines)

        earned, totals = ([college.hours(name, each, plan[name], end) for each in college.specialties]
                          for end in (college.now, college.weeks))
        rows = [[round(float(cell) * 100) for cell in row] for row in re.findall(r"^  [A-H] +(\S+) +(\S+)", text, re.M)]
        assert rows == [[before, total - before] for before, total in zip(earned, totals)]
        is_ready = all(total >= needs.hours for total, needs in zip(totals, college.specialties.values()))
        assert text.startswith(f"{name}: ready\n") == is_ready


def audit_upset_class(seed, per_student, *shape):
    """Half of the sessions are known when the plan is published."""
    college = College(random.Random(seed), *shape)
    add_sessions(college, per_student // 2, [425, 750, 1200])
    college.publish()
    add_sessions(college, per_student // 2, [425, 750, 1200])
    college.upset()
    college.audit_everything()
    audit_printed_hours(college, college.published)


def audit_largest_class():
    """A thousand students each have a short session on every weekend day of two years."""
    college = College(random.Random(1), 1000, 104, 8, 12)
    add_sessions(college, 208, [1, 50, 100])
    college.save()
    college.audit_calendars(calendars_in(run("blocks")), {})


def main():
    for seed in range(100):
        audit_upset_class(seed, 2 + seed % 13, 2 + seed % 7, 8 + seed % 11, 2 + seed % 4, 1 + seed % 3)
    audit_upset_class(1, 12, 80, 52, 6, 3)
    audit_largest_class()


main()
