#!/usr/bin/env python3
"""Publishes plans for drawn classes, upsets them, and audits the repairs from the files' text."""
import collections
import random

from drawn_college import College
from folder import day, run


def upset_college(seed, *shape):
    college = College(random.Random(seed), *shape)
    college.publish()
    college.upset()
    return college


def one_sick_day():
    college = College(random.Random(1), 80, 52, 6, 3)
    college.places = dict.fromkeys(college.places, 20)
    college.publish()
    week = min(college.published["s7"])
    college.now, college.away["s7"] = week + 1, {day(week)}
    college.audit()
    assert {line.split(",")[0] for line in run("changes").splitlines()} == {"student", "s7"}


def main():
    one_sick_day()
    seen = collections.Counter()
    for seed in range(200):
        seen.update(upset_college(seed, 2 + seed % 7, 8 + seed % 11, 2 + seed % 4, 1 + seed % 3).audit_everything())
    for seed in range(3):
        seen.update(upset_college(seed, 80, 52, 6, 3).audit_everything())
    print(dict(seen))
    assert len(seen) == 5
    upset_college(1, 1000, 104, 8, 12).audit()


main()
