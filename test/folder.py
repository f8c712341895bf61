"""Writes the folder "in", runs the program on it, and reads the blocks that it prints.

Weeks are counted from the start, which is always 2027-09-06.
"""
import collections
import csv
import datetime
import os
import shutil
import subprocess


def day(week, offset=0):
    return datetime.date(2027, 9, 6) + datetime.timedelta(weeks=week, days=offset)


def weeks_between(first, last):
    first, last = (datetime.date.fromisoformat(each) - day(0) for each in (first, last))
    return range(first.days // 7, last.days // 7 + 1)


def new_folder():
    shutil.rmtree("in", ignore_errors=True)
    os.mkdir("in")


def write(name, header, rows):
    with open(f"in/{name}.csv", "w") as file:
        print(header, *(",".join(map(str, row)) for row in rows), sep="\n", file=file)


def run_with_warnings(command, *options):
    result = subprocess.run([os.environ["PROGRAM"], command, "in", *options], text=True, capture_output=True)
    assert result.returncode == 0, result.stderr
    return result.stdout, result.stderr.splitlines()


def run(command, *options):
    return run_with_warnings(command, *options)[0]


def calendars_in(blocks):
    """Returns each student's site by week. Their blocks have to be in order, and mustn't overlap."""
    calendars = collections.defaultdict(dict)
    for name, site, first, last in list(csv.reader(blocks.splitlines()))[1:]:
        weeks = weeks_between(first, last)
        assert all(earlier < weeks.start for earlier in calendars[name]), (name, first)
        calendars[name].update(dict.fromkeys(weeks, site))
    return calendars
