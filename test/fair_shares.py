"""Looks for what's unfair in a printed plan, week by week. The scripts beside this one import it."""
import collections
import itertools
import math

Specialty = collections.namedtuple("Specialty", "hours block_weeks prerequisites")
Site = collections.namedtuple("Site", "specialty weekly_hours")
# `earned` is by specialty, `calendar` is the site by week, and `away` and `booked` are weeks.
Student = collections.namedtuple("Student", "commutes limit earned away booked calendar")
LONG_COMMUTE = 45


class Plan:
    def __init__(self, specialties, sites, students, places):
        """`places` is by site and week."""
        self.specialties, self.sites, self.students, self.places = specialties, sites, students, places

    def hours_short(self, student, name):
        planned = sum(self.sites[site].weekly_hours for site in student.calendar.values()
                      if self.sites[site].specialty == name)
        return max(self.specialties[name].hours - student.earned.get(name, 0) - planned, 0)

    def makeup_blocks(self, student):
        weeks = range(max(student.calendar, default=0) + 1)
        runs = [(self.sites[site], len(list(run)))
                for site, run in itertools.groupby(map(student.calendar.get, weeks)) if site]
        return sum(length < self.specialties[site.specialty].block_weeks
                   and length * site.weekly_hours < self.specialties[site.specialty].hours
                   for site, length in runs)

    def long_weeks_if_moved(self, student, weeks, site):
        """Returns None if the student needn't move there."""
        if student.commutes[site] > student.limit:
            return None
        after = student._replace(calendar=student.calendar | dict.fromkeys(weeks, site))
        name = self.sites[site].specialty
        if (self.hours_short(after, name) > self.hours_short(student, name)
                or self.makeup_blocks(after) > self.makeup_blocks(student)):
            return None
        return long_weeks(after)

    def fairer_trades(self):
        """Returns the trades of sites that would lower the larger of two totals of long weeks."""
        moves = collections.defaultdict(list)
        for name, student in self.students.items():
            total = long_weeks(student)
            for first, here in student.calendar.items():
                specialty = self.sites[here].specialty
                weeks = range(first, first + self.specialties[specialty].block_weeks)
                if any(student.calendar.get(week) != here or week in student.booked for week in weeks):
                    continue
                for there, site in self.sites.items():
                    if there != here and site.specialty == specialty:
                        after = self.long_weeks_if_moved(student, weeks, there)
                        if after is not None:
                            moves[first, here, there].append((name, total, after))
        return [(one, other, first) for (first, here, there), movers in moves.items()
                for one, one_before, one_after in movers
                for other, other_before, other_after in moves.get((first, there, here), [])
                if one < other and max(one_after, other_after) < max(one_before, other_before)]

    def needless_long_blocks(self):
        """Yields the unbooked blocks that could move to empty places, for fewer long weeks."""
        empty = collections.Counter(self.places)
        empty.subtract((site, week) for each in self.students.values() for week, site in each.calendar.items())
        for name, student in self.students.items():
            for here, run in itertools.groupby(range(max(student.calendar, default=0) + 1), student.calendar.get):
                weeks = list(run)
                if not here or any(week in student.booked for week in weeks):
                    continue
                for there, site in self.sites.items():
                    if site.specialty == self.sites[here].specialty and all(empty[there, week] > 0 for week in weeks):
                        after = self.long_weeks_if_moved(student, weeks, there)
                        if after is not None and after < long_weeks(student):
                            yield name, weeks[0], there

    def finishing_week(self, student, name):
        """Returns the first week in which the specialty and its own prerequisites are finished."""
        if self.hours_short(student, name) > 0:
            return math.inf
        ends = [week + 1 for week, site in student.calendar.items() if self.sites[site].specialty == name]
        return max([*ends, self.opening_week(student, name)])

    def opening_week(self, student, name):
        return max((self.finishing_week(student, each) for each in self.specialties[name].prerequisites),
                   default=0)

    def turns_owed(self):
        """Yields those who are two blocks behind a classmate whose week they could take."""
        for name, specialty in self.specialties.items():
            if any(name in other.prerequisites for other in self.specialties.values()):
                continue
            least_short = {}  # By site and week, among those who hold it unbooked.
            for classmate in self.students.values():
                short = self.hours_short(classmate, name)
                for week, site in classmate.calendar.items():
                    if self.sites[site].specialty == name and week not in classmate.booked:
                        least_short[site, week] = min(short, least_short.get((site, week), short))
            for who, student in self.students.items():
                short, opening = self.hours_short(student, name), self.opening_week(student, name)
                if any(short - least >= 2 * specialty.block_weeks * self.sites[site].weekly_hours
                       and week >= opening and week not in student.away and week not in student.calendar
                       and student.commutes[site] <= student.limit
                       for (site, week), least in least_short.items()):
                    yield who, name

    def audit(self):
        trades = self.fairer_trades()
        assert not trades, f"{len(trades)} trades would be fairer, such as {trades[0]}"
        owed = list(self.turns_owed())
        assert not owed, f"{len(owed)} turns are owed, such as {owed[0]}"
        moves = list(self.needless_long_blocks())
        assert not moves, f"{len(moves)} blocks could be nearer, such as {moves[0]}"


def long_weeks(student):
    return sum(student.commutes[site] > LONG_COMMUTE for site in student.calendar.values())
