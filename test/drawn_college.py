"""A drawn class that can be published and upset, with an audit of its repairs from the files' text.

The audit is written from README.md and NOTES.md, a week and a day at a time.
"""
import collections
import itertools
import re

from folder import calendars_in, day, new_folder, run, run_with_warnings, write

Specialty = collections.namedtuple("Specialty", "hours block_weeks prerequisites")
Site = collections.namedtuple("Site", "specialty weekly_hours")  # All hours are in hundredths.


def runs(by_week):
    """Yields the first day, the last day and the value of each run of weeks."""
    for value, run in itertools.groupby(range(max(by_week, default=0) + 1), by_week.get):
        weeks = list(run)
        if value:
            yield day(weeks[0]), day(weeks[-1], 4), value


class College:
    def __init__(self, rng, size, weeks, specialties, sites_each):
        self.rng, self.weeks, self.now = rng, weeks, 0
        self.specialties, self.sites = {}, {}
        for name in "ABCDEFGH"[:specialties]:
            needed = {each for other, needs in self.specialties.items() if rng.random() < 0.4
                      for each in [other, *needs.prerequisites]}
            length = max(1, int(rng.uniform(0.4, 0.9) * weeks / specialties))
            self.specialties[name] = Specialty(3750 * length, rng.randint(1, 4), sorted(needed))
            for n in range(sites_each):
                self.sites[f"{name}{n}"] = Site(name, rng.choice([3750, 3750, 3750, 3333, 4000]))
        places = 1 + int(rng.uniform(0.8, 2) * size / len(self.sites))
        self.places = {(site, week): places for site in self.sites for week in range(weeks)}
        self.commutes = {f"s{n}": {site: rng.randrange(5, 65) for site in self.sites} for n in range(size)}
        self.limits = dict.fromkeys(self.commutes, 60)
        self.away = collections.defaultdict(set)
        self.lab = collections.defaultdict(dict)  # Each student's specialty and hours, by date.
        self.booked, self.published = calendars_in(""), calendars_in("")

    def save(self):
        new_folder()
        write("college", "start,exam,long_commute_minutes,replan_from",
              [(day(0), day(self.weeks), 45, day(self.now))])
        write("specialties", "specialty,hours,block_weeks,prerequisites",
              [(n, s.hours / 100, s.block_weeks, ";".join(s.prerequisites)) for n, s in self.specialties.items()])
        write("sites", "site,specialty,hours_per_week",
              [(n, s.specialty, s.weekly_hours / 100) for n, s in self.sites.items()])
        write("supervisors", "site,supervisor,from,to,students",
              [(site, "Pat", day(week), day(week, 4), count) for (site, week), count in self.places.items()])
        write("students", "student,home,travel_limit_minutes", [(n, n, m) for n, m in self.limits.items()])
        write("travel", "home," + ",".join(self.sites), [(n, *c.values()) for n, c in self.commutes.items()])
        write("absences", "student,from,to", [(n, d, d) for n, days in self.away.items() for d in sorted(days)])
        if any(self.lab.values()):
            write("lab", "student,specialty,date,hours",
                  [(n, s, d, h / 100) for n, days in self.lab.items() for d, (s, h) in days.items()])
        for file, calendars in ("booked", self.booked), ("published", self.published):
            write(file, "student,site,from,to",
                  [(n, site, first, last) for n, c in calendars.items() for first, last, site in runs(c)])

    def publish(self):
        self.save()
        self.published = calendars_in(run("blocks"))

    def upset(self):
        rng = self.rng
        self.now = rng.randrange(self.weeks // 2)
        for at, count in self.places.items():
            if rng.random() < 0.15:
                self.places[at] = rng.randint(0, count + 1)
        for name in self.limits:
            self.away[name] = {day(rng.randrange(self.weeks), rng.randrange(7)) for _ in range(rng.randrange(4))}
            self.limits[name] = rng.choice([60] * 9 + [45])
            if rng.random() < 0.2:
                self.published[name][rng.randrange(self.weeks)] = rng.choice(list(self.sites))
            site, week = rng.choice(list(self.sites)), rng.randrange(self.weeks)
            if rng.random() < 0.3 and (week < self.now or not self.own_reason(name, site, week, {})):
                self.booked[name][week] = site
                self.places[site, week] += 1

    def days_present(self, name, week):
        return sum(day(week, offset) not in self.away[name] for offset in range(5))

    def hours(self, name, specialty, calendar, end):
        on_wards = sum(self.sites[site].weekly_hours * self.days_present(name, week) // 5
                       for week, site in calendar.items() if week < end and self.sites[site].specialty == specialty)
        monday, away = day(end), self.away[name]
        return on_wards + sum(hours for date, (each, hours) in self.lab[name].items()
                              if each == specialty and date < monday and date not in away)

    def needs(self, site):
        return self.specialties[self.sites[site].specialty].prerequisites

    def own_reason(self, name, site, week, calendar):
        if self.days_present(name, week) < 5:
            return "away"
        if self.commutes[name][site] > self.limits[name]:
            return "too far"
        if self.booked[name].get(week, site) != site:
            return "booked"
        to_come = {self.sites[other].specialty for later, other in calendar.items() if later >= week}
        if any(each in to_come or self.hours(name, each, calendar, week) < self.specialties[each].hours
               for each in self.needs(site)):
            return "prerequisite"

    def reasons(self, plan):
        """Returns the reason that's true of each coming published week that has one."""
        reasons = {}
        held = {name: plan[name].get(self.now - 1) for name in self.limits}
        for week in range(self.now, self.weeks):
            before, held = held, {name: self.booked[name].get(week) for name in self.limits}
            taken = collections.Counter(held.values())
            for name in sorted(self.limits, key=lambda name: before[name] != self.published[name].get(week)):
                site = self.published[name].get(week)
                if site in (None, held[name]):
                    continue
                reason = self.own_reason(name, site, week, plan[name])
                if reason or taken[site] == self.places[site, week]:
                    reasons[name, week] = reason or "no place"
                else:
                    held[name] = site
                    taken[site] += 1
        return reasons

    def audit_calendars(self, plan, reasons):
        for name in self.limits:
            given = self.published[name] | self.booked[name]
            for week in range(self.weeks):
                site = plan[name].get(week)
                if week < self.now or week in self.booked[name] or (week in given and (name, week) not in reasons):
                    assert site == given.get(week), (name, week)
                assert week < self.now or not site or not self.own_reason(name, site, week, plan[name])

    def changes(self, plan, reasons):
        lines = ["student,change,site,from,to,reason"]
        for name in self.limits:
            old, new = ({w: s for w, s in each[name].items() if w >= self.now} for each in (self.published, plan))
            dropped = {w: ("dropped", s, reasons[name, w]) for w, s in old.items() if (name, w) in reasons}
            added = {w: ("added", s, "") for w, s in new.items() if old.get(w) != s}
            for first, last, (change, site, reason) in sorted([*runs(dropped), *runs(added)], key=lambda r: r[0]):
                lines.append(f"{name},{change},{site},{first},{last},{reason}")
        return lines

    def warnings(self):
        earners = collections.defaultdict(list)
        for name in self.limits:
            for week, site in (self.published[name] | self.booked[name]).items():
                if week < self.now and self.days_present(name, week):
                    earners[site, week].append(name)
        return [f"rotations: {site} had {count} place{'s' * (count != 1)} in the week of {day(week)}, "
                f"but hours there count for {'; '.join(earners[site, week])}"
                for (site, week), count in self.places.items() if len(earners[site, week]) > count]

    def audit(self):
        self.save()
        blocks, warnings = run_with_warnings("blocks")
        assert warnings == self.warnings()
        plan = calendars_in(blocks)
        reasons = self.reasons(plan)
        self.audit_calendars(plan, reasons)
        present = collections.Counter((s, w) for each in plan.values() for w, s in each.items() if w >= self.now)
        assert all(count <= self.places[at] for at, count in present.items())
        assert run("changes").splitlines() == self.changes(plan, reasons)
        return plan, reasons

    def audit_everything(self):
        plan, reasons = self.audit()
        self.audit_calendars(calendars_in(run("blocks", "--if-granted")), reasons)
        earned = [round(float(each) * 100) for each in re.findall(r"^  [A-H] +(\S+)", run("calendars"), re.M)]
        assert earned == [self.hours(n, each, plan[n], self.now) for n in self.limits for each in self.specialties]
        self.published = plan
        self.save()
        assert run("changes") == "student,change,site,from,to,reason\n"
        return reasons.values()
