// Credits a student with the weeks that were worked before `replan_from`, and finds those that a
// site had no place for.
import ./college { College, EarnedHours, Hours, Site, Student }
import ./term { Term, TimeAway, Weeks }

// In hundredths of an hour, which the division rounds down to.
spec fn hours_in_week(sites: [Site], site: Size?, days: Int, specialty: Int) -> Int {
  at = site else return 0
  if at >= sites.size or sites[at].specialty != specialty { return 0 }
  sites[at].weekly_hours.units * days / 5
}

// `earned` is by specialty, and `worked` is by week of `past`.
pub fn add_hours(
  edit earned: [EarnedHours],
  worked: [Size?],
  sites: [Site],
  past: Term,
  away: [TimeAway],
) {
  // Each past week counts once, for the days on which the student wasn't away.
  claim every specialty, before in old earned {
    earned[specialty].units
      == before.units + range_list(0, worked.size)
        .sum(week => hours_in_week(sites, worked[week], past.days_present(week, away), specialty))
  }

  for week in 0..worked.size {
    site = sites[worked[week] else continue]
    earned[site.specialty] += hours_for(site, past.days_worked(week, away))
  }
}

fn hours_for(site: Site, days: Int) -> Hours { Hours.units(site.weekly_hours.units * days / 5) }

// A past week in which more students earn hours at a site than it had places. The week is counted
// from the start.
pub data Overfull { site: Size, week: Weeks, places: Size, students: List<Size> }

// Whether add_hours gives the student any hours for this week at this site.
spec fn earns(
  students: [Student],
  sites: [Site],
  past: Term,
  away: [List<TimeAway>],
  student: Int,
  site: Int,
  week: Int,
) -> Bool {
  if not (0 <= student < students.size and student < away.size) { return false }
  worked = students[student].worked
  0 <= week < worked.size
    and 0 <= site < sites.size
    and worked[week] is some(at)
    and at == site
    and hours_in_week(sites, at, past.days_present(week, away[student]), sites[site].specialty) > 0
}

// `places` is by site and past week, and `away` is by student.
pub fn overfull_weeks(
  students: [Student],
  sites: [Site],
  past: Term,
  places: [List<Size>],
  away: [List<TimeAway>],
) -> List<Overfull> {
  // No week earns hours beyond a site's places without being listed.
  claim every site, by_week in places {
    every week, count in by_week {
      range_list(0, students.size).count(at => earns(students, sites, past, away, at, site, week))
          <= count
        or any listed in result { listed.site == site and listed.week == week }
    }
  }

  var found = List<Overfull>()
  for site, by_week in places {
    for week, count in by_week {
      present = earners(students, sites, past, away, site, week)
      if present.size > count {
        found.push(Overfull { site, week, places: count, students: present })
      }
    }
  }

  found
}

fn earners(
  students: [Student],
  sites: [Site],
  past: Term,
  away: [List<TimeAway>],
  site: Size,
  week: Weeks,
) -> List<Size> {
  claim result.size
    == range_list(0, students.size).count(at => earns(students, sites, past, away, at, site, week))

  var found = List<Size>()
  for at, student in students {
    if student.worked[week] == site
        and hours_for(sites[site], past.days_worked(week, away[at])) > 0 {
      found.push(at)
    }
  }

  found
}

pub fn Overfull.warning(self, college: College) -> Text {
  monday = college.term.past().monday_of(@week)
  places = @places.with_noun("place", "places")
  names = @students.map(student => college.students[student].name).join("; ")
  "{college.sites[@site].name} had {places} in the week of {monday}, but hours there count for {names}"
}
