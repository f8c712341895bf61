// Credits a student with the weeks that were worked before `replan_from`, and finds those that a
// site had no place for.
import ./college { College, Hours, Site, Student }
import ./term { Term, TimeAway, Weeks }

// In hundredths of an hour, which the division rounds down to.
spec fn hours_in_week(sites: [Site], site: Size?, days: Int, specialty: Int) -> Int {
  at = site else return 0
  if at >= sites.size or sites[at].specialty != specialty { return 0 }
  sites[at].weekly_hours.units * days / 5
}

// `whole` is the term from its start.
pub fn add_hours(edit student: Student, sites: [Site], whole: Term, away: [TimeAway]) {
  claim student == Student { ..old student, earned: student.earned }
  claim student.earned.size == (old student.earned).size

  // Each past week counts once, for the days on which the student wasn't away.
  claim every specialty, before in old student.earned {
    student.earned[specialty].units
      == before.units + range_list(0, student.worked.size).sum(
        week => hours_in_week(
          sites,
          student.worked[week],
          whole.days_present(week, away),
          specialty,
        )
      )
  }

  for week in 0..student.worked.size {
    site = sites[student.worked[week] else continue]
    days = whole.days_worked(week, away)
    student.earned[site.specialty] += hours_for(site, days)
  }
}

fn hours_for(site: Site, days: Int) -> Hours { Hours.units(site.weekly_hours.units * days / 5) }

// A past week in which more students earn hours at a site than it had places. The week is counted
// from the start.
pub data Overfull { site: Size, week: Weeks, places: Size, students: List<Size> }

// Whether add_hours gives the student any hours for this week at this site.
spec fn earns(
  college: College,
  whole: Term,
  away: [List<TimeAway>],
  student: Int,
  site: Int,
  week: Int,
) -> Bool {
  if not (0 <= student < college.students.size and student < away.size) { return false }
  worked = college.students[student].worked
  0 <= week < worked.size
    and 0 <= site < college.sites.size
    and worked[week] is some(at)
    and at == site
    and hours_in_week(
      college.sites,
      at,
      whole.days_present(week, away[student]),
      college.sites[site].specialty,
    ) > 0
}

// `places` is by site and past week, and `away` is by student.
pub fn overfull_weeks(
  college: College,
  whole: Term,
  places: [List<Size>],
  away: [List<TimeAway>],
) -> List<Overfull> {
  // No week earns hours beyond a site's places without being listed.
  claim every site, by_week in places {
    every week, count in by_week {
      range_list(0, college.students.size).count(at => earns(college, whole, away, at, site, week))
          <= count
        or any listed in result { listed.site == site and listed.week == week }
    }
  }

  var found = List<Overfull>()
  for site, by_week in places {
    for week, count in by_week {
      students = earners(college, whole, away, site, week)
      if students.size > count { found.push(Overfull { site, week, places: count, students }) }
    }
  }

  found
}

fn earners(
  college: College,
  whole: Term,
  away: [List<TimeAway>],
  site: Size,
  week: Weeks,
) -> List<Size> {
  claim result.size
    == range_list(0, college.students.size).count(at => earns(college, whole, away, at, site, week))

  var found = List<Size>()
  for at, student in college.students {
    if student.worked[week] == site
        and hours_for(college.sites[site], whole.days_worked(week, away[at])) > 0 {
      found.push(at)
    }
  }

  found
}

pub fn Overfull.warning(self, college: College) -> Text {
  monday = college.term.past().monday_of(@week)
  places = @places.with_noun("place", "places")
  names = @students.map(student => college.students[student].name).join("; ")
  "{college.sites[@site].name} had {places} in the week of {monday}, but hours there count for {names}"
}
