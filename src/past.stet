// Credits a student with the weeks that were worked before `replan_from`.
import ./college { Hours, Site, Student }
import ./term { Term, TimeAway }

// In hundredths of an hour, which the division rounds down to.
spec fn hours_in_week(sites: [Site], site: Size?, days: Int, specialty: Int) -> Int {
  at = site else return 0
  if at >= sites.size or sites[at].specialty != specialty { return 0 }
  sites[at].weekly_hours.units * days / 5
}

// `whole` is the term from its start.
pub fn add_hours(edit student: Student, sites: [Site], whole: Term, away: [TimeAway]) {
  claim student == Student { ..old student, earned: student.earned }
  claim student.earned.size == (old student.earned).size

  // Each past week counts once, for the days on which the student wasn't away.
  claim every specialty, before in old student.earned {
    student.earned[specialty].units
      == before.units + range_list(0, student.worked.size).sum(
        week => hours_in_week(
          sites,
          student.worked[week],
          whole.days_present(week, away),
          specialty,
        )
      )
  }

  for week in 0..student.worked.size {
    site = sites[student.worked[week] else continue]
    days = whole.days_worked(week, away)
    student.earned[site.specialty] += Hours.units(site.weekly_hours.units * days / 5)
  }
}
