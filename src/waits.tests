// Sets the reasons in both reports against a model that goes by dates, and by the weeks that were
// booked or published.
import random
import time { Date }
import ./calendars
import ./college { College, Student }
import ./every_plan { Schedule, schedules_in }
import ./extra_places
import ./repair
import ./requests
import ./samples { block }

fn monday_of(college: College, week: Int) -> Date {
  college.term.first_monday.plus_days(7 * week) else panic("it's before 9999")
}

fn hours_in_reach(college: College, student: Student, specialty: Size) -> List<Int> {
  var found = List<Int>()
  for at, site in college.sites {
    is_in_reach = student.commutes[at] is some(minutes) and minutes <= student.travel_limit
    if is_in_reach and site.specialty == specialty { found.push(site.weekly_hours.units) }
  }

  found
}

// A prerequisite's booked and kept weeks, and the sessions that are needed to meet its hours.
fn rows_of(college: College, student: Student, own: Schedule, needed: Size) -> List<(Date, Text)> {
  name = college.specialties[needed].name
  var rows = List<(Date, Text)>()
  var missing = college.specialties[needed].required - student.earned[needed]
  for week, place in own.sites {
    site = place else continue
    if college.sites[site].specialty != needed { continue }
    missing -= college.sites[site].weekly_hours
    if (student.booked + student.published).any(row => row.site == site and row.weeks.has(week)) {
      monday = monday_of(college, week)
      rows.push((monday, "waits for the {name} week of {monday}"))
    }
  }

  for session in student.lab {
    if session.specialty != needed or missing <= 0 or own.short[needed] > 0 { continue }
    missing -= session.hours
    rows.push((session.date, "waits for the {name} lab session on {session.date}"))
  }

  rows
}

fn late_row(college: College, student: Student, own: Schedule, specialty: Size) -> (Date, Text)? {
  needed = college.specialties[specialty].prerequisites
  latest = try needed.flat_map(at => rows_of(college, student, own, at)).max()
  empty = List<Size>
    .filled_by(own.sites.size, week => week)
    .filter(week => student.is_free[week] and own.sites[week] is none)
  after = empty.count(week => monday_of(college, week) > latest.0)
  is_too_late =
    hours_in_reach(college, student, specialty).all(hours => after * hours < own.short[specialty])
  if own.short[specialty] > 0 and after < empty.size and is_too_late { latest } else { none }
}

fn reason_in_calendar(college: College, student: Student, own: Schedule, specialty: Size) -> Text {
  if own.short[specialty] == 0 { return "met" }
  if hours_in_reach(college, student, specialty).is_empty() { return "within the travel limit" }
  if college.specialties[specialty].prerequisites.any(at => own.short[at] > 0) {
    return "must be finished first"
  }

  late_row(college, student, own, specialty)?.1 else "no place is free in the weeks that are left"
}

fn reason_in_request(college: College, student: Student, own: Schedule) -> Text {
  short = List<Size>.filled_by(own.short.size, at => at).filter(at => own.short[at] > 0)
  if short.any(at => hours_in_reach(college, student, at).is_empty()) { return "no site is within" }
  short.filter_map(at => late_row(college, student, own, at)).max()?.1 else "too few free weeks"
}

// Single weeks are published anywhere in the term, and half of the classes have lab sessions.
fn college_with_late_rows(seed: Int) -> College {
  var rng = random.new(seed), college = samples.rushed_college(u32(seed))
  for edit site in college.sites {
    if rng.chance(0.7) { site.places.fill(3) }
  }

  for edit student in college.students {
    for week in 0..college.term.weeks {
      if rng.chance(0.15) { student.published.push(block(rng.below(3), week, week + 1)) }
    }
  }

  if seed % 2 == 0 { samples.with_sessions(college, seed) } else { college }
}

test "a calendar names a late row just when that holds the student back" {
  var waits = 0
  for seed in 0..200 {
    college = college_with_late_rows(seed)
    made = repair.make_plan(college)
    for at, own in schedules_in(college, made.calendars) {
      for specialty, row in calendars.calendar(made, at).lines().last_items(own.short.size) {
        reason = reason_in_calendar(college, college.students[at], own, specialty)
        expect row.ends_with(reason)
        if reason.starts_with("waits") { waits += 1 }
      }
    }
  }

  expect waits >= 50
}

test "a request names the latest row that holds the student back in its own plan" {
  var waits = 0
  for seed in 0..200 {
    college = college_with_late_rows(seed)
    made = repair.make_plan(college)
    granted = extra_places.plan_if_granted(made)
    request = requests.requests(made, granted)
    for at, own in schedules_in(college, granted.calendars) {
      if own.short.sum() == 0 { continue }
      reason = reason_in_request(college, college.students[at], own)
      expect request.contains("  student{at}  {reason}")
      if reason.starts_with("waits") { waits += 1 }
    }
  }

  expect waits >= 50
}
