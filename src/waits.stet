// Finds the late row in the coordinator's files that leaves a student too little time for a
// specialty, so that a report doesn't blame a lack of places or weeks.
import time { Date }
import ./college { College }
import ./plan { Plan }
import ./term { Weeks }
import ./timetable

type Kind = week | session

// A booked or kept week of a prerequisite, or one of its lab sessions.
pub data Wait {
  kind: Kind,
  prerequisite: Size,
  date: Date,
  next_week: Weeks,  // The first that starts after it.
}

pub fn Wait.reason(self, college: College) -> Text {
  name = college.specialties[@prerequisite].name
  match @kind {
    :week => "waits for the {name} week of {@date}"
    :session => "waits for the {name} lab session on {@date}"
  }
}

// Returns the last thing that the specialty waits for, if the student has an empty week before it,
// and those after it couldn't hold her missing hours at any site in reach.
pub fn too_late_for(made: Plan, student: Size, specialty: Size) -> Wait? {
  college = made.college
  missing = made.missing(student, specialty)
  if missing == 0 { return none }

  var waits = List<Wait>()
  for needed in college.specialties[specialty].prerequisites {
    if last_held_week(college, student, needed) is some(wait) { waits.push(wait) }
    if last_needed_session(made, student, needed) is some(wait) { waits.push(wait) }
  }

  latest = try waits.max_by(wait => wait.date)
  sites = timetable.of(made.calendars[student], college.term.weeks)
  is_empty = List.filled_by(sites.size, week => {
    college.students[student].is_free[week] and sites[week] is none
  })

  weeks_after = is_empty[latest.next_week..].count(each => each)
  has_time = college.sites_in_reach(student, specialty)
    .any(site => college.sites[site].weekly_hours * weeks_after >= missing)
  if is_empty[..latest.next_week].has(true) and not has_time { latest } else { none }
}

fn last_held_week(college: College, student: Size, prerequisite: Size) -> Wait? {
  held = college.students[student].held
  end = (try held.last_where(block => block.specialty(college) == prerequisite)).weeks.end
  date = college.term.monday_of(end - 1)
  Wait { kind: :week, prerequisite, date, next_week: end }
}

// Returns the session that meets the hours. It's none if they're met without one, or not at all.
fn last_needed_session(made: Plan, student: Size, prerequisite: Size) -> Wait? {
  person = made.college.students[student]
  var missing =
    plan.missing_without_lab(made.college, person, made.calendars[student], prerequisite)
  if missing <= 0 { return none }

  for session in person.lab {
    if session.specialty != prerequisite { continue }
    missing -= session.hours
    if missing <= 0 {
      return Wait { kind: :session, prerequisite, date: session.date, next_week: session.next_week }
    }
  }

  none
}
