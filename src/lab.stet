// Weekend sessions in the skills lab, which add hours but take no week and no place.
import time { Date }
import ./college { EarnedHours, Hours, Student }
import ./rules
import ./term { TimeAway, Weeks, max_weeks }

pub const max_hours: Hours = 12

pub type SessionHours = Hours where 0 < it <= max_hours

pub data Session {
  specialty: Size,
  date: Date,
  hours: SessionHours,
  next_week: Weeks,  // The first coming week that starts after it, which is 0 if it's past.
}

spec fn counts(session: Session, away: [TimeAway]) -> Bool {
  every period in away { session.date < period.from or period.to < session.date }
}

// In hundredths of an hour.
spec fn hours_earned(session: Session, away: [TimeAway], specialty: Int) -> Int {
  is_earned = counts(session, away) and session.next_week == 0 and session.specialty == specialty
  if is_earned { session.hours.units } else { 0 }
}

fn Session.is_attended(self, away: [TimeAway]) -> Bool {
  claim result == counts(self, away)

  not away.any(period => period.from <= @date <= period.to)
}

// Returns the sessions that are still to come, apart from those on a day that the student is away.
pub fn coming(sessions: [Session], away: [TimeAway]) -> List<Session> {
  claim result == sessions.filter(session => counts(session, away) and session.next_week > 0)

  sessions.filter(session => session.is_attended(away) and session.next_week > 0)
}

// Adds the others that count to the student's earned hours, which are by specialty.
pub fn add_past_hours(edit earned: [EarnedHours], sessions: [Session], away: [TimeAway]) {
  // Each is earned just once, and in its own specialty.
  claim every specialty, before in old earned {
    earned[specialty].units
      == before.units + sessions.sum(session => hours_earned(session, away, specialty))
  }

  for session in sessions {
    if session.is_attended(away) and session.next_week == 0 {
      earned[session.specialty] += session.hours
    }
  }
}

// The hours of the student's coming sessions in this specialty.
pub fn hours(student: Student, specialty: Size) -> Hours {
  claim result.units == rules.lab_hours(student, specialty)

  hours_before(student, specialty, max_weeks)
}

// The same, but only of those that are over when this week starts.
pub fn hours_before(student: Student, specialty: Size, week: Weeks) -> Hours {
  claim result.units == rules.lab_hours_before(student, specialty, week)

  var total: Hours = 0
  for session in student.lab {
    if session.specialty == specialty and session.next_week <= week { total += session.hours }
  }

  total
}

// Returns the first week by whose start the sessions have given these hours, if they ever do.
pub fn first_week_with(student: Student, specialty: Size, wanted: Hours) -> Weeks? {
  claim every week in 0..=max_weeks {
    (rules.lab_hours_before(student, specialty, week) >= wanted.units)
      == (result is some(first) and first <= week)
  }

  // The hours only grow from week to week, so the term can be searched by halves.
  proof hours_only_grow(student)
  if wanted <= 0 { return 0 }
  if wanted > hours(student, specialty) { return none }
  var low = 0, high = max_weeks
  while low < high {
    // The week before `low` is too soon, and `high` is late enough.
    invariant low == 0 or rules.lab_hours_before(student, specialty, low - 1) < wanted.units
    invariant rules.lab_hours_before(student, specialty, high) >= wanted.units

    middle = (low + high) / 2
    if hours_before(student, specialty, middle) >= wanted {
      high = middle
    } else {
      low = middle + 1
    }
  }

  low
}

// A later week has at least the hours that an earlier one has.
pub proof fn hours_only_grow(student: Student) {
  claim every specialty: Int {
    every week: Int {
      every later: Int {
        if week <= later {
          rules.lab_hours_before(student, specialty, week)
            <= rules.lab_hours_before(student, specialty, later)
        }
      }
    }
  }
}
