// Weekend sessions in the skills lab, which add hours but take no week and no place.
import time { Date }
import ./college { Hours, Student }
import ./term { TimeAway, Weeks }

pub const max_hours: Hours = 12

pub type SessionHours = Hours where 0 < it <= max_hours

pub data Session {
  specialty: Size,
  date: Date,
  hours: SessionHours,
  next_week: Weeks,  // The first coming week that starts after it, which is 0 if it's past.
}

spec fn counts(session: Session, away: [TimeAway]) -> Bool {
  every period in away { session.date < period.from or period.to < session.date }
}

// Gives the student their own sessions, apart from those on a day that they're away.
pub fn add_sessions(edit student: Student, sessions: [Session], away: [TimeAway]) {
  claim student == Student { ..old student, earned: student.earned, lab: student.lab }
  claim student.earned.size == (old student.earned).size

  // A session that counts is either coming or earned, just once, and in its own specialty.
  claim student.lab == sessions.filter(session => counts(session, away) and session.next_week > 0)
  claim every specialty, before in old student.earned {
    student.earned[specialty].units
      == before.units + sessions.sum(session => {
        is_earned = counts(session, away) and session.next_week == 0
        if is_earned and session.specialty == specialty { session.hours.units } else { 0 }
      })
  }

  student.lab = []
  for session in sessions {
    if away.any(period => period.from <= session.date <= period.to) { continue }
    if session.next_week == 0 {
      student.earned[session.specialty] += session.hours
    } else {
      student.lab.push(session)
    }
  }
}
