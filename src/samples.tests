// Small colleges for tests. Every site gives 40 hours a week and is 10 minutes away, until a test
// changes that.
import time { Date }
import ./college { BlockWeeks, College, CourseHours, Site, Specialty, Student }
import ./plan { Block }
import ./term { Span, Term, Weeks }

pub fn specialty(hours: CourseHours, block_weeks: BlockWeeks, after: [Size] = []) -> Specialty {
  Specialty { name: "", required: hours, block_weeks, prerequisites: copy after }
}

// Each site is given as its specialty and the number of places that it has every week.
pub fn college_of(
  weeks: Weeks,
  students: Size,
  specialties: [Specialty],
  sites: [(Size, Size)],
) -> College {
  first_monday = Date.of(2027, 9, 6) else panic("that's a date")
  exam = first_monday.plus_days(weeks * 7) else panic("it's before 9999")
  College {
    term: Term { first_monday, weeks, exam },
    long_commute: 45,
    specialties: List.filled_by(specialties.size, at => {
      Specialty { ..specialties[at], name: "care{at}" }
    }),
    sites: List.filled_by(sites.size, at => {
      (specialty, places) = sites[at]
      Site { name: "ward{at}", specialty, weekly_hours: 40, places: List.filled(weeks, places) }
    }),
    students: List.filled_by(students, at => Student {
      name: "student{at}",
      travel_limit: 90,
      commutes: List.filled(sites.size, 10),
      earned: List.filled(specialties.size, 0),
      is_free: List.filled(weeks, true),
    }),
  }
}

pub fn block(site: Size, first: Weeks, end: Weeks) -> Block {
  Block { site, weeks: Span { first, end } }
}
