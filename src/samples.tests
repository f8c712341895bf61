// Small colleges for tests. Every site gives 40 hours a week and is 10 minutes away, until a test
// changes that.
import random
import time { Date }
import ./college { BlockWeeks, College, CourseHours, Hours, Site, Specialty, Student }
import ./input { Files }
import ./lab { Session, SessionHours }
import ./plan { Block }
import ./term { Span, Term, Weeks }

pub fn specialty(hours: CourseHours, block_weeks: BlockWeeks, after: [Size] = []) -> Specialty {
  Specialty { name: "", required: hours, block_weeks, prerequisites: copy after }
}

// Each site is given as its specialty and the number of places that it has every week.
pub fn college_of(
  weeks: Weeks,
  students: Size,
  specialties: [Specialty],
  sites: [(Size, Size)],
) -> College {
  first_monday = Date.of(2027, 9, 6) else panic("that's a date")
  exam = first_monday.plus_days(weeks * 7) else panic("it's before 9999")
  College {
    term: Term { first_monday, weeks, exam },
    long_commute: 45,
    specialties: List.filled_by(specialties.size, at => {
      Specialty { ..specialties[at], name: "care{at}" }
    }),
    sites: List.filled_by(sites.size, at => {
      (specialty, places) = sites[at]
      Site { name: "ward{at}", specialty, weekly_hours: 40, places: List.filled(weeks, places) }
    }),
    students: List.filled_by(students, at => Student {
      name: "student{at}",
      travel_limit: 90,
      commutes: List.filled(sites.size, 10),
      earned: List.filled(specialties.size, 0),
      is_free: List.filled(weeks, true),
    }),
  }
}

pub fn block(site: Size, first: Weeks, end: Weeks) -> Block {
  Block { site, weeks: Span { first, end } }
}

// Does what rows in booked.csv would.
pub fn book(edit student: Student, blocks: [Block]) {
  student.booked = copy blocks
  student.held = copy blocks
}

// It's on the Saturday before `next_week`.
pub fn session(specialty: Size, next_week: Weeks, hours: SessionHours) -> Session {
  date = Date.of(2027, 9, 4)?.plus_days(next_week * 7) else panic("that's a date")
  Session { specialty, date, hours, next_week }
}

// Gives the students sessions at many weekends, so that their prerequisites often rely on one.
pub fn with_sessions(take college: College, seed: Int) -> College {
  var rng = random.new(seed + 1)
  for edit student in college.students {
    for week in 1..=college.term.weeks {
      if rng.chance(0.3) { continue }
      hours: SessionHours = if rng.chance(0.5) { 12 } else { 7.5 }
      student.lab.push(session(rng.below(college.specialties.size), week, hours))
    }
  }

  college
}

// Five weeks, of which the third is a break. Only Ann can reach the intensive care unit.
pub fn small_files() -> Files {
  var files = Files()
  files[:college] = "start,exam,long_commute_minutes\n2027-09-06,2027-10-11,45\n"
  files[:specialties] = """
    specialty,hours,block_weeks,prerequisites
    Medical,75,2,
    Intensive,80,2,Medical
    """
  files[:sites] = "site,specialty,hours_per_week\nElm,Medical,37.5\nICU,Intensive,40\n"
  files[:supervisors] = """
    site,supervisor,from,to,students
    Elm,Pat,2027-09-01,2028-01-01,1
    Elm,Sam,2027-09-07,2027-09-17,2
    ICU,Kim,2027-09-06,2027-10-01,1
    """
  files[:students] = "student,home,travel_limit_minutes\nAnn,Town,60\nBo,Farm,60\n"
  files[:travel] = "home,ICU,Elm\nTown,50,10\nFarm,,30\n"
  files[:earned] = "student,specialty,hours\nBo,Medical,60.5\n"
  files[:breaks] = "from,to\n2027-09-22,2027-09-22\n"
  files[:absences] = "student,from,to\nBo,2027-09-01,2027-09-06\n"
  files
}

pub fn replanned_files(replan_from: Str) -> Files {
  var files = small_files()
  files[:college] =
    "start,exam,long_commute_minutes,replan_from\n2027-09-06,2027-10-11,45,{replan_from}\n"
  files
}

// A small, awkward college, with uneven places, gaps, missing routes and odd numbers of hours.
pub fn random_college(seed: u32) -> College {
  var rng = random.new(seed), specialties = List<Specialty>(), sites = List<(Size, Size)>()
  for at in 0..1 + rng.below(4) {
    var after = List<Size>()
    if at > 0 and rng.chance(0.5) {
      direct = rng.below(at)
      after = specialties[direct].prerequisites + [direct]
    }

    specialties.push(specialty(Hours.units(rng.below(9) * 2500), 1 + rng.below(4), after))
    for _ in 0..rng.below(4) { sites.push((at, 0)) }
  }

  var college = college_of(1 + rng.below(24), rng.below(7), specialties, sites)
  for edit site in college.sites {
    site.weekly_hours = Hours.units(2250 + 750 * rng.below(3))
    for edit places in site.places { places = rng.below(3) }
  }

  for edit student in college.students {
    for edit commute in student.commutes {
      commute = if rng.chance(0.1) { none } else { rng.below(11) * 10 }
    }

    for edit hours in student.earned {
      if rng.chance(0.3) { hours = Hours.units(rng.below(20_000)) }
    }

    for edit is_free in student.is_free { is_free = rng.chance(0.9) }
  }

  college
}

// A small college whose term is too short for many of its students, so that their specialties
// compete for weeks. Most specialties have prerequisites, and the sites' weekly hours differ.
pub fn rushed_college(seed: u32) -> College {
  var rng = random.new(seed), specialties = List<Specialty>(), sites = List<(Size, Size)>()
  var total_weeks = 0
  for at in 0..3 + rng.below(3) {
    var after = List<Size>()
    for earlier in 0..at {
      if not rng.chance(0.4) { continue }
      for needed in specialties[earlier].prerequisites + [earlier] { after.push_unique(needed) }
    }

    weeks = 1 + rng.below(3)
    total_weeks += weeks
    specialties.push(specialty(Hours.units(weeks * 3750), 1 + rng.below(3), after))
    for _ in 0..1 + rng.below(2) { sites.push((at, 0)) }
  }

  var college = college_of(total_weeks + rng.below(3), 2 + rng.below(4), specialties, sites)
  for edit site in college.sites {
    site.weekly_hours = Hours.units(2250 + 750 * rng.below(4))
    openness = rng.float()
    for edit places in site.places {
      places = if rng.chance(openness) { 1 } else { 0 }
    }
  }

  for edit student in college.students {
    for edit commute in student.commutes {
      if rng.chance(0.05) { commute = none }
    }

    for edit hours in student.earned {
      if rng.chance(0.15) { hours = Hours.units(rng.below(10_000)) }
    }

    for edit is_free in student.is_free { is_free = rng.chance(0.9) }
  }

  college
}

// A college that's small enough to try every plan for. Its students differ in their absences, their
// routes and their earned hours, and its places are scarce unless `places` is high.
pub fn tiny_college(seed: Int, specialty_count: Size, places: Size) -> College {
  var rng = random.new(seed), specialties = List<Specialty>(), sites = List<(Size, Size)>()
  for at in 0..specialty_count {
    after: List<Size> = if at > 0 and rng.chance(0.5) { [0] } else { [] }
    weeks = 1 + rng.below(4 - specialty_count)
    specialties.push(specialty(Hours.units(weeks * 4000), 1 + rng.below(2), after))
    for _ in 0..1 + rng.below(2) { sites.push((at, 0)) }
  }

  var college = college_of(4, 3, specialties, sites)
  for edit site in college.sites {
    if rng.chance(0.2) { site.weekly_hours = 30 }
    for edit count in site.places { count = rng.below(places + 1) }
  }

  for edit student in college.students {
    for edit commute in student.commutes {
      commute = if rng.chance(0.1) { none } else { 10 + 20 * rng.below(4) }
    }

    for edit hours in student.earned {
      if rng.chance(0.15) { hours = 40 }
    }

    for edit is_free in student.is_free { is_free = rng.chance(0.9) }
  }

  college
}

// A college that's built around a hidden calendar, which gives its one student just the hours that
// she needs. The sites' hours differ, and they have other places too, which may lead her astray.
pub fn college_with_a_way_through(seed: Int) -> College {
  var rng = random.new(seed), specialties = List<Specialty>(), sites = List<(Size, Size)>()
  for at in 0..1 + rng.below(4) {
    var after = List<Size>()
    if at > 0 and rng.chance(0.6) {
      direct = rng.below(at)
      after = specialties[direct].prerequisites + [direct]
    }

    specialties.push(specialty(0, 1 + rng.below(4), after))
    sites.extend([(at, 0), (at, 0)])
  }

  var college = college_of(specialties.size * rng.between(4, 10), 1, specialties, sites)
  for at, edit site in college.sites {
    site.weekly_hours = Hours.units(3000 + 500 * rng.below(3))
    college.students[0].commutes[at] = 10 + 20 * rng.below(4)
    var is_open = rng.chance(0.5)
    for edit places in site.places {
      if rng.chance(0.2) { is_open = not is_open }
      places = Int(is_open)
    }
  }

  for week in 0..college.term.weeks {
    at = week * specialties.size / college.term.weeks
    site = 2 * at + rng.below(2)
    if rng.chance(0.1) {
      college.students[0].is_free[week] = false
    } else if rng.chance(0.8) {
      college.sites[site].places[week] = 1
      college.specialties[at].required += college.sites[site].weekly_hours
    }
  }

  college
}

// A college whose students compete for the same few wards over several blocks. Many share a home,
// some are away for long, and some have a booking.
pub fn crowded_college(seed: Int) -> College {
  var rng = random.new(seed), specialties = List<Specialty>(), sites = List<(Size, Size)>()
  for at in 0..1 + rng.below(3) {
    after: List<Size> = if at > 0 and rng.chance(0.4) { [0] } else { [] }
    specialties.push(specialty(Hours.units(rng.between(4, 20) * 2000), 1 + rng.below(4), after))
    for _ in 0..1 + rng.below(3) { sites.push((at, 1 + rng.below(2))) }
  }

  var college = college_of(rng.between(8, 24), rng.between(2, 8), specialties, sites)
  for edit site in college.sites {
    if rng.chance(0.3) { site.weekly_hours = Hours.units(3000 + 250 * rng.below(4)) }
    if rng.chance(0.3) { site.places[rng.below(college.term.weeks)..].fill(0) }
  }

  homes = List.filled_by(2, _ => List.filled_by(sites.size, _ => 20 + 20 * rng.below(4)))
  for edit student in college.students {
    for site, minutes in homes[rng.below(2)] { student.commutes[site] = minutes }
    if rng.chance(0.2) { student.travel_limit = 60 }
    if rng.chance(0.2) { student.earned[0] = Hours.units(rng.below(20_000)) }
    if rng.chance(0.3) { student.is_free[rng.below(college.term.weeks)..].fill(false) }
    if rng.chance(0.3) { student.is_free[rng.below(college.term.weeks)] = false }
  }

  // The first specialty has no prerequisites, and each of its sites is booked by one student.
  for at, edit student in college.students {
    if at >= sites.size or sites[at].0 != 0 or not student.can_reach(at) { continue }
    first = rng.below(college.term.weeks - 2)
    booked = block(at, first, first + rng.between(1, 3))
    is_open = every week in first..booked.weeks.end {
      student.is_free[week] and college.sites[at].places[week] > 0
    }

    if is_open and rng.chance(0.4) { book(edit student, [booked]) }
  }

  college
}

// A college whose term is too short for whole blocks of its chain of specialties. Each has a near
// ward and a far one, with one place in most weeks.
pub fn chain_college(seed: Int) -> College {
  var rng = random.new(seed), specialties = List<Specialty>(), sites = List<(Size, Size)>()
  var total_weeks = 0
  for at in 0..rng.between(3, 4) {
    weeks = rng.between(1, 5)
    total_weeks += weeks
    specialties.push(specialty(Hours.units(weeks * 4000), 4, List<Size>.filled_by(at, n => n)))
    sites.extend([(at, 1), (at, 1)])
  }

  var college = college_of(total_weeks + rng.below(3), rng.between(2, 4), specialties, sites)
  for edit site in college.sites {
    if rng.chance(0.1) { site.weekly_hours = 30 }
    site.places[rng.below(college.term.weeks)] = 0
  }

  for edit student in college.students {
    for site, edit commute in student.commutes { commute = 20 + 40 * (site % 2) }
  }

  college
}
