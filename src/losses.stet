// Says why a published week isn't in a finished plan. It shares no search with sketch.stet, so it's
// also the check on that.
import ./college { College, Student }
import ./plan { Block }
import ./rules
import ./term { Weeks }

pub table Reason | words: Str {
  away           | "away"
  too_far        | "too far"
  booked         | "booked"
  prerequisite   | "prerequisite"
  no_place       | "no place"
}

// Returns the first reason that's true of these calendars, for the student not to be at this site
// in this week.
pub fn reason(
  college: College,
  calendars: [List<Block>],
  student: Size,
  site: Size,
  week: Weeks,
) -> Reason? {
  proved require rules.is_well_formed(college), rules.is_valid_plan(college, calendars)
  require student < calendars.size
  claim (result is not none) == rules.may_drop(college, calendars, student, site, week)
  claim if result is some(given) {
    rules.is_true(given, college, calendars, student, site, week) and every other: Reason {
      if Int(other) < Int(given) {
        not rules.is_true(other, college, calendars, student, site, week)
      }
    }
  }

  person = college.students[student]
  if not person.is_free[week] { return :away }
  if not person.can_reach(site) { return :too_far }
  if person.booked.any(block => block.site != site and block.weeks.has(week)) { return :booked }
  if lacks_prerequisite(college, person, calendars[student], site, week)
      or follows_booking_that_needs_it(college, person, site, week) {
    return :prerequisite
  }

  if count_ahead(college, calendars, student, site, week) >= college.sites[site].places[week] {
    return :no_place
  }

  none
}

fn lacks_prerequisite(
  college: College,
  student: Student,
  blocks: [Block],
  site: Size,
  week: Weeks,
) -> Bool {
  college.specialties[college.sites[site].specialty].prerequisites.any(needed => {
    not plan.is_met_by(college, student, blocks, needed, week)
      or blocks.any(block => block.specialty(college) == needed and block.weeks.end > week)
  })
}

// Keeping such a week would leave a prerequisite unfinished when the booked block starts.
pub fn follows_booking_that_needs_it(
  college: College,
  student: Student,
  site: Size,
  week: Weeks,
) -> Bool {
  student.booked.any(block => {
    needed = college.specialties[block.specialty(college)].prerequisites
    block.weeks.first < week and needed.has(college.sites[site].specialty)
  })
}

// Counts the booked and kept weeks at this site that go before the student's.
fn count_ahead(
  college: College,
  calendars: [List<Block>],
  student: Size,
  site: Size,
  week: Weeks,
) -> Size {
  proved require calendars.size == college.students.size
  claim result == rules.count_ahead(college, calendars, student, site, week)

  own = precedence(college.students[student], calendars[student], site, week)
  var count = 0
  for other, blocks in calendars {
    person = college.students[other]
    if holds(person, blocks, site, week)
        and (precedence(person, blocks, site, week), other) < (own, student) {
      count += 1
    }
  }

  count
}

fn precedence(student: Student, blocks: [Block], site: Size, week: Weeks) -> Int {
  claim result == rules.precedence(student, blocks, site, week)

  if is_at(student.booked, site, week) { return 0 }
  was_there = if week == 0 {
    student.weeks_so_far(site) > 0
  } else {
    holds(student, blocks, site, week - 1)
  }

  if was_there { 1 } else { 2 }
}

fn holds(student: Student, blocks: [Block], site: Size, week: Weeks) -> Bool {
  is_at(blocks, site, week)
    and (is_at(student.booked, site, week) or is_at(student.published, site, week))
}

fn is_at(blocks: [Block], site: Size, week: Weeks) -> Bool {
  blocks.any(block => block.site == site and block.weeks.has(week))
}

pub fn all_have_reasons(college: College, calendars: [List<Block>]) -> Bool {
  proved require rules.is_well_formed(college), rules.is_valid_plan(college, calendars)
  claim result == rules.drops_only_for_reasons(college, calendars)

  for student, person in college.students {
    for block in person.published {
      if not is_kept_or_explained(college, calendars, student, block) { return false }
    }
  }

  true
}

fn is_kept_or_explained(
  college: College,
  calendars: [List<Block>],
  student: Size,
  block: Block,
) -> Bool {
  proved require rules.is_well_formed(college), rules.is_valid_plan(college, calendars)
  proved require student < calendars.size
  claim result == rules.is_kept_or_explained(college, calendars, student, block)

  for week in block.weeks.first..block.weeks.end {
    if is_at(calendars[student], block.site, week) { continue }
    if reason(college, calendars, student, block.site, week) is none { return false }
  }

  true
}
