// What a plan must satisfy, in words for the prover. plan.stet and losses.stet check it, and
// they share nothing but types, so that one slip can't change both.
import ./college { College, Site, Specialty, Student }
import ./losses { Reason }
import ./plan { Block }

// Each specialty lists the prerequisites of its prerequisites too, and none of them leads back to
// it.
pub spec fn has_whole_chains(specialties: [Specialty]) -> Bool {
  every at, specialty in specialties {
    every needed in specialty.prerequisites {
      needed < specialties.size
        and needed != at
        and every further in specialties[needed].prerequisites {
          specialty.prerequisites.has(further)
        }
    }
  }
}

pub spec fn is_at(blocks: [Block], site: Int, week: Int) -> Bool {
  any block in blocks {
    block.site == site and block.weeks.first <= week < block.weeks.end
  }
}

pub spec fn headcount(calendars: [List<Block>], site: Int, week: Int) -> Int {
  calendars.count(blocks => is_at(blocks, site, week))
}

// No site has more students in any week than its supervisors can take.
pub spec fn is_within_capacity(college: College, calendars: [List<Block>]) -> Bool {
  every at, site in college.sites {
    every week, places in site.places { headcount(calendars, at, week) <= places }
  }
}

// The block is at a real site, in weeks whose capacity is known and in which the student is free.
pub spec fn is_available(college: College, student: Student, block: Block) -> Bool {
  block.site < college.sites.size
    and block.weeks.end <= college.term.weeks
    and block.weeks.end <= college.sites[block.site].places.size
    and block.weeks.end <= student.is_free.size
    and every week in block.weeks.first..block.weeks.end { student.is_free[week] }
}

pub spec fn has_real_sites(college: College, blocks: [Block]) -> Bool {
  every block in blocks { block.site < college.sites.size }
}

pub spec fn is_within_reach(student: Student, block: Block) -> Bool {
  block.site < student.commutes.size
    and student.commutes[block.site] is some(minutes)
    and minutes <= student.travel_limit
}

pub spec fn is_one_at_a_time(blocks: [Block]) -> Bool {
  every later in 0..blocks.size {
    every earlier in 0..later { blocks[earlier].weeks.end <= blocks[later].weeks.first }
  }
}

pub spec fn teaches(college: College, block: Block, specialty: Int) -> Bool {
  block.site < college.sites.size and college.sites[block.site].specialty == specialty
}

// In hundredths of an hour.
pub spec fn hours_from(college: College, block: Block, specialty: Int) -> Int {
  if not teaches(college, block, specialty) { return 0 }
  college.sites[block.site].weekly_hours.units * (block.weeks.end - block.weeks.first)
}

// The hours of the student's coming sessions in this specialty, in hundredths.
pub spec fn lab_hours(student: Student, specialty: Int) -> Int {
  student.lab.sum(session => if session.specialty == specialty { session.hours.units } else { 0 })
}

// The same, but only of those that are over when this week starts.
pub spec fn lab_hours_before(student: Student, specialty: Int, week: Int) -> Int {
  student.lab.sum(session => {
    if session.specialty == specialty and session.next_week <= week {
      session.hours.units
    } else {
      0
    }
  })
}

// Earned hours, these blocks and this much lab time reach the specialty's requirement.
pub spec fn is_met_with(
  college: College,
  student: Student,
  blocks: [Block],
  specialty: Int,
  in_lab: Int,
) -> Bool {
  0 <= specialty < college.specialties.size
    and specialty < student.earned.size
    and student.earned[specialty].units
        + blocks.sum(block => hours_from(college, block, specialty))
        + in_lab
      >= college.specialties[specialty].required.units
}

// Earned and planned hours in this specialty alone reach its requirement.
pub spec fn is_met(college: College, student: Student, blocks: [Block], specialty: Size) -> Bool {
  is_met_with(college, student, blocks, specialty, lab_hours(student, specialty))
}

// They reach it without the sessions that are still to come when this week starts.
pub spec fn is_met_by(
  college: College,
  student: Student,
  blocks: [Block],
  specialty: Int,
  week: Int,
) -> Bool {
  is_met_with(college, student, blocks, specialty, lab_hours_before(student, specialty, week))
}

pub spec fn is_ready(college: College, student: Student, blocks: [Block]) -> Bool {
  every specialty in 0..college.specialties.size { is_met(college, student, blocks, specialty) }
}

pub spec fn is_everyone_ready(college: College, calendars: [List<Block>]) -> Bool {
  calendars.size == college.students.size
    and every at, student in college.students { is_ready(college, student, calendars[at]) }
}

pub spec fn keeps_finished(
  college: College,
  student: Student,
  before: [Block],
  after: [Block],
) -> Bool {
  every specialty in 0..college.specialties.size {
    if is_met(college, student, before, specialty) { is_met(college, student, after, specialty) }
  }
}

// What the student lacks in this specialty alone, in hundredths of an hour.
pub spec fn shortfall(college: College, student: Student, blocks: [Block], specialty: Int) -> Int {
  if not (0 <= specialty < college.specialties.size and specialty < student.earned.size) {
    return 0
  }

  planned =
    blocks.sum(block => hours_from(college, block, specialty)) + lab_hours(student, specialty)
  max(college.specialties[specialty].required.units - student.earned[specialty].units - planned, 0)
}

pub spec fn total_shortfall(college: College, student: Student, blocks: [Block]) -> Int {
  range_list(0, college.specialties.size)
    .sum(specialty => shortfall(college, student, blocks, specialty))
}

// When this week starts, the specialty's hours are met, and all of its blocks are over.
pub spec fn is_finished(
  college: College,
  student: Student,
  blocks: [Block],
  specialty: Size,
  week: Int,
) -> Bool {
  is_met_by(college, student, blocks, specialty, week) and every block in blocks {
    if teaches(college, block, specialty) { block.weeks.end <= week }
  }
}

pub spec fn is_prepared(college: College, student: Student, blocks: [Block], block: Block) -> Bool {
  every at, specialty in college.specialties {
    if teaches(college, block, at) {
      every needed in specialty.prerequisites {
        is_finished(college, student, blocks, needed, block.weeks.first)
      }
    }
  }
}

pub spec fn is_part_of(part: Block, whole: Block) -> Bool {
  part.site == whole.site
    and whole.weeks.first <= part.weeks.first
    and part.weeks.end <= whole.weeks.end
}

// A held block may have been joined to the weeks before or after it.
pub spec fn keeps_held_blocks(student: Student, blocks: [Block]) -> Bool {
  every held in student.held {
    any block in blocks { is_part_of(held, block) }
  }
}

pub spec fn is_valid_calendar(college: College, student: Student, blocks: [Block]) -> Bool {
  is_one_at_a_time(blocks) and keeps_held_blocks(student, blocks) and every block in blocks {
    is_available(college, student, block)
      and is_within_reach(student, block)
      and is_prepared(college, student, blocks, block)
  }
}

pub spec fn is_valid_plan(college: College, calendars: [List<Block>]) -> Bool {
  calendars.size == college.students.size
    and is_within_capacity(college, calendars)
    and every at, student in college.students { is_valid_calendar(college, student, calendars[at]) }
}

// The student is neither away nor placed in this week, the site is within their limit, and the
// prerequisites of its specialty are finished.
pub spec fn could_take(
  college: College,
  student: Student,
  blocks: [Block],
  site: Size,
  week: Int,
) -> Bool {
  site < college.sites.size
    and 0 <= week < student.is_free.size
    and student.is_free[week]
    and every block in blocks { not (block.weeks.first <= week < block.weeks.end) }
    and site < student.commutes.size
    and student.commutes[site] is some(minutes)
    and minutes <= student.travel_limit
    and college.sites[site].specialty < college.specialties.size
    and every needed in college.specialties[college.sites[site].specialty].prerequisites {
      is_finished(college, student, blocks, needed, week)
    }
}

// In a specialty that's nobody's prerequisite, the student is two blocks or more behind a classmate
// who has this week at this site. It isn't held, and the student could take it.
pub spec fn is_owed_a_turn(
  college: College,
  calendars: [List<Block>],
  student: Int,
  classmate: Int,
  site: Size,
  week: Int,
) -> Bool {
  if not (0 <= student < calendars.size and 0 <= classmate < calendars.size) { return false }
  if calendars.size != college.students.size or site >= college.sites.size { return false }
  specialty = college.sites[site].specialty
  if specialty >= college.specialties.size { return false }

  behind = shortfall(college, college.students[student], calendars[student], specialty)
    - shortfall(college, college.students[classmate], calendars[classmate], specialty)
  block = college.specialties[specialty].block_weeks * college.sites[site].weekly_hours.units
  behind >= 2 * block
    and every other in college.specialties { not other.prerequisites.has(specialty) }
    and is_at(calendars[classmate], site, week)
    and not is_at(college.students[classmate].held, site, week)
    and could_take(college, college.students[student], calendars[student], site, week)
}

pub spec fn has_even_turns(college: College, calendars: [List<Block>]) -> Bool {
  every student in 0..calendars.size {
    every classmate in 0..calendars.size {
      every site in 0..college.sites.size {
        every week in 0..college.term.weeks {
          not is_owed_a_turn(college, calendars, student, classmate, site, week)
        }
      }
    }
  }
}

// The student is at this site in this week, and it was booked or published.
pub spec fn holds(student: Student, blocks: [Block], site: Int, week: Int) -> Bool {
  is_at(blocks, site, week)
    and (is_at(student.booked, site, week) or is_at(student.published, site, week))
}

// Bookings go first, and then those who are at the site the week before.
pub spec fn precedence(student: Student, blocks: [Block], site: Int, week: Int) -> Int {
  if is_at(student.booked, site, week) { return 0 }
  was_there = if week > 0 {
    holds(student, blocks, site, week - 1)
  } else {
    student.worked.size > 0
      and student.worked[student.worked.size - 1] is some(last)
      and last == site
  }

  if was_there { 1 } else { 2 }
}

// The other student holds a place here, and has the better right to it.
pub spec fn goes_before(
  college: College,
  calendars: [List<Block>],
  other: Int,
  student: Int,
  site: Int,
  week: Int,
) -> Bool {
  if calendars.size != college.students.size { return false }
  if not (0 <= other < calendars.size and 0 <= student < calendars.size) { return false }
  theirs = precedence(college.students[other], calendars[other], site, week)
  own = precedence(college.students[student], calendars[student], site, week)
  holds(college.students[other], calendars[other], site, week)
    and (theirs < own or (theirs == own and other < student))
}

pub spec fn count_ahead(
  college: College,
  calendars: [List<Block>],
  student: Int,
  site: Int,
  week: Int,
) -> Int {
  range_list(0, calendars.size)
    .count(other => goes_before(college, calendars, other, student, site, week))
}

pub spec fn prerequisites_at(college: College, site: Size) -> [Size] {
  if site >= college.sites.size or college.sites[site].specialty >= college.specialties.size {
    return []
  }

  college.specialties[college.sites[site].specialty].prerequisites
}

// Without this many hundredths of an hour, the specialty would still be met, and in time for each
// week that needs it.
pub spec fn can_do_without(
  college: College,
  student: Student,
  blocks: [Block],
  specialty: Size,
  hours: Int,
) -> Bool {
  is_met_with(college, student, blocks, specialty, lab_hours(student, specialty) - hours)
    and every site in 0..college.sites.size {
      every week in 0..college.term.weeks {
        if is_at(blocks, site, week) and prerequisites_at(college, site).has(specialty) {
          in_lab = lab_hours_before(student, specialty, week)
          is_met_with(college, student, blocks, specialty, in_lab - hours)
        }
      }
    }
}

// No week that isn't held could go without leaving the student shorter of hours, or without a
// prerequisite.
pub spec fn needs_every_week(college: College, student: Student, blocks: [Block]) -> Bool {
  opaque
  every at, site in college.sites {
    every week in 0..college.term.weeks {
      if is_at(blocks, at, week) and not is_at(student.held, at, week) {
        not can_do_without(college, student, blocks, site.specialty, site.weekly_hours.units)
      }
    }
  }
}

pub spec fn has_no_needless_weeks(college: College, calendars: [List<Block>]) -> Bool {
  calendars.size == college.students.size
    and every at, student in college.students { needs_every_week(college, student, calendars[at]) }
}

// A prerequisite isn't finished by this week, or this week would leave one unfinished when an
// earlier booking starts.
pub spec fn is_out_of_order(
  college: College,
  student: Student,
  blocks: [Block],
  site: Size,
  week: Int,
) -> Bool {
  any needed in prerequisites_at(college, site) {
    not is_finished(college, student, blocks, needed, week)
  }
    or any booked in student.booked {
      site < college.sites.size
        and booked.weeks.first < week
        and prerequisites_at(college, booked.site).has(college.sites[site].specialty)
    }
}

// This reason for dropping the student's week at this site is true of the calendars.
pub spec fn is_true(
  reason: Reason,
  college: College,
  calendars: [List<Block>],
  at: Int,
  site: Size,
  week: Int,
) -> Bool {
  if not (0 <= at < calendars.size and at < college.students.size) { return false }
  student = college.students[at]
  match reason {
    :away => 0 <= week < student.is_free.size and not student.is_free[week]
    :too_far => site < student.commutes.size
      and not (student.commutes[site] is some(minutes) and minutes <= student.travel_limit)
    :booked => any block in student.booked {
      block.site != site and block.weeks.first <= week < block.weeks.end
    }
    :prerequisite => is_out_of_order(college, student, calendars[at], site, week)
    :no_place => site < college.sites.size
      and 0 <= week < college.sites[site].places.size
      and count_ahead(college, calendars, at, site, week) >= college.sites[site].places[week]
  }
}

pub spec fn may_drop(
  college: College,
  calendars: [List<Block>],
  at: Int,
  site: Size,
  week: Int,
) -> Bool {
  is_true(:away, college, calendars, at, site, week)
    or is_true(:too_far, college, calendars, at, site, week)
    or is_true(:booked, college, calendars, at, site, week)
    or is_true(:prerequisite, college, calendars, at, site, week)
    or is_true(:no_place, college, calendars, at, site, week)
}

pub spec fn is_kept_or_explained(
  college: College,
  calendars: [List<Block>],
  at: Int,
  block: Block,
) -> Bool {
  0 <= at < calendars.size and every week in block.weeks.first..block.weeks.end {
    is_at(calendars[at], block.site, week) or may_drop(college, calendars, at, block.site, week)
  }
}

// Nobody loses a published week, except for a reason that's true of the calendars.
pub spec fn drops_only_for_reasons(college: College, calendars: [List<Block>]) -> Bool {
  every at, student in college.students {
    every block in student.published { is_kept_or_explained(college, calendars, at, block) }
  }
}

// Each list has an entry for every week, site or specialty.
pub spec fn is_well_formed(college: College) -> Bool {
  college.term.weeks > 0
    and has_whole_chains(college.specialties)
    and every site in college.sites {
      site.specialty < college.specialties.size and site.places.size == college.term.weeks
    }
    and every student in college.students {
      student.is_free.size == college.term.weeks
        and student.commutes.size == college.sites.size
        and student.earned.size == college.specialties.size
    }
}

// What's true of files that are accepted. Just the booked blocks are held, and they're a valid plan
// by themselves.
pub spec fn can_be_planned(college: College) -> Bool {
  is_well_formed(college)
    and every student in college.students { student.held == student.booked }
    and is_valid_plan(college, college.students.map(student => student.held))
}

// Only the students' held blocks differ.
pub spec fn is_same_but_for_held(college: College, other: College) -> Bool {
  other == College { ..college, students: other.students }
    and other.students.size == college.students.size
    and every at, student in college.students {
      other.students[at] == Student { ..student, held: other.students[at].held }
    }
}

// Only the sites' places differ.
pub spec fn is_same_but_for_places(college: College, other: College) -> Bool {
  other == College { ..college, sites: other.sites }
    and other.sites.size == college.sites.size
    and every at, site in college.sites {
      other.sites[at] == Site { ..site, places: other.sites[at].places }
        and other.sites[at].places.size == site.places.size
    }
}

// There's room for everyone, and a place is added only where a student would fill it.
pub spec fn has_just_enough_added(
  college: College,
  granted: College,
  calendars: [List<Block>],
) -> Bool {
  is_same_but_for_places(college, granted) and every at, site in college.sites {
    every week, places in site.places {
      granted.sites[at].places[week] == max(places, headcount(calendars, at, week))
    }
  }
}
