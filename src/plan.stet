// A plan that has passed the rules. Only such a plan is printed, so the search needn't be trusted.
import ./college { College, Hours, Student }
import ./drafts
import ./lab
import ./rules
import ./term { Span, Weeks, max_weeks }

// Consecutive weeks that one student spends at one site.
pub data Block { site: Size, weeks: Span } where weeks.first < weeks.end

pub table Breach | message: Str {
  not_free       | "falls in a break or an absence"
  too_far        | "is beyond the travel limit"
  overlaps       | "overlaps another"
  too_early      | "starts before its prerequisites are finished"
  not_kept       | "is held, but isn't in the plan"
}

pub type Fault =
  | overfull(site: Size, week: Size)
  | bad_block(student: Size, block: Block, breach: Breach)

// `calendars` has each student's blocks, in order of time.
pub type Plan { pub readonly college: College, pub readonly calendars: List<List<Block>> }
  claim rules.is_valid_plan(@college, @calendars)

pub fn Plan.checked(college: College, calendars: [List<Block>]) -> Plan {
  proved require rules.is_well_formed(college)
  proved require every blocks in calendars { rules.has_real_sites(college, blocks) }
  require calendars.size == college.students.size
  claim succeeds == rules.is_valid_plan(college, calendars)
  claim if succeeds { result.college == college and result.calendars == calendars }

  check_capacity(college, calendars)
  for student, blocks in calendars { check_calendar(college, student, blocks) }
  Plan { college, calendars: copy calendars }
}

// For calendars that the caller proves valid. They're still checked, since that's cheap, and it
// also catches a college that a test has built wrongly.
pub fn Plan.proved(college: College, calendars: [List<Block>]) -> Plan {
  proved require rules.is_well_formed(college)
  proved require rules.is_valid_plan(college, calendars)
  claim result.college == college and result.calendars == calendars

  Plan.checked(college, calendars) catch _ { panic("the search broke a rule") }
}

fn check_capacity(college: College, calendars: [List<Block>]) {
  claim succeeds == rules.is_within_capacity(college, calendars)

  for at, site in college.sites {
    for week, places in site.places {
      if headcount(calendars, at, week) > places { fail Fault.overfull(at, week) }
    }
  }
}

pub fn headcount(calendars: [List<Block>], site: Size, week: Size) -> Size {
  claim result == rules.headcount(calendars, site, week)

  calendars.count(blocks => blocks.any(block => block.site == site and block.weeks.has(week)))
}

pub fn is_valid_calendar(college: College, student: Size, blocks: [Block]) -> Bool {
  proved require rules.is_well_formed(college), rules.has_real_sites(college, blocks)
  proved require student < college.students.size
  claim result == rules.is_valid_calendar(college, college.students[student], blocks)

  check_calendar(college, student, blocks) catch _ { return false }
  true
}

fn check_calendar(college: College, at: Size, blocks: [Block]) {
  proved require rules.is_well_formed(college), rules.has_real_sites(college, blocks)
  require at < college.students.size
  claim succeeds == rules.is_valid_calendar(college, college.students[at], blocks)

  student = college.students[at]
  for position, block in blocks {
    if not is_available(college, student, block) { fail Fault.bad_block(at, block, :not_free) }
    if not student.can_reach(block.site) { fail Fault.bad_block(at, block, :too_far) }
    if blocks[..position].any(earlier => earlier.weeks.end > block.weeks.first) {
      fail Fault.bad_block(at, block, :overlaps)
    }

    if not is_prepared(college, student, blocks, block) {
      fail Fault.bad_block(at, block, :too_early)
    }
  }

  for held in student.held {
    if not blocks.any(block => block.includes(held)) { fail Fault.bad_block(at, held, :not_kept) }
  }
}

fn Block.includes(self, other: Block) -> Bool {
  @site == other.site and @weeks.first <= other.weeks.first and other.weeks.end <= @weeks.end
}

fn is_available(college: College, student: Student, block: Block) -> Bool {
  require block.site < college.sites.size
  claim result == rules.is_available(college, student, block)

  end = block.weeks.end
  end <= college.sites[block.site].places.size
    and end <= college.term.weeks
    and end <= student.is_free.size
    and student.is_free[block.weeks.first..end].all(is_free => is_free)
}

fn is_prepared(college: College, student: Student, blocks: [Block], block: Block) -> Bool {
  proved require rules.is_well_formed(college),
    rules.has_real_sites(college, blocks),
    blocks.has(block)
  claim result == rules.is_prepared(college, student, blocks, block)

  college.specialties[block.specialty(college)].prerequisites.all(needed => {
    is_met_by(college, student, blocks, needed, block.weeks.first)
      and blocks.all(
        other => other.specialty(college) != needed or other.weeks.end <= block.weeks.first
      )
  })
}

pub fn Block.specialty(self, college: College) -> Size {
  require @site < college.sites.size

  college.sites[@site].specialty
}

pub fn Block.hours(self, college: College) -> Hours {
  require @site < college.sites.size

  college.sites[@site].weekly_hours * @weeks.size()
}

// A makeup block is shorter than usual, and only tops up other hours. One that's under way is
// judged by its whole length.
pub fn Block.is_makeup(self, college: College, student: Student) -> Bool {
  require @site < college.sites.size and college.sites[@site].specialty < college.specialties.size

  specialty = college.specialties[@specialty(college)]
  length = @weeks.size() + if @weeks.first == 0 { student.weeks_so_far(@site) } else { 0 }
  length < specialty.block_weeks and college.sites[@site].weekly_hours * length < specialty.required
}

pub fn makeup_blocks(college: College, student: Student, blocks: [Block]) -> Size {
  blocks.count(block => block.is_makeup(college, student))
}

pub fn long_commute_weeks(college: College, student: Size, blocks: [Block]) -> Int {
  blocks.sum(block => if college.is_long_commute(student, block.site) {
    block.weeks.size()
  } else {
    0
  })
}

pub fn planned_hours(college: College, blocks: [Block], specialty: Size) -> Hours {
  claim result.units == blocks.sum(block => rules.hours_from(college, block, specialty))

  var total: Hours = 0
  for block in blocks {
    if block.specialty(college) == specialty { total += block.hours(college) }
  }

  total
}

pub fn missing_hours(
  college: College,
  student: Student,
  blocks: [Block],
  specialty: Size,
) -> Hours {
  claim (result == 0) == rules.is_met(college, student, blocks, specialty)
  claim result >= 0
  claim result.units == rules.shortfall(college, student, blocks, specialty)

  max(missing_without_lab(college, student, blocks, specialty) - lab.hours(student, specialty), 0)
}

// Whether the student is no shorter of hours in any specialty with `after` than with `before`.
pub fn keeps_hours(college: College, student: Student, before: [Block], after: [Block]) -> Bool {
  claim result == drafts.loses_no_hours(college, student, before, after)

  for specialty in 0..college.specialties.size {
    had = missing_hours(college, student, before, specialty)
    if missing_hours(college, student, after, specialty) > had { return false }
  }

  true
}

// What the student would lack without their coming lab sessions. It's below zero for a surplus.
pub fn missing_without_lab(
  college: College,
  student: Student,
  blocks: [Block],
  specialty: Size,
) -> Hours {
  total = student.earned[specialty] + planned_hours(college, blocks, specialty)
  college.specialties[specialty].required - total
}

// Whether the hours are met without the sessions that are still to come when this week starts.
pub fn is_met_by(
  college: College,
  student: Student,
  blocks: [Block],
  specialty: Size,
  week: Weeks,
) -> Bool {
  claim result == rules.is_met_by(college, student, blocks, specialty, week)

  missing_without_lab(college, student, blocks, specialty)
    <= lab.hours_before(student, specialty, week)
}

// Returns the week after the last lab session that the specialty's prerequisites rely on. That's 0
// if they rely on none, and none if one of them is short.
pub fn unlocking_week(
  college: College,
  student: Student,
  blocks: [Block],
  specialty: Size,
) -> Weeks? {
  require specialty < college.specialties.size
  claim every week in 0..=max_weeks {
    (result is some(first) and first <= week)
      == every needed in college.specialties[specialty].prerequisites {
        rules.is_met_by(college, student, blocks, needed, week)
      }
  }

  var latest: Weeks = 0
  for needed in college.specialties[specialty].prerequisites {
    missing = missing_without_lab(college, student, blocks, needed)
    latest = max(latest, try lab.first_week_with(student, needed, missing))
  }

  latest
}

pub fn Plan.missing(self, student: Size, specialty: Size) -> Hours {
  require student < @college.students.size

  missing_hours(@college, @college.students[student], @calendars[student], specialty)
}

pub fn Plan.is_ready(self, student: Size) -> Bool {
  require student < @college.students.size
  claim result == every specialty in 0..@college.specialties.size {
    rules.is_met(@college, @college.students[student], @calendars[student], specialty)
  }

  for specialty in 0..@college.specialties.size {
    if @missing(student, specialty) > 0 { return false }
  }

  true
}

pub fn Plan.ready_count(self) -> Size {
  claim result == range_list(0, @college.students.size)
    .count(at => rules.is_ready(@college, @college.students[at], @calendars[at]))

  var count = 0
  for student in 0..@college.students.size {
    if @is_ready(student) { count += 1 }
  }

  count
}
