// How a draft changes as blocks are added to it and taken from it.
part of drafts

pub proof fn valid_is_orderly(college: College, student: Student, blocks: [Block]) {
  require rules.is_well_formed(college), rules.is_valid_calendar(college, student, blocks)
  claim is_orderly(college, student, blocks)
}

pub proof fn held_blocks_are_orderly(college: College, student: Student, blocks: [Block]) {
  require rules.is_well_formed(college), rules.is_valid_calendar(college, student, blocks)
  require rules.is_one_at_a_time(student.held)
  claim is_orderly(college, student, student.held)
}

pub proof fn adding(college: College, student: Student, blocks: [Block], at: Int, block: Block) {
  require is_orderly(college, student, blocks), fits(college, student, blocks, block)
  require 0 <= at <= blocks.size
  require every other in blocks[..at] { other.weeks.first < block.weeks.first }
  require every other in blocks[at..] { other.weeks.first >= block.weeks.first }
  claim is_orderly(college, student, blocks[..at] + [block] + blocks[at..])
}

pub proof fn removing(college: College, student: Student, blocks: [Block], at: Int) {
  require is_orderly(college, student, blocks), 0 <= at < blocks.size
  claim is_orderly(college, student, blocks.without(at))
}

// `after` is `before` with one block more.
pub spec fn is_one_more(before: [Block], block: Block, after: [Block]) -> Bool {
  any at in 0..after.size { after[at] == block and after.without(at) == before }
}

pub proof fn weeks_with(before: [Block], block: Block, after: [Block]) {
  require is_one_more(before, block, after)
  claim every other: Block { after.has(other) == (other == block or before.has(other)) }
  claim every week: Int {
    is_busy(after, week) == (is_busy(before, week) or block.weeks.has(week))
  }

  claim every site: Int {
    every week: Int {
      rules.is_at(after, site, week)
        == (rules.is_at(before, site, week) or (block.site == site and block.weeks.has(week)))
    }
  }
}

pub proof fn headcounts_with(calendars: [List<Block>], student: Int, blocks: List<Block>) {
  require 0 <= student < calendars.size
  claim every site: Int {
    every week: Int {
      rules.headcount(calendars.with_item_at(student, blocks), site, week)
        == rules.headcount(calendars, site, week)
          - Int(rules.is_at(calendars[student], site, week))
          + Int(rules.is_at(blocks, site, week))
    }
  }
}

pub proof fn open_weeks_fit(college: College, student: Student, blocks: [Block], block: Block) {
  require rules.is_well_formed(college), student.is_free.size == college.term.weeks
  require block.site < college.sites.size, rules.is_within_reach(student, block)
  require every week in block.weeks.first..block.weeks.end {
    is_open(college, student, blocks, specialty_of(college, block), week)
  }

  claim fits(college, student, blocks, block)

  prove every other in blocks {
    may_follow(college, other, block) or may_follow(college, block, other)
  } by {
    if block.weeks.has(other.weeks.first) {
      prove is_open(college, student, blocks, specialty_of(college, block), other.weeks.first)
    }
  }
}

pub proof fn one_more_adds(
  college: College,
  student: Student,
  before: [Block],
  block: Block,
  after: [Block],
) {
  require is_one_more(before, block, after), may_start(college, student, before, block)
  claim adds_to(college, student, before, after)
}

pub proof fn adds_twice(
  college: College,
  student: Student,
  first: [Block],
  second: [Block],
  third: [Block],
) {
  require adds_to(college, student, first, second), adds_to(college, student, second, third)
  claim adds_to(college, student, first, third)
}

pub proof fn grows_by_one(
  college: College,
  before: [List<Block>],
  student: Int,
  block: Block,
  blocks: List<Block>,
) {
  require before.size == college.students.size, 0 <= student < before.size
  require is_one_more(before[student], block, blocks)
  require may_start(college, college.students[student], before[student], block)
  require has_room(college, before, block)
  claim has_grown(college, before, before.with_item_at(student, blocks))
}

pub proof fn grows_twice(
  college: College,
  first: [List<Block>],
  second: [List<Block>],
  third: [List<Block>],
) {
  about has_grown(college, first, second), has_grown(college, second, third)
  claim if has_grown(college, first, second) and has_grown(college, second, third) {
    has_grown(college, first, third)
  }
}

pub proof fn valid_means(college: College, student: Student, blocks: [Block]) {
  require rules.is_well_formed(college), student.earned.size == college.specialties.size
  claim rules.is_valid_calendar(college, student, blocks)
    == (is_orderly(college, student, blocks)
      and has_prerequisites(college, student, blocks)
      and rules.keeps_held_blocks(student, blocks))
}

pub proof fn adding_keeps_valid(
  college: College,
  student: Student,
  before: [Block],
  after: [Block],
) {
  require rules.is_well_formed(college), student.earned.size == college.specialties.size
  require rules.is_valid_calendar(college, student, before)
  require is_orderly(college, student, after), adds_to(college, student, before, after)
  claim rules.is_valid_calendar(college, student, after)

  valid_means(college, student, before)
}

pub proof fn growing_keeps_valid(college: College, before: [List<Block>], after: [List<Block>]) {
  require rules.is_well_formed(college),
    rules.is_valid_plan(college, before),
    has_grown(college, before, after)
  require after.size == college.students.size
  require every at, student in college.students { is_orderly(college, student, after[at]) }
  claim rules.is_valid_plan(college, after)

  prove every at, student in college.students {
    rules.is_valid_calendar(college, student, after[at])
  } by {
    adding_keeps_valid(college, student, before[at], after[at])
  }
}

pub proof fn fewer_keep_capacity(college: College, before: [List<Block>], after: [List<Block>]) {
  require rules.is_within_capacity(college, before), before.size == after.size
  require every at, blocks in after {
    every site: Int {
      every week: Int {
        if rules.is_at(blocks, site, week) { rules.is_at(before[at], site, week) }
      }
    }
  }

  claim rules.is_within_capacity(college, after)
}

// What's left of a calendar while a specialty is released, when `count` of the student's held
// blocks have been looked at.
pub spec fn is_released(
  college: College,
  student: Student,
  before: [Block],
  specialty: Int,
  count: Int,
  after: [Block],
) -> Bool {
  0 <= count <= student.held.size and every block: Block {
    after.has(block)
      == if specialty_of(college, block) == specialty {
        student.held[..count].has(block)
      } else {
        before.has(block)
      }
  }
}

pub proof fn held_block_fits_again(
  college: College,
  student: Student,
  before: [Block],
  count: Int,
  after: [Block],
) {
  require 0 <= count < student.held.size
  require is_orderly(college, student, before),
    is_orderly(college, student, student.held),
    rules.keeps_held_blocks(student, before)
  require is_released(
    college,
    student,
    before,
    specialty_of(college, student.held[count]),
    count,
    after,
  )
  claim fits(college, student, after, student.held[count])
}

pub proof fn releasing_takes(
  college: College,
  student: Student,
  before: [Block],
  specialty: Int,
  after: [Block],
) {
  require rules.keeps_held_blocks(student, before),
    is_released(college, student, before, specialty, student.held.size, after)
  claim is_within(after, before) and rules.keeps_held_blocks(student, after)
}

pub proof fn shrinks_twice(
  college: College,
  first: [List<Block>],
  second: [List<Block>],
  third: [List<Block>],
) {
  about has_shrunk(college, first, second), has_shrunk(college, second, third)
  claim if has_shrunk(college, first, second) and has_shrunk(college, second, third) {
    has_shrunk(college, first, third)
  }
}

pub proof fn reworking(
  college: College,
  start: [List<Block>],
  released: [List<Block>],
  after: [List<Block>],
) {
  require rules.is_well_formed(college), rules.is_valid_plan(college, start)
  require has_shrunk(college, start, released), has_grown(college, released, after)
  claim is_rework_of(college, start, after)

  fewer_keep_capacity(college, start, released)
  prove every at, student in college.students {
    rules.keeps_held_blocks(student, after[at]) and every block in after[at] {
      may_start(college, student, after[at], block) or may_start(college, student, start[at], block)
    }
  } by {
    reworking_one(college, student, start[at], released[at], after[at])
  }
}

proof fn reworking_one(
  college: College,
  student: Student,
  start: [Block],
  released: [Block],
  after: [Block],
) {
  require rules.is_well_formed(college), student.earned.size == college.specialties.size
  require rules.is_valid_calendar(college, student, start)
  require takes_from(student, start, released), adds_to(college, student, released, after)
  claim rules.keeps_held_blocks(student, after)
  claim every block in after {
    may_start(college, student, after, block) or may_start(college, student, start, block)
  }

  valid_means(college, student, start)
}

pub proof fn rework_is_valid(
  college: College,
  start: [List<Block>],
  group: [Size],
  after: [List<Block>],
) {
  require rules.is_well_formed(college), rules.is_valid_plan(college, start)
  require is_rework_of(college, start, after), nobody_loses_hours(college, start, after)
  require only_changes(group, start, after)
  require every at, student in college.students {
    is_orderly(college, student, after[at])
      and (not group.has(at)
        or student.lab.is_empty()
        or has_prerequisites(college, student, after[at]))
  }

  claim rules.is_valid_plan(college, after)

  prove every at, student in college.students {
    rules.is_valid_calendar(college, student, after[at])
  } by {
    valid_means(college, student, after[at])
  }
}

pub proof fn dropping_unfinished(
  college: College,
  before: [List<Block>],
  student: Int,
  specialty: Size,
  blocks: List<Block>,
) {
  require rules.is_well_formed(college), rules.is_valid_plan(college, before)
  require 0 <= student < before.size
  require not rules.is_met(college, college.students[student], before[student], specialty)
  require has_shrunk(college, before, before.with_item_at(student, blocks))
  require keeps_other_hours(college, specialty, before[student], blocks)
  require is_orderly(college, college.students[student], blocks)
  claim rules.is_valid_plan(college, before.with_item_at(student, blocks))

  valid_means(college, college.students[student], before[student])

  // The specialty isn't met even with every session, so no block can have needed it.
  prove every block in before[student] {
    not needs(college, specialty_of(college, block), specialty)
  }

  prerequisites_carry_over(college, college.students[student], before[student], blocks)
}

// Blocks that have their prerequisites' hours can be cut or joined, if no such hours are lost.
pub proof fn prerequisites_carry_over(
  college: College,
  student: Student,
  before: [Block],
  after: [Block],
) {
  require has_prerequisites(college, student, before)
  require every block in after {
    any other in before {
      other.site == block.site and other.weeks.first <= block.weeks.first
    }
  }

  require every block in after {
    every needed in 0..college.specialties.size {
      if needs(college, specialty_of(college, block), needed) {
        after.sum(each => rules.hours_from(college, each, needed))
          == before.sum(each => rules.hours_from(college, each, needed))
      }
    }
  }

  claim has_prerequisites(college, student, after)

  // A block that starts later has had at least the same sessions before it.
  lab.hours_only_grow(student)
}
