// What holds of a calendar while the search is working on it, in words for the prover. A draft may
// for a while overfill a site, or lack a prerequisite's hours, but it's always orderly.
import ./college { College, Student }
import ./lab
import ./plan { Block }
import ./rules

part proofs/drafts

pub spec fn needs(college: College, specialty: Int, needed: Int) -> Bool {
  0 <= specialty < college.specialties.size
    and any each in college.specialties[specialty].prerequisites { each == needed }
}

// This is -1 for a site that doesn't exist.
pub spec fn specialty_of(college: College, block: Block) -> Int {
  if block.site < college.sites.size { college.sites[block.site].specialty } else { -1 }
}

pub spec fn is_allowed(college: College, student: Student, block: Block) -> Bool {
  rules.is_available(college, student, block) and rules.is_within_reach(student, block)
}

pub spec fn may_follow(college: College, earlier: Block, later: Block) -> Bool {
  earlier.weeks.end <= later.weeks.first
    and not needs(college, specialty_of(college, earlier), specialty_of(college, later))
}

// The student can go to each block, and none overlaps another or comes before one that it needs.
pub spec fn is_orderly(college: College, student: Student, blocks: [Block]) -> Bool {
  every block in blocks { is_allowed(college, student, block) } and every later in 0..blocks.size {
    every earlier in 0..later { may_follow(college, blocks[earlier], blocks[later]) }
  }
}

// All that a search from a valid plan takes for granted. A kept week may rest on makeup that
// isn't held, so the held blocks needn't have their prerequisites' hours.
pub spec fn can_be_reworked(college: College) -> Bool {
  rules.is_well_formed(college)
    and every student in college.students { is_orderly(college, student, student.held) }
}

// The calendar would still be orderly with this block in it.
pub spec fn fits(college: College, student: Student, blocks: [Block], block: Block) -> Bool {
  is_allowed(college, student, block) and every other in blocks {
    may_follow(college, other, block) or may_follow(college, block, other)
  }
}

pub spec fn is_busy(blocks: [Block], week: Int) -> Bool {
  any block in blocks { block.weeks.first <= week < block.weeks.end }
}

// The specialty's prerequisites have their hours, and rely on no lab session after this week
// starts.
pub spec fn is_unlocked(
  college: College,
  student: Student,
  blocks: [Block],
  specialty: Int,
  week: Int,
) -> Bool {
  every needed in 0..college.specialties.size {
    if needs(college, specialty, needed) { rules.is_met_by(college, student, blocks, needed, week) }
  }
}

pub spec fn may_start(college: College, student: Student, blocks: [Block], block: Block) -> Bool {
  is_unlocked(college, student, blocks, specialty_of(college, block), block.weeks.first)
}

// A week that's free, after the specialty's prerequisites and before the blocks that depend on it.
pub spec fn is_open(
  college: College,
  student: Student,
  blocks: [Block],
  specialty: Int,
  week: Int,
) -> Bool {
  0 <= week < student.is_free.size and student.is_free[week] and every block in blocks {
    (block.weeks.end <= week and not needs(college, specialty_of(college, block), specialty))
      or (week < block.weeks.first and not needs(college, specialty, specialty_of(college, block)))
  }
}

// The block can be the student's next one, if its site has room.
pub spec fn can_add(college: College, student: Student, blocks: [Block], block: Block) -> Bool {
  fits(college, student, blocks, block) and may_start(college, student, blocks, block)
}

pub spec fn has_room(college: College, calendars: [List<Block>], block: Block) -> Bool {
  block.site < college.sites.size and every week, places in college.sites[block.site].places {
    if block.weeks.has(week) { rules.headcount(calendars, block.site, week) < places }
  }
}

pub spec fn loses_no_hours(
  college: College,
  student: Student,
  before: [Block],
  after: [Block],
) -> Bool {
  every specialty in 0..college.specialties.size {
    rules.shortfall(college, student, after, specialty)
      <= rules.shortfall(college, student, before, specialty)
  }
}

pub spec fn keeps_other_hours(
  college: College,
  specialty: Int,
  before: [Block],
  after: [Block],
) -> Bool {
  every other in 0..college.specialties.size {
    other == specialty
      or after.sum(block => rules.hours_from(college, block, other))
        == before.sum(block => rules.hours_from(college, block, other))
  }
}

// Blocks were only added, and each new one has its prerequisites' hours.
pub spec fn adds_to(college: College, student: Student, before: [Block], after: [Block]) -> Bool {
  every specialty in 0..college.specialties.size {
    after.sum(block => rules.hours_from(college, block, specialty))
      >= before.sum(block => rules.hours_from(college, block, specialty))
  }
    and every block in before { after.has(block) }
    and every block in after {
      before.has(block) or may_start(college, student, after, block)
    }
}

// Every calendar was only added to, and that overfilled no site.
pub spec fn has_grown(college: College, before: [List<Block>], after: [List<Block>]) -> Bool {
  opaque
  before.size == college.students.size
    and after.size == college.students.size
    and every at, student in college.students { adds_to(college, student, before[at], after[at]) }
    and if rules.is_within_capacity(college, before) {
      rules.is_within_capacity(college, after)
    } else {
      true
    }
}

pub spec fn has_prerequisites(college: College, student: Student, blocks: [Block]) -> Bool {
  every block in blocks { may_start(college, student, blocks, block) }
}

// The same weeks at the same sites, however they're cut into blocks.
pub spec fn is_same_work(college: College, before: [Block], after: [Block]) -> Bool {
  every site: Int {
    every week: Int {
      rules.is_at(after, site, week) == rules.is_at(before, site, week)
    }
  }
    and every specialty in 0..college.specialties.size {
      after.sum(block => rules.hours_from(college, block, specialty))
        == before.sum(block => rules.hours_from(college, block, specialty))
    }
}

pub spec fn are_same_work(college: College, before: [List<Block>], after: [List<Block>]) -> Bool {
  after.size == before.size
    and every at, blocks in before { is_same_work(college, blocks, after[at]) }
}

pub spec fn is_within(parts: [Block], wholes: [Block]) -> Bool {
  every part in parts {
    any whole in wholes { rules.is_part_of(part, whole) }
  }
}

// Weeks were only taken away, and none that's held.
pub spec fn takes_from(student: Student, before: [Block], after: [Block]) -> Bool {
  is_within(after, before)
    and (rules.keeps_held_blocks(student, after) or not rules.keeps_held_blocks(student, before))
}

pub spec fn has_shrunk(college: College, before: [List<Block>], after: [List<Block>]) -> Bool {
  opaque
  before.size == college.students.size
    and after.size == college.students.size
    and every at, student in college.students { takes_from(student, before[at], after[at]) }
}

// Each block has its prerequisites' hours now, or had them at the start. So this is a valid plan
// as soon as nobody is shorter of hours than they were then, or relies on a lab session too soon.
pub spec fn is_rework_of(college: College, start: [List<Block>], calendars: [List<Block>]) -> Bool {
  opaque
  start.size == college.students.size
    and calendars.size == college.students.size
    and rules.is_within_capacity(college, calendars)
    and every at, student in college.students {
      rules.keeps_held_blocks(student, calendars[at]) and every block in calendars[at] {
        may_start(college, student, calendars[at], block)
          or may_start(college, student, start[at], block)
      }
    }
}

pub spec fn nobody_loses_hours(
  college: College,
  before: [List<Block>],
  after: [List<Block>],
) -> Bool {
  before.size == college.students.size
    and after.size == college.students.size
    and every at, student in college.students {
      loses_no_hours(college, student, before[at], after[at])
    }
}

pub spec fn keeps_everyone_ready(
  college: College,
  before: [List<Block>],
  after: [List<Block>],
) -> Bool {
  rules.is_everyone_ready(college, after) or not rules.is_everyone_ready(college, before)
}

pub spec fn only_changes(group: [Size], before: [List<Block>], after: [List<Block>]) -> Bool {
  after.size == before.size and every at, blocks in before { after[at] == blocks or group.has(at) }
}
