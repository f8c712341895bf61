// How a draft changes as blocks are added to it and taken from it.
part of drafts

pub proof fn valid_is_orderly(college: College, student: Student, blocks: [Block]) {
  require rules.is_well_formed(college), rules.is_valid_calendar(college, student, blocks)
  claim is_orderly(college, student, blocks)
}

pub proof fn adding(college: College, student: Student, blocks: [Block], at: Int, block: Block) {
  require is_orderly(college, student, blocks), fits(college, student, blocks, block)
  require 0 <= at <= blocks.size
  require every other in blocks[..at] { other.weeks.first < block.weeks.first }
  require every other in blocks[at..] { other.weeks.first >= block.weeks.first }
  claim is_orderly(college, student, blocks[..at] + [block] + blocks[at..])
}

pub proof fn removing(college: College, student: Student, blocks: [Block], at: Int) {
  require is_orderly(college, student, blocks), 0 <= at < blocks.size
  claim is_orderly(college, student, blocks.without(at))
}

// `after` is `before` with one block more.
pub spec fn is_one_more(before: [Block], block: Block, after: [Block]) -> Bool {
  any at in 0..after.size { after[at] == block and after.without(at) == before }
}

pub proof fn weeks_with(before: [Block], block: Block, after: [Block]) {
  require is_one_more(before, block, after)
  claim every other: Block { after.has(other) == (other == block or before.has(other)) }
  claim every week: Int {
    is_busy(after, week) == (is_busy(before, week) or block.weeks.has(week))
  }

  claim every site: Int {
    every week: Int {
      rules.is_at(after, site, week)
        == (rules.is_at(before, site, week) or (block.site == site and block.weeks.has(week)))
    }
  }
}

pub proof fn headcounts_with(calendars: [List<Block>], student: Int, blocks: List<Block>) {
  require 0 <= student < calendars.size
  claim every site: Int {
    every week: Int {
      rules.headcount(calendars.with_item_at(student, blocks), site, week)
        == rules.headcount(calendars, site, week)
          - Int(rules.is_at(calendars[student], site, week))
          + Int(rules.is_at(blocks, site, week))
    }
  }
}
