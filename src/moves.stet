// Moves part of a student's calendar to another site. That ends a long commute if a near site has
// empty places, and it's also each half of a trade.
import ./board { Board }
import ./cutting
import ./drafts
import ./joining
import ./plan { Block }
import ./rules

// Moves long-commute blocks to empty places at near sites until none can, and returns whether any
// did. Those with the most long weeks go first.
pub fn use_near_places(edit board: Board) -> Bool {
  proved require rules.is_valid_plan(board.college, board.calendars)
  claim rules.is_valid_plan(board.college, board.calendars)
  claim drafts.nobody_loses_hours(board.college, old board.calendars, board.calendars)
  claim result or drafts.are_same_work(board.college, old board.calendars, board.calendars)

  board.join_blocks()
  var has_moved = false
  while move_each_nearer(edit board) { has_moved = true }
  has_moved
}

fn move_each_nearer(edit board: Board) -> Bool {
  proved require rules.is_valid_plan(board.college, board.calendars)
  claim rules.is_valid_plan(board.college, board.calendars)
  claim drafts.nobody_loses_hours(board.college, old board.calendars, board.calendars)
  claim result or board.calendars == old board.calendars

  var has_moved = false
  queue = List<Size>
    .filled_by(board.calendars.size, at => at)
    .sorted_by(at => -plan.long_commute_weeks(board.college, at, board.calendars[at]))
  for student in queue {
    if move_nearer(edit board, student) { has_moved = true }
  }

  has_moved
}

// Moves the student's first long-commute block that can go, to the nearest site that can take it.
fn move_nearer(edit board: Board, student: Size) -> Bool {
  proved require student < board.calendars.size
  proved require rules.is_valid_plan(board.college, board.calendars)
  claim rules.is_valid_plan(board.college, board.calendars)
  claim drafts.nobody_loses_hours(board.college, old board.calendars, board.calendars)
  claim result or board.calendars == old board.calendars

  college = board.college
  for block in copy board.calendars[student] {
    if not college.is_long_commute(student, block.site) { continue }
    sites = college.sites_in_reach(student, block.specialty(college))
    for site in sites.sorted_by(at => college.students[student].commute(at)) {
      spare = board.vacancies[site].spare[block.weeks.first..block.weeks.end]
      if college.is_long_commute(student, site) or spare.any(places => places <= 0) { continue }
      calendar = moved(board, student, block, site) else continue
      board.restore(student, calendar)
      return true
    }
  }

  false
}

// Returns the student's calendar with this part of it spent at another site. It's none if that
// would move a held week, break another rule, cost them hours or give them more makeup blocks.
pub fn moved(board: Board, student: Size, part: Block, site: Size) -> List<Block>? {
  proved require student < board.calendars.size and site < board.college.sites.size
  proved require drafts.is_within([part], board.calendars[student])
  claim if result is some(calendar) {
    is_harmless(board, student, calendar) and every other: Int {
      every week: Int {
        rules.is_at(calendar, other, week)
          == if part.weeks.has(week) {
            other == site
          } else {
            rules.is_at(board.calendars[student], other, week)
          }
      }
    }
  }

  college = board.college
  (person, blocks) = (college.students[student], board.calendars[student])
  at = blocks.find_where(block => block.weeks.has(part.weeks.first))
    else panic("it's a part of one")
  pieces = cutting.reassigned(blocks, at, part.weeks, site)
  if not plan.keeps_hours(college, person, blocks, pieces) { return none }
  if not plan.is_valid_calendar(college, student, pieces) { return none }
  calendar = joining.joined(college, person, pieces)
  if plan.makeup_blocks(college, person, calendar) > plan.makeup_blocks(college, person, blocks) {
    return none
  }

  calendar
}

// In place of the student's calendar, these blocks keep the rules and cost no hours.
spec fn is_harmless(board: Board, student: Size, blocks: [Block]) -> Bool {
  if student >= board.calendars.size { return false }
  person = board.college.students[student]
  rules.is_valid_calendar(board.college, person, blocks)
    and drafts.is_orderly(board.college, person, blocks)
    and drafts.loses_no_hours(board.college, person, board.calendars[student], blocks)
}
