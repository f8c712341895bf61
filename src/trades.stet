// Shares out long commutes, by having two students trade sites for a block, and ends those that an
// empty place makes needless.
import ./board { Board }
import ./college { College, Student }
import ./cutting
import ./drafts
import ./joining
import ./needless_weeks
import ./plan { Block }
import ./rules
import ./term { Span, Weeks }

// A student who could move to another site, with their long-commute weeks before and after.
data Offer { student: Size, before: Int, after: Int }

// Makes trades until there's none left that's fairer, and returns whether it made any.
pub fn share_commutes(edit board: Board) -> Bool {
  proved require rules.is_valid_plan(board.college, board.calendars)
  claim rules.is_valid_plan(board.college, board.calendars)
  claim drafts.nobody_loses_hours(board.college, old board.calendars, board.calendars)
  claim result or drafts.are_same_work(board.college, old board.calendars, board.calendars)

  board.join_blocks()
  var has_traded = false
  while trade_each_week(edit board) { has_traded = true }
  has_traded
}

// Between each two sites, those with the most long weeks trade with those who'd have the fewest. If
// that first pair can't, no other can.
fn trade_each_week(edit board: Board) -> Bool {
  proved require rules.is_valid_plan(board.college, board.calendars)
  claim rules.is_valid_plan(board.college, board.calendars)
  claim drafts.nobody_loses_hours(board.college, old board.calendars, board.calendars)
  claim result or board.calendars == old board.calendars

  var has_traded = false
  for first in 0..board.college.term.weeks {
    by_move = offers(board, first)
    for (from, to), leaving in by_move {
      coming = by_move.get((to, from)) else continue
      relieved = leaving.filter(each => each.after < each.before).sorted_by(each => -each.before)
      for rank, partner in coming.sorted_by(each => each.after) {
        offer = relieved.get(rank) else break
        if trade(edit board, offer.student, partner.student, first) { has_traded = true }
      }
    }
  }

  has_traded
}

// Returns who could move for a block from the week `first`, by the sites that they'd leave and
// join.
fn offers(board: Board, first: Weeks) -> Map<(Size, Size), List<Offer>> {
  proved require rules.is_valid_plan(board.college, board.calendars)
  claim every _, each in result {
    every offer in each { offer.student < board.calendars.size }
  }

  college = board.college
  var by_move = Map<(Size, Size), List<Offer>>()
  for student, blocks in board.calendars {
    own = block_from(board, student, first) else continue
    before = plan.long_commute_weeks(college, student, blocks)
    for site in college.sites_in_reach(student, own.specialty(college)) {
      if site == own.site { continue }
      calendar = moved(board, student, own, site) else continue
      after = plan.long_commute_weeks(college, student, calendar)
      by_move.get_or_insert((own.site, site), []).push(Offer { student, before, after })
    }
  }

  by_move
}

// Makes the trade if it lowers the larger of the two students' totals of long weeks, and returns
// whether it did. Either calendar may have changed since its offer.
fn trade(edit board: Board, one: Size, other: Size, first: Weeks) -> Bool {
  proved require one < board.calendars.size and other < board.calendars.size
  proved require rules.is_valid_plan(board.college, board.calendars)
  claim rules.is_valid_plan(board.college, board.calendars)
  claim drafts.nobody_loses_hours(board.college, old board.calendars, board.calendars)
  claim result or board.calendars == old board.calendars

  college = board.college
  (some(here), some(there)) =
    (block_from(board, one, first), block_from(board, other, first)) else return false
  if here.site == there.site or here.weeks != there.weeks { return false }
  one_after = moved(board, one, here, there.site) else return false
  other_after = moved(board, other, there, here.site) else return false
  before = max(
    plan.long_commute_weeks(college, one, board.calendars[one]),
    plan.long_commute_weeks(college, other, board.calendars[other]),
  )
  after = max(
    plan.long_commute_weeks(college, one, one_after),
    plan.long_commute_weeks(college, other, other_after),
  )
  if after >= before { return false }

  board.restore(one, one_after)
  board.restore(other, other_after)
  proof drafts.headcounts_with(old board.calendars, one, one_after)
  proof drafts.headcounts_with(
    (old board.calendars).with_item_at(one, one_after),
    other,
    other_after,
  )
  if there.hours(college) > here.hours(college) { _ = needless_weeks.drop_for(edit board, one) }
  if here.hours(college) > there.hours(college) { _ = needless_weeks.drop_for(edit board, other) }
  true
}

// Moves long-commute blocks to empty places at near sites until none can, and returns whether any
// did. Those with the most long weeks go first.
pub fn use_near_places(edit board: Board) -> Bool {
  proved require rules.is_valid_plan(board.college, board.calendars)
  claim rules.is_valid_plan(board.college, board.calendars)
  claim drafts.nobody_loses_hours(board.college, old board.calendars, board.calendars)
  claim result or drafts.are_same_work(board.college, old board.calendars, board.calendars)

  board.join_blocks()
  var has_moved = false
  while move_each_nearer(edit board) { has_moved = true }
  has_moved
}

fn move_each_nearer(edit board: Board) -> Bool {
  proved require rules.is_valid_plan(board.college, board.calendars)
  claim rules.is_valid_plan(board.college, board.calendars)
  claim drafts.nobody_loses_hours(board.college, old board.calendars, board.calendars)
  claim result or board.calendars == old board.calendars

  var has_moved = false
  queue = List<Size>
    .filled_by(board.calendars.size, at => at)
    .sorted_by(at => -plan.long_commute_weeks(board.college, at, board.calendars[at]))
  for student in queue {
    if move_nearer(edit board, student) { has_moved = true }
  }

  has_moved
}

// Moves the student's first long-commute block that can go, to the nearest site that can take it.
fn move_nearer(edit board: Board, student: Size) -> Bool {
  proved require student < board.calendars.size
  proved require rules.is_valid_plan(board.college, board.calendars)
  claim rules.is_valid_plan(board.college, board.calendars)
  claim drafts.nobody_loses_hours(board.college, old board.calendars, board.calendars)
  claim result or board.calendars == old board.calendars

  college = board.college
  for block in copy board.calendars[student] {
    if not college.is_long_commute(student, block.site) { continue }
    sites = college.sites_in_reach(student, block.specialty(college))
    for site in sites.sorted_by(at => college.students[student].commute(at)) {
      spare = board.vacancies[site].spare[block.weeks.first..block.weeks.end]
      if college.is_long_commute(student, site) or spare.any(places => places <= 0) { continue }
      calendar = moved(board, student, block, site) else continue
      board.restore(student, calendar)
      return true
    }
  }

  false
}

// Returns the `block_weeks` weeks from `first`, if the student spends them all at one site.
fn block_from(board: Board, student: Size, first: Weeks) -> Block? {
  proved require student < board.calendars.size
  claim if result is some(part) { drafts.is_within([part], board.calendars[student]) }

  college = board.college
  whole = try board.calendars[student].first_where(block => block.weeks.has(first))
  end = first + college.specialties[whole.specialty(college)].block_weeks
  if end > whole.weeks.end { return none }
  Block { site: whole.site, weeks: Span { first, end } }
}

// Returns the student's calendar with this part of it spent at another site. It's none if that
// would move a held week, break another rule, cost them hours or give them more makeup blocks.
fn moved(board: Board, student: Size, part: Block, site: Size) -> List<Block>? {
  proved require student < board.calendars.size and site < board.college.sites.size
  proved require drafts.is_within([part], board.calendars[student])
  claim if result is some(calendar) {
    is_no_worse(board, student, calendar) and every other: Int {
      every week: Int {
        rules.is_at(calendar, other, week)
          == if part.weeks.has(week) {
            other == site
          } else {
            rules.is_at(board.calendars[student], other, week)
          }
      }
    }
  }

  college = board.college
  (person, blocks) = (college.students[student], board.calendars[student])
  at = blocks.find_where(block => block.weeks.has(part.weeks.first))
    else panic("it's a part of one")
  pieces = cutting.reassigned(blocks, at, part.weeks, site)
  if not can_replace(board, student, pieces) { return none }
  calendar = joining.joined(college, person, pieces)
  if makeup_blocks(college, person, calendar) > makeup_blocks(college, person, blocks) {
    return none
  }

  calendar
}

// Whether these blocks keep the rules, and leave the student no shorter of hours in any specialty.
fn can_replace(board: Board, student: Size, blocks: [Block]) -> Bool {
  proved require student < board.calendars.size, rules.has_real_sites(board.college, blocks)
  claim result == is_no_worse(board, student, blocks)

  college = board.college
  for specialty in 0..college.specialties.size {
    missing = plan.missing_hours(college, college.students[student], blocks, specialty)
    if missing > board.missing(student, specialty) { return false }
  }

  plan.is_valid_calendar(college, student, blocks)
}

spec fn is_no_worse(board: Board, student: Size, blocks: [Block]) -> Bool {
  if student >= board.calendars.size { return false }
  person = board.college.students[student]
  rules.is_valid_calendar(board.college, person, blocks)
    and drafts.is_orderly(board.college, person, blocks)
    and drafts.loses_no_hours(board.college, person, board.calendars[student], blocks)
}

fn makeup_blocks(college: College, student: Student, blocks: [Block]) -> Size {
  blocks.count(block => block.is_makeup(college, student))
}
