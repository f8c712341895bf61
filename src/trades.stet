// Shares out long commutes, by having two students trade sites for a block.
import ./board { Board }
import ./drafts
import ./moves
import ./needless_weeks
import ./plan { Block }
import ./rules
import ./term { Span, Weeks }

// A student who could move to another site, with their long-commute weeks before and after.
data Offer { student: Size, before: Int, after: Int }

// Makes trades until there's none left that's fairer, and returns whether it made any.
pub fn share_commutes(edit board: Board) -> Bool {
  proved require rules.is_valid_plan(board.college, board.calendars)
  claim rules.is_valid_plan(board.college, board.calendars)
  claim drafts.nobody_loses_hours(board.college, old board.calendars, board.calendars)
  claim result or drafts.are_same_work(board.college, old board.calendars, board.calendars)

  board.join_blocks()
  var has_traded = false
  while trade_each_week(edit board) { has_traded = true }
  has_traded
}

// Between each two sites, those with the most long weeks trade with those who'd have the fewest. If
// that first pair can't, no other can.
fn trade_each_week(edit board: Board) -> Bool {
  proved require rules.is_valid_plan(board.college, board.calendars)
  claim rules.is_valid_plan(board.college, board.calendars)
  claim drafts.nobody_loses_hours(board.college, old board.calendars, board.calendars)
  claim result or board.calendars == old board.calendars

  var has_traded = false
  for first in 0..board.college.term.weeks {
    by_move = offers(board, first)
    for (from, to), leaving in by_move {
      coming = by_move.get((to, from)) else continue
      relieved = leaving.filter(each => each.after < each.before).sorted_by(each => -each.before)
      for rank, partner in coming.sorted_by(each => each.after) {
        offer = relieved.get(rank) else break
        if trade(edit board, offer.student, partner.student, first) { has_traded = true }
      }
    }
  }

  has_traded
}

// Returns who could move for a block from the week `first`, by the sites that they'd leave and
// join.
fn offers(board: Board, first: Weeks) -> Map<(Size, Size), List<Offer>> {
  proved require rules.is_valid_plan(board.college, board.calendars)
  claim every _, each in result {
    every offer in each { offer.student < board.calendars.size }
  }

  college = board.college
  var by_move = Map<(Size, Size), List<Offer>>()
  for student, blocks in board.calendars {
    own = block_from(board, student, first) else continue
    before = plan.long_commute_weeks(college, student, blocks)
    for site in college.sites_in_reach(student, own.specialty(college)) {
      if site == own.site { continue }
      calendar = moves.moved(board, student, own, site) else continue
      after = plan.long_commute_weeks(college, student, calendar)
      by_move.get_or_insert((own.site, site), []).push(Offer { student, before, after })
    }
  }

  by_move
}

// Makes the trade if it lowers the larger of the two students' totals of long weeks, and returns
// whether it did. Either calendar may have changed since its offer.
fn trade(edit board: Board, one: Size, other: Size, first: Weeks) -> Bool {
  proved require one < board.calendars.size and other < board.calendars.size
  proved require rules.is_valid_plan(board.college, board.calendars)
  claim rules.is_valid_plan(board.college, board.calendars)
  claim drafts.nobody_loses_hours(board.college, old board.calendars, board.calendars)
  claim result or board.calendars == old board.calendars

  college = board.college
  (some(here), some(there)) =
    (block_from(board, one, first), block_from(board, other, first)) else return false
  if here.site == there.site or here.weeks != there.weeks { return false }
  one_after = moves.moved(board, one, here, there.site) else return false
  other_after = moves.moved(board, other, there, here.site) else return false
  before = max(
    plan.long_commute_weeks(college, one, board.calendars[one]),
    plan.long_commute_weeks(college, other, board.calendars[other]),
  )
  after = max(
    plan.long_commute_weeks(college, one, one_after),
    plan.long_commute_weeks(college, other, other_after),
  )
  if after >= before { return false }

  board.restore(one, one_after)
  board.restore(other, other_after)
  proof drafts.headcounts_with(old board.calendars, one, one_after)
  proof drafts.headcounts_with(
    (old board.calendars).with_item_at(one, one_after),
    other,
    other_after,
  )
  if there.hours(college) > here.hours(college) { _ = needless_weeks.drop_for(edit board, one) }
  if here.hours(college) > there.hours(college) { _ = needless_weeks.drop_for(edit board, other) }
  true
}

// Returns the `block_weeks` weeks from `first`, if the student spends them all at one site.
fn block_from(board: Board, student: Size, first: Weeks) -> Block? {
  proved require student < board.calendars.size
  claim if result is some(part) { drafts.is_within([part], board.calendars[student]) }

  college = board.college
  whole = try board.calendars[student].first_where(block => block.weeks.has(first))
  end = first + college.specialties[whole.specialty(college)].block_weeks
  if end > whole.weeks.end { return none }
  Block { site: whole.site, weeks: Span { first, end } }
}
