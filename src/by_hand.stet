// Fills the places as a coordinator would by hand. That takes no account of blocks, turns or
// commutes, but it leaves no gap, so it can fit in a class that whole blocks leave short.
import ./board { Board }
import ./drafts
import ./plan { Block }
import ./rules
import ./term { Span, Weeks }

// Goes through the weeks in order, and in each the students in order.
pub fn filled(take board: Board) -> Board {
  proved require rules.is_valid_plan(board.college, board.calendars)
  claim result.college == old board.college
    and rules.is_valid_plan(result.college, result.calendars)

  for week in 0..board.college.term.weeks {
    for student in 0..board.calendars.size {
      block = place_for(board, student, week) else continue
      spec before = board.calendars
      board.book(student, block)
      proof drafts.grows_by_one(board.college, before, student, block, board.calendars[student])
      proof drafts.growing_keeps_valid(board.college, before, board.calendars)
    }
  }

  board.join_blocks()
  board
}

// Returns an empty place in the first listed specialty that the student lacks, may start and can
// get one in.
fn place_for(board: Board, student: Size, week: Weeks) -> Block? {
  proved require student < board.calendars.size and week < board.college.term.weeks
  claim if result is some(block) {
    drafts.can_add(board.college, board.college.students[student], board.calendars[student], block)
      and drafts.has_room(board.college, board.calendars, block)
  }

  college = board.college
  for specialty in 0..college.specialties.size {
    need = board.need(student, specialty) else continue
    if not need.weeks.has(week) { continue }

    // On a tie, this is the first listed.
    site = college.sites_in_reach(student, specialty)
        .filter(at => board.vacancies[at].weeks_with_room.has(week))
        .min_by(at => -college.sites[at].weekly_hours)
      else continue
    return Block { site, weeks: Span.one_week(week) }
  }

  none
}
