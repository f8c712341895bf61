// Gives a turn to each student who has fallen two blocks behind a classmate. Places go out in turns
// to begin with, but a student who can only go in certain weeks may find those weeks gone.
import ./board { Board, Need }
import ./college { Hours }
import ./cutting
import ./drafts
import ./plan { Block }
import ./rules
import ./term { Span, Weeks }

// The student gets those of the block's weeks that they can take, and that aren't booked.
data Handover { classmate: Size, block: Block }

// Hands blocks over until nobody is owed a turn, and returns whether anybody was. Each one leaves
// both students less short than the one who was behind, so it comes to an end.
pub fn even_out(edit board: Board) -> Bool {
  proved require rules.is_valid_plan(board.college, board.calendars)
  claim rules.is_valid_plan(board.college, board.calendars)

  var has_changed = false
  while give_turns(edit board) { has_changed = true }
  has_changed
}

// Gives at most one turn to each student in each specialty, starting with whoever is shortest.
fn give_turns(edit board: Board) -> Bool {
  proved require rules.is_valid_plan(board.college, board.calendars)
  claim rules.is_valid_plan(board.college, board.calendars)

  board.join_blocks()
  var has_changed = false
  for specialty in 0..board.college.specialties.size {
    if board.college.is_prerequisite(specialty) { continue }

    students = List<Size>.filled_by(board.calendars.size, at => at)
    for student in students.sorted_by(each => -board.missing(each, specialty)) {
      handover = best_handover(board, student, specialty) else continue
      hand_over(edit board, student, handover)
      board.fill(handover.classmate, specialty)
      has_changed = true
    }
  }

  has_changed
}

// The best has the most weeks. Then it's from whoever is furthest ahead, and at the nearest site.
fn best_handover(board: Board, student: Size, specialty: Size) -> Handover? {
  proved require board.has(student, specialty)

  college = board.college
  need = try board.need(student, specialty)
  person = college.students[student]
  var best: Handover? = none, best_rank: (Int, Hours, Int) = (0, 0, 0)
  for classmate in reverse 0..board.calendars.size {
    missing = board.missing(classmate, specialty)
    for held in board.calendars[classmate] {
      site = college.sites[held.site]
      if site.specialty != specialty or not person.can_reach(held.site) { continue }
      if need.missing - missing < site.weekly_hours * (2 * need.block_weeks) { continue }

      for first in held.weeks.first..held.weeks.end {
        if not can_pass(board, need, classmate, first) { continue }
        weeks = Span { first, end: min(first + need.block_weeks, held.weeks.end) }
        var count = 0
        for week in weeks.first..weeks.end {
          if can_pass(board, need, classmate, week) { count += 1 }
        }

        rank = (-count, missing, Int(person.commute(held.site)))
        if best is none or rank < best_rank {
          best = Handover { classmate, block: Block { site: held.site, weeks } }
          best_rank = rank
        }
      }
    }
  }

  best
}

// Whether the student with this need could take the week, and the classmate hasn't booked it.
fn can_pass(board: Board, need: Need, classmate: Size, week: Weeks) -> Bool {
  proved require classmate < board.calendars.size

  need.weeks.has(week)
    and not board.college.students[classmate].booked.any(block => block.weeks.has(week))
}

fn hand_over(edit board: Board, student: Size, handover: Handover) {
  Handover { classmate, block } = handover
  for week in block.weeks.first..block.weeks.end {
    need = board.need(student, block.specialty(board.college)) else return
    if not can_pass(board, need, classmate, week) { continue }
    weeks = Span { first: week, end: week + 1 }
    board.restore(classmate, cutting.reassigned(board.calendars[classmate], weeks, none))
    board.book(student, Block { site: block.site, weeks })
  }
}
