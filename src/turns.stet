// Gives a turn to each student who has fallen two blocks behind a classmate. Places go out in turns
// to begin with, but a student who can only go in certain weeks may find those weeks gone.
import ./board { Board, Need }
import ./college { College, Hours, Student }
import ./cutting
import ./drafts
import ./plan { Block }
import ./rules
import ./term { Span, Weeks, max_weeks }

part proofs/turns

data Handover { classmate: Size, site: Size, weeks: List<Weeks> }

// Hands blocks over until nobody is owed a turn, and returns whether anybody was. Each one leaves
// both students less short than the one who was behind, so it comes to an end.
pub fn even_out(edit board: Board) -> Bool {
  proved require rules.is_valid_plan(board.college, board.calendars)
  claim rules.is_valid_plan(board.college, board.calendars)
  claim rules.has_even_turns(board.college, board.calendars)
  claim drafts.keeps_everyone_ready(board.college, old board.calendars, board.calendars)

  var has_changed = false
  while give_turns(edit board) { has_changed = true }
  has_changed
}

// Gives at most one turn to each student in each specialty, starting with whoever is shortest.
fn give_turns(edit board: Board) -> Bool {
  proved require rules.is_valid_plan(board.college, board.calendars)
  claim rules.is_valid_plan(board.college, board.calendars)
  claim result or rules.has_even_turns(board.college, board.calendars)
  claim drafts.keeps_everyone_ready(board.college, old board.calendars, board.calendars)

  board.join_blocks()
  var has_changed = false
  for specialty in 0..board.college.specialties.size {
    invariant has_changed or every done in 0..specialty {
      every student in 0..board.calendars.size {
        is_owed_nothing(board.college, board.calendars, student, done)
      }
    }

    if board.college.is_prerequisite(specialty) { continue }
    if give_turns_in(edit board, specialty) { has_changed = true }
  }

  prove has_changed or rules.has_even_turns(board.college, board.calendars) by {
    if not has_changed { nobody_is_owed(board.college, board.calendars) }
  }

  has_changed
}

fn give_turns_in(edit board: Board, specialty: Size) -> Bool {
  proved require specialty < board.college.specialties.size,
    not board.college.is_prerequisite(specialty)
  proved require rules.is_valid_plan(board.college, board.calendars)
  claim rules.is_valid_plan(board.college, board.calendars)
  claim result or board.calendars == old board.calendars
  claim result or every student in 0..board.calendars.size {
    is_owed_nothing(board.college, board.calendars, student, specialty)
  }

  claim drafts.keeps_everyone_ready(board.college, old board.calendars, board.calendars)

  var has_changed = false
  queue = shortest_first(board, specialty)
  for position, student in queue {
    // Only someone who's short is given a turn.
    invariant not has_changed or not rules.is_everyone_ready(board.college, old board.calendars)
    invariant has_changed or every done in queue[..position] {
      is_owed_nothing(board.college, board.calendars, done, specialty)
    }

    handover = best_handover(board, student, specialty) else continue
    hand_over(edit board, student, handover)
    spec before = board.calendars
    board.fill(handover.classmate, specialty)
    proof drafts.growing_keeps_valid(board.college, before, board.calendars)
    has_changed = true
  }

  has_changed
}

fn shortest_first(board: Board, specialty: Size) -> List<Size> {
  proved require specialty < board.college.specialties.size
  claim every student in result { student < board.calendars.size }
  claim every student in 0..board.calendars.size { result.has(student) }

  students = List<Size>.filled_by(board.calendars.size, at => at)
  students.sorted_by(student => -board.missing(student, specialty))
}

// The best has the most weeks. Then it's from whoever is furthest ahead, and at the nearest site.
fn best_handover(board: Board, student: Size, specialty: Size) -> Handover? {
  proved require board.has(student, specialty), not board.college.is_prerequisite(specialty)
  claim match result {
    some(handover) => can_hand_over(board, student, handover)
    none => is_owed_nothing(board.college, board.calendars, student, specialty)
  }

  claim if rules.is_everyone_ready(board.college, board.calendars) { result is none }

  college = board.college
  need = try board.need(student, specialty)
  person = college.students[student]
  var best: Handover? = none, best_rank: (Int, Hours, Int) = (0, 0, 0)
  for classmate in reverse 0..board.calendars.size {
    missing = board.missing(classmate, specialty)

    // None could be better.
    if best is not none and best_rank <= (-need.block_weeks, missing, 0) { continue }

    for at, theirs in board.calendars[classmate] {
      invariant if best is some(handover) { can_hand_over(board, student, handover) }
      invariant best is not none or every done in classmate + 1..board.calendars.size {
        gives_nothing(board, student, specialty, done, board.calendars[done])
      }

      invariant best is not none
        or gives_nothing(board, student, specialty, classmate, board.calendars[classmate][..at])

      site = college.sites[theirs.site]
      if site.specialty != specialty or not person.can_reach(theirs.site) { continue }
      if need.missing - missing < site.weekly_hours * (2 * need.block_weeks) { continue }

      weeks = weeks_to_pass(need, college.students[classmate], theirs)
      if weeks.is_empty() { continue }
      rank = (-weeks.size, missing, Int(person.commute(theirs.site)))
      if best is none or rank < best_rank {
        best = Handover { classmate, site: theirs.site, weeks }
        best_rank = rank
      }
    }
  }

  best
}

// Returns the most weeks that the student could take within a block's length, of those that the
// classmate has in this block and that aren't held.
fn weeks_to_pass(need: Need, classmate: Student, theirs: Block) -> List<Weeks> {
  claim every week in result { can_pass(need, classmate, theirs, week) }
  claim not result.is_empty()
    or every week in 0..max_weeks { not can_pass(need, classmate, theirs, week) }

  var open = List<Weeks>()
  for week in theirs.weeks.first..theirs.weeks.end {
    is_held = classmate.held.any(block => block.site == theirs.site and block.weeks.has(week))
    if need.weeks.has(week) and not is_held { open.push(week) }
  }

  first =
    open.min_by(from => -open.count(week => from <= week < from + need.block_weeks)) else return []
  open.filter(week => first <= week < first + need.block_weeks)
}

fn hand_over(edit board: Board, student: Size, handover: Handover) {
  proved require rules.is_valid_plan(board.college, board.calendars)
  proved require can_hand_over(board, student, handover)
  claim rules.is_valid_plan(board.college, board.calendars)

  Handover { classmate, site, weeks } = handover
  for week in 0..board.college.term.weeks {
    invariant every later in weeks {
      later < week or can_move(board, student, classmate, site, later)
    }

    if weeks.has(week) { move_week(edit board, student, classmate, site, week) }
  }
}

fn move_week(edit board: Board, student: Size, classmate: Size, site: Size, week: Weeks) {
  proved require rules.is_valid_plan(board.college, board.calendars)
  proved require can_move(board, student, classmate, site, week)
  claim rules.is_valid_plan(board.college, board.calendars)
  claim every other in 0..max_weeks {
    other == week
      or not can_move(old board, student, classmate, site, other)
      or can_move(board, student, classmate, site, other)
  }

  spec college = board.college
  block = Block { site, weeks: Span.one_week(week) }
  give_up(edit board, classmate, block)
  spec before = board.calendars
  board.book(student, block)
  proof drafts.weeks_with(before[student], block, board.calendars[student])
  proof drafts.one_more_adds(
    college,
    college.students[student],
    before[student],
    block,
    board.calendars[student],
  )
  proof drafts.growing_keeps_valid(college, before, board.calendars)
}

// Nothing depends on a specialty that's nobody's prerequisite, so the plan stays valid.
fn give_up(edit board: Board, student: Size, part: Block) {
  proved require rules.is_valid_plan(board.college, board.calendars)
  proved require part.weeks.size() == 1 and can_give_up(board, student, part.site, part.weeks.first)
  claim rules.is_valid_plan(board.college, board.calendars)
  claim board.calendars == (old board.calendars).with_item_at(student, board.calendars[student])
  claim drafts.has_room(board.college, board.calendars, part)
  claim every week: Int {
    part.weeks.has(week)
      or rules.is_at(board.calendars[student], part.site, week)
        == rules.is_at((old board.calendars)[student], part.site, week)
  }

  blocks = board.calendars[student]
  at = blocks.find_where(block => block.weeks.has(part.weeks.first))
    else panic("it's a part of one")
  fewer = cutting.reassigned(blocks, at, part.weeks, none)
  spec person = board.college.students[student]
  prove drafts.keeps_other_hours(board.college, part.specialty(board.college), blocks, fewer)
  proof drafts.valid_means(board.college, person, blocks)
  proof drafts.prerequisites_carry_over(board.college, person, blocks, fewer)
  board.restore(student, fewer)
}
