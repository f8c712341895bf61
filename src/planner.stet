// Shares out the places, one specialty at a time.
import ./board { Aim, Board, Priority }
import ./by_hand
import ./college { College, Hours }
import ./drafts
import ./plan { Block, Plan }
import ./rework
import ./rules
import ./scarcity
import ./needless_weeks
import ./trades
import ./turns

pub fn make_plan(college: College) -> Plan {
  proved require rules.can_be_planned(college)
  claim result.college == college

  // Nobody is two blocks behind a classmate whose week they could take.
  claim rules.has_even_turns(college, result.calendars)

  // If filling the places by hand makes everyone ready, so does the plan.
  claim if by_hand.filled(Board.new(college)).is_everyone_ready() {
    rules.is_everyone_ready(college, result.calendars)
  }

  // Nobody has a week that they don't need.
  claim rules.has_no_needless_weeks(college, result.calendars)

  // It can't stop the program, unless in a function that adds up hours or costs, where the prover
  // knows no limit to the totals. `demand` has to be listed, though `stet prove` notes otherwise.
  claim never panics except [
    plan.planned_hours,
    plan.missing_hours,
    plan.missing_without_lab,
    Board.total_missing,
    plan.long_commute_weeks,
    rework.Search.cost,
    prelude.overflow,
    prelude.Slice.sum,
    scarcity.demand,
    needless_weeks.surplus_by,
  ]

  search(Board.new(college))
}

// Plans the hours that are still missing. It may move any block that isn't held.
pub fn plan_around(start: Plan) -> Plan {
  proved require drafts.can_be_reworked(start.college)
  claim result.college == start.college and rules.has_even_turns(start.college, result.calendars)
  claim rules.has_no_needless_weeks(result.college, result.calendars)

  search(Board.of(start))
}

// The same, but much quicker, for a plan that has been reworked already.
pub fn top_up(start: Plan) -> Plan {
  proved require drafts.can_be_reworked(start.college)
  claim result.college == start.college and rules.has_even_turns(start.college, result.calendars)
  claim rules.has_no_needless_weeks(result.college, result.calendars)

  settle(Board.of(start), scarcity.planning_order(start.college))
}

// Whole blocks can leave gaps that a tight class can't afford. If it's short where filling the
// places by hand makes everyone ready, the search starts again from that.
fn search(start: Board) -> Plan {
  proved require rules.is_valid_plan(start.college, start.calendars)
  claim result.college == start.college and rules.has_even_turns(result.college, result.calendars)
  claim rules.has_no_needless_weeks(result.college, result.calendars)
  claim if by_hand.filled(start).is_everyone_ready() {
    rules.is_everyone_ready(result.college, result.calendars)
  }

  made = search_from(start)
  if made.ready_count() == made.calendars.size { return made }

  filled = by_hand.filled(start)
  if filled.is_everyone_ready() { search_from(filled) } else { made }
}

fn search_from(take board: Board) -> Plan {
  proved require rules.is_valid_plan(board.college, board.calendars)
  claim result.college == old board.college
    and rules.has_even_turns(result.college, result.calendars)
  claim rules.has_no_needless_weeks(result.college, result.calendars)
  claim drafts.keeps_everyone_ready(result.college, old board.calendars, result.calendars)

  order = scarcity.planning_order(board.college)
  share_out(edit board, order)
  for goal in rework.Goal.all { rework.improve(edit board, order, goal) }

  rework.pull_forward(edit board, order)
  settle(board, order)
}

fn settle(take board: Board, order: [Size]) -> Plan {
  proved require board.college.has_specialties(order)
  proved require rules.is_valid_plan(board.college, board.calendars)
  claim result.college == old board.college
    and rules.has_even_turns(result.college, result.calendars)
  claim rules.has_no_needless_weeks(result.college, result.calendars)
  claim drafts.keeps_everyone_ready(result.college, old board.calendars, result.calendars)

  spec college = board.college
  spec start = board.calendars
  while use_empty_places(edit board, order) {
    invariant drafts.keeps_everyone_ready(college, start, board.calendars)
  }

  // Each of these steps can make work for the others, so they go round until none changes anything.
  var has_gained = false
  loop {
    invariant drafts.keeps_everyone_ready(college, start, board.calendars)

    has_given_turns = turns.even_out(edit board)
    spec evened = board.calendars
    has_traded = trades.share_commutes(edit board)
    prove drafts.keeps_everyone_ready(college, start, board.calendars)
    spec traded = board.calendars
    has_moved = trades.use_near_places(edit board)
    prove drafts.keeps_everyone_ready(college, start, board.calendars)
    has_dropped = needless_weeks.drop_all(edit board)
    prove drafts.keeps_everyone_ready(college, start, board.calendars)
    if not (has_gained or has_given_turns or has_traded or has_moved or has_dropped) {
      proof turns.same_work_keeps_turns(college, evened, traded)
      proof turns.same_work_keeps_turns(college, traded, board.calendars)
      break
    }

    has_gained = use_empty_places(edit board, order)
  }

  made = board.finish()
  prove drafts.keeps_everyone_ready(college, board.calendars, made.calendars)

  // Finishing only joins blocks, so the turns stay even and no week becomes needless.
  proof turns.same_work_keeps_turns(college, board.calendars, made.calendars)
  prove every at, student in college.students {
    rules.needs_every_week(college, student, made.calendars[at])
  } by {
    needless_weeks.same_work_same_needs(college, student, board.calendars[at], made.calendars[at])
  }

  made
}

// Reworking can leave places free. This fills them, and returns whether it also moved any blocks
// for more hours, which can free others.
fn use_empty_places(edit board: Board, order: [Size]) -> Bool {
  proved require board.college.has_specialties(order)
  proved require rules.is_valid_plan(board.college, board.calendars)
  claim rules.is_valid_plan(board.college, board.calendars)
  claim board.college == old board.college
  claim drafts.keeps_everyone_ready(board.college, old board.calendars, board.calendars)

  share_out(edit board, order)
  gather_pieces(edit board, order) or rework.catch_up(edit board, order)
}

// A student's place in the queue for a specialty. The first field that differs decides.
pub data Turn {
  hours_rank: Hours,
  shortfall_rank: Hours,  // Whoever has gone short in earlier specialties goes first.
  choices: Size,          // Then whoever can reach the fewest sites.
  student: Size,
}

pub Turn is Ordered

fn share_out(edit board: Board, order: [Size]) {
  proved require board.college.has_specialties(order)
  proved require rules.is_valid_plan(board.college, board.calendars)
  claim rules.is_valid_plan(board.college, board.calendars)
  claim drafts.keeps_everyone_ready(board.college, old board.calendars, board.calendars)

  for position, specialty in order { take_turns(edit board, specialty, order[..position]) }
}

fn take_turns(edit board: Board, specialty: Size, earlier: [Size]) {
  proved require specialty < board.college.specialties.size, board.college.has_specialties(earlier)
  proved require rules.is_valid_plan(board.college, board.calendars)
  claim rules.is_valid_plan(board.college, board.calendars)
  claim drafts.keeps_everyone_ready(board.college, old board.calendars, board.calendars)

  var queue = Heap<Turn>(), unfinished = List<Size>()
  for student in 0..board.calendars.size {
    turn = turn_of(board.college, student, board.calendars[student], specialty, earlier)
    queue.push(turn, (a, b) => a < b)
  }

  while queue.pop((a, b) => a < b) is some(turn) {
    invariant every waiting in queue.items() { waiting.student < board.calendars.size }
    invariant every student in unfinished { student < board.calendars.size }
    invariant drafts.has_grown(board.college, old board.calendars, board.calendars)

    if board.college.is_prerequisite(specialty) {
      if not give_whole(edit board, turn.student, specialty) { unfinished.push(turn.student) }
    } else if board.book_next(turn.student, specialty) {
      next = turn_of(board.college, turn.student, board.calendars[turn.student], specialty, earlier)
      queue.push(next, (a, b) => a < b)
    }
  }

  // Those who can't finish a prerequisite get only what's left of it.
  for student in unfinished { board.fill(student, specialty) }
  proof drafts.growing_keeps_valid(board.college, old board.calendars, board.calendars)
}

// After reworking, the pieces that students hold of a prerequisite may add up to a whole one. This
// shares them out again if that lets one more student finish, and returns whether it did.
fn gather_pieces(edit board: Board, order: [Size]) -> Bool {
  proved require board.college.has_specialties(order)
  proved require rules.is_valid_plan(board.college, board.calendars)
  claim rules.is_valid_plan(board.college, board.calendars)
  claim board.college == old board.college
  claim drafts.keeps_everyone_ready(board.college, old board.calendars, board.calendars)

  for position, specialty in order {
    if not board.college.is_prerequisite(specialty) { continue }

    var trial = copy board
    for student in 0..trial.calendars.size {
      if trial.missing(student, specialty) > 0 { trial.release_unfinished(student, specialty) }
    }

    take_turns(edit trial, specialty, order[..position])
    if finished_count(trial, specialty) > finished_count(board, specialty) {
      board = trial
      return true
    }
  }

  false
}

fn finished_count(board: Board, specialty: Size) -> Size {
  proved require specialty < board.college.specialties.size

  var count = 0
  for student in 0..board.calendars.size {
    if board.missing(student, specialty) == 0 { count += 1 }
  }

  count
}

// Gives the student all the hours that they lack in the specialty, or else none, and returns false.
fn give_whole(edit board: Board, student: Size, specialty: Size) -> Bool {
  proved require board.has(student, specialty)
  claim drafts.has_grown(board.college, old board.calendars, board.calendars)
  claim if result {
    rules.is_met(
      board.college,
      board.college.students[student],
      board.calendars[student],
      specialty,
    )
  } else {
    board.calendars == old board.calendars
  }

  original = copy board.calendars[student]
  for priority in [Priority.whole_block, Priority.long_hours] {
    invariant board.calendars == old board.calendars

    board.fill(student, specialty, Aim { priority })
    if board.missing(student, specialty) == 0 { return true }
    board.restore(student, original)
  }

  false
}

// Usually a turn is one block, and goes to whoever has the fewest hours. But half of a prerequisite
// leads nowhere, so there a turn is all the hours, and goes to whoever is closest to finishing.
pub fn turn_of(
  college: College,
  student: Size,
  blocks: [Block],
  specialty: Size,
  earlier: [Size],
) -> Turn {
  proved require student < college.students.size and specialty < college.specialties.size
  proved require college.has_specialties(earlier)

  person = college.students[student]
  missing = plan.missing_hours(college, person, blocks, specialty)
  Turn {
    hours_rank: if college.is_prerequisite(specialty) { missing } else { -missing },
    shortfall_rank: -earlier.sum(other => plan.missing_hours(college, person, blocks, other)),
    choices: college.sites_in_reach(student, specialty).size,
    student,
  }
}
