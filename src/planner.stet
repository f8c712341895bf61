// Runs the steps of the search in order.
import ./board { Board }
import ./by_hand
import ./college { College }
import ./drafts
import ./moves
import ./needless_weeks
import ./plan { Plan }
import ./queues
import ./rework
import ./rules
import ./scarcity
import ./trades
import ./turns

pub fn make_plan(college: College) -> Plan {
  proved require rules.can_be_planned(college)
  claim result.college == college

  // Nobody is two blocks behind a classmate whose week they could take.
  claim rules.has_even_turns(college, result.calendars)

  // If filling the places by hand makes everyone ready, so does the plan.
  claim if by_hand.filled(Board.new(college)).is_everyone_ready() {
    rules.is_everyone_ready(college, result.calendars)
  }

  // Nobody has a week that they don't need.
  claim rules.has_no_needless_weeks(college, result.calendars)

  // It can't stop the program, unless in a function that adds up hours or costs, where the prover
  // knows no limit to the totals. `demand` has to be listed, though `stet prove` notes otherwise.
  claim never panics except [
    plan.planned_hours,
    plan.missing_hours,
    plan.missing_without_lab,
    Board.total_missing,
    plan.long_commute_weeks,
    rework.Search.cost,
    prelude.overflow,
    prelude.Slice.sum,
    scarcity.demand,
    needless_weeks.surplus_by,
  ]

  search(Board.new(college))
}

// Plans the hours that are still missing. It may move any block that isn't held.
pub fn plan_around(start: Plan) -> Plan {
  proved require drafts.can_be_reworked(start.college)
  claim result.college == start.college and rules.has_even_turns(start.college, result.calendars)
  claim rules.has_no_needless_weeks(result.college, result.calendars)

  search(Board.of(start))
}

// The same, but much quicker, for a plan that has been reworked already.
pub fn top_up(start: Plan) -> Plan {
  proved require drafts.can_be_reworked(start.college)
  claim result.college == start.college and rules.has_even_turns(start.college, result.calendars)
  claim rules.has_no_needless_weeks(result.college, result.calendars)

  settle(Board.of(start), scarcity.planning_order(start.college))
}

// Whole blocks can leave gaps that a tight class can't afford. If it's short where filling the
// places by hand makes everyone ready, the search starts again from that.
fn search(start: Board) -> Plan {
  proved require rules.is_valid_plan(start.college, start.calendars)
  claim result.college == start.college and rules.has_even_turns(result.college, result.calendars)
  claim rules.has_no_needless_weeks(result.college, result.calendars)
  claim if by_hand.filled(start).is_everyone_ready() {
    rules.is_everyone_ready(result.college, result.calendars)
  }

  made = search_from(start)
  if made.ready_count() == made.calendars.size { return made }

  filled = by_hand.filled(start)
  if filled.is_everyone_ready() { search_from(filled) } else { made }
}

fn search_from(take board: Board) -> Plan {
  proved require rules.is_valid_plan(board.college, board.calendars)
  claim result.college == old board.college
    and rules.has_even_turns(result.college, result.calendars)
  claim rules.has_no_needless_weeks(result.college, result.calendars)
  claim drafts.keeps_everyone_ready(result.college, old board.calendars, result.calendars)

  order = scarcity.planning_order(board.college)
  queues.share_out(edit board, order)
  for goal in rework.Goal.all { rework.improve(edit board, order, goal) }

  rework.pull_forward(edit board, order)
  settle(board, order)
}

fn settle(take board: Board, order: [Size]) -> Plan {
  proved require board.college.has_specialties(order)
  proved require rules.is_valid_plan(board.college, board.calendars)
  claim result.college == old board.college
    and rules.has_even_turns(result.college, result.calendars)
  claim rules.has_no_needless_weeks(result.college, result.calendars)
  claim drafts.keeps_everyone_ready(result.college, old board.calendars, result.calendars)

  spec college = board.college
  spec start = board.calendars
  while use_empty_places(edit board, order) {
    invariant drafts.keeps_everyone_ready(college, start, board.calendars)
  }

  // Each of these steps can make work for the others, so they go round until none changes anything.
  var has_gained = false
  loop {
    invariant drafts.keeps_everyone_ready(college, start, board.calendars)

    has_given_turns = turns.even_out(edit board)
    spec evened = board.calendars
    has_traded = trades.share_commutes(edit board)
    prove drafts.keeps_everyone_ready(college, start, board.calendars)
    spec traded = board.calendars
    has_moved = moves.use_near_places(edit board)
    prove drafts.keeps_everyone_ready(college, start, board.calendars)
    has_dropped = needless_weeks.drop_all(edit board)
    prove drafts.keeps_everyone_ready(college, start, board.calendars)
    if not (has_gained or has_given_turns or has_traded or has_moved or has_dropped) {
      proof turns.same_work_keeps_turns(college, evened, traded)
      proof turns.same_work_keeps_turns(college, traded, board.calendars)
      break
    }

    has_gained = use_empty_places(edit board, order)
  }

  made = board.finish()
  prove drafts.keeps_everyone_ready(college, board.calendars, made.calendars)

  // Finishing only joins blocks, so the turns stay even and no week becomes needless.
  proof turns.same_work_keeps_turns(college, board.calendars, made.calendars)
  prove every at, student in college.students {
    rules.needs_every_week(college, student, made.calendars[at])
  } by {
    needless_weeks.same_work_same_needs(college, student, board.calendars[at], made.calendars[at])
  }

  made
}

// Reworking can leave places free. This fills them, and returns whether it also moved any blocks
// for more hours, which can free others.
fn use_empty_places(edit board: Board, order: [Size]) -> Bool {
  proved require board.college.has_specialties(order)
  proved require rules.is_valid_plan(board.college, board.calendars)
  claim rules.is_valid_plan(board.college, board.calendars)
  claim board.college == old board.college
  claim drafts.keeps_everyone_ready(board.college, old board.calendars, board.calendars)

  queues.share_out(edit board, order)
  queues.gather_pieces(edit board, order) or rework.catch_up(edit board, order)
}
