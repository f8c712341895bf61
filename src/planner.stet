// Runs the steps of the search in order: it shares out the places, reworks the plan at random, and
// settles it. No step moves a held block.
import ./board { Board }
import ./by_hand
import ./college { College }
import ./drafts
import ./needless_weeks
import ./plan { Plan }
import ./queues
import ./rework
import ./rules
import ./scarcity
import ./settling

// Runs every step, starting from just the booked blocks.
pub fn make_plan(college: College) -> Plan {
  proved require rules.can_be_planned(college)
  claim result.college == college

  // Nobody is two blocks behind a classmate whose week they could take.
  claim rules.has_even_turns(college, result.calendars)

  // If filling the places by hand makes everyone ready, so does the plan.
  claim if by_hand.filled(Board.new(college)).is_everyone_ready() {
    rules.is_everyone_ready(college, result.calendars)
  }

  // Nobody has a week that they don't need.
  claim rules.has_no_needless_weeks(college, result.calendars)

  // It can't stop the program, unless in a function that adds up hours or costs, where the prover
  // knows no limit to the totals. `demand` has to be listed, though `stet prove` notes otherwise.
  claim never panics except [
    plan.planned_hours,
    plan.missing_hours,
    plan.missing_without_lab,
    Board.total_missing,
    plan.long_commute_weeks,
    rework.Search.cost,
    prelude.overflow,
    prelude.Slice.sum,
    scarcity.demand,
    needless_weeks.surplus_by,
  ]

  run_steps_with_fallback(Board.new(college))
}

// Runs every step, starting from the blocks of another plan.
pub fn search_from(start: Plan) -> Plan {
  proved require drafts.can_be_reworked(start.college)
  claim result.college == start.college and rules.has_even_turns(start.college, result.calendars)
  claim rules.has_no_needless_weeks(result.college, result.calendars)

  run_steps_with_fallback(Board.of(start))
}

// Runs only the last step, which is much quicker. It's for a plan that has been reworked already.
pub fn settle_only(start: Plan) -> Plan {
  proved require drafts.can_be_reworked(start.college)
  claim result.college == start.college and rules.has_even_turns(start.college, result.calendars)
  claim rules.has_no_needless_weeks(result.college, result.calendars)

  settling.settle(Board.of(start), scarcity.planning_order(start.college))
}

// Whole blocks can leave gaps that a tight class can't afford. If it's short where filling the
// places by hand makes everyone ready, the steps are run again from that.
fn run_steps_with_fallback(start: Board) -> Plan {
  proved require rules.is_valid_plan(start.college, start.calendars)
  claim result.college == start.college and rules.has_even_turns(result.college, result.calendars)
  claim rules.has_no_needless_weeks(result.college, result.calendars)
  claim if by_hand.filled(start).is_everyone_ready() {
    rules.is_everyone_ready(result.college, result.calendars)
  }

  made = run_steps(start)
  if made.ready_count() == made.calendars.size { return made }

  filled = by_hand.filled(start)
  if filled.is_everyone_ready() { run_steps(filled) } else { made }
}

fn run_steps(take board: Board) -> Plan {
  proved require rules.is_valid_plan(board.college, board.calendars)
  claim result.college == old board.college
    and rules.has_even_turns(result.college, result.calendars)
  claim rules.has_no_needless_weeks(result.college, result.calendars)
  claim drafts.keeps_everyone_ready(result.college, old board.calendars, result.calendars)

  order = scarcity.planning_order(board.college)
  queues.share_out(edit board, order)
  for goal in rework.Goal.all { rework.improve(edit board, order, goal) }

  rework.pull_forward(edit board, order)
  settling.settle(board, order)
}
