// The search's last step. It fills empty places and applies the rules of fairness, until there's
// nothing left for either to do.
import ./board { Board }
import ./college { College }
import ./drafts
import ./moves
import ./needless_weeks
import ./plan { Block, Plan }
import ./queues
import ./rework
import ./rules
import ./trades
import ./turns

part proofs/settling

// `order` is the planning order of the specialties.
pub fn settle(take board: Board, order: [Size]) -> Plan {
  proved require board.college.has_specialties(order)
  proved require rules.is_valid_plan(board.college, board.calendars)
  claim result.college == old board.college
    and rules.has_even_turns(result.college, result.calendars)
  claim rules.has_no_needless_weeks(result.college, result.calendars)
  claim drafts.keeps_everyone_ready(result.college, old board.calendars, result.calendars)

  while use_empty_places(edit board, order) {}

  // Each of these can make work for the other, so they go round until neither changes anything.
  var has_gained = false
  while make_fair(edit board) or has_gained { has_gained = use_empty_places(edit board, order) }

  made = board.finish()
  proof joining_keeps_rules(board.college, board.calendars, made.calendars)
  made
}

// Evens out turns, shares out and shortens long commutes, and takes back needless weeks. Returns
// whether any of those changed something.
fn make_fair(edit board: Board) -> Bool {
  proved require rules.is_valid_plan(board.college, board.calendars)
  claim rules.is_valid_plan(board.college, board.calendars)
  claim result or rules.has_even_turns(board.college, board.calendars)
  claim rules.has_no_needless_weeks(board.college, board.calendars)
  claim drafts.keeps_everyone_ready(board.college, old board.calendars, board.calendars)

  var has_changed = turns.even_out(edit board)
  spec evened = board.calendars
  if trades.share_commutes(edit board) { has_changed = true }
  if moves.use_near_places(edit board) { has_changed = true }
  if needless_weeks.drop_all(edit board) { has_changed = true }

  // If nothing changed, blocks were at most joined, so the turns are still even.
  proof if not has_changed {
    turns.same_work_keeps_turns(board.college, evened, board.calendars)
  }

  has_changed
}

// Other steps can leave places empty. This fills them, and returns whether it also moved any blocks
// for more hours, which can empty others.
fn use_empty_places(edit board: Board, order: [Size]) -> Bool {
  proved require board.college.has_specialties(order)
  proved require rules.is_valid_plan(board.college, board.calendars)
  claim rules.is_valid_plan(board.college, board.calendars)
  claim board.college == old board.college
  claim drafts.keeps_everyone_ready(board.college, old board.calendars, board.calendars)

  // `catch_up` would fill the same places, but it goes by the class list. This first offers them to
  // the queue, a block at a time.
  queues.share_out(edit board, order)
  queues.gather_pieces(edit board, order) or rework.catch_up(edit board, order)
}
