// Shares out the empty places, one specialty at a time, among the students who queue for it.
import ./board { Aim, Board, Priority }
import ./college { College, Hours }
import ./drafts
import ./plan { Block }
import ./rules

// A student's place in the queue for a specialty. The first field that differs decides.
pub data Rank {
  hours_rank: Hours,
  shortfall_rank: Hours,  // Whoever has gone short in earlier specialties goes first.
  choices: Size,          // Then whoever can reach the fewest sites.
  student: Size,
}

pub Rank is Ordered

pub fn share_out(edit board: Board, order: [Size]) {
  proved require board.college.has_specialties(order)
  proved require rules.is_valid_plan(board.college, board.calendars)
  claim rules.is_valid_plan(board.college, board.calendars)
  claim drafts.keeps_everyone_ready(board.college, old board.calendars, board.calendars)

  for position, specialty in order { serve(edit board, specialty, order[..position]) }
}

fn serve(edit board: Board, specialty: Size, earlier: [Size]) {
  proved require specialty < board.college.specialties.size, board.college.has_specialties(earlier)
  proved require rules.is_valid_plan(board.college, board.calendars)
  claim rules.is_valid_plan(board.college, board.calendars)
  claim drafts.keeps_everyone_ready(board.college, old board.calendars, board.calendars)

  var queue = Heap<Rank>(), unfinished = List<Size>()
  for student in 0..board.calendars.size {
    rank = rank_of(board.college, student, board.calendars[student], specialty, earlier)
    queue.push(rank, (a, b) => a < b)
  }

  while queue.pop((a, b) => a < b) is some(first) {
    invariant every waiting in queue.items() { waiting.student < board.calendars.size }
    invariant every student in unfinished { student < board.calendars.size }
    invariant drafts.has_grown(board.college, old board.calendars, board.calendars)

    if board.college.is_prerequisite(specialty) {
      if not give_whole(edit board, first.student, specialty) { unfinished.push(first.student) }
    } else if board.book_next(first.student, specialty) {
      blocks = board.calendars[first.student]
      queue.push(rank_of(board.college, first.student, blocks, specialty, earlier), (a, b) => a < b)
    }
  }

  // Those who can't finish a prerequisite get only what's left of it.
  for student in unfinished { board.fill(student, specialty) }
  proof drafts.growing_keeps_valid(board.college, old board.calendars, board.calendars)
}

// After reworking, the pieces that students have of a prerequisite may add up to a whole one. This
// shares them out again if that lets one more student finish, and returns whether it did.
pub fn gather_pieces(edit board: Board, order: [Size]) -> Bool {
  proved require board.college.has_specialties(order)
  proved require rules.is_valid_plan(board.college, board.calendars)
  claim rules.is_valid_plan(board.college, board.calendars)
  claim board.college == old board.college
  claim drafts.keeps_everyone_ready(board.college, old board.calendars, board.calendars)

  for position, specialty in order {
    if not board.college.is_prerequisite(specialty) { continue }

    var trial = copy board
    for student in 0..trial.calendars.size {
      if trial.missing(student, specialty) > 0 { trial.release_unfinished(student, specialty) }
    }

    serve(edit trial, specialty, order[..position])
    if finished_count(trial, specialty) > finished_count(board, specialty) {
      board = trial
      return true
    }
  }

  false
}

fn finished_count(board: Board, specialty: Size) -> Size {
  proved require specialty < board.college.specialties.size

  var count = 0
  for student in 0..board.calendars.size {
    if board.missing(student, specialty) == 0 { count += 1 }
  }

  count
}

// Gives the student all the hours that they lack in the specialty, or else none, and returns false.
fn give_whole(edit board: Board, student: Size, specialty: Size) -> Bool {
  proved require board.has(student, specialty)
  claim drafts.has_grown(board.college, old board.calendars, board.calendars)
  claim if result {
    rules.is_met(
      board.college,
      board.college.students[student],
      board.calendars[student],
      specialty,
    )
  } else {
    board.calendars == old board.calendars
  }

  original = copy board.calendars[student]
  for priority in [Priority.whole_block, Priority.long_hours] {
    invariant board.calendars == old board.calendars

    board.fill(student, specialty, Aim { priority })
    if board.missing(student, specialty) == 0 { return true }
    board.restore(student, original)
  }

  false
}

// Usually whoever has the fewest hours goes first, and gets one block. But half of a prerequisite
// leads nowhere, so there whoever is closest to finishing goes first, and gets all the hours.
pub fn rank_of(
  college: College,
  student: Size,
  blocks: [Block],
  specialty: Size,
  earlier: [Size],
) -> Rank {
  proved require student < college.students.size and specialty < college.specialties.size
  proved require college.has_specialties(earlier)

  person = college.students[student]
  missing = plan.missing_hours(college, person, blocks, specialty)
  Rank {
    hours_rank: if college.is_prerequisite(specialty) { missing } else { -missing },
    shortfall_rank: -earlier.sum(other => plan.missing_hours(college, person, blocks, other)),
    choices: college.sites_in_reach(student, specialty).size,
    student,
  }
}
