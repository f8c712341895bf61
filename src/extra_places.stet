// Works out the plan that the college could have if its sites gave it more places. The calendars
// of students who are already ready aren't touched.
import ./board { Board }
import ./college { College, Hours, Site }
import ./plan { Block, Plan }
import ./rules
import ./scarcity
import ./term { Span }

type Choice = easiest_to_grant | earliest | fastest

// The ways to complete a calendar, from the one that changes least. The last packs the hours into
// as few weeks as possible, so it works whenever the student has the time.
table Attempt  | keeps_blocks: Bool | fills_gaps: Bool | choice: Choice {
  top_up       | true               | true             | :easiest_to_grant
  top_up_early | true               | true             | :earliest
  afresh       | false              | true             | :easiest_to_grant
  afresh_early | false              | true             | :earliest
  whole_blocks | false              | false            | :earliest
  packed       | false              | false            | :fastest
}

// The result's college has the extra places added to its sites.
pub fn plan_if_granted(made: Plan) -> Plan {
  var board = Board.of(made)
  order = scarcity.planning_order(made.college)
  for student in 0..made.calendars.size {
    if not made.is_ready(student) { complete(edit board, student, order) }
  }

  board.finish_for(with_room_for(made.college, board.calendars))
}

fn with_room_for(college: College, calendars: [List<Block>]) -> College {
  College {
    ..college,
    sites: List.filled_by(college.sites.size, at => {
      Site { ..college.sites[at], places: places_needed(college.sites[at].places, calendars, at) }
    }),
  }
}

fn places_needed(places: [Size], calendars: [List<Block>], site: Size) -> List<Size> {
  claim result.size == places.size

  // There's room for everyone, and a place is added only where a student would fill it.
  claim every week, needed in result {
    headcount = rules.headcount(calendars, site, week)
    needed >= headcount
      and needed >= places[week]
      and (needed == places[week] or needed == headcount)
  }

  List.filled_by(places.size, week => max(places[week], plan.headcount(calendars, site, week)))
}

// Keeps the attempt that leaves the fewest hours missing, then the one that asks for the fewest
// places, and then the one that piles them up least.
fn complete(edit board: Board, student: Size, order: [Size]) {
  original = copy board.calendars[student]
  var best = original, best_cost = cost(board, student, order)
  for attempt in Attempt.all {
    if not attempt.keeps_blocks {
      for specialty in order { board.release(student, specialty) }
    }

    for specialty in order {
      if attempt.fills_gaps { board.fill(student, specialty) }
      while extra_block(board, student, specialty, attempt.choice) is some(block) {
        board.book(student, block)
      }
    }

    attempt_cost = cost(board, student, order)
    if attempt_cost < best_cost {
      best = board.calendars[student]
      best_cost = attempt_cost
    }

    board.restore(student, original)
  }

  board.restore(student, best)
}

fn cost(board: Board, student: Size, order: [Size]) -> (Hours, Int, Int) {
  missing = order.sum(specialty => board.missing(student, specialty))
  var extra_weeks = 0, crowding = 0
  for block in board.calendars[student] {
    for spare in board.spare_places[block.site][block.weeks.first..block.weeks.end] {
      if spare >= 0 { continue }
      extra_weeks += 1
      crowding -= spare
    }
  }

  (missing, extra_weeks, crowding)
}

// Returns the student's next block, whether or not its site has room.
fn extra_block(board: Board, student: Size, specialty: Size, choice: Choice) -> Block? {
  college = board.college
  need = try board.need(student, specialty)
  var best: Block? = none, best_rank = (0, 0, 0, 0)
  for at in college.sites_in_reach(student, specialty) {
    site = college.sites[at]
    wanted = need.block_length(site)
    commute = Int(college.students[student].commute(at))
    var run = 0  // How many weeks in a row the student has, starting with `first`.
    for first in reverse 0..college.term.weeks {
      run = if need.weeks.has(first) { run + 1 } else { 0 }
      if run == 0 { continue }

      block = Block { site: at, weeks: Span { first, end: first + min(run, wanted) } }
      weeks_lacking = wanted - block.weeks.size()
      rank: (Int, Int, Int, Int) = match choice {
        :easiest_to_grant => (weeks_lacking, strain(board, block), commute, first)
        :earliest => (weeks_lacking, first, strain(board, block), commute)
        :fastest => (-site.weekly_hours.units, first, strain(board, block), commute)
      }

      if best is none or rank < best_rank {
        best = block
        best_rank = rank
      }
    }
  }

  best
}

// A site finds one more place more easily than a third or a fourth, and least easily in a week when
// it has no supervisor at all.
fn strain(board: Board, block: Block) -> Int {
  var total = 0
  for week in block.weeks.first..block.weeks.end {
    spare = board.spare_places[block.site][week]
    if spare <= 0 { total += 1 - spare }
    if board.college.sites[block.site].places[week] == 0 { total += 2 }
  }

  total
}
