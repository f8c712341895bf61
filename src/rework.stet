// Improves a plan by taking back a few students' blocks and booking them again in another way. A
// change is kept only if none of those students ends up shorter of hours in any specialty.
import random { Rng }
import ./board { Aim, Board, Priority }
import ./college { Hours }
import ./drafts
import ./plan { Block }
import ./rules

// The work is a fixed number of tries from a fixed seed, so the same files give the same plan.
const seed = 1
const tries_alone = 200

// While the goal is more hours, commutes are ignored. That lets a student who has a choice move
// further away, and free a place for one who hasn't.
pub table Goal     | tries_per_student: Int {
  more_hours       | 500
  fairer_commutes  | 400
  shorter_commutes | 100
}

// A student who might do better in a specialty.
data Wish { student: Size, specialty: Size }

// Lower is better, and the first field that differs decides. Squaring each student's long weeks
// makes it better to share them than to pile them on one person.
data Cost {
  missing: Hours = 0,
  makeup_blocks: Int = 0,
  long_weeks_squared: Int = 0,
  travel_minutes: Int = 0,
  lateness: Int = 0,
}

Cost is Ordered

// `order` is the planning order of the specialties.
type Search { goal: Goal, order: [Size], rng: Rng, prefers_whole_blocks: Bool = true }

pub fn improve(edit board: Board, order: [Size], goal: Goal) {
  proved require board.college.has_specialties(order)
  proved require rules.is_valid_plan(board.college, board.calendars)
  claim rules.is_valid_plan(board.college, board.calendars)
  claim drafts.nobody_loses_hours(board.college, old board.calendars, board.calendars)

  var search = Search { goal, order, rng: random.new(seed) }
  for _ in 0..goal.tries_per_student {
    wishes = search.wishes(board)
    if wishes.is_empty() { return }
    for _ in board.college.students {
      search.try_change(edit board, wishes[search.rng.below(wishes.size)])
    }
  }
}

// The search leaves blocks scattered over the term. This moves each one as early as it can go for
// nothing, which keeps the last weeks free for hours that are missed later.
pub fn pull_forward(edit board: Board, order: [Size]) {
  proved require board.college.has_specialties(order)
  proved require rules.is_valid_plan(board.college, board.calendars)
  claim rules.is_valid_plan(board.college, board.calendars)
  claim drafts.nobody_loses_hours(board.college, old board.calendars, board.calendars)

  search = Search { goal: :shorter_commutes, order, rng: random.new(seed) }
  for specialty in order {
    invariant rules.is_valid_plan(board.college, board.calendars)

    for student in 0..board.college.students.size {
      before = search.snapshot(board, [student])
      board.release(student, specialty)
      spec released = board.calendars
      board.fill(student, specialty, Aim { prefers_near: true })
      proof drafts.reworking(board.college, before.start, released, board.calendars)
      search.undo_if_worse(edit board, before)
    }
  }
}

// Whole blocks at near sites can leave a student short, though the empty places would do. This
// tries split blocks and longer hours for each one who's short, and returns whether anyone gained
// hours.
pub fn catch_up(edit board: Board, order: [Size]) -> Bool {
  proved require board.college.has_specialties(order)
  proved require rules.is_valid_plan(board.college, board.calendars)
  claim rules.is_valid_plan(board.college, board.calendars)
  claim drafts.nobody_loses_hours(board.college, old board.calendars, board.calendars)

  var has_gained = false
  for student in 0..board.college.students.size {
    missing = board.total_missing(student)
    if missing == 0 { continue }

    var search = Search {
      goal: :shorter_commutes,
      order,
      rng: random.new(seed),
      prefers_whole_blocks: false,
    }

    spec start = board.calendars
    original = copy board.calendars[student]
    search.try_alone(edit board, student)
    if board.total_missing(student) < missing {
      has_gained = true
      search.try_alone(edit board, student)  // This tidies a calendar that was only just found.
    } else {
      board.restore(student, original)
      prove board.calendars == start
    }
  }

  has_gained
}

fn Search.try_alone(edit self, edit board: Board, student: Size) {
  proved require board.college.has_specialties(@order), student < board.calendars.size
  proved require rules.is_valid_plan(board.college, board.calendars)
  claim rules.is_valid_plan(board.college, board.calendars)
  claim drafts.nobody_loses_hours(board.college, old board.calendars, board.calendars)
  claim drafts.only_changes([student], old board.calendars, board.calendars)

  for _ in 0..tries_alone {
    specialty = @rng.choice(@order) else return
    @try_group(edit board, [student], specialty)
  }
}

fn Search.wishes(self, board: Board) -> List<Wish> {
  proved require board.college.has_specialties(@order)
  claim every wish in result { board.has(wish.student, wish.specialty) }

  college = board.college
  var wishes = List<Wish>()
  for student, blocks in board.calendars {
    match @goal {
      :more_hours => for specialty in @order {
        if board.could_use_more(student, specialty) { wishes.push(Wish { student, specialty }) }
      }
      :fairer_commutes | :shorter_commutes => for block in blocks {
        matters = @goal == :shorter_commutes or college.is_long_commute(student, block.site)
        if block.is_makeup(college, college.students[student])
            or (matters and college.has_nearer_site(student, block.site)) {
          wishes.push(Wish { student, specialty: block.specialty(college) })
        }
      }
    }
  }

  wishes
}

// Reworks the calendars of the student and of up to two others.
fn Search.try_change(edit self, edit board: Board, wish: Wish) {
  proved require board.college.has_specialties(@order)
  proved require board.has(wish.student, wish.specialty)
  proved require rules.is_valid_plan(board.college, board.calendars)
  claim rules.is_valid_plan(board.college, board.calendars)
  claim drafts.nobody_loses_hours(board.college, old board.calendars, board.calendars)

  var group: List<Size> = [wish.student]
  for _ in 0..@rng.below(3) { group.push_unique(@rng.below(board.calendars.size)) }
  @try_group(edit board, group, wish.specialty)
}

fn Search.try_group(edit self, edit board: Board, group: [Size], specialty: Size) {
  proved require board.college.has_specialties(@order), specialty < board.college.specialties.size
  proved require every member in group { member < board.calendars.size }
  proved require rules.is_valid_plan(board.college, board.calendars)
  claim rules.is_valid_plan(board.college, board.calendars)
  claim drafts.nobody_loses_hours(board.college, old board.calendars, board.calendars)
  claim drafts.only_changes(group, old board.calendars, board.calendars)

  before = @snapshot(board, group)
  @release(edit board, group, specialty)
  spec released = board.calendars
  @rebook(edit board, group, specialty)
  proof drafts.reworking(board.college, before.start, released, board.calendars)
  @undo_if_worse(edit board, before)
}

// `calendars` has the group's, and `start` has everyone's.
data Snapshot {
  group: List<Size>,
  calendars: List<List<Block>>,
  cost: Cost,
  start: ProofOnly<List<List<Block>>>,
}

spec fn Snapshot.is_of_start(self) -> Bool {
  @calendars.size == @group.size
    and every at, member in @group { member < @start.size and @calendars[at] == @start[member] }
}

fn Search.snapshot(self, board: Board, group: [Size]) -> Snapshot {
  proved require every member in group { member < board.calendars.size }
  claim result.group == group and result.start == board.calendars and result.is_of_start()

  var calendars = List<List<Block>>()
  for member in group { calendars.push(board.calendars[member]) }
  Snapshot {
    group: copy group,
    calendars,
    cost: @cost(board, group),
    start: proof_only(board.calendars),
  }
}

// A change that's only as good is kept, since it may open the way to a better one.
fn Search.undo_if_worse(self, edit board: Board, before: Snapshot) {
  proved require before.is_of_start(), rules.is_valid_plan(board.college, before.start)
  proved require drafts.only_changes(before.group, before.start, board.calendars)
  proved require drafts.is_rework_of(board.college, before.start, board.calendars)
  claim rules.is_valid_plan(board.college, board.calendars)
  claim drafts.nobody_loses_hours(board.college, before.start, board.calendars)
  claim drafts.only_changes(before.group, before.start, board.calendars)

  // The order of these tests only matters for speed.
  if @cost(board, before.group) <= before.cost
      and all_keep_hours(board, before)
      and before.group.all(member => waits_for_lab(board, member)) {
    proof drafts.rework_is_valid(board.college, before.start, before.group, board.calendars)
    return
  }

  for at, member in before.group {
    invariant drafts.only_changes(before.group[at..], before.start, board.calendars)

    board.restore(member, before.calendars[at])
  }

  prove board.calendars == before.start
}

// A prerequisite that's booked again at shorter hours may come to rely on a later lab session.
fn waits_for_lab(board: Board, student: Size) -> Bool {
  proved require student < board.calendars.size

  board.college.students[student].lab.is_empty() or board.has_prerequisites(student)
}

fn all_keep_hours(board: Board, before: Snapshot) -> Bool {
  proved require before.is_of_start(),
    drafts.only_changes(before.group, before.start, board.calendars)
  claim result == drafts.nobody_loses_hours(board.college, before.start, board.calendars)

  college = board.college
  for at, member in before.group {
    person = college.students[member]
    if not plan.keeps_hours(college, person, before.calendars[at], board.calendars[member]) {
      return false
    }
  }

  true
}

// Each member gives up this specialty, and none, a few or all of the others.
fn Search.release(edit self, edit board: Board, group: [Size], specialty: Size) {
  proved require every member in group { member < board.calendars.size }
  proved require rules.is_valid_plan(board.college, board.calendars)
  claim drafts.only_changes(group, old board.calendars, board.calendars)
  claim drafts.has_shrunk(board.college, old board.calendars, board.calendars)

  for member in group {
    invariant drafts.has_shrunk(board.college, old board.calendars, board.calendars)

    share = [0.0, 0.2, 1.0][@rng.below(3)]
    for other in @order {
      if other == specialty or @rng.chance(share) { board.release(member, other) }
    }
  }
}

// The wished-for specialty is booked first, with its prerequisites as early as they can be.
fn Search.rebook(edit self, edit board: Board, group: [Size], specialty: Size) {
  proved require specialty < board.college.specialties.size
  proved require board.college.has_specialties(@order)
  proved require every member in group { member < board.calendars.size }
  claim is_rebooked(board, group, old board.calendars)

  college = board.college
  for member in group {
    invariant is_rebooked(board, group, old board.calendars)

    for other in @order {
      if college.specialties[specialty].prerequisites.has(other) {
        board.fill(member, other, Aim { ..@random_aim(board), week: 0 })
      }
    }

    board.fill(member, specialty, @random_aim(board))
  }

  for other in @order {
    for member in group { board.fill(member, other, @random_aim(board)) }
  }
}

spec fn is_rebooked(board: Board, group: [Size], before: [List<Block>]) -> Bool {
  drafts.only_changes(group, before, board.calendars)
    and drafts.has_grown(board.college, before, board.calendars)
}

fn Search.random_aim(edit self, board: Board) -> Aim {
  Aim {
    priority: if @prefers_whole_blocks {
      :whole_block
    } else {
      Priority.all[@rng.below(Priority.all.size)]
    },
    week: if @rng.chance(0.5) { 0 } else { @rng.below(board.college.term.weeks) },
    prefers_near: @goal != :more_hours and @rng.chance(0.8),
  }
}

fn Search.cost(self, board: Board, group: [Size]) -> Cost {
  college = board.college
  var total = Cost {}
  for member in group {
    blocks = board.calendars[member]
    total.missing += board.total_missing(member)
    total.makeup_blocks += plan.makeup_blocks(college, college.students[member], blocks)
    if @goal == :more_hours { continue }

    total.long_weeks_squared += plan.long_commute_weeks(college, member, blocks).pow(2)
    for block in blocks {
      total.travel_minutes += college.students[member].commute(block.site) * block.weeks.size()
      total.lateness += block.weeks.end
    }
  }

  total
}
