// Works out the plan that the college could have if its sites gave it more places. The calendars
// of students who are already ready aren't touched.
import random { Rng }
import ./board { Aim, Board }
import ./college { College, Hours, Site }
import ./cutting
import ./drafts
import ./joining
import ./needless_weeks
import ./plan { Block, Plan }
import ./rules
import ./scarcity
import ./term { Span, Weeks, max_weeks }

part proofs/extra_places

// As in rework.stet, the work is fixed, so the same files give the same request.
const seed = 1
const trimming_rounds = 3
const tries_per_round = 300
const putting_back_rounds = 2
const tries_to_put_back = 150

type Choice = easiest_to_grant | earliest | fastest

// The ways to complete a calendar, from the one that changes least. The last packs the hours into
// as few weeks as possible, so it works whenever the student has the time.
table Attempt  | keeps_blocks: Bool | fills_gaps: Bool | choice: Choice {
  top_up       | true               | true             | :easiest_to_grant
  afresh       | false              | true             | :easiest_to_grant
  whole_blocks | false              | false            | :earliest
  packed       | false              | false            | :fastest
}

// The result's college has the extra places added to its sites.
pub fn plan_if_granted(made: Plan) -> Plan {
  proved require drafts.can_be_reworked(made.college)
  claim rules.has_just_enough_added(made.college, result.college, result.calendars)

  // As in make_plan, only adding up hours or costs could stop the program.
  claim never panics except [
    plan.planned_hours,
    plan.missing_hours,
    plan.missing_without_lab,
    Board.total_missing,
    plan.long_commute_weeks,
    cost,
    strain,
    scarcity.demand,
    needless_weeks.surplus_by,
  ]

  // A student who's ready keeps their calendar.
  claim every at, student in made.college.students {
    if rules.is_ready(made.college, student, made.calendars[at]) {
      result.calendars[at] == made.calendars[at]
    }
  }

  // Nobody is left more hours short, over all specialties together.
  claim every at, student in made.college.students {
    rules.total_shortfall(made.college, student, result.calendars[at])
      <= rules.total_shortfall(made.college, student, made.calendars[at])
  }

  // Nobody loses a specialty that they had finished.
  claim every at, student in made.college.students {
    rules.keeps_finished(made.college, student, made.calendars[at], result.calendars[at])
  }

  // It adds no week that a student doesn't need.
  claim if rules.has_no_needless_weeks(made.college, made.calendars) {
    rules.has_no_needless_weeks(made.college, result.calendars)
  }

  board = overbooked(made)
  college = made.college
  var calendars = List<List<Block>>()
  for at, student in college.students {
    invariant calendars.size == at and every done, blocks in calendars {
      can_replace(college, done, made.calendars[done], blocks)
        and (blocks == made.calendars[done]
          or not rules.is_ready(college, college.students[done], made.calendars[done]))
    }

    if made.is_ready(at) {
      calendars.push(made.calendars[at])
    } else {
      blocks = joining.joined(college, student, board.calendars[at])
      proof same_work_same_total(college, student, board.calendars[at], blocks)
      proof needless_weeks.same_work_same_needs(college, student, board.calendars[at], blocks)
      calendars.push(blocks)
    }
  }

  granted = with_room_for(college, calendars)
  proof granting_makes_valid(college, granted, calendars)
  Plan.proved(granted, calendars)
}

// Gives the students who are short all the hours that it can, whether or not the sites have room.
fn overbooked(made: Plan) -> Board {
  proved require drafts.can_be_reworked(made.college)
  claim has_replacements(made, result)

  var board = Board.of(made)
  order = scarcity.planning_order(made.college)
  short = short_students(made)
  for student in short { complete(edit board, student, order) }

  var rng = random.new(seed)
  for _ in 0..trimming_rounds {
    for student in short {
      trim(edit board, edit rng, student, made.calendars[student], order)
    }
  }

  // One student's going back can make way for another's.
  for _ in 0..putting_back_rounds {
    invariant has_replacements(made, board)

    for student in short {
      put_back(edit board, edit rng, student, made.calendars[student], order)
    }
  }

  while undo_needless_changes(edit board, made) {}
  board
}

fn short_students(made: Plan) -> List<Size> {
  claim every student in result { student < made.calendars.size }

  var short = List<Size>()
  for student in 0..made.calendars.size {
    if not made.is_ready(student) { short.push(student) }
  }

  short
}

fn with_room_for(college: College, calendars: [List<Block>]) -> College {
  claim rules.has_just_enough_added(college, result, calendars)

  College {
    ..college,
    sites: List.filled_by(college.sites.size, at => {
      Site { ..college.sites[at], places: places_needed(college.sites[at].places, calendars, at) }
    }),
  }
}

fn places_needed(places: [Size], calendars: [List<Block>], site: Size) -> List<Size> {
  claim result.size == places.size

  // There's room for everyone, and a place is added only where a student would fill it.
  claim every week, needed in result {
    headcount = rules.headcount(calendars, site, week)
    needed >= headcount
      and needed >= places[week]
      and (needed == places[week] or needed == headcount)
  }

  List.filled_by(places.size, week => max(places[week], plan.headcount(calendars, site, week)))
}

// The cheapest calendar that has been found for a student, of those that keep the rules.
data Best { blocks: List<Block>, cost: Cost }

// Starts from the student's calendar on the board.
fn Best.of(board: Board, student: Size, original: [Block]) -> Best {
  proved require has_replacement(board, student, original)
  claim result.is_sound(board.college, student, original)
  claim result.blocks == board.calendars[student]

  Best { blocks: board.calendars[student], cost: cost(board, student, original) }
}

// Keeps the student's calendar on the board if it's cheaper, and returns what it costs. A draft can
// be cheaper for lacking a prerequisite's weeks, or the makeup that a kept week rests on, but then
// it can't be the answer.
fn Best.consider(edit self, board: Board, student: Size, original: [Block]) -> Cost {
  proved require @is_sound(board.college, student, original)
  proved require keeps_held_blocks(board, student), needs_every_week(board, student)
  claim @is_sound(board.college, student, original)

  offered = cost(board, student, original)
  if offered < @cost and board.has_prerequisites(student) {
    proof drafts.valid_means(
      board.college,
      board.college.students[student],
      board.calendars[student],
    )
    self = Best { blocks: board.calendars[student], cost: offered }
  }

  offered
}

// Gives the student the best calendar that any attempt finds.
fn complete(edit board: Board, student: Size, order: [Size]) {
  proved require board.college.has_specialties(order)
  proved require has_valid_calendar(board, student)
  claim only_changes(board, student, old board.calendars)
  claim has_replacement(board, student, (old board.calendars)[student])

  original = copy board.calendars[student]
  finished_first = order.sorted_by(specialty => board.missing(student, specialty) > 0)
  var best = Best.of(board, student, original)
  for attempt in Attempt.all {
    try_attempt(edit board, student, order, attempt)
    if loses_specialty(board, student, original) {
      try_attempt(edit board, student, finished_first, attempt)
    }

    reuse_needless_weeks(edit board, student, order)
    _ = best.consider(board, student, original)
    board.restore(student, original)
  }

  board.restore(student, best.blocks)
}

fn try_attempt(edit board: Board, student: Size, order: [Size], attempt: Attempt) {
  proved require board.college.has_specialties(order)
  proved require keeps_held_blocks(board, student)
  claim keeps_held_blocks(board, student) and only_changes(board, student, old board.calendars)

  person = board.college.students[student]
  if not attempt.keeps_blocks { board.restore(student, person.held) }

  for specialty in order {
    invariant keeps_held_blocks(board, student)
      and only_changes(board, student, old board.calendars)

    if attempt.fills_gaps { board.fill(student, specialty) }
    overbook(edit board, student, specialty, attempt.choice, from: 0)
  }
}

// Takes back the needless weeks, and tops the calendar up again, since a specialty that's short may
// have a use for them.
fn reuse_needless_weeks(edit board: Board, student: Size, order: [Size]) {
  proved require board.college.has_specialties(order)
  proved require keeps_held_blocks(board, student)
  claim keeps_held_blocks(board, student) and only_changes(board, student, old board.calendars)
  claim needs_every_week(board, student)

  while needless_weeks.drop_for(edit board, student) {
    try_attempt(edit board, student, order, :top_up)
  }
}

// An attempt may overbook a whole calendar where one early block would have been enough. This moves
// a few specialties at a time, and keeps the calendar that asks for least.
fn trim(edit board: Board, edit rng: Rng, student: Size, original: [Block], order: [Size]) {
  proved require board.college.has_specialties(order)
  proved require has_replacement(board, student, original)
  claim has_replacement(board, student, original)
    and only_changes(board, student, old board.calendars)

  var best = Best.of(board, student, original)
  for _ in 0..tries_per_round {
    if best.cost.extra_weeks == 0 { break }
    before = copy board.calendars[student]
    move_some(edit board, edit rng, student, order)

    // A change that costs no more is built on even if it isn't the best, since a later try may mend
    // or improve it.
    new_cost = best.consider(board, student, original)
    if new_cost > best.cost { board.restore(student, before) }
  }

  board.restore(student, best.blocks)
}

fn move_some(edit board: Board, edit rng: Rng, student: Size, order: [Size]) {
  proved require board.college.has_specialties(order)
  proved require keeps_held_blocks(board, student)
  claim keeps_held_blocks(board, student) and only_changes(board, student, old board.calendars)
  claim needs_every_week(board, student)

  for specialty in order {
    if rng.chance(0.3) { board.release(student, specialty) }
  }

  top_up_at_random(edit board, edit rng, student, order)
}

fn top_up_at_random(edit board: Board, edit rng: Rng, student: Size, order: [Size]) {
  proved require board.college.has_specialties(order)
  proved require keeps_held_blocks(board, student)
  claim keeps_held_blocks(board, student) and only_changes(board, student, old board.calendars)
  claim needs_every_week(board, student)

  for specialty in order {
    invariant keeps_held_blocks(board, student)
      and only_changes(board, student, old board.calendars)

    week = if rng.chance(0.5) { 0 } else { rng.below(board.college.term.weeks) }
    if rng.chance(0.5) { board.fill(student, specialty, Aim { week }) }
    choice: Choice = if rng.chance(0.8) { :easiest_to_grant } else { :earliest }
    overbook(edit board, student, specialty, choice, from: week)
  }

  reuse_needless_weeks(edit board, student, order)
}

// The search moves more blocks than it has to. This puts back those whose move gains nothing.
fn put_back(edit board: Board, edit rng: Rng, student: Size, original: [Block], order: [Size]) {
  proved require board.college.has_specialties(order)
  proved require has_replacement(board, student, original)
  claim has_replacement(board, student, original)
    and only_changes(board, student, old board.calendars)

  college = board.college
  join_blocks(edit board, student)
  var best = Best.of(board, student, original)
  for _ in 0..tries_to_put_back {
    invariant best.is_sound(college, student, original)

    moved = original.filter(block => weeks_in_common([block], best.blocks) < block.weeks.size())
    block = rng.choice(moved) else break

    staying = [block] + cutting.in_common(original, best.blocks)
    rebuild(edit board, edit rng, student, staying, original, best.blocks, order)
    if not plan.is_valid_calendar(college, student, board.calendars[student]) { continue }

    join_blocks(edit board, student)

    // Here a calendar needn't be cheaper, so long as it moves less.
    (blocks, new_cost) = (board.calendars[student], cost(board, student, original))
    if new_cost <= best.cost
        and weeks_in_common(original, blocks) > weeks_in_common(original, best.blocks) {
      best = Best { blocks, cost: new_cost }
    }
  }

  board.restore(student, best.blocks)
}

fn join_blocks(edit board: Board, student: Size) {
  proved require has_valid_calendar(board, student)
  claim has_valid_calendar(board, student) and only_changes(board, student, old board.calendars)
  claim drafts.is_same_work(board.college, (old board.calendars)[student], board.calendars[student])
  claim if needs_every_week(old board, student) { needs_every_week(board, student) }

  person = board.college.students[student]
  blocks = joining.joined(board.college, person, board.calendars[student])
  proof needless_weeks.same_work_same_needs(board.college, person, board.calendars[student], blocks)
  board.restore(student, blocks)
}

// Gives their whole calendar back to each student who gains nothing by a new one, and returns
// whether there were any. `put_back` tries at random, so it can miss one.
fn undo_needless_changes(edit board: Board, made: Plan) -> Bool {
  proved require has_replacements(made, board)
  claim has_replacements(made, board)

  var has_changed = false
  for student, original in made.calendars {
    latest = copy board.calendars[student]
    if latest == original { continue }

    latest_cost = cost(board, student, original)
    board.restore(student, original)
    if cost(board, student, original) <= latest_cost {
      has_changed = true
    } else {
      board.restore(student, latest)
    }
  }

  has_changed
}

// Makes a new calendar around the blocks that stay. Each specialty begins as it is in the
// original or the latest calendar, or at any site and week, or empty, and is then topped up.
fn rebuild(
  edit board: Board,
  edit rng: Rng,
  student: Size,
  staying: [Block],
  original: [Block],
  latest: [Block],
  order: [Size],
) {
  proved require board.college.has_specialties(order), student < board.calendars.size
  proved require are_in_reach(board, student, staying),
    are_in_reach(board, student, original),
    are_in_reach(board, student, latest)
  claim only_changes(board, student, old board.calendars) and needs_every_week(board, student)

  college = board.college
  board.restore(student, college.students[student].held)
  for block in staying { board.book_open_weeks(student, block) }
  for specialty in order {
    if rng.chance(0.5) {
      model = if rng.chance(0.5) { original } else { latest }
      for block in model {
        if block.specialty(college) == specialty { board.book_open_weeks(student, block) }
      }
    } else if rng.chance(0.5) {
      site = rng.choice(college.sites_in_reach(student, specialty)) else continue
      weeks = Span { first: rng.below(college.term.weeks), end: college.term.weeks }
      board.book_open_weeks(student, Block { site, weeks })
    }
  }

  top_up_at_random(edit board, edit rng, student, order)
}

fn weeks_in_common(blocks: [Block], others: [Block]) -> Int {
  cutting.in_common(blocks, others).sum(block => block.weeks.size())
}

// Lower is better, and the first field that differs decides.
data Cost {
  loses_specialty: Bool,  // So nothing that's gained can make up for it.
  missing: Hours,
  extra_weeks: Int = 0,
  crowding: Int = 0,  // How far over their places the sites are, in the student's extra weeks.
  makeup_blocks: Int,
  long_commute_weeks: Int,
}

Cost is Ordered

// `original` is the student's calendar in the plan for the places that exist.
fn cost(board: Board, student: Size, original: [Block]) -> Cost {
  proved require student < board.calendars.size
  claim result.loses_specialty != rules.keeps_finished(
    board.college,
    board.college.students[student],
    original,
    board.calendars[student],
  )
  claim result.missing.units == rules.total_shortfall(
    board.college,
    board.college.students[student],
    board.calendars[student],
  )

  (person, blocks) = (board.college.students[student], board.calendars[student])
  var total = Cost {
    loses_specialty: loses_specialty(board, student, original),
    missing: board.total_missing(student),
    makeup_blocks: plan.makeup_blocks(board.college, person, blocks),
    long_commute_weeks: plan.long_commute_weeks(board.college, student, blocks),
  }

  for block in blocks {
    for spare in board.vacancies[block.site].spare[block.weeks.first..block.weeks.end] {
      if spare >= 0 { continue }
      total.extra_weeks += 1
      total.crowding -= spare
    }
  }

  total
}

fn loses_specialty(board: Board, student: Size, original: [Block]) -> Bool {
  proved require student < board.calendars.size
  claim result != rules.keeps_finished(
    board.college,
    board.college.students[student],
    original,
    board.calendars[student],
  )

  college = board.college
  for specialty in 0..college.specialties.size {
    if board.missing(student, specialty) > 0
        and plan.missing_hours(college, college.students[student], original, specialty) == 0 {
      return true
    }
  }

  false
}

fn overbook(edit board: Board, student: Size, specialty: Size, choice: Choice, from: Weeks) {
  proved require board.has(student, specialty)
  claim only_adds(board, student, old board.calendars)

  while extra_block(board, student, specialty, choice, from) is some(block) {
    spec person = board.college.students[student]
    spec before = board.calendars[student]
    board.book(student, block)
    proof drafts.one_more_adds(board.college, person, before, block, board.calendars[student])
    proof drafts.adds_twice(
      board.college,
      person,
      (old board.calendars)[student],
      before,
      board.calendars[student],
    )
  }
}

// Returns the student's next block, whether or not its site has room. Weeks before `from` count as
// the latest.
fn extra_block(
  board: Board,
  student: Size,
  specialty: Size,
  choice: Choice,
  from: Weeks,
) -> Block? {
  proved require board.has(student, specialty)
  claim can_add(board, student, result)

  college = board.college
  need = try board.need(student, specialty)
  gaps = need.weeks.runs_from_each()
  var best: Block? = none, best_rank = (0, 0, 0, 0)
  for at in college.sites_in_reach(student, specialty) {
    site = college.sites[at]
    wanted = need.block_length(site)
    commute = Int(college.students[student].commute(at))
    for gap in gaps {
      first = gap.first
      block = Block { site: at, weeks: Span { first, end: first + min(gap.size(), wanted) } }
      weeks_lacking = wanted - block.weeks.size()
      wait = Int((first - from).floor_mod(max_weeks))
      rank: (Int, Int, Int, Int) = match choice {
        :easiest_to_grant => (weeks_lacking, strain(board, block), commute, wait)
        :earliest => (weeks_lacking, wait, strain(board, block), commute)
        :fastest => (-site.weekly_hours.units, wait, strain(board, block), commute)
      }

      if best is none or rank < best_rank {
        proof drafts.open_weeks_fit(
          college,
          college.students[student],
          board.calendars[student],
          block,
        )
        best = block
        best_rank = rank
      }
    }
  }

  best
}

// A site finds one more place more easily than a third or a fourth, and least easily in a week when
// it has no supervisor at all.
fn strain(board: Board, block: Block) -> Int {
  var total = 0
  for week in block.weeks.first..block.weeks.end {
    spare = board.vacancies[block.site].spare[week]
    if spare <= 0 { total += 1 - spare }
    if board.college.sites[block.site].places[week] == 0 { total += 2 }
  }

  total
}
