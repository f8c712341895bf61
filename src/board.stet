// A plan that's being worked on, and the search for one student's next block.
import ./college { BlockWeeks, College, Hours, Site }
import ./drafts
import ./joining
import ./plan { Block, Plan }
import ./rules
import ./term { Span, Weeks, max_weeks }
import ./vacancies { Vacancies }
import ./week_set { WeekSet }

pub type Board {
  pub readonly college: read College,
  pub readonly calendars: List<List<Block>>,  // By student, in order of time.
  open_weeks: List<WeekSet>,  // By student, the weeks that are free and have no block.
  pub readonly vacancies: List<Vacancies>,  // By site.
}
  claim drafts.can_be_reworked(@college)
  claim @calendars.size == @college.students.size and every at, student in @college.students {
    drafts.is_orderly(@college, student, @calendars[at])
  }

  // The open weeks and the vacancies are never out of date.
  claim are_open_weeks(@college, @calendars, @open_weeks)
  claim are_vacancies(@college, @calendars, @vacancies)

spec fn are_open_weeks(college: College, calendars: [List<Block>], open_weeks: [WeekSet]) -> Bool {
  open_weeks.size == college.students.size
    and calendars.size == college.students.size
    and every at, student in college.students {
      every week, is_free in student.is_free {
        open_weeks[at].holds(week) == (is_free and not drafts.is_busy(calendars[at], week))
      }
    }
}

spec fn are_vacancies(college: College, calendars: [List<Block>], vacancies: [Vacancies]) -> Bool {
  vacancies.size == college.sites.size and every at, site in college.sites {
    vacancies[at].spare.size == site.places.size and every week, places in site.places {
      vacancies[at].spare[week] == places - rules.headcount(calendars, at, week)
    }
  }
}

pub spec fn Board.has(self, student: Size, specialty: Size) -> Bool {
  student < @calendars.size and specialty < @college.specialties.size
}

// Starts with the held blocks.
pub fn Board.new(college: College) -> Board {
  proved require rules.can_be_planned(college)
  claim result.college == college and rules.is_valid_plan(college, result.calendars)

  Board.holding(college, college.students.map(student => copy student.held))
}

pub fn Board.of(made: Plan) -> Board {
  proved require drafts.can_be_reworked(made.college)
  claim result.college == made.college and result.calendars == made.calendars

  Board.holding(made.college, made.calendars)
}

fn Board.holding(college: College, calendars: [List<Block>]) -> Board {
  proved require drafts.can_be_reworked(college), rules.is_valid_plan(college, calendars)
  claim result.college == college and result.calendars == calendars

  var board = Board.empty(college)
  for student, blocks in calendars {
    proof drafts.valid_is_orderly(college, college.students[student], blocks)
    board.restore(student, blocks)
  }

  board
}

fn Board.empty(college: College) -> Board {
  proved require drafts.can_be_reworked(college)
  claim result.college == college

  Board {
    college,
    calendars: List.filled(college.students.size, []),
    open_weeks: college.students.map(student => WeekSet.where_true(student.is_free)),
    vacancies: college.sites.map(site => Vacancies.new(site.places)),
  }
}

// This doesn't look for room. If there's none, the site's spare places go below zero.
pub fn Board.book(edit self, student: Size, block: Block) {
  proved require student < @calendars.size
  proved require drafts.fits(@college, @college.students[student], @calendars[student], block)
  claim @calendars == (old @calendars).with_item_at(student, @calendars[student])
  claim drafts.is_one_more((old @calendars)[student], block, @calendars[student])

  spec before = @calendars
  at = @calendars[student].partition_point(other => other.weeks.first < block.weeks.first)
  proof drafts.adding(@college, @college.students[student], before[student], at, block)
  @calendars[student].insert(at, block)
  @open_weeks[student] = @open_weeks[student].without(block.weeks)
  @vacancies[block.site].add(block.weeks, -1)
  prove @calendars[student].without(at) == before[student]
  proof drafts.weeks_with(before[student], block, @calendars[student])
  proof drafts.headcounts_with(before, student, @calendars[student])
}

// Books the weeks of this block that the student has open, up to the hours that they lack. It
// doesn't look for room, or for the hours of prerequisites.
pub fn Board.book_open_weeks(edit self, student: Size, block: Block) {
  proved require student < @calendars.size
  proved require rules.is_within_reach(@college.students[student], block)
  claim @calendars == (old @calendars).with_item_at(student, @calendars[student])
  claim every other in (old @calendars)[student] { @calendars[student].has(other) }

  site = @college.sites[block.site]
  loop {
    wanted = @missing(student, site.specialty).units.ceil_div(site.weekly_hours.units)
    if wanted == 0 { return }
    open = @weeks_for(student, site.specialty).intersection(WeekSet.of(block.weeks))
    weeks = open.longest_run(wanted, 0) else return
    part = Block { site: block.site, weeks }
    proof drafts.open_weeks_fit(@college, @college.students[student], @calendars[student], part)
    @book(student, part)
  }
}

fn Board.cancel(edit self, student: Size, at: Size) {
  proved require student < @calendars.size and at < @calendars[student].size
  claim @calendars == (old @calendars).with_item_at(student, @calendars[student])
  claim @calendars[student] == (old @calendars)[student].without(at)

  spec before = @calendars
  proof drafts.removing(@college, @college.students[student], before[student], at)
  block = @calendars[student].remove(at)
  @open_weeks[student] = @open_weeks[student].including(block.weeks)
  @vacancies[block.site].add(block.weeks, 1)
  proof drafts.weeks_with(@calendars[student], block, before[student])
  proof drafts.headcounts_with(before, student, @calendars[student])
}

// Takes back a student's blocks in one specialty, apart from those that are held. Blocks that
// depend on it stay, so the calendar isn't valid if its hours aren't made up again.
pub fn Board.release(edit self, student: Size, specialty: Size) {
  proved require student < @calendars.size
  proved require rules.keeps_held_blocks(@college.students[student], @calendars[student])
  claim @calendars == (old @calendars).with_item_at(student, @calendars[student])
  claim rules.keeps_held_blocks(@college.students[student], @calendars[student])
  claim drafts.has_shrunk(@college, old @calendars, @calendars)
  claim drafts.keeps_other_hours(
    @college,
    specialty,
    (old @calendars)[student],
    @calendars[student],
  )

  person = @college.students[student]
  spec before = @calendars[student]
  @cancel_all(student, specialty)
  for at, block in person.held {
    invariant drafts.is_released(@college, person, before, specialty, at, @calendars[student])

    if block.specialty(@college) != specialty { continue }
    spec without = @calendars[student]
    proof drafts.held_block_fits_again(@college, person, before, at, without)
    @book(student, block)
  }

  proof drafts.releasing_takes(@college, person, before, specialty, @calendars[student])
}

// Nothing can depend on a specialty that isn't finished, so the plan stays valid without it.
pub fn Board.release_unfinished(edit self, student: Size, specialty: Size) {
  proved require @has(student, specialty), rules.is_valid_plan(@college, @calendars)
  proved require not rules.is_met(
    @college,
    @college.students[student],
    @calendars[student],
    specialty,
  )
  claim rules.is_valid_plan(@college, @calendars)

  @release(student, specialty)
  proof drafts.dropping_unfinished(
    @college,
    old @calendars,
    student,
    specialty,
    @calendars[student],
  )
}

fn Board.cancel_all(edit self, student: Size, specialty: Size) {
  proved require student < @calendars.size
  claim @calendars == (old @calendars).with_item_at(student, @calendars[student])
  claim @calendars[student]
    == (old @calendars)[student].filter(block => drafts.specialty_of(@college, block) != specialty)

  spec before = @calendars[student]
  for at in reverse 0..@calendars[student].size {
    invariant @calendars[student]
      == before[..at]
        + before[at..].filter(block => drafts.specialty_of(@college, block) != specialty)

    if @calendars[student][at].specialty(@college) == specialty { @cancel(student, at) }
  }
}

// Puts back a calendar that the student had earlier.
pub fn Board.restore(edit self, student: Size, blocks: [Block]) {
  proved require student < @calendars.size
  proved require drafts.is_orderly(@college, @college.students[student], blocks)
  claim @calendars == (old @calendars).with_item_at(student, @calendars[student])
  claim @calendars[student] == blocks

  for at in reverse 0..@calendars[student].size {
    invariant @calendars[student].size == at

    @cancel(student, at)
  }

  for at, block in blocks {
    invariant @calendars[student] == blocks[..at]

    @book(student, block)
  }
}

// Makes one block of those that follow each other at one site, as they're printed.
pub fn Board.join_blocks(edit self) {
  proved require rules.is_valid_plan(@college, @calendars)
  claim rules.is_valid_plan(@college, @calendars)
  claim drafts.are_same_work(@college, old @calendars, @calendars)

  for at, student in @college.students {
    @restore(at, joining.joined(@college, student, @calendars[at]))
  }
}

// Whether the student is short of hours that only a lack of places or time keeps them from.
pub fn Board.could_use_more(self, student: Size, specialty: Size) -> Bool {
  proved require @has(student, specialty)

  @need(student, specialty) is not none
    and not @college.sites_in_reach(student, specialty).is_empty()
}

fn Board.unlocking_week(self, student: Size, specialty: Size) -> Weeks? {
  proved require @has(student, specialty)
  claim every week in 0..=max_weeks {
    (result is some(first) and first <= week) == drafts.is_unlocked(
      @college,
      @college.students[student],
      @calendars[student],
      specialty,
      week,
    )
  }

  plan.unlocking_week(@college, @college.students[student], @calendars[student], specialty)
}

// Whether the student has all the hours of every block's prerequisites, by the time that it starts.
pub fn Board.has_prerequisites(self, student: Size) -> Bool {
  proved require student < @calendars.size
  claim result
    == drafts.has_prerequisites(@college, @college.students[student], @calendars[student])

  @calendars[student].all(block => {
    @unlocking_week(student, block.specialty(@college)) is some(first)
      and first <= block.weeks.first
  })
}

pub fn Board.missing(self, student: Size, specialty: Size) -> Hours {
  proved require @has(student, specialty)

  plan.missing_hours(@college, @college.students[student], @calendars[student], specialty)
}

pub fn Board.total_missing(self, student: Size) -> Hours {
  proved require student < @calendars.size
  claim result.units
    == rules.total_shortfall(@college, @college.students[student], @calendars[student])

  var total: Hours = 0
  for specialty in 0..@college.specialties.size { total += @missing(student, specialty) }
  total
}

pub fn Board.is_everyone_ready(self) -> Bool {
  claim result == rules.is_everyone_ready(@college, @calendars)

  for student in 0..@calendars.size {
    for specialty in 0..@college.specialties.size {
      if @missing(student, specialty) > 0 { return false }
    }
  }

  true
}

pub fn Board.finish(self) -> Plan {
  proved require rules.is_valid_plan(@college, @calendars)
  claim result.college == @college and drafts.are_same_work(@college, @calendars, result.calendars)

  var board = copy self
  board.join_blocks()
  Plan.proved(@college, board.calendars)
}

// What counts most in a student's next block.
pub type Priority =
  | whole_block  // If none fits, the longest gap is used, and the rest becomes makeup time.
  | long_hours   // Filling a specialty this way gives it the most hours.
  | early_week   // One week at a time. From week 0, this finishes a specialty soonest.

// Among blocks that fit equally well, the choice is the first from `week` on, at any site or at the
// nearest.
pub data Aim { priority: Priority = :whole_block, week: Weeks = 0, prefers_near: Bool = false }

// Books the best block that the student can have in a specialty, or returns false if there's none.
pub fn Board.book_next(edit self, student: Size, specialty: Size, aim: Aim = Aim {}) -> Bool {
  proved require @has(student, specialty)
  claim @calendars == (old @calendars).with_item_at(student, @calendars[student])
  claim drafts.has_grown(@college, old @calendars, @calendars)

  block = @best_block(student, specialty, aim) else return false
  @book(student, block)
  proof drafts.grows_by_one(@college, old @calendars, student, block, @calendars[student])
  true
}

pub fn Board.fill(edit self, student: Size, specialty: Size, aim: Aim = Aim {}) {
  proved require @has(student, specialty)
  claim @calendars == (old @calendars).with_item_at(student, @calendars[student])
  claim drafts.has_grown(@college, old @calendars, @calendars)

  while @book_next(student, specialty, aim) {}
}

fn Board.best_block(self, student: Size, specialty: Size, aim: Aim) -> Block? {
  proved require @has(student, specialty)
  claim if result is some(block) {
    drafts.can_add(@college, @college.students[student], @calendars[student], block)
      and drafts.has_room(@college, @calendars, block)
  }

  need = try @need(student, specialty)
  person = @college.students[student]
  var best: Block? = none, best_rank = (0, 0, 0, 0)
  for at, site in @college.sites {
    if site.specialty != specialty or not person.can_reach(at) { continue }
    commute = person.commute(at)
    distance = if aim.prefers_near { commute } else { 0 }
    wanted = if aim.priority == :early_week { 1 } else { need.block_length(site) }
    weeks = need.weeks.intersection(@vacancies[at].weeks_with_room).longest_run(wanted, aim.week)
      else continue
    wait = Int((weeks.first - aim.week).floor_mod(max_weeks))
    (weeks_lacking, hours) = (wanted - weeks.size(), site.weekly_hours.units)
    rank: (Int, Int, Int, Int) = match aim.priority {
      :whole_block => (weeks_lacking, distance, wait, commute)
      :long_hours => (-hours, weeks_lacking, wait, commute)
      :early_week => (wait, -hours, 0, commute)
    }

    if best is none or rank < best_rank {
      proof drafts.open_weeks_fit(@college, person, @calendars[student], Block { site: at, weeks })
      best = Block { site: at, weeks }
      best_rank = rank
    }
  }

  best
}

// The hours that a student lacks in a specialty, and the weeks in which they could work them.
pub data Need { missing: Hours, block_weeks: BlockWeeks, weeks: WeekSet }

// Returns none if the hours are met, or if a prerequisite is short.
pub fn Board.need(self, student: Size, specialty: Size) -> Need? {
  proved require @has(student, specialty)
  claim {
    (person, blocks) = (@college.students[student], @calendars[student])
    short = rules.shortfall(@college, person, blocks, specialty)
    (result is not none)
        == (short > 0 and drafts.is_unlocked(@college, person, blocks, specialty, max_weeks))
      and if result is some(need) {
        need.missing.units == short
          and need.block_weeks == @college.specialties[specialty].block_weeks
          and every week: Int {
            need.weeks.holds(week)
              == (drafts.is_open(@college, person, blocks, specialty, week)
                and drafts.is_unlocked(@college, person, blocks, specialty, week))
          }
      } else {
        true
      }
  }

  missing = @missing(student, specialty)
  if missing == 0 { return none }
  too_soon = Span { first: 0, end: try @unlocking_week(student, specialty) }
  Need {
    missing,
    block_weeks: @college.specialties[specialty].block_weeks,
    weeks: @weeks_for(student, specialty).without(too_soon),
  }
}

fn Board.weeks_for(self, student: Size, specialty: Size) -> WeekSet {
  proved require @has(student, specialty)
  claim every week: Int {
    result.holds(week)
      == drafts.is_open(@college, @college.students[student], @calendars[student], specialty, week)
  }

  @open_weeks[student].intersection(WeekSet.of(@window(student, specialty)))
}

// The last block is stretched, so that it doesn't leave a few weeks to be done somewhere else.
pub fn Need.block_length(self, site: Site) -> Int {
  weeks_needed = @missing.units.ceil_div(site.weekly_hours.units)
  if weeks_needed < 2 * @block_weeks { weeks_needed } else { @block_weeks }
}

// Returns the weeks after a specialty's prerequisites, and before the blocks that depend on it.
fn Board.window(self, student: Size, specialty: Size) -> Span {
  proved require @has(student, specialty)
  claim result.end <= @college.term.weeks
  claim every block in @calendars[student] {
    other = drafts.specialty_of(@college, block)
    (not drafts.needs(@college, specialty, other) or block.weeks.end <= result.first)
      and (not drafts.needs(@college, other, specialty) or result.end <= block.weeks.first)
  }

  // It's no narrower than it has to be.
  claim result.first == 0 or any block in @calendars[student] {
    block.weeks.end == result.first
      and drafts.needs(@college, specialty, drafts.specialty_of(@college, block))
  }

  claim result.end == @college.term.weeks or any block in @calendars[student] {
    block.weeks.first == result.end
      and drafts.needs(@college, drafts.specialty_of(@college, block), specialty)
  }

  var first = 0, end = @college.term.weeks
  for at, block in @calendars[student] {
    invariant 0 <= first <= end <= @college.term.weeks
    invariant first == 0 or any earlier in @calendars[student][..at] {
      earlier.weeks.end == first
        and drafts.needs(@college, specialty, drafts.specialty_of(@college, earlier))
    }

    invariant end == @college.term.weeks or any earlier in @calendars[student][..at] {
      earlier.weeks.first == end
        and drafts.needs(@college, drafts.specialty_of(@college, earlier), specialty)
    }

    other = block.specialty(@college)
    if @college.specialties[specialty].prerequisites.has(other) { first = block.weeks.end }
    if @college.specialties[other].prerequisites.has(specialty) {
      end = min(end, block.weeks.first)
    }
  }

  Span { first, end }
}
