// A plan that's being worked on, and the search for one student's next block.
import ./college { College, Hours, Site }
import ./plan { Block, Plan }
import ./term { Span, Weeks, max_weeks }
import ./week_set { WeekSet }

pub type Board {
  pub readonly college: read College,
  pub readonly calendars: List<List<Block>>,  // By student, in order of time.
  open_weeks: List<WeekSet>,  // By student, the weeks that are free and have no block.
  pub readonly spare_places: List<List<Int>>,  // By site, and then by week.
  weeks_with_room: List<WeekSet>,  // By site, the weeks that have a spare place.
}

pub fn Board.new(college: College) -> Board {
  var board = Board {
    college,
    calendars: List.filled(college.students.size, []),
    open_weeks: college.students.map(student => WeekSet.where_true(student.is_free)),
    spare_places: college.sites.map(site => site.places.map(places => Int(places))),
    weeks_with_room: college.sites.map(
      site => WeekSet.where_true(site.places.map(places => places > 0))
    ),
  }

  for at, student in college.students { board.restore(at, student.booked) }
  board
}

pub fn Board.of(made: Plan) -> Board {
  var board = Board.new(made.college)
  for student, blocks in made.calendars { board.restore(student, blocks) }
  board
}

// This doesn't look for room. If there's none, the site's spare places go below zero.
pub fn Board.book(edit self, student: Size, block: Block) {
  at = @calendars[student].partition_point(other => other.weeks.first < block.weeks.first)
  @calendars[student].insert(at, block)
  @open_weeks[student] = @open_weeks[student].without(block.weeks)
  @add_places(block, -1)
}

fn Board.cancel(edit self, student: Size, at: Size) {
  block = @calendars[student].remove(at)
  @open_weeks[student] = @open_weeks[student].including(block.weeks)
  @add_places(block, 1)
}

fn Board.add_places(edit self, block: Block, change: Int) {
  for week in block.weeks.first..block.weeks.end {
    @spare_places[block.site][week] += change
    @weeks_with_room[block.site].put(week, @spare_places[block.site][week] > 0)
  }
}

// Takes back a student's blocks in one specialty, apart from those in booked.csv. Blocks that
// depend on it stay, so the calendar isn't valid if its hours aren't made up again.
pub fn Board.release(edit self, student: Size, specialty: Size) {
  for at in reverse 0..@calendars[student].size {
    if @calendars[student][at].specialty(@college) == specialty { @cancel(student, at) }
  }

  for block in @college.students[student].booked {
    if block.specialty(@college) == specialty { @book(student, block) }
  }
}

// Puts back a calendar that the student had earlier.
pub fn Board.restore(edit self, student: Size, blocks: [Block]) {
  for at in reverse 0..@calendars[student].size { @cancel(student, at) }
  for block in blocks { @book(student, block) }
}

// Whether the student is short of hours that only a lack of places or time keeps them from.
pub fn Board.could_use_more(self, student: Size, specialty: Size) -> Bool {
  @need(student, specialty) is not none
    and not @college.sites_in_reach(student, specialty).is_empty()
}

fn Board.is_unlocked(self, student: Size, specialty: Size) -> Bool {
  @college.specialties[specialty].prerequisites.all(needed => @missing(student, needed) == 0)
}

// Whether the student has all the hours of every block's prerequisites.
pub fn Board.has_prerequisites(self, student: Size) -> Bool {
  @calendars[student].all(block => @is_unlocked(student, block.specialty(@college)))
}

pub fn Board.missing(self, student: Size, specialty: Size) -> Hours {
  plan.missing_hours(@college, @college.students[student], @calendars[student], specialty)
}

pub fn Board.finish(self) -> Plan { @finish_for(@college) }

// Checks the calendars against another version of the college, such as one with more places.
pub fn Board.finish_for(self, college: College) -> Plan {
  Plan.checked(college, @calendars.map(blocks => joined(blocks))) catch _ {
    panic("the search broke a rule")
  }
}

// Makes one block of those that follow each other at the same site.
fn joined(blocks: [Block]) -> List<Block> {
  var result = List<Block>()
  for block in blocks {
    if edit result.last() is some(last)
        and last.site == block.site
        and last.weeks.end == block.weeks.first {
      last.weeks = Span { first: last.weeks.first, end: block.weeks.end }
    } else {
      result.push(block)
    }
  }

  result
}

// How to choose among blocks that fit equally well: the first from `week` on, at any site or
// at the nearest.
pub data Aim { week: Weeks = 0, prefers_near: Bool = false }

// Books the best block that the student can have in a specialty, or returns false if there's none.
pub fn Board.book_next(edit self, student: Size, specialty: Size, aim: Aim = Aim {}) -> Bool {
  block = @best_block(student, specialty, aim) else return false
  @book(student, block)
  true
}

pub fn Board.fill(edit self, student: Size, specialty: Size, aim: Aim = Aim {}) {
  while @book_next(student, specialty, aim) {}
}

// A whole block is best. If none fits, the longest gap is used, and the rest becomes makeup time.
fn Board.best_block(self, student: Size, specialty: Size, aim: Aim) -> Block? {
  need = try @need(student, specialty)
  person = @college.students[student]
  var best: Block? = none, best_rank = (0, 0, 0, 0)
  for at, site in @college.sites {
    if site.specialty != specialty or not person.can_reach(at) { continue }
    commute = person.commute(at)
    distance = if aim.prefers_near { commute } else { 0 }
    wanted = need.block_length(site)
    weeks =
      need.weeks.intersection(@weeks_with_room[at]).longest_run(wanted, aim.week) else continue
    wait = (weeks.first - aim.week).floor_mod(max_weeks)
    rank = (wanted - weeks.size(), Int(distance), Int(wait), Int(commute))
    if best is none or rank < best_rank {
      best = Block { site: at, weeks }
      best_rank = rank
    }
  }

  best
}

// The hours that a student lacks in a specialty, and the weeks in which they could work them.
pub data Need { missing: Hours, block_weeks: Weeks, weeks: WeekSet }

// Returns none if the hours are met, or if a prerequisite is short.
pub fn Board.need(self, student: Size, specialty: Size) -> Need? {
  missing = @missing(student, specialty)
  if missing == 0 or not @is_unlocked(student, specialty) { return none }
  Need {
    missing,
    block_weeks: @college.specialties[specialty].block_weeks,
    weeks: @open_weeks[student].intersection(WeekSet.of(@window(student, specialty))),
  }
}

// The last block is stretched, so that it doesn't leave a few weeks to be done somewhere else.
pub fn Need.block_length(self, site: Site) -> Int {
  weeks_needed = @missing.units.ceil_div(site.weekly_hours.units)
  if weeks_needed < 2 * @block_weeks { weeks_needed } else { @block_weeks }
}

// Returns the weeks after a specialty's prerequisites, and before the blocks that depend on it.
fn Board.window(self, student: Size, specialty: Size) -> Span {
  var first = 0, end = @college.term.weeks
  for block in @calendars[student] {
    other = block.specialty(@college)
    if @college.specialties[specialty].prerequisites.has(other) { first = block.weeks.end }
    if @college.specialties[other].prerequisites.has(specialty) {
      end = min(end, block.weeks.first)
    }
  }

  Span { first, end }
}
