// Sets the search against the best plan that's possible, on tiny drawn colleges. The search is a
// heuristic, so most of these tests limit how often it misses, and by how much. The draws are
// fixed, so that those counts only change when the search does. The tests at the end are of rules
// that hold in every plan.
import random
import ./college { College, Hours, Student }
import ./every_plan {
  Schedule, could_gain_alone, every_schedule, is_possible, lowest_cost, schedules_in,
}
import ./plan { Block, Plan }
import ./planner
import ./repair
import ./samples {
  chain_college, college_of, crowded_college, specialty, tiny_college, with_sessions,
}
import ./timetable

const draws = 1000

// In hundredths of an hour, at a site with the longest hours.
const one_week = 4000

fn planned(college: College) -> List<Schedule> {
  schedules_in(college, planner.make_plan(college).calendars)
}

fn choices_where(college: College, is_good: fn(Size, Schedule) -> Bool) -> List<List<Schedule>> {
  List.filled_by(college.students.size, at => {
    every_schedule(college, college.students[at]).filter(each => is_good(at, each))
  })
}

// The lowest cost of any plan that leaves nobody shorter of hours in any specialty than `got` does.
fn best_without_loss(college: College, got: [Schedule], cost: fn(Schedule) -> Int) -> Int {
  choices = choices_where(college, (student, each) => every at, hours in each.short {
    hours <= got[student].short[at]
  })

  lowest_cost(college, choices, 0, cost) else panic("the search's own plan is one of them")
}

// How many more hours the worst-off student could have had, in a college with one specialty.
fn unfairness(college: College) -> Int {
  worst = planned(college).map(each => each.short[0]).max() else 0
  var best = worst
  while is_possible(college, choices_where(college, (_, each) => each.short[0] < best)) {
    best -= 1000
  }

  worst - best
}

// Everyone is always free and can reach every site, and the sites' hours are the same.
fn with_equal_access(take college: College) -> College {
  for edit site in college.sites { site.weekly_hours = 40 }
  for edit student in college.students {
    student.is_free.fill(true)
    student.commutes.fill(10)
  }

  college
}

test "with equal access and one-week blocks, no plan is better for the worst-off student" {
  for seed in 0..draws {
    var college = with_equal_access(tiny_college(seed, specialty_count: 1, places: 1))
    college.specialties[0].block_weeks = 1
    expect unfairness(college) == 0
  }
}

test "the worst-off student is within one block of the best that any plan gives" {
  var misses = [0, 0, 0]  // By the length of a block.
  for seed in 0..draws {
    college = tiny_college(seed, specialty_count: 1, places: 1)
    block_weeks = college.specialties[0].block_weeks
    gap = unfairness(college)
    expect gap <= block_weeks * one_week
    if gap > 0 { misses[block_weeks] += 1 }
  }

  expect misses[1] <= 20 and misses[2] <= 85
}

test "hours that would cost nobody else anything are seldom left unplanned" {
  var misses = 0
  for seed in 0..draws {
    college = tiny_college(seed, specialty_count: 1 + seed % 2, places: 1)
    got = planned(college)
    gap = got.sum(each => each.short.sum())
      - best_without_loss(college, got, each => each.short.sum())
    expect 0 <= gap <= one_week
    if gap > 0 { misses += 1 }
  }

  expect misses <= 10
}

test "nobody could have more hours by changing just their own calendar" {
  var misses = 0
  for seed in 0..draws {
    college = tiny_college(seed, specialty_count: 1 + seed % 3, places: 1)
    misses += could_gain_alone(college, planned(college))
  }

  expect misses == 0
}

test "a prerequisite isn't left in pieces that would let one more student finish it" {
  var misses = 0
  for seed in 0..draws * 2 {
    var college = tiny_college(seed, specialty_count: 1, places: 1)
    college.specialties.push(specialty(40, 1, after: [0]))
    for edit student in college.students { student.earned.push(0) }

    // Those who finished keep their weeks, and the others give theirs up.
    got = planned(college)
    finished = got.filter(each => each.short[0] == 0).map(each => List.filled(1, each))
    for at, student in college.students {
      if got[at].short[0] == 0 { continue }
      var choices = copy finished
      choices.push(every_schedule(college, student).filter(each => each.short[0] == 0))
      if is_possible(college, choices) { misses += 1 }
    }
  }

  expect misses == 0
}

// Fewer makeup blocks come first. Squaring makes an even share of long weeks the cheapest.
fn commute_cost(schedule: Schedule) -> Int {
  schedule.makeup_blocks * 1000 + schedule.long_weeks.pow(2)
}

test "long commutes are nearly always as few and as even as any plan with those hours has" {
  var misses = 0
  for seed in 0..draws {
    college = tiny_college(seed, specialty_count: 1 + seed % 2, places: 2)
    got = planned(college)
    if got.sum(commute_cost) > best_without_loss(college, got, commute_cost) { misses += 1 }
  }

  expect misses <= 20
}

test "when the near wards are too few, the long commutes are shared as evenly as they can be" {
  for seed in 0..draws / 5 {
    var rng = random.new(seed)
    hours = List.filled_by(2, _ => Hours.units(one_week * rng.between(1, 2)))
    var college =
      college_of(4, 3, hours.map(each => specialty(each, 1)), [(0, 0), (1, 0), (0, 3), (1, 3)])
    for edit site in college.sites[..2] {
      for edit places in site.places { places = rng.below(2) }
    }

    for edit student in college.students { student.commutes = [10, 10, 80, 80] }
    got = planned(college)
    expect got.sum(commute_cost) == best_without_loss(college, got, commute_cost)
  }
}

fn is_booked(student: Student, week: Int) -> Bool {
  student.booked.any(block => block.weeks.first <= week < block.weeks.end)
}

fn is_in_reach(student: Student, site: Size) -> Bool {
  student.commutes[site] is some(minutes) and minutes <= student.travel_limit
}

// The student's term with a block at `site` from the week `first`, in place of one that they have
// at another site of that specialty. It's none if they have no such block, or needn't give it up.
fn traded(college: College, student: Student, own: Schedule, first: Size, site: Size) -> Schedule? {
  taught = college.sites[site].specialty
  end = first + college.specialties[taught].block_weeks
  from = try own.sites[first]
  if from == site or college.sites[from].specialty != taught or end > college.term.weeks {
    return none
  }

  var sites = copy own.sites
  for week in first..end {
    if sites[week] != from or is_booked(student, week) { return none }
    sites[week] = site
  }

  after = Schedule.new(college, student, sites)
  is_no_worse =
    after.short[taught] <= own.short[taught] and after.makeup_blocks <= own.makeup_blocks
  if is_in_reach(student, site) and is_no_worse { after } else { none }
}

fn has_fairer_trade(college: College, got: [Schedule]) -> Bool {
  for at, one in got {
    for other_at, other in got {
      for first in 0..college.term.weeks {
        (some(here), some(there)) = (one.sites[first], other.sites[first]) else continue
        one_after = traded(college, college.students[at], one, first, there) else continue
        other_after = traded(college, college.students[other_at], other, first, here) else continue
        larger = max(one.long_weeks, other.long_weeks)
        if max(one_after.long_weeks, other_after.long_weeks) < larger { return true }
      }
    }
  }

  false
}

test "no two students could share their long commutes more evenly by a trade" {
  set_time_limit(120s)
  colleges = List.filled_by(draws / 2, crowded_college)
  expect colleges.count(college => has_fairer_trade(college, planned(college))) == 0
}

// Counts the long-commute blocks that could move to empty places at a site that's no long commute.
fn needless_long_blocks(made: Plan) -> Int {
  college = made.college
  got = schedules_in(college, made.calendars)
  var count = 0
  for at, student in college.students {
    for block in made.calendars[at] {
      (first, end) = (block.weeks.first, block.weeks.end)
      count += Int(any site in 0..college.sites.size {
        var sites = copy got[at].sites
        sites[first..end].fill(site)
        after = Schedule.new(college, student, sites)
        var calendars = copy made.calendars
        calendars[at] = timetable.blocks(sites)
        after.long_weeks < got[at].long_weeks
          and after.makeup_blocks <= got[at].makeup_blocks
          and every specialty, hours in after.short { hours <= got[at].short[specialty] }
          and keeps_the_rules(college, calendars)
      })
    }
  }

  count
}

fn keeps_the_rules(college: College, calendars: [List<Block>]) -> Bool {
  _ = Plan.checked(college, calendars) catch _ { return false }
  true
}

test "no long-commute block could move to empty places at a near site" {
  set_time_limit(120s)
  var needless = 0
  for seed in 0..draws / 4 {
    var college = chain_college(seed)
    if seed % 4 == 1 {
      for at, blocks in planner.make_plan(college).calendars {
        college.students[at].published = copy blocks.first_items(1)
      }
    }

    if seed % 5 == 1 { college = with_sessions(college, seed) }
    needless += needless_long_blocks(repair.make_plan(college))
  }

  expect needless == 0
}

// A repair ends with `settle_only`, which has no random search to fall back on.
test "nor could one, in a plan that's settled after being made for other commutes" {
  set_time_limit(120s)
  var needless = 0
  for seed in 0..draws / 10 {
    college = if seed % 2 == 0 { chain_college(seed) } else { crowded_college(seed) }
    var reversed = copy college
    for edit student in reversed.students {
      for edit commute in student.commutes {
        if commute is some(minutes) and minutes <= 60 { commute = 80 - minutes }
      }
    }

    start = Plan.checked(college, planner.make_plan(reversed).calendars)
    needless += needless_long_blocks(planner.settle_only(start))
  }

  expect needless == 0
}
