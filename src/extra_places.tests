import ./every_plan { Schedule, every_schedule, is_possible, schedules_in }
import ./planner
import ./samples {
  block, book, college_of, crowded_college, random_college, rushed_college, specialty, tiny_college,
}

fn if_granted(college: College) -> Plan { plan_if_granted(planner.make_plan(college)) }

test "extra places are spread over the weeks, and not piled up" {
  granted = if_granted(college_of(4, 4, [specialty(80, 2)], [(0, 1)]))
  expect granted.college.sites[0].places == [2, 2, 2, 2]
}

test "a prerequisite is moved earlier if that spreads the extra places" {
  var college = college_of(3, 3, [specialty(40, 1), specialty(40, 1, after: [0])], [(0, 3), (1, 1)])
  college.sites[1].places = [0, 0, 1]
  late = block(0, 1, 2)
  made = Plan.checked(college, [[late, block(1, 2, 3)], [late], [late]])
  expect plan_if_granted(made).college.sites[1].places == [0, 1, 2]
}

test "a week with supervisors is asked for before one without" {
  var college = college_of(4, 2, [specialty(80, 2)], [(0, 1)])
  college.sites[0].places = [0, 0, 1, 1]
  expect if_granted(college).college.sites[0].places == [0, 0, 2, 2]
}

test "only the prerequisite is asked for, if what follows it has room" {
  var college = college_of(3, 1, [specialty(80, 2), specialty(40, 1, after: [0])], [(0, 0), (1, 1)])
  college.sites[0].places[2] = 1
  granted = if_granted(college)
  expect granted.calendars == [[block(0, 0, 2), block(1, 2, 3)]]
  expect granted.college.sites.map(site => site.places) == [[1, 1, 1], [1, 1, 1]]
}

test "a late prerequisite costs one early place, and not a whole calendar of them" {
  specialties = [specialty(40, 1), specialty(40, 1, after: [0]), specialty(40, 1, after: [0, 1])]
  var college = college_of(6, 1, specialties, [(0, 0), (1, 0), (2, 0)])
  college.sites[0].places[5] = 1
  college.sites[1].places[3] = 1
  college.sites[2].places[4] = 1
  granted = if_granted(college)
  expect granted.is_ready(0)
  expect granted.college.sites.map(site => site.places.sum()) == [2, 1, 1]
}

test "a finished specialty moves, if that makes room for more hours of another" {
  var college = college_of(3, 1, [specialty(80, 2), specialty(160, 2)], [(0, 1), (0, 0), (1, 0)])
  college.sites[0].weekly_hours = 30
  made = Plan.checked(college, [[block(0, 0, 3)]])
  expect plan_if_granted(made).calendars == [[block(1, 0, 2), block(2, 2, 3)]]
}

test "a block stays where it is, when only another has to move" {
  specialties = [specialty(40, 1), specialty(40, 1, after: [0]), specialty(40, 1)]
  var college = college_of(4, 1, specialties, [(0, 1), (1, 0), (2, 1)])
  college.sites[0].places[1] = 0
  college.sites[1].places[1] = 1
  made = Plan.checked(college, [[block(0, 2, 3), block(2, 3, 4)]])
  expect plan_if_granted(made).calendars == [[block(0, 0, 1), block(1, 1, 2), block(2, 3, 4)]]
}

// With places to spare, a student could spend every free week at the site with the longest hours.
fn has_time_and_sites(college: College, student: Size) -> Bool {
  person = college.students[student]
  var weeks_needed = 0
  for at, needs in college.specialties {
    missing = needs.required - person.earned[at]
    if missing <= 0 { continue }
    var longest = 0
    for index, site in college.sites {
      if site.specialty == at
          and person.commutes[index] is some(minutes)
          and minutes <= person.travel_limit {
        longest = max(longest, site.weekly_hours.units)
      }
    }

    if longest == 0 { return false }
    weeks_needed += missing.units.ceil_div(longest)
  }

  weeks_needed <= person.is_free.count(is_free => is_free)
}

test "the extra places make everyone ready who could be, and all of them are filled" (seed: u32) {
  college = if each(true, false) { random_college(seed) } else { rushed_college(seed) }
  made = planner.make_plan(college)
  granted = plan_if_granted(made)
  for student, blocks in made.calendars {
    expect granted.is_ready(student) == has_time_and_sites(college, student)
    if made.is_ready(student) { expect granted.calendars[student] == blocks }
  }

  for at, site in granted.college.sites {
    for week, places in site.places {
      expect places
        == max(college.sites[at].places[week], plan.headcount(granted.calendars, at, week))
    }
  }
}

fn hours_short(made: Plan, student: Size) -> Hours {
  var total: Hours = 0
  for at in 0..made.college.specialties.size { total += made.missing(student, at) }
  total
}

// `plan_if_granted` panics if it breaks a rule, so this also tests that there's always a request.
test "students who can't finish get every week that they could use" (seed: u32, bookings: u8) {
  var college = rushed_college(seed)
  for at, blocks in planner.make_plan(college).calendars {
    book(edit college.students[at], blocks.first_items((Int(bookings) >> at) & 1))
  }

  made = planner.make_plan(college)
  granted = plan_if_granted(made)
  for student, blocks in granted.calendars {
    expect hours_short(granted, student) <= hours_short(made, student)
    for site, ward in college.sites {
      if granted.missing(student, ward.specialty) == 0 { continue }
      for week in 0..college.term.weeks {
        var more = copy granted.calendars
        more[student] = (blocks + [block(site, week, week + 1)]).sorted_by(each => each.weeks.first)
        expect Plan.checked(with_room_for(college, more), more) fails :bad_block(_, _, _)
      }
    }
  }
}

fn keeps_finished(before: Schedule, after: Schedule) -> Bool {
  every at, hours in before.short { hours > 0 or after.short[at] == 0 }
}

// The search is a heuristic, so this limits how often it misses. The draws are fixed, so that the
// counts only change when the search does.
test "a request is nearly always the smallest that gives those hours, and gives the most hours" {
  var all_asked = 0, needless = 0, too_large = 0, too_few_hours = 0
  for draw in 0..1000 {
    college = tiny_college(draw, specialty_count: 1 + draw % 3, places: 1)
    made = planner.make_plan(college)
    granted = plan_if_granted(made)
    had = schedules_in(college, made.calendars)
    got = schedules_in(college, granted.calendars)
    var choices = List<List<Schedule>>()
    for at, student in college.students {
      as_good = every_schedule(college, student).filter(each => {
        each.short.sum() <= got[at].short.sum() and keeps_finished(had[at], each)
      })

      if as_good.any(each => each.short.sum() < got[at].short.sum()) { too_few_hours += 1 }
      choices.push(if made.is_ready(at) { [got[at]] } else { as_good })
    }

    asked = granted.college.sites.sum(site => site.places.sum())
      - college.sites.sum(site => site.places.sum())
    expect is_possible(college, choices, extra: asked)
    var least = asked
    while least > 0 and is_possible(college, choices, extra: least - 1) { least -= 1 }
    if least < asked { too_large += 1 }
    needless += asked - least
    all_asked += asked
  }

  expect too_large <= 35 and too_few_hours <= 35
  expect needless <= 40 and all_asked > 2900
}

// What a student's term costs, beside their classmates'. The first number that differs decides.
fn cost_of(college: College, got: [Schedule], student: Size, own: Schedule) -> List<Int> {
  var extra_weeks = 0, crowding = 0
  for week, place in own.sites {
    site = place else continue
    others = got.count(each => each.sites[week] == site) - Int(got[student].sites[week] == site)
    over = others + 1 - college.sites[site].places[week]
    if over <= 0 { continue }
    extra_weeks += 1
    crowding += over
  }

  [own.short.sum(), extra_weeks, crowding, own.makeup_blocks, own.long_weeks]
}

// Whether a schedule has every week that another left in place, and a block that it moved.
fn moves_less(had: [Block], got: Schedule, other: Schedule) -> Bool {
  var has_more = false
  for block in had {
    (first, end) = (block.weeks.first, block.weeks.end)
    for week in first..end {
      if got.sites[week] == block.site and other.sites[week] != block.site { return false }
    }

    has_more = has_more
      or (other.sites[first..end].all(site => site == block.site)
        and got.sites[first..end].any(site => site != block.site))
  }

  has_more
}

test "a request moves no block that could have stayed at no cost" {
  set_time_limit(120s)
  var moved_for_nothing = 0
  for draw in 0..1000 {
    college = tiny_college(draw, specialty_count: 2 + draw % 2, places: 1)
    made = planner.make_plan(college)
    had = schedules_in(college, made.calendars)
    got = schedules_in(college, plan_if_granted(made).calendars)
    for at, student in college.students {
      moved_for_nothing += Int(every_schedule(college, student).any(each => {
        moves_less(made.calendars[at], got[at], each)
          and keeps_finished(had[at], each)
          and cost_of(college, got, at, each) == cost_of(college, got, at, got[at])
      }))
    }
  }

  expect moved_for_nothing == 0
}

test "a student who would gain nothing by a new calendar keeps her own" {
  set_time_limit(120s)
  for draw in 0..200 {
    college = crowded_college(draw)
    made = planner.make_plan(college)
    had = schedules_in(college, made.calendars)
    got = schedules_in(college, plan_if_granted(made).calendars)
    for at, own in got {
      expect own == had[at] or cost_of(college, got, at, own) < cost_of(college, got, at, had[at])
    }
  }
}
