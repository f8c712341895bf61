import random
import ./cutting
import ./extra_places
import ./plan { Block }
import ./samples { block, book, college_of, specialty }
import ./term
import ./timetable

// Each student has worked these past weeks, whose hours a test gives them itself.
fn after_weeks(take college: College, worked: [List<Size?>]) -> College {
  college.term.past_weeks = worked[0].size
  for at, edit student in college.students { student.worked = worked[at] }
  college
}

test "a place goes to a booking, then to whoever was there last week, then by the class list" {
  var college =
    after_weeks(college_of(1, 4, [specialty(40, 1)], [(0, 0)]), [[none], [none], [0], [none]])
  for edit student in college.students { student.published = [block(0, 0, 1)] }
  book(edit college.students[3], [block(0, 0, 1)])
  (places, placed) = each((1, [0, 0, 0, 1]), (2, [0, 0, 1, 1]), (3, [1, 0, 1, 1]))
  college.sites[0].places[0] = places
  expect make_plan(college).calendars.map(blocks => Int(blocks.size)) == placed
}

test "a student who's away for a week no longer goes first" {
  var college = college_of(3, 2, [specialty(120, 3)], [(0, 2)])
  for edit student in college.students { student.published = [block(0, 0, 3)] }
  college.students[0].is_free[1] = false
  college.sites[0].places[2] = 1
  expect make_plan(college).calendars == [[block(0, 0, 1)], [block(0, 0, 3)]]
}

test "published weeks are kept even if their hours aren't needed" {
  var college = college_of(4, 1, [specialty(40, 1)], [(0, 1)])
  college.students[0].published = [block(0, 1, 4)]
  expect make_plan(college).calendars == [[block(0, 1, 4)]]
}

test "kept weeks aren't given up as a turn, or moved by a request" {
  var college = college_of(6, 2, [specialty(240, 1)], [(0, 1), (0, 0)])
  college.students[0].published = [block(0, 0, 6)]
  college.sites[0].weekly_hours = 30
  made = make_plan(college)
  expect made.calendars == [[block(0, 0, 6)], []]
  expect extra_places.plan_if_granted(made).calendars == [[block(0, 0, 6)], [block(1, 0, 6)]]
}

fn basics_then_medical(weeks: term.Weeks, students: Size) -> College {
  college_of(
    weeks,
    students,
    [specialty(40, 1), specialty(80, 2, after: [0])],
    [(0, 1), (1, students)],
  )
}

test "a prerequisite isn't finished until its last kept week, unless a booking needs it sooner" {
  var college = basics_then_medical(5, 1)
  college.students[0].earned[0] = 40
  college.students[0].published = [block(1, 0, 2), block(0, 2, 3)]
  expect make_plan(college).calendars == [[block(0, 2, 3), block(1, 3, 5)]]
  book(edit college.students[0], [block(1, 0, 1)])
  expect make_plan(college).calendars == [[block(1, 0, 2)]]
}

test "a request can move the makeup that a kept week rests on" {
  var college = basics_then_medical(3, 1)
  college.sites[0].places = [0, 1, 0]
  college.students[0].published = [block(1, 1, 3)]
  made = make_plan(college)
  expect made.calendars == [[block(0, 1, 2), block(1, 2, 3)]]
  expect made.college.students[0].held == [block(1, 2, 3)] and made.college.students[0].booked == []
  expect extra_places.plan_if_granted(made).calendars == [[block(0, 0, 1), block(1, 1, 3)]]
}

fn with_published(take college: College, calendars: [List<Block>]) -> College {
  for at, edit student in college.students { student.published = calendars[at] }
  college
}

// A drawn college whose plan was published before hours were missed and places changed. A few
// students were given weeks that follow no rule at all.
fn upset_college(seed: u32) -> College {
  var rng = random.new(seed)
  before = match seed % 3 {
    0 => samples.random_college(seed)
    1 => samples.rushed_college(seed)
    else => samples.crowded_college(seed)
  }

  var college = with_published(before, planner.make_plan(before).calendars)
  for edit needs in college.specialties {
    if rng.chance(0.4) { needs.required += 8 }
  }

  for edit site in college.sites {
    for edit places in site.places {
      if rng.chance(0.2) { places = rng.below(3) }
    }
  }

  for edit student in college.students {
    if rng.chance(0.2) and college.sites.size > 0 {
      sites = List<Size?>.filled_by(college.term.weeks, _ => rng.below(college.sites.size))
      student.published = timetable.blocks(sites)
    }

    if student.booked.is_empty() {
      student.is_free[rng.below(college.term.weeks)] = false
      if rng.chance(0.1) { student.travel_limit = 40 }
    }

    for booked in student.booked {
      college.sites[booked.site].places[booked.weeks.first..booked.weeks.end].fill(1)
    }
  }

  college
}

fn upset_college_or_lab(seed: u32) -> College {
  college = upset_college(seed)
  if each(true, false) { college } else { samples.with_sessions(college, seed) }
}

// `make_plan` panics if it breaks a rule, or drops a week for no reason.
test "a repaired plan that's published needs no repair" (seed: u32) {
  college = upset_college_or_lab(seed)
  calendars = make_plan(college).calendars
  expect make_plan(with_published(college, calendars)).calendars == calendars
}

test "the plan that goes with a request has every kept week" (seed: u32) {
  college = upset_college_or_lab(seed)
  made = make_plan(college)
  granted = extra_places.plan_if_granted(made)
  for at, student in college.students {
    kept = cutting.in_common(student.published, made.calendars[at])
    expect cutting.in_common(kept, granted.calendars[at]) == kept
  }
}
