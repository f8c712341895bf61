import random
import ./college { College, Hours }
import ./cutting
import ./losses
import ./plan { Block }
import ./repair
import ./samples { block, college_of, session, specialty }

fn repaired(college: College) -> List<List<Block>> { repair.make_plan(college).calendars }

test "makeup goes further away for longer hours, if that's in time" {
  specialties = [specialty(40, 2), specialty(80, 2, after: [0])]
  var college = college_of(5, 1, specialties, [(0, 1), (0, 1), (1, 1)])
  college.sites[0].weekly_hours = 20
  college.students[0].commutes[1] = 80
  college.students[0].published = [block(2, 1, 3)]
  expect repaired(college) == [[block(1, 0, 1), block(2, 1, 3)]]
}

test "of two prerequisites, the one that can wait does" {
  specialties = [specialty(40, 1), specialty(40, 1), specialty(80, 2, after: [0, 1])]
  var college = college_of(6, 1, specialties, [(0, 1), (1, 1), (2, 1)])
  urgent = each(0, 1)
  college.sites[urgent].places[1] = 0
  college.sites[1 - urgent].places[2..].fill(0)
  college.students[0].published = [block(2, 2, 4)]
  expect repaired(college) == [[block(urgent, 0, 1), block(1 - urgent, 1, 2), block(2, 2, 4)]]
}

test "a week that makeup replaces is made up in its turn, in time for what needs it" {
  specialties = [specialty(40, 1), specialty(80, 2, after: [0]), specialty(80, 2, after: [0, 1])]
  var college = college_of(6, 1, specialties, [(0, 1), (1, 1), (2, 1)])
  college.students[0].published = [block(1, 0, 2), block(2, 2, 4)]
  expect repaired(college) == [[block(0, 0, 1), block(1, 1, 3), block(2, 3, 5)]]
}

test "makeup doesn't replace a published week that doesn't need it" {
  specialties = [specialty(40, 1), specialty(40, 1), specialty(80, 2, after: [0])]
  var college = college_of(3, 1, specialties, [(0, 0), (1, 1), (2, 1)])
  college.sites[0].places[0] = 1
  college.students[0].published = [block(1, 0, 1), block(2, 1, 3)]
  expect repaired(college) == [[block(1, 0, 1)]]
}

test "whoever is closest to finishing doesn't go first for makeup that would save nothing" {
  var college = college_of(4, 2, [specialty(40, 1), specialty(40, 1, after: [0])], [(0, 1), (1, 1)])
  college.sites[1].places[2] = 0
  college.students[0].earned[0] = 32
  college.students[0].published = [block(1, 2, 3)]
  college.students[1].published = [block(1, 1, 2)]
  expect repaired(college) == [[block(0, 1, 2), block(1, 3, 4)], [block(0, 0, 1), block(1, 1, 2)]]
}

test "whoever is closest to finishing makes way, but only if that costs her nothing" {
  var college = college_of(5, 3, [specialty(40, 1), specialty(40, 1, after: [0])], [(0, 1), (1, 3)])
  college.sites[0].places[2..].fill(0)
  for at, edit student in college.students {
    student.earned[0] = Hours.units(3200 - 800 * at)
    student.published = [block(1, 2, 3)]
  }

  college.students[1].published = [block(1, 1, 2)]
  (early, late) = ([block(0, 0, 1), block(1, 1, 2)], [block(0, 1, 2), block(1, 2, 3)])
  expect repaired(college) == [late, early, []]
  college.students[0].published = [block(1, 1, 2)]
  expect repaired(college) == [early, [], late]
}

test "a place that comes free is offered to a student who already has some makeup" {
  var college =
    college_of(5, 1, [specialty(80, 2), specialty(120, 3, after: [0])], [(0, 1), (1, 1)])
  college.students[0].published = [block(1, 2, 5)]
  var sketch = Sketch.new(college)
  sketch.follow(plan.Plan.checked(college, [[block(0, 1, 3), block(1, 3, 5)]]))
  offer_again(edit sketch)
  expect sketch.calendar(0) == [block(0, 0, 2), block(1, 2, 5)]
}

test "a session saves the published weeks after it, and takes the place of makeup" {
  specialties = [specialty(10, 1), specialty(120, 3, after: [0])]
  var college = college_of(5, 1, specialties, [(0, 1), (1, 1)])
  college.students[0].published = [block(1, 1, 4)]
  (next_week, kept) = each((1, block(1, 1, 4)), (2, block(1, 2, 5)))
  college.students[0].lab = [session(0, next_week, 10)]
  expect repaired(college) == [[kept]]
}

test "makeup goes to longer hours, if shorter ones would have to wait for a session" {
  specialties = [specialty(40, 1), specialty(80, 2, after: [0])]
  var college = college_of(5, 1, specialties, [(0, 1), (0, 1), (1, 1)])
  college.sites[0].weekly_hours = 30
  college.students[0].commutes[1] = 80
  college.students[0].published = [block(2, 1, 3)]
  college.students[0].lab = [session(0, 2, 10)]
  expect repaired(college) == [[block(1, 0, 1), block(2, 1, 3)]]
}

// One student, who has missed hours in several specialties whose sites are often full.
fn student_behind(seed: Int) -> College {
  var rng = random.new(seed), college = samples.rushed_college(u32(seed))
  college.students.truncate(1)
  edit student = college.students[0]
  for at, needs in college.specialties {
    student.earned[at] = max(needs.required - Hours.units(750 * rng.below(7)), 0)
  }

  for week in 1..college.term.weeks {
    if rng.chance(0.3) { continue }
    site = week * college.sites.size / college.term.weeks
    student.published.push(block(site, week, week + 1))
    if rng.chance(0.9) { college.sites[site].places[week] = 1 }
  }

  college
}

fn weeks_kept(college: College, blocks: [Block]) -> Int {
  cutting.in_common(college.students[0].published, blocks).sum(part => part.weeks.size())
}

// Whether each week of makeup covers hours that are still missing, after every lab session, every
// kept week and the makeup before it.
fn covers_only_missing_hours(college: College, blocks: [Block]) -> Bool {
  student = college.students[0]
  every at, week in blocks {
    others = blocks[..at] + blocks[at + 1..].filter(later => student.published.has(later))
    student.published.has(week)
      or plan.missing_hours(college, student, others, week.specialty(college)) > 0
  }
}

// Tries every calendar that begins with these blocks, keeps the rules and has a reason for each
// dropped week. No week of it stands in for a session.
fn most_weeks_kept(college: College, blocks: List<Block>, week: Int) -> Int {
  if not plan.is_valid_calendar(college, 0, blocks) { return 0 }
  if week == college.term.weeks {
    if not covers_only_missing_hours(college, blocks) { return 0 }
    return if losses.all_have_reasons(college, [blocks]) { weeks_kept(college, blocks) } else { 0 }
  }

  var most = most_weeks_kept(college, blocks, week + 1)
  for at, site in college.sites {
    is_of_use = college.students[0].published.has(block(at, week, week + 1))
      or (college.is_prerequisite(site.specialty)
        and plan.missing_hours(college, college.students[0], blocks, site.specialty) > 0)
    if is_of_use and site.places[week] > 0 {
      most = max(most, most_weeks_kept(college, blocks + [block(at, week, week + 1)], week + 1))
    }
  }

  most
}

test "no other calendar would keep more of a student's published weeks" {
  set_time_limit(120s)
  has_lab = each(false, true)
  missed = List.filled_by(1000, seed => seed).filter(seed => {
    college = if has_lab {
      samples.with_sessions(student_behind(seed), seed)
    } else {
      student_behind(seed)
    }

    weeks_kept(college, repaired(college)[0]) != most_weeks_kept(college, [], 0)
  })

  expect missed == []
}
