import ./college { Hours }
import ./samples {
  block, college_of, college_with_a_way_through, random_college, session, specialty,
}

fn shortfalls(made: Plan, specialty: Size) -> List<Hours> {
  List.filled_by(made.calendars.size, student => made.missing(student, specialty))
}

test "the scarce ward gets the weeks that it needs" {
  var college = college_of(4, 1, [specialty(80, 2), specialty(80, 2)], [(0, 1), (1, 1)])
  college.sites[1].places = [1, 1, 0, 0]
  expect make_plan(college).calendars == [[block(1, 0, 2), block(0, 2, 4)]]
}

test "everyone has one block of a scarce ward before anyone has a second" {
  college = college_of(8, 3, [specialty(160, 2)], [(0, 1)])
  expect shortfalls(make_plan(college), 0) == [0, 80, 80]
}

test "a student who has already had a block waits for those who haven't" {
  var college = college_of(4, 3, [specialty(160, 2)], [(0, 1)])
  college.students[0].earned[0] = 80
  expect shortfalls(make_plan(college), 0) == [80, 80, 80]
}

test "the same student doesn't miss out twice" {
  made = make_plan(college_of(2, 3, [specialty(40, 1), specialty(40, 1)], [(0, 1), (1, 1)]))
  expect shortfalls(made, 0) == [0, 0, 40] and shortfalls(made, 1)[2] == 0
}

test "a scarce prerequisite is given whole, so that some students can go on" {
  specialties = [specialty(160, 2), specialty(40, 1, after: [0])]
  var college = college_of(5, 2, specialties, [(0, 1), (1, 1)])
  college.sites[0].places[4] = 0
  expect make_plan(college).is_ready(0)
}

test "a student with only one site in reach gets it" {
  var college = college_of(2, 2, [specialty(80, 2)], [(0, 1), (0, 1)])
  college.students[1].commutes[1] = none
  expect make_plan(college).calendars == [[block(1, 0, 2)], [block(0, 0, 2)]]
}

// `make_plan` panics if it breaks a rule, so this looks for what a valid plan can still get wrong.
test "no place that a short student could take is left empty, or given needlessly" (seed: u32) {
  college = random_college(seed)
  made = make_plan(college)
  for student, blocks in made.calendars {
    for site, ward in college.sites {
      if made.missing(student, ward.specialty) == 0 { continue }
      for week in 0..college.term.weeks {
        var more = copy made.calendars
        more[student] = (blocks + [block(site, week, week + 1)]).sorted_by(each => each.weeks.first)
        expect Plan.checked(college, more) fails _
      }
    }

    for at, needs in college.specialties {
      wanted = max(needs.required - college.students[student].earned[at], 0)
      expect plan.planned_hours(college, blocks, at)
        < if wanted == 0 { 0.01 } else { wanted + 37.5 }
    }
  }
}

test "a student goes further for longer hours, if the nearer site would leave her short" {
  var college = college_of(8, 1, [specialty(320, 2)], [(0, 1), (0, 1)])
  college.sites[0].weekly_hours = 30
  college.students[0].commutes = [10, 20]
  expect make_plan(college).calendars == [[block(1, 0, 8)]]
}

test "a prerequisite is split around a break, if the first whole block of it comes too late" {
  var college =
    college_of(14, 1, [specialty(160, 4), specialty(160, 4, after: [0])], [(0, 1), (1, 1)])
  college.sites[0].places[5..10].fill(0)
  college.students[0].is_free[2] = false
  expect make_plan(college).calendars == [[block(0, 0, 2), block(0, 3, 5), block(1, 5, 9)]]
}

// The search is a heuristic, so the draws are fixed.
test "a student who has the college to herself is ready whenever there's a way" {
  seeds = List.filled_by(2000, seed => seed)
  expect seeds.count(seed => not make_plan(college_with_a_way_through(seed)).is_ready(0)) == 0
}

test "a student who can't finish a prerequisite doesn't take it from one who can" {
  var college =
    college_of(8, 2, [specialty(160, 4), specialty(160, 4, after: [0])], [(0, 1), (1, 2)])
  college.sites[0].places[4..].fill(0)
  college.students[0].is_free[1..4].fill(false)
  expect make_plan(college).calendars == [[], [block(0, 0, 4), block(1, 4, 8)]]
}

test "lab hours shorten a plan, and what needs them waits for the last session that it relies on" {
  var college = college_of(6, 1, [specialty(50, 1), specialty(40, 1, after: [0])], [(0, 1), (1, 1)])
  college.students[0].lab = [session(0, 2, 5), session(0, 3, 5), session(0, 5, 5)]
  made = make_plan(college)
  expect made.calendars == [[block(0, 0, 1), block(1, 3, 4)]] and made.is_ready(0)
}

test "a prerequisite isn't moved to a nearer site that would make it rely on a late session" {
  specialties = [specialty(40, 1), specialty(40, 1, after: [0])]
  var college = college_of(3, 1, specialties, [(0, 1), (0, 1), (1, 1)])
  college.sites[0].weekly_hours = 30
  college.students[0].commutes[1] = 80
  college.students[0].lab = [session(0, 3, 10)]
  expect make_plan(college).calendars == [[block(1, 0, 1), block(2, 1, 2)]]
}
