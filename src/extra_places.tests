import ./planner
import ./samples { block, college_of, random_college, specialty }

fn if_granted(college: College) -> Plan { plan_if_granted(planner.make_plan(college)) }

test "extra places are spread over the weeks, and not piled up" {
  granted = if_granted(college_of(4, 4, [specialty(80, 2)], [(0, 1)]))
  expect granted.college.sites[0].places == [2, 2, 2, 2]
}

test "a prerequisite is moved earlier if that spreads the extra places" {
  var college = college_of(3, 3, [specialty(40, 1), specialty(40, 1, after: [0])], [(0, 3), (1, 1)])
  college.sites[1].places = [0, 0, 1]
  late = block(0, 1, 2)
  made = Plan.checked(college, [[late, block(1, 2, 3)], [late], [late]])
  expect plan_if_granted(made).college.sites[1].places == [0, 1, 2]
}

test "a week with supervisors is asked for before one without" {
  var college = college_of(4, 2, [specialty(80, 2)], [(0, 1)])
  college.sites[0].places = [0, 0, 1, 1]
  expect if_granted(college).college.sites[0].places == [0, 0, 2, 2]
}

test "only the prerequisite is asked for, if what follows it has room" {
  var college = college_of(3, 1, [specialty(80, 2), specialty(40, 1, after: [0])], [(0, 0), (1, 1)])
  college.sites[0].places[2] = 1
  granted = if_granted(college)
  expect granted.calendars == [[block(0, 0, 2), block(1, 2, 3)]]
  expect granted.college.sites.map(site => site.places) == [[1, 1, 1], [1, 1, 1]]
}

test "a late prerequisite costs one early place, and not a whole calendar of them" {
  specialties = [specialty(40, 1), specialty(40, 1, after: [0]), specialty(40, 1, after: [0, 1])]
  var college = college_of(6, 1, specialties, [(0, 0), (1, 0), (2, 0)])
  college.sites[0].places[5] = 1
  college.sites[1].places[3] = 1
  college.sites[2].places[4] = 1
  granted = if_granted(college)
  expect granted.is_ready(0)
  expect granted.college.sites.map(site => site.places.sum()) == [2, 1, 1]
}

// With places to spare, a student could spend every free week at the site with the longest hours.
fn has_time_and_sites(college: College, student: Size) -> Bool {
  person = college.students[student]
  var weeks_needed = 0
  for at, needs in college.specialties {
    missing = needs.required - person.earned[at]
    if missing <= 0 { continue }
    var longest = 0
    for index, site in college.sites {
      if site.specialty == at
          and person.commutes[index] is some(minutes)
          and minutes <= person.travel_limit {
        longest = max(longest, site.weekly_hours.units)
      }
    }

    if longest == 0 { return false }
    weeks_needed += missing.units.ceil_div(longest)
  }

  weeks_needed <= person.is_free.count(is_free => is_free)
}

test "the extra places make everyone ready who could be, and all of them are filled" (seed: u32) {
  college = random_college(seed)
  made = planner.make_plan(college)
  granted = plan_if_granted(made)
  for student, blocks in made.calendars {
    expect granted.is_ready(student) == has_time_and_sites(college, student)
    if made.is_ready(student) { expect granted.calendars[student] == blocks }
  }

  for at, site in granted.college.sites {
    for week, places in site.places {
      expect places
        == max(college.sites[at].places[week], plan.headcount(granted.calendars, at, week))
    }
  }
}
