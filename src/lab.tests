import ./every_plan { could_gain_alone, every_schedule, schedules_in }
import ./extra_places
import ./planner
import ./samples { college_of, rushed_college, session, specialty, tiny_college, with_sessions }

test "the first week with some hours follows the session that completes them" {
  var student = copy college_of(104, 1, [specialty(40, 1), specialty(40, 1)], []).students[0]
  student.lab = [session(0, 1, 4), session(1, 2, 12), session(0, 7, 3), session(0, 104, 1)]
  wanted: List<Hours> = [0, 0.01, 4, 4.01, 7, 8, 8.01]
  expect wanted.map(each => first_week_with(student, 0, each)) == [0, 1, 1, 7, 7, 104, none]
}

// every_plan.tests goes by the sessions' dates, and lists only terms that keep rule 2 and have no
// week of a specialty whose hours are met.
test "with sessions, plans and requests wait for prerequisites, and cover only missing hours" {
  set_time_limit(120s)
  for seed in 0..500 {
    var college = with_sessions(rushed_college(u32(seed)), seed)
    college.term.weeks = min(college.term.weeks, 5)
    for edit site in college.sites {
      site.places.truncate(college.term.weeks)
      site.weekly_hours = 30
    }

    for edit student in college.students {
      student.is_free.truncate(college.term.weeks)
      student.lab.retain(each => each.next_week <= college.term.weeks)
    }

    made = planner.make_plan(college)
    for calendars in [made.calendars, extra_places.plan_if_granted(made).calendars] {
      for at, own in schedules_in(college, calendars) {
        expect every_schedule(college, college.students[at]).has(own)
      }
    }
  }
}

test "with sessions, nobody could have more hours by changing just their own calendar" {
  var misses = 0
  for seed in 0..1000 {
    college = with_sessions(tiny_college(seed, specialty_count: 2 + seed % 2, places: 1), seed)
    misses += could_gain_alone(college, schedules_in(college, planner.make_plan(college).calendars))
  }

  expect misses == 0
}
