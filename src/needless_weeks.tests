// Takes each week out of drawn plans in turn, and asks the rules whether it could have gone.
import random
import ./college { Hours }
import ./extra_places
import ./plan { Plan }
import ./repair
import ./samples
import ./timetable

fn needless_weeks(made: Plan) -> Int {
  college = made.college
  var count = 0
  for at, student in college.students {
    for block in made.calendars[at] {
      specialty = block.specialty(college)
      for week in block.weeks.first..block.weeks.end {
        var sites = timetable.of(made.calendars[at], college.term.weeks)
        sites[week] = none
        fewer = timetable.blocks(sites)
        if plan.is_valid_calendar(made.college, at, fewer)
            and plan.missing_hours(college, student, fewer, specialty)
              == made.missing(at, specialty) {
          count += 1
        }
      }
    }
  }

  count
}

test "no week that isn't booked or kept could go, from either plan" {
  set_time_limit(120s)
  var needless = [0, 0]
  for seed in 0..300 {
    var college = match seed % 3 {
      0 => samples.random_college(u32(seed))
      1 => samples.rushed_college(u32(seed))
      else => samples.crowded_college(seed)
    }

    var rng = random.new(seed)
    for edit site in college.sites { site.weekly_hours = Hours.units(1000 + 750 * rng.below(5)) }
    if seed % 4 == 1 {
      for at, blocks in repair.make_plan(college).calendars {
        college.students[at].published = copy blocks.last_items(2)
      }
    }

    if seed % 2 == 1 { college = samples.with_sessions(college, seed) }
    made = repair.make_plan(college)
    needless[0] += needless_weeks(made)
    needless[1] += needless_weeks(extra_places.plan_if_granted(made))
  }

  expect needless == [0, 0]
}
