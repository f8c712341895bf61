// Finds the best plan for a tiny college by trying them all. It's written from the rules alone, and
// calls none of the program's code.
import ./college { College, Student }
import ./plan { Block }

// One student's term, and what it comes to. Hours are in hundredths.
pub data Schedule {
  sites: List<Size?>,  // By week.
  short: List<Int>,    // By specialty.
  long_weeks: Int,
  makeup_blocks: Int,
}

pub fn Schedule.new(college: College, student: Student, sites: [Size?]) -> Schedule {
  var short = List.filled_by(college.specialties.size, at => {
    college.specialties[at].required.units - student.earned[at].units
  })

  for session in student.lab { short[session.specialty] -= session.hours.units }
  var long_weeks = 0, makeup_blocks = 0, run = 0
  for week, place in sites {
    at = place else continue
    site = college.sites[at]
    short[site.specialty] -= site.weekly_hours.units
    if (student.commutes[at] else 0) > college.long_commute { long_weeks += 1 }
    run += 1
    if week + 1 < sites.size and sites[week + 1] == place { continue }

    needs = college.specialties[site.specialty]
    if run < needs.block_weeks and site.weekly_hours * run < needs.required { makeup_blocks += 1 }
    run = 0
  }

  Schedule {
    sites: copy sites,
    short: short.map(hours => max(hours, 0)),
    long_weeks,
    makeup_blocks,
  }
}

pub fn schedules_in(college: College, calendars: [List<Block>]) -> List<Schedule> {
  List.filled_by(calendars.size, at => {
    var sites = List<Size?>.filled(college.term.weeks, none)
    for block in calendars[at] { sites[block.weeks.first..block.weeks.end].fill(block.site) }
    Schedule.new(college, college.students[at], sites)
  })
}

// Whether the hours are in by the Monday after these first weeks of the term.
pub fn has_done(college: College, student: Student, sites: [Size?], specialty: Size) -> Bool {
  monday = college.term.first_monday.plus_days(7 * sites.size) else panic("it's before 9999")
  var done = student.earned[specialty]
  for session in student.lab {
    if session.specialty == specialty and session.date < monday { done += session.hours }
  }

  for place in sites {
    site = college.sites[place else continue]
    if site.specialty == specialty { done += site.weekly_hours }
  }

  done >= college.specialties[specialty].required
}

// Returns every way to spend the term, whether or not the sites have room. Nobody goes on with a
// specialty whose hours are met, since that can't make a plan better.
pub fn every_schedule(college: College, student: Student) -> List<Schedule> {
  var found: List<Schedule> = [Schedule.new(college, student, [])]
  for is_free in student.is_free {
    var longer = List<Schedule>()
    for so_far in found {
      var choices: List<Size?> = [none]
      for at, site in college.sites {
        if is_free
            and student.commutes[at] is some(minutes)
            and minutes <= student.travel_limit
            and so_far.short[site.specialty] > 0
            and college.specialties[site.specialty].prerequisites.all(
              needed => has_done(college, student, so_far.sites, needed)
            ) {
          choices.push(at)
        }
      }

      for choice in choices {
        var sites = copy so_far.sites
        sites.push(choice)
        longer.push(Schedule.new(college, student, sites))
      }
    }

    found = longer
  }

  found
}

// Gives each student one of their `choices`, in every way that needs at most `extra` places added,
// and returns the lowest cost of any. Costs are added up over the students.
pub fn lowest_cost(
  college: College,
  choices: [List<Schedule>],
  extra: Int,
  cost: fn(Schedule) -> Int,
) -> Int? {
  // For each way to leave the places, by site and then by week, the lowest cost so far.
  var lowest = Map<List<Int>, Int>()
  lowest[college.sites.flat_map(site => site.places.map(places => Int(places)))] = 0
  for schedules in choices {
    var next = Map<List<Int>, Int>()
    for schedule in schedules {
      own_cost = cost(schedule)
      for before, so_far in lowest {
        var spare = copy before
        for week, place in schedule.sites {
          if place is some(site) { spare[site * college.term.weeks + week] -= 1 }
        }

        if spare.sum(places => max(-places, 0)) > extra { continue }
        edit best = next.get_or_insert(spare, so_far + own_cost)
        best = min(best, so_far + own_cost)
      }
    }

    lowest = next
  }

  lowest.values().min()
}

// Whether the students can each have one of their `choices`, with at most `extra` places added.
pub fn is_possible(college: College, choices: [List<Schedule>], extra: Int = 0) -> Bool {
  lowest_cost(college, choices, extra, _ => 0) is not none
}

// Counts the students who could have more hours, and fewer in no specialty, by changing just their
// own schedule.
pub fn could_gain_alone(college: College, got: [Schedule]) -> Int {
  var count = 0
  for student, own in got {
    var choices = got.map(each => List.filled(1, each))
    choices[student] = every_schedule(college, college.students[student]).filter(each => {
      each.short != own.short and every at, hours in each.short { hours <= own.short[at] }
    })

    if is_possible(college, choices) { count += 1 }
  }

  count
}
