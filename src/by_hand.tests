// Sets the plan against the coordinator's way of filling the places by hand. The model of that is
// written from her words, and calls none of the program's code.
import random
import ./college { College, Hours }
import ./every_plan { Schedule, has_done }
import ./repair
import ./samples { block, book, college_of, specialty }
import ./timetable

fn filled_by_hand(college: College) -> List<Schedule> {
  var filled = college.students.map(student => Schedule.new(college, student, []))
  for week in 0..college.term.weeks {
    var empty = college.sites.map(site => Int(site.places[week]))
    for at, student in college.students {
      so_far = filled[at]
      open = List<Size>.filled_by(empty.size, site => site).filter(site => {
        taught = college.sites[site].specialty
        student.is_free[week]
          and empty[site] > 0
          and student.commutes[site] is some(minutes)
          and minutes <= student.travel_limit
          and so_far.short[taught] > 0
          and college.specialties[taught].prerequisites.all(
            needed => has_done(college, student, so_far.sites, needed)
          )
      })

      place = open.min_by(
        site => (college.sites[site].specialty, -college.sites[site].weekly_hours, site)
      )
      if place is some(site) { empty[site] -= 1 }
      var sites = copy so_far.sites
      sites.push(place)
      filled[at] = Schedule.new(college, student, sites)
    }
  }

  filled
}

// A class with few places, breaks and absences. A third of them have lab sessions.
fn class_with_a_long_term(seed: Int) -> College {
  var rng = random.new(seed), specialties = List<college.Specialty>(), sites = List<(Size, Size)>()
  size = rng.between(2, 8)
  for at in 0..rng.between(1, 3) {
    after: List<Size> = if at > 0 and rng.chance(0.7) {
      specialties[at - 1].prerequisites + [at - 1]
    } else {
      []
    }

    specialties.push(specialty(Hours.units(rng.between(4, 12) * 2000), rng.between(2, 4), after))
    for _ in 0..rng.between(1, 2) { sites.push((at, rng.between(1, size / 2))) }
  }

  var college = college_of(40, size, specialties, sites)
  for edit site in college.sites {
    if rng.chance(0.3) { site.weekly_hours = Hours.units(3000 + 250 * rng.below(4)) }
  }

  breaks = List.filled_by(3, _ => rng.below(20))
  for edit student in college.students {
    for edit commute in student.commutes { commute = 20 * rng.between(1, 4) }
    if rng.chance(0.2) { student.travel_limit = 70 }
    if rng.chance(0.3) { student.is_free[rng.below(20)] = false }
    for week in breaks { student.is_free[week] = false }
  }

  if seed % 3 == 0 { college = samples.with_sessions(college, seed) }
  for edit student in college.students { student.lab.retain(_ => rng.chance(0.1)) }
  college
}

// The class with its exam brought forward, so that filling by hand only just makes everyone ready.
// It's none if that can't.
fn tight_class(seed: Int) -> College? {
  var college = class_with_a_long_term(seed)
  filled = filled_by_hand(college)
  if filled.any(each => each.short.sum() > 0) { return none }

  last = try filled.filter_map(each => each.sites.find_last_where(site => site is not none)).max()
  college.term.weeks = last + 1
  for edit site in college.sites { site.places.truncate(college.term.weeks) }
  for edit student in college.students {
    student.is_free.truncate(college.term.weeks)
    for edit session in student.lab { session.next_week = min(session.next_week, last + 1) }
  }

  college
}

// Filling by hand around its own first weeks comes to the same.
fn with_first_weeks_agreed(take college: College, seed: Int) -> College {
  var rng = random.new(seed)
  filled = filled_by_hand(college)
  for at, edit student in college.students {
    blocks = timetable.blocks(filled[at].sites.first_items(rng.below(4)))
    if seed % 2 == 0 { book(edit student, blocks) } else { student.published = blocks }
  }

  college
}

test "if filling the places by hand makes everyone ready, so does the plan" {
  set_time_limit(120s)
  var tried = 0, missed = [0, 0]
  for seed in 0..400 {
    college = tight_class(seed) else continue
    tried += 1
    for at, variant in [college, with_first_weeks_agreed(college, seed)] {
      if repair.make_plan(variant).ready_count() < college.students.size { missed[at] += 1 }
    }
  }

  expect missed == [0, 0] and tried >= 250
}

// By hand, the last specialty is at the far ward, and in two pieces around a break.
test "a class that fits only by hand still gets whole blocks and near sites where they're free" {
  specialties = [specialty(320, 4), specialty(320, 4, after: [0]), specialty(80, 2)]
  var college = college_of(33, 2, specialties, [(0, 1), (1, 1), (2, 2), (2, 2)])
  for edit site in college.sites[..2] { site.places[28..].fill(0) }
  for edit site in college.sites[2..] { site.places[..28].fill(0) }
  for edit student in college.students {
    student.commutes[2] = 80
    for week in [15, 16, 29] { student.is_free[week] = false }
  }

  made = repair.make_plan(college)
  expect made.ready_count() == 2
  for blocks in made.calendars { expect blocks.last() == block(3, 30, 32) }
}
