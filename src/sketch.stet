// Decides which published weeks are kept. That depends on the weeks that are added, since they can
// finish a prerequisite.
import ./college { College }
import ./losses
import ./needless_weeks
import ./plan { Block, Plan }
import ./scarcity
import ./term { Weeks }
import ./timetable { Timetable }

// Each list of timetables is by student.
pub data Sketch {
  college: read College,
  order: List<Size>,        // The specialties, each after its prerequisites.
  wanted: List<Timetable>,  // Published weeks that are kept if they have prerequisites and a place.
  held: List<Timetable>,    // Booked and kept weeks.
  added: List<Timetable>,
}

// A student's right to a place. The first field that differs decides, and lower goes first.
pub data Standing { is_unbooked: Bool, is_arriving: Bool, student: Size }

pub Standing is Ordered

pub fn Standing.of(
  college: College,
  student: Size,
  held: Timetable,
  site: Size,
  week: Weeks,
) -> Standing {
  person = college.students[student]
  Standing {
    is_unbooked: not person.booked.any(block => block.weeks.has(week)),
    is_arriving: not person.was_at(site, week, held),
    student,
  }
}

pub fn Sketch.new(college: College) -> Sketch {
  count = college.students.size
  var sketch = Sketch {
    college,
    order: scarcity.planning_order(college),
    wanted: List.filled_by(count, student => wanted_weeks(college, student)),
    held: [],
    added: List.filled(count, timetable.of([], college.term.weeks)),
  }

  sketch.settle()
  sketch
}

fn wanted_weeks(college: College, student: Size) -> Timetable {
  person = college.students[student]
  var sites = timetable.of(person.published, college.term.weeks)
  for week, edit place in sites {
    site = place else continue
    if not person.is_free[week]
        or not person.can_reach(site)
        or person.booked.any(block => block.weeks.has(week))
        or losses.follows_booking_that_needs_it(college, person, site, week) {
      place = none
    }
  }

  sites
}

// Keeps every published week that has no reason to be dropped. Added weeks give way to them.
pub fn Sketch.settle(edit self) {
  @choose_kept_weeks()
  while @drop_misfits() { @choose_kept_weeks() }
}

fn Sketch.choose_kept_weeks(edit self) {
  college = @college
  @held = college.students.map(person => timetable.of(person.booked, college.term.weeks))
  var spare = spare_places(college, @held)
  for specialty in copy @order {
    openings = List.filled_by(@held.size, student => @opening_week(student, specialty))
    for week in 0..college.term.weeks {
      var queue = List<(Standing, Size)>()
      for student, opening in openings {
        site = @wanted[student][week] else continue
        if college.sites[site].specialty == specialty and opening <= week {
          queue.push((Standing.of(college, student, @held[student], site, week), site))
        }
      }

      for (standing, site) in queue.sorted() {
        if spare[site][week] == 0 { continue }
        spare[site][week] -= 1
        @held[standing.student][week] = site
      }
    }
  }
}

// By site and week, the last standing that would still get a place.
pub fn Sketch.cutoffs(self) -> List<List<Standing>> {
  var cutoffs = spare_places(@college, @held).map(by_week => by_week.map(spare => {
    Standing { is_unbooked: spare > 0, is_arriving: true, student: @held.size }
  }))

  for student, held in @held {
    for week, place in held {
      site = place else continue
      standing = Standing.of(@college, student, held, site, week)
      if standing > cutoffs[site][week] { cutoffs[site][week] = standing }
    }
  }

  cutoffs
}

// Returns the week from which the specialty's prerequisites are finished, or else the term's end.
fn Sketch.opening_week(self, student: Size, specialty: Size) -> Weeks {
  college = @college
  (needed, blocks) = (college.specialties[specialty].prerequisites, @calendar(student))
  unlocked = plan.unlocking_week(college, college.students[student], blocks, specialty)
    else return college.term.weeks
  max(unlocked, blocks.last_where(block => needed.has(block.specialty(college)))?.weeks.end else 0)
}

// Takes out the added weeks that break a rule or aren't needed, and returns whether there were any.
fn Sketch.drop_misfits(edit self) -> Bool {
  college = @college
  before = copy @added
  var spare = spare_places(college, @held)
  for student, sites in before {
    openings = List.filled_by(college.specialties.size, at => @opening_week(student, at))
    for week, place in sites {
      site = place else continue
      is_open = @held[student][week] is none and spare[site][week] > 0
      if is_open and openings[college.sites[site].specialty] <= week {
        spare[site][week] -= 1
      } else {
        @added[student][week] = none
      }
    }

    needless_weeks.drop_added(
      college,
      college.students[student],
      @held[student],
      edit @added[student],
    )
  }

  @added != before
}

// By site and week.
pub fn spare_places(college: College, timetables: [Timetable]) -> List<List<Int>> {
  var spare = college.sites.map(site => site.places.map(count => Int(count)))
  for sites in timetables {
    for week, place in sites {
      if place is some(site) { spare[site][week] -= 1 }
    }
  }

  spare
}

// Takes its added weeks from a plan that was made around its held ones.
pub fn Sketch.follow(edit self, made: Plan) {
  for edit sites in @added { sites.fill(none) }
  @fill_from(made)
}

// Adds the weeks of an earlier plan that still fit, in specialties that are short.
pub fn Sketch.fill_from(edit self, made: Plan) {
  college = @college
  var spare = spare_places(college, @held + @added)
  for student, person in college.students {
    calendar = @calendar(student)
    for block in made.calendars[student] {
      if plan.missing_hours(college, person, calendar, block.specialty(college)) == 0 { continue }
      for week in block.weeks.first..block.weeks.end {
        if spare[block.site][week] == 0 or calendar.any(other => other.weeks.has(week)) { continue }
        spare[block.site][week] -= 1
        @added[student][week] = block.site
      }
    }
  }

  @settle()
}

pub fn Sketch.calendar(self, student: Size) -> List<Block> {
  timetable.blocks(timetable.merged(@held[student], @added[student]))
}
