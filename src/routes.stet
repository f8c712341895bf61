// Finds the makeup that saves the most of one student's published weeks. It goes through the term a
// week at a time, and follows each choice of which prerequisite to make up.
import ./college { College, Hours }
import ./lab
import ./needless_weeks
import ./plan
import ./sketch { Sketch, Standing }
import ./term { Weeks }
import ./timetable { Timetable }

// There are more routes than this only if many weeks of several prerequisites were missed, and then
// there could be millions. From there on, the search follows only the most promising, and the
// class shares `routes_per_class`, so that a large one doesn't take minutes.
const max_routes = 32
const routes_per_class = 1000

// One way through the term so far. `missing` is by specialty. It counts the later held weeks too,
// but no coming lab session, since one helps only the weeks after it.
pub data Route { held: Timetable, makeup: Timetable, missing: List<Hours>, weeks_saved: Size = 0 }

// What the search needs to know of a specialty.
data Timing {
  ends: Weeks = 0,  // It isn't finished before this, because of its own booked and kept weeks.
  needed_in: List<Weeks> = [],  // The weeks that could be kept, and have it as a prerequisite.
}

type Search {
  sketch: read Sketch,
  cutoffs: [List<Standing>],
  student: Size,
  timings: List<Timing> = [],
  by_urgency: List<(Size, List<Size>)> = [],  // Prerequisites, each with its sites in reach.
}

// `cutoffs` and `spare` are by site and week. Returns none if the spare places aren't enough even
// for the weeks that the student holds now.
pub fn best(
  sketch: Sketch,
  cutoffs: [List<Standing>],
  spare: [List<Int>],
  student: Size,
) -> Route? {
  college = sketch.college
  var search = Search { sketch, cutoffs, student }
  search.timings = search.find_timings()
  search.by_urgency = search.prerequisites_by_urgency()
  blocks = timetable.blocks(sketch.held[student])
  var routes: List<Route> = [
    Route {
      held: sketch.held[student],
      makeup: timetable.of([], college.term.weeks),
      missing: List.filled_by(college.specialties.size, at => {
        max(plan.missing_without_lab(college, college.students[student], blocks, at), 0)
      }),
    },
  ]

  var width = max_routes
  for week in 0..college.term.weeks {
    var next = List<Route>()
    for route in take routes { search.advance(route, week, spare, edit next) }
    routes = search.most_promising(next, week, width + 1)
    if routes.size > width {
      width = min(width, routes_per_class.ceil_div(college.students.size))
      routes.truncate(width)
    }
  }

  var found = copy try routes.first()
  drop_unneeded(college, student, found.held, edit found.makeup)
  found
}

// Leaves only the makeup that a held week rests on.
pub fn drop_unneeded(college: College, student: Size, held: Timetable, edit added: Timetable) {
  needed = timetable.blocks(held)
    .flat_map(block => copy college.specialties[block.specialty(college)].prerequisites)
  for edit place in added {
    if place is some(site) and not needed.has(college.sites[site].specialty) { place = none }
  }

  needless_weeks.drop_added(college, college.students[student], held, edit added)
}

fn Search.find_timings(self) -> List<Timing> {
  college = @sketch.college
  held = @sketch.held[@student]
  var timings = List.filled(college.specialties.size, Timing {}), at_best = copy held
  for week in 0..college.term.weeks {
    site = held[week] else @place_to_win(week, at_best) else continue
    at_best[week] = site
    specialty = college.sites[site].specialty
    if (held[week] else @place_to_win(week, held)) is not none {
      timings[specialty].ends = week + 1
    }

    for needed in college.specialties[specialty].prerequisites {
      timings[needed].needed_in.push(week)
    }
  }

  timings
}

fn Search.prerequisites_by_urgency(self) -> List<(Size, List<Size>)> {
  @sketch.order
    .filter(at => not @timings[at].needed_in.is_empty())
    .sorted_by(at => @timings[at].needed_in[0])
    .map(at => (at, @sketch.college.sites_in_reach(@student, at)))
}

// Returns the published site for this week, if the student would get a place there.
fn Search.place_to_win(self, week: Weeks, held: Timetable) -> Size? {
  site = try @sketch.wanted[@student][week]
  if Standing.of(@sketch.college, @student, held, site, week) <= @cutoffs[site][week] {
    site
  } else {
    none
  }
}

// Adds each way to spend this week to `next`.
fn Search.advance(
  self,
  take route: Route,
  week: Weeks,
  spare: [List<Int>],
  edit next: List<Route>,
) {
  college = @sketch.college
  if route.held[week] is some(site) {
    if @is_prepared(route, college.sites[site].specialty, week) { next.push(route) }
    return
  }

  if @place_to_win(week, route.held) is some(site)
      and @is_prepared(route, college.sites[site].specialty, week) {
    route.held[week] = site
    route.weeks_saved += 1
    route.earn(college, site)
    next.push(route)
    return
  }

  sites = @makeup_sites(route, week, spare)
  for site in sites {
    var further = copy route
    further.makeup[week] = site
    further.earn(college, site)
    next.push(further)
  }

  if sites.is_empty() { next.push(route) }
}

fn Route.earn(edit self, college: College, at: Size) {
  site = college.sites[at]
  @missing[site.specialty] = max(@missing[site.specialty] - site.weekly_hours, 0)
}

fn Search.is_prepared(self, route: Route, specialty: Size, week: Weeks) -> Bool {
  college = @sketch.college
  college.specialties[specialty].prerequisites.all(needed => {
    route.missing[needed] <= lab.hours_before(college.students[@student], needed, week)
      and @timings[needed].ends <= week
  })
}

// Returns the best site for each prerequisite that could be made up in this week. The best gives
// the most of the missing hours, and then is nearest.
fn Search.makeup_sites(self, route: Route, week: Weeks, spare: [List<Int>]) -> List<Size> {
  college = @sketch.college
  person = college.students[@student]
  if not person.is_free[week] { return [] }

  var sites = List<Size>()
  for (specialty, in_reach) in @by_urgency {
    missing = route.missing[specialty]
    if missing <= lab.hours(person, specialty) or not @is_prepared(route, specialty, week) {
      continue
    }

    if @timings[specialty].needed_in.last() is some(last) and last <= week { continue }

    chosen = in_reach
      .filter(site => @has_room(spare, site, week))
      .min_by(site => (-min(college.sites[site].weekly_hours, missing), person.commute(site)))
    if chosen is some(site) { sites.push(site) }
  }

  sites
}

// The student's own makeup places count as empty, since the route replaces them.
fn Search.has_room(self, spare: [List<Int>], site: Size, week: Weeks) -> Bool {
  spare[site][week] + Int(@sketch.added[@student][week] == site) > 0
}

// Returns up to `count` routes, best first, and none that another is as good as in every way.
fn Search.most_promising(self, take routes: List<Route>, week: Weeks, count: Size) -> List<Route> {
  if routes.size <= 1 { return routes }

  routes.sort_with((one, other) => @is_ahead(one, other, week))
  var chosen = List<Route>()
  for route in take routes {
    if chosen.size == count { break }
    if not chosen.any(other => other.is_as_good_as(route, week)) { chosen.push(route) }
  }

  chosen
}

fn Search.is_ahead(self, one: Route, other: Route, week: Weeks) -> Bool {
  if one.weeks_saved != other.weeks_saved { return one.weeks_saved > other.weeks_saved }
  for (at, _) in @by_urgency {
    if one.missing[at] != other.missing[at] { return one.missing[at] < other.missing[at] }
  }

  one.held[week] is not none and other.held[week] is none
}

// Keeping this week matters by itself, since it puts the student first for the next.
fn Route.is_as_good_as(self, other: Route, week: Weeks) -> Bool {
  @weeks_saved >= other.weeks_saved
    and (@held[week] is not none or other.held[week] is none)
    and every at, hours in @missing { hours <= other.missing[at] }
}
