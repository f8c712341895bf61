// Shares out the empty places among students who have to make up a prerequisite in time for their
// published weeks.
import ./plan
import ./queues { Rank }
import ./routes { Route }
import ./sketch { Sketch, Standing, spare_places }
import ./timetable { Timetable }

// Afterward, the sketch's added weeks are just the makeup that its kept weeks rest on.
pub fn save_weeks(edit sketch: Sketch) {
  share_out(edit sketch, everyone(sketch))
  offer_again(edit sketch)
}

// Places come free when makeup is moved, or turns out to save nothing. This offers them until
// nobody can save another week.
pub fn offer_again(edit sketch: Sketch) {
  drop_unneeded(edit sketch)
  loop {
    before = copy sketch.held
    share_out(edit sketch, who_could_gain(sketch))
    if sketch.held == before { return }
  }
}

fn everyone(sketch: Sketch) -> List<Size> { List<Size>.filled_by(sketch.held.size, at => at) }

fn who_could_gain(sketch: Sketch) -> List<Size> {
  (cutoffs, spare) = (sketch.cutoffs(), spare_places(sketch.college, sketch.held + sketch.added))
  everyone(sketch).filter(
    student => routes.best(sketch, cutoffs, spare, student) is some(route) and route.weeks_saved > 0
  )
}

fn share_out(edit sketch: Sketch, students: [Size]) {
  order = copy sketch.order
  for position, specialty in order { serve(edit sketch, students, specialty, order[..position]) }
  drop_unneeded(edit sketch)
}

fn drop_unneeded(edit sketch: Sketch) {
  for student, edit added in sketch.added {
    routes.drop_unneeded(sketch.college, student, sketch.held[student], edit added)
  }
}

// The sharing out of one prerequisite. `cutoffs` and `spare` are by site and week.
type Round {
  specialty: Size,
  earlier: List<Size>,
  cutoffs: List<List<Standing>>,
  spare: List<List<Int>>,
  spare_if_moved: List<List<Int>>,  // If all who may move gave up their makeup in this specialty.
  weeks_saved: List<Size>,  // By student, in this round.
  may_move: List<Bool>,  // By student, until they've been asked to make way and couldn't.
}

fn serve(edit sketch: Sketch, students: [Size], specialty: Size, earlier: [Size]) {
  var queue = List<Rank>()
  for student in students {
    if rank_of(sketch, student, specialty, earlier) is some(rank) { queue.push(rank) }
  }

  if queue.is_empty() { return }
  spare = spare_places(sketch.college, sketch.held)
  var round = Round {
    specialty,
    earlier: copy earlier,
    cutoffs: sketch.cutoffs(),
    spare,
    spare_if_moved: spare,
    weeks_saved: List.filled(sketch.held.size, 0),
    may_move: List.filled(sketch.held.size, true),
  }

  for student in 0..sketch.held.size { round.count_places(sketch, student, -1) }
  for rank in queue.sorted() { round.serve(edit sketch, rank.student) }
  sketch.settle()
}

// Returns none unless the student has hours to make up, and a dropped week that needs them.
fn rank_of(sketch: Sketch, student: Size, specialty: Size, earlier: [Size]) -> Rank? {
  require student < sketch.college.students.size and specialty < sketch.college.specialties.size
  require earlier.all(at => at < sketch.college.specialties.size)

  college = sketch.college
  is_at_stake = any week, place in sketch.wanted[student] {
    place is some(site)
      and sketch.held[student][week] is none
      and college.specialties[college.sites[site].specialty].prerequisites.has(specialty)
  }

  if not is_at_stake { return none }
  others =
    timetable.blocks(sketch.added[student]).filter(block => block.specialty(college) != specialty)
  blocks = timetable.blocks(sketch.held[student]) + others
  if plan.missing_hours(college, college.students[student], blocks, specialty) == 0 { return none }
  queues.rank_of(college, student, blocks, specialty, earlier)
}

fn Round.serve(edit self, edit sketch: Sketch, student: Size) {
  if @best_route(sketch, student) is some(route) and route.weeks_saved > 0 {
    @follow(edit sketch, student, route)
  }

  // Those who went first took the earliest places, though they may have had time to wait.
  while @best_route(sketch, student, others_move: true) is some(route)
      and route.weeks_saved > @weeks_saved[student] {
    if @make_way(edit sketch, student, route) { return }
  }
}

// Gives the student this route, and moves whoever is in its way to empty places. If that would cost
// one of them a published week, it puts everyone back and returns false.
fn Round.make_way(edit self, edit sketch: Sketch, student: Size, route: Route) -> Bool {
  var before: List<(Size, Timetable, Size)> = [
    (student, sketch.added[student], @weeks_saved[student]),
  ]
  @follow(edit sketch, student, route)
  for week, place in copy sketch.added[student] {
    site = place else continue
    if @spare[site][week] >= 0 { continue }

    other = @occupant(sketch, site, week, student)
    before.push((other, sketch.added[other], @weeks_saved[other]))
    if @best_route(sketch, other) is some(detour) and detour.weeks_saved >= @weeks_saved[other] {
      @follow(edit sketch, other, detour)
      continue
    }

    for (moved, makeup, weeks_saved) in reverse before {
      @assign(edit sketch, moved, makeup, weeks_saved)
    }

    @count_places(sketch, other, 1)
    @may_move[other] = false
    @count_places(sketch, other, -1)
    return false
  }

  true
}

fn Round.occupant(self, sketch: Sketch, site: Size, week: Size, besides: Size) -> Size {
  for other, sites in sketch.added {
    if other != besides and @may_move[other] and sites[week] == site { return other }
  }

  panic("a route takes only an empty place, or that of someone who may move")
}

fn Round.best_route(self, sketch: Sketch, student: Size, others_move: Bool = false) -> Route? {
  routes.best(sketch, @cutoffs, if others_move { @spare_if_moved } else { @spare }, student)
}

// Adds `change` to the spare places wherever the student has makeup.
fn Round.count_places(edit self, sketch: Sketch, student: Size, change: Int) {
  for week, place in sketch.added[student] {
    site = place else continue
    @spare[site][week] += change
    could_move = @may_move[student] and sketch.college.sites[site].specialty == @specialty
    if not could_move { @spare_if_moved[site][week] += change }
  }
}

// A route may count on a later prerequisite too, but the student has to queue for that one,
// unless they've been served already.
fn Round.follow(edit self, edit sketch: Sketch, student: Size, take route: Route) {
  college = sketch.college
  had = timetable.blocks(sketch.added[student]).map(block => block.specialty(college))
  for edit place in route.makeup {
    specialty = college.sites[place else continue].specialty
    if specialty != @specialty and not @earlier.has(specialty) and not had.has(specialty) {
      place = none
    }
  }

  @assign(edit sketch, student, route.makeup, route.weeks_saved)
}

fn Round.assign(
  edit self,
  edit sketch: Sketch,
  student: Size,
  makeup: Timetable,
  weeks_saved: Size,
) {
  @count_places(sketch, student, 1)
  sketch.added[student] = makeup
  @count_places(sketch, student, -1)
  @weeks_saved[student] = weeks_saved
}
