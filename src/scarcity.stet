// Decides the order in which specialties are planned.
import ./college { College, Hours }
import ./plan

// `on_offer` counts only places that a student who needs them is free to take, and can reach.
pub data Demand { needed: Hours, on_offer: Hours }

pub fn demand(college: College, specialty: Size) -> Demand {
  var needed: Hours = 0, on_offer: Hours = 0, waiting = List<Size>()
  for at, student in college.students {
    missing = plan.missing_hours(college, student, [], specialty)
    needed += missing
    if missing > 0 { waiting.push(at) }
  }

  for at, site in college.sites {
    if site.specialty != specialty { continue }
    in_reach = waiting.filter(student => college.students[student].can_reach(at))
    for week, places in site.places {
      takers = in_reach.count(student => college.students[student].is_free[week])
      on_offer += site.weekly_hours * min(places, takers)
    }
  }

  Demand { needed, on_offer }
}

fn Demand.scarcity(self) -> F64 {
  if @needed == 0 { return 0.0 }
  if @on_offer == 0 { F64.infinity() } else { F64(@needed.units) / F64(@on_offer.units) }
}

pub fn scarcest_first(college: College) -> List<Size> {
  claim college.has_specialties(result)

  scarcities = List.filled_by(college.specialties.size, at => demand(college, at).scarcity())
  var order = List<Size>.filled_by(college.specialties.size, at => at)
  order.sort_by(at => -scarcities[at])
  order
}

// The scarcest come first, but each one takes its prerequisites ahead with it.
pub fn planning_order(college: College) -> List<Size> {
  claim college.has_specialties(result)

  by_scarcity = scarcest_first(college)
  var order = List<Size>()
  for specialty in by_scarcity {
    var needed = by_scarcity.filter(at => college.specialties[specialty].prerequisites.has(at))

    // A specialty always has more prerequisites than any of its own prerequisites has.
    needed.sort_by(at => college.specialties[at].prerequisites.size)
    for at in needed { order.push_unique(at) }
    order.push_unique(specialty)
  }

  order
}
