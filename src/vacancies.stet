// The places that one site has left, in a plan that's being worked on.
import ./term { Span, max_weeks }
import ./week_set { WeekSet }

pub type Vacancies {
  pub readonly spare: List<Int>,  // By week, and below zero if the site is overbooked.
  pub readonly weeks_with_room: WeekSet,
}
  claim @spare.size <= max_weeks
  claim every week: Int {
    @weeks_with_room.holds(week) == (0 <= week < @spare.size and @spare[week] > 0)
  }

pub fn Vacancies.new(places: [Size]) -> Vacancies {
  claim result.spare.size == places.size
    and every week, count in places { result.spare[week] == count }

  Vacancies {
    spare: places.map(count => Int(count)),
    weeks_with_room: WeekSet.where_true(places.map(count => count > 0)),
  }
}

pub fn Vacancies.add(edit self, weeks: Span, change: Int) {
  claim @spare.size == (old @spare).size and every week, before in old @spare {
    @spare[week] == if weeks.has(week) { before + change } else { before }
  }

  for week in weeks.first..weeks.end {
    @spare[week] += change
    @weeks_with_room.put(week, @spare[week] > 0)
  }
}
