// Turns supervisors' dates into the number of students that each site can take in each week.
import time { Date }
import ./term { Term }

// A row of supervisors.csv. `supervisor` is the same however the name was spelled.
pub data Duty { site: Size, supervisor: Text, from: Date, to: Date, students: u32 }

// The supervisor is at the site on every working day of the week.
pub spec fn Duty.covers(self, term: Term, site: Int, week: Int) -> Bool {
  @site == site and term.is_week_within(week, @from, @to)
}

pub spec fn capacity(term: Term, duties: [Duty], site: Int, week: Int) -> Int {
  duties.sum(duty => if duty.covers(term, site, week) { Int(duty.students) } else { 0 })
}

// One supervisor's week at one site.
data Slot { site: Size, supervisor: Text, week: Int }

spec fn Duty.fills(self, term: Term, slot: Slot) -> Bool {
  0 <= slot.week < term.weeks
    and @supervisor == slot.supervisor
    and @covers(term, slot.site, slot.week)
}

spec fn is_counted_twice(term: Term, duty: Duty, other: Duty) -> Bool {
  any slot: Slot { duty.fills(term, slot) and other.fills(term, slot) }
}

pub type Rota { pub readonly term: Term, pub readonly duties: List<Duty>, filled: Set<Slot> }
  // No supervisor counts twice in a week at one site.
  claim every later in 0..@duties.size {
    every earlier in 0..later {
      not is_counted_twice(@term, @duties[later], @duties[earlier])
    }
  }
  claim every slot: Slot {
    @filled.has(slot) == any duty in @duties { duty.fills(@term, slot) }
  }

pub fn Rota.new(term: Term) -> Rota {
  claim result.term == term and result.duties.is_empty()

  Rota { term, duties: [], filled: Set() }
}

// Returns false, and changes nothing, if that would count the supervisor twice.
pub fn Rota.add(edit self, duty: Duty) -> Bool {
  claim result == every other in old @duties { not is_counted_twice(@term, duty, other) }
  claim @duties == if result { old @duties + [duty] } else { old @duties }

  slots = duty.slots(@term)
  if slots.any(slot => @filled.has(slot)) { return false }
  @filled.extend(slots)
  @duties.push(duty)
  true
}

fn Duty.slots(self, term: Term) -> List<Slot> {
  claim every slot: Slot { result.has(slot) == @fills(term, slot) }

  weeks = term.weeks_within(@from, @to)
  var slots = List<Slot>()
  for week in weeks.first..weeks.end {
    invariant every slot: Slot { slots.has(slot) == (@fills(term, slot) and slot.week < week) }

    slots.push(Slot { site: @site, supervisor: @supervisor, week })
  }

  slots
}

pub fn Rota.places_at(self, site: Size) -> List<Size> {
  claim result.size == @term.weeks
  claim every week, places in result { places == capacity(@term, @duties, site, week) }

  var places = List<Size>.filled(@term.weeks, 0)
  for duty in @duties {
    if duty.site != site { continue }
    weeks = @term.weeks_within(duty.from, duty.to)
    for week in weeks.first..weeks.end { places[week] += duty.students }
  }

  places
}

// By past week. Rows that overlap only there aren't refused, so a supervisor who's listed twice
// counts once, for the larger number.
pub fn Rota.past_places_at(self, site: Size) -> List<Size> {
  past = @term.past()
  var takes = Map<Slot, u32>()
  for duty in @duties {
    if duty.site != site { continue }
    for slot in duty.slots(past) { takes[slot] = max(takes.get(slot) else 0, duty.students) }
  }

  var places = List<Size>.filled(past.weeks, 0)
  for slot, students in takes { places[slot.week] += students }
  places
}
