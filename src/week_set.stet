// A set of weeks, one bit each, so that the search can look at a whole term at once.
import u128
import ./term { Span, Weeks, max_weeks }

part proofs/week_set

pub type WeekSet { bits: i128 }
  claim is_in_range(@bits)

spec fn is_in_range(bits: i128) -> Bool { 0 <= bits < 1 << max_weeks }

pub spec fn WeekSet.holds(self, week: Int) -> Bool { has_week(@bits, week) }

spec fn has_week(bits: i128, week: Int) -> Bool {
  opaque

  claim if result { 0 <= week < max_weeks }

  0 <= week < max_weeks and ((bits >> week) & 1) == 1
}

pub fn WeekSet.of(span: Span) -> WeekSet {
  claim every week: Int { result.holds(week) == span.has(week) }

  WeekSet { bits: below(span.end) - below(span.first) }
}

pub fn WeekSet.where_true(by_week: [Bool]) -> WeekSet {
  require by_week.size <= max_weeks
  claim every week: Int {
    result.holds(week) == (0 <= week < by_week.size and by_week[week])
  }

  var set = WeekSet { bits: 0 }
  for week, is_in in by_week { set.put(week, is_in) }
  set
}

fn below(week: Weeks) -> i128 { (i128(1) << week) - 1 }

pub fn WeekSet.has(self, week: Weeks) -> Bool {
  claim result == @holds(week)

  ((@bits >> week) & 1) == 1
}

pub fn WeekSet.put(edit self, week: Weeks, is_in: Bool) {
  require week < max_weeks
  claim every other: Int {
    @holds(other) == if other == week { is_in } else { (old self).holds(other) }
  }

  bit = i128(1) << week
  proof weeks_of_both(@bits, bit)
  @bits = if is_in { @bits | bit } else { @bits & ~bit }
}

pub fn WeekSet.intersection(self, other: WeekSet) -> WeekSet {
  claim every week: Int { result.holds(week) == (@holds(week) and other.holds(week)) }

  proof weeks_of_both(@bits, other.bits)
  WeekSet { bits: @bits & other.bits }
}

pub fn WeekSet.including(self, span: Span) -> WeekSet {
  claim every week: Int { result.holds(week) == (@holds(week) or span.has(week)) }

  added = WeekSet.of(span)
  proof weeks_of_both(@bits, added.bits)
  WeekSet { bits: @bits | added.bits }
}

pub fn WeekSet.without(self, span: Span) -> WeekSet {
  claim every week: Int { result.holds(week) == (@holds(week) and not span.has(week)) }

  removed = WeekSet.of(span)
  proof weeks_of_both(@bits, removed.bits)
  WeekSet { bits: @bits & ~removed.bits }
}

// Returns the longest run of consecutive weeks, up to `wanted`. Of several, it returns the first
// that starts at `from` or later, or else the first of all.
pub fn WeekSet.longest_run(self, wanted: Int, from: Weeks) -> Span? {
  require wanted >= 1
  claim if result is some(run) {
    1 <= run.size() <= wanted and every week in run.first..run.end { @holds(week) }
  }

  if @bits == 0 { return none }
  var starts = @bits, length = 1
  while length < wanted and (starts & (starts >> 1)) != 0 {
    invariant 0 < starts < 1 << max_weeks and 1 <= length <= wanted
    invariant starts_runs(starts, length, @bits)

    proof runs_grow(starts, length, @bits)
    starts &= starts >> 1
    length += 1
  }

  later = starts & ~below(from)
  proof weeks_of_both(starts, below(from))
  first = first_week(if later != 0 { later } else { starts })
  Span { first, end: first + length }
}

// Returns the run of consecutive weeks that starts at each week of the set, latest first.
pub fn WeekSet.runs_from_each(self) -> List<Span> {
  claim every run in result {
    run.first < run.end and every week in run.first..run.end { @holds(week) }
  }

  var runs = List<Span>(), end = max_weeks
  for first in reverse 0..max_weeks {
    if @has(first) { runs.push(Span { first, end }) } else { end = first }
  }

  runs
}

fn first_week(bits: i128) -> Int {
  claim if 0 < bits < 1 << max_weeks {
    0 <= result < max_weeks and ((bits >> result) & 1) == 1
  } by bits

  claim if 0 < bits < 1 << max_weeks { has_week(bits, result) }

  u128.wrap(bits).trailing_zeros()
}
