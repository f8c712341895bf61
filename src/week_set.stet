// A set of weeks, one bit each, so that the search can look at a whole term at once.
import u128
import ./term { Span, Weeks }

pub type WeekSet { bits: i128 }

pub fn WeekSet.of(span: Span) -> WeekSet { WeekSet { bits: below(span.end) - below(span.first) } }

pub fn WeekSet.where_true(by_week: [Bool]) -> WeekSet {
  var set = WeekSet { bits: 0 }
  for week, is_in in by_week { set.put(week, is_in) }
  set
}

fn below(week: Weeks) -> i128 { (i128(1) << week) - 1 }

pub fn WeekSet.has(self, week: Weeks) -> Bool { ((@bits >> week) & 1) == 1 }

pub fn WeekSet.put(edit self, week: Weeks, is_in: Bool) {
  bit = i128(1) << week
  @bits = if is_in { @bits | bit } else { @bits & ~bit }
}

pub fn WeekSet.intersection(self, other: WeekSet) -> WeekSet {
  WeekSet { bits: @bits & other.bits }
}

pub fn WeekSet.including(self, span: Span) -> WeekSet {
  WeekSet { bits: @bits | WeekSet.of(span).bits }
}

pub fn WeekSet.without(self, span: Span) -> WeekSet {
  WeekSet { bits: @bits & ~WeekSet.of(span).bits }
}

// Returns the longest run of consecutive weeks, up to `wanted`. Of several, it returns the first
// that starts at `from` or later, or else the first of all.
pub fn WeekSet.longest_run(self, wanted: Int, from: Weeks) -> Span? {
  require wanted >= 1

  if @bits == 0 { return none }
  var starts = @bits, length = 1
  while length < wanted and (starts & (starts >> 1)) != 0 {
    starts &= starts >> 1
    length += 1
  }

  later = starts & ~below(from)
  first = u128.wrap(if later != 0 { later } else { starts }).trailing_zeros()
  Span { first, end: first + length }
}
