import random
import ./term { max_weeks }

fn plain_longest_run(weeks: [Bool], wanted: Int, from: Weeks) -> Span? {
  for length in reverse 1..=wanted {
    var found = List<Span>()
    for first in 0..=weeks.size - length {
      span = Span { first, end: first + length }
      if weeks[span.first..span.end].all(is_in => is_in) { found.push(span) }
    }

    if found.size > 0 {
      return found.first_where(span => span.first >= from) else found[0]
    }
  }

  none
}

test "the longest run is the one that a plain search finds" (
  seed: u32,
  wanted: Weeks,
  from: Weeks,
) {
  var rng = random.new(seed)
  density = each(0.0, 0.3, 0.9, 1.0)
  var weeks = List.filled_by(max_weeks, _ => rng.chance(density))
  first = rng.below(max_weeks)
  gap = Span { first, end: rng.between(first, max_weeks) }
  set = WeekSet.where_true(weeks).without(gap)
  weeks[gap.first..gap.end].fill(false)
  expect set.longest_run(wanted + 1, from) == plain_longest_run(weeks, wanted + 1, from)
}

test "a set can hold the whole of two years" {
  whole = Span { first: 0, end: max_weeks }
  expect WeekSet.of(whole).longest_run(500, 0) == whole
}

test "a run starts at each week of a set" {
  runs = WeekSet.where_true([true, false, true, true]).runs_from_each()
  expect runs.map(run => (run.first, run.end)) == [(3, 4), (2, 4), (0, 1)]
}
