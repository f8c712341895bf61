// What the operations on bits do to a set's weeks.
part of week_set

proof fn week_of_both(a: i128, b: i128, week: Weeks) {
  require is_in_range(a), is_in_range(b)
  claim ((((a & b) >> week) & 1) == 1)
    == (((a >> week) & 1) == 1 and ((b >> week) & 1) == 1) by bits
  claim ((((a | b) >> week) & 1) == 1) == (((a >> week) & 1) == 1 or ((b >> week) & 1) == 1) by bits
  claim ((((a & ~b) >> week) & 1) == 1)
    == (((a >> week) & 1) == 1 and ((b >> week) & 1) != 1) by bits
}

proof fn weeks_of_both(a: i128, b: i128) {
  require is_in_range(a), is_in_range(b)
  claim is_in_range(a & b) and is_in_range(a | b) and is_in_range(a & ~b) by bits
  claim every week: Int {
    has_week(a & b, week) == (has_week(a, week) and has_week(b, week))
      and has_week(a | b, week) == (has_week(a, week) or has_week(b, week))
      and has_week(a & ~b, week) == (has_week(a, week) and not has_week(b, week))
  } by {
    if 0 <= week < max_weeks { week_of_both(a, b, week) }
  }
}

// Each week in `starts` begins a run of this length in `bits`.
spec fn starts_runs(starts: i128, length: Int, bits: i128) -> Bool {
  every first in 0..max_weeks {
    if has_week(starts, first) {
      every week in first..first + length { has_week(bits, week) }
    }
  }
}

proof fn runs_grow(starts: i128, length: Int, bits: i128) {
  require 0 <= starts < 1 << max_weeks, length >= 1, starts_runs(starts, length, bits)
  claim starts_runs(starts & (starts >> 1), length + 1, bits)

  weeks_of_both(starts, starts >> 1)

  prove every week in 0..max_weeks {
    if has_week(starts >> 1, week) { has_week(starts, week + 1) }
  }
}
