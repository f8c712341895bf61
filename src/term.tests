fn date(text: Str) -> Date { Date.parse(text) else panic("that's a date") }

fn later(day: Date, days: Int) -> Date { day.plus_days(days) else panic("it's before 9999") }

test "a term starts on a Monday, and its last Friday is before the exam" {
  term = Term.between(date("2027-09-01"), date("2027-09-24"))
  expect term.first_monday == date("2027-09-06") and term.weeks == 2
  expect term.last_day(Span { first: 0, end: 2 }) == date("2027-09-17")
  expect Term.between(date("2027-09-06"), date("2027-09-25")).weeks == 3
}

test "a term has at least a week, and at most two years" {
  expect Term.between(date("2027-09-06"), date("2027-09-10")) fails :no_weeks
  expect Term.between(date("2027-09-06"), date("2020-01-01")) fails :no_weeks
  expect Term.between(date("9999-12-31"), date("9999-12-31")) fails :no_weeks
  expect Term.between(date("2027-09-06"), date("2029-09-07")) fails :too_long
}

test "two years from any day fit" {
  for days in 0..1461 {
    start = later(date("2027-01-01"), days)
    exam = start.plus_months(24) else panic("it's before 9999")
    expect 103 <= Term.between(start, exam).weeks <= max_weeks
  }
}

test "a range of dates gives the same weeks as looking at each working day" {
  term = Term.between(date("2027-09-06"), date("2027-09-27"))
  for first in -10..30 {
    for last in first..30 {
      (from, to) = (later(term.first_monday, first), later(term.first_monday, last))
      for week in 0..5 {
        days = [0, 1, 2, 3, 4].count(day => week < 3 and first <= week * 7 + day <= last)
        expect term.weeks_within(from, to).has(week) == (days == 5)
        expect term.weeks_touching(from, to).has(week) == (days > 0)
      }
    }
  }
}

test "the past weeks are a term that ends where the coming ones begin" {
  whole = Term.between(date("2027-09-06"), date("2027-10-11"))
  rest = whole.rest_from(date("2027-09-20")) else panic("that's one of its Mondays")
  expect rest.past().weeks == 2 and rest.past().monday_of(1) == date("2027-09-13")
  expect rest.monday_of(1) == date("2027-09-27") and whole.past().weeks == 0
}
