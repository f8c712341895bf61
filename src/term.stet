// The weeks that can be planned, and their dates. A week runs from Monday to Friday.
import time { Date }

// Two years hold at most this many whole weeks.
pub const max_weeks = 104

// A week's position in the term, from 0, or a number of weeks.
pub type Weeks = Int where 0 <= it <= max_weeks

// The weeks from `first` up to, but not including, `end`.
pub data Span { first: Weeks, end: Weeks } where first <= end

pub fn Span.one_week(week: Weeks) -> Span {
  require week < max_weeks

  Span { first: week, end: week + 1 }
}

pub fn Span.size(self) -> Weeks { @end - @first }

pub fn Span.has(self, week: Int) -> Bool {
  claim result == (@first <= week < @end)

  @first <= week < @end
}

// In mid-course, the term is just the coming weeks, and `past_weeks` went before its first.
pub data Term { first_monday: Date, weeks: Weeks, exam: Date, past_weeks: Weeks = 0 }

// Days are counted from 1970, and a week's working days are the five from its Monday on.
pub spec fn Term.monday(self, week: Int) -> Int { time.epoch_day(@first_monday) + 7 * week }

pub spec fn Term.is_week_within(self, week: Int, from: Date, to: Date) -> Bool {
  every day in 0..5 {
    time.epoch_day(from) <= @monday(week) + day <= time.epoch_day(to)
  }
}

pub spec fn Term.is_week_touched(self, week: Int, from: Date, to: Date) -> Bool {
  any day in 0..5 {
    time.epoch_day(from) <= @monday(week) + day <= time.epoch_day(to)
  }
}

pub table TermProblem | message: Str {
  no_weeks            | "there's no whole week between the start and the exam"
  too_long            | "the exam is more than two years after the start"
}

// Returns the whole weeks that begin on or after `start`, and are over before the day of the exam.
pub fn Term.between(start: Date, exam: Date) -> Term {
  claim if succeeds {
    result.exam == exam
      and result.first_monday.weekday() == 1
      and 0 <= time.days_between(start, result.first_monday) < 7
  }

  // The last week's Friday is before the exam, and the next one isn't.
  claim if succeeds {
    result.monday(result.weeks - 1) + 4 < time.epoch_day(exam) <= result.monday(result.weeks) + 4
  }

  // Any dates from two weeks to two years apart are accepted.
  claim if 14 <= time.days_between(start, exam) <= 730 { succeeds }
  claim never panics

  if start.plus_months(24) is some(latest) and exam > latest { fail TermProblem.too_long }
  first_monday = start.plus_days((8 - start.weekday()) % 7) else fail TermProblem.no_weeks
  weeks = (time.days_between(first_monday, exam) + 2).floor_div(7)
  if weeks < 1 { fail TermProblem.no_weeks }
  Term { first_monday, weeks, exam }
}

// Returns the weeks from this date on, or none if it isn't the Monday of one of them.
pub fn Term.rest_from(self, date: Date) -> Term? {
  claim (result is not none) == any week in 0..@weeks { @monday(week) == time.epoch_day(date) }
  claim if result is some(rest) {
    rest.first_monday == date
      and rest.weeks > 0
      and rest.monday(rest.weeks) == @monday(@weeks)
      and rest.monday(-rest.past_weeks) == @monday(-@past_weeks)
  }

  days = @offset(date)
  if days % 7 != 0 or not (0 <= days < 7 * @weeks) { return none }
  gone = days / 7
  prove @monday(gone) == time.epoch_day(date)
  Term { ..self, first_monday: date, weeks: @weeks - gone, past_weeks: @past_weeks + gone }
}

// Returns the term from its start, with the past weeks in it.
pub fn Term.whole(self) -> Term {
  claim result.weeks == @past_weeks + @weeks and result.monday(@past_weeks) == @monday(0)

  Term { first_monday: @day(-7 * @past_weeks), weeks: @past_weeks + @weeks, exam: @exam }
}

// Returns the past weeks as a term of their own, in which they have positions and dates as coming
// weeks do. Before any week is past, it has none.
pub fn Term.past(self) -> Term {
  claim result.weeks == @past_weeks and result.monday(@past_weeks) == @monday(0)

  Term { ..@whole(), weeks: @past_weeks }
}

pub fn Term.monday_of(self, week: Weeks) -> Date {
  claim time.epoch_day(result) == @monday(week)

  @day(week * 7)
}

pub fn Term.first_day(self, span: Span) -> Date {
  claim time.epoch_day(result) == @monday(span.first)

  @monday_of(span.first)
}

pub fn Term.last_day(self, span: Span) -> Date {
  claim time.epoch_day(result) == @monday(span.end - 1) + 4

  @day(span.end * 7 - 3)
}

fn Term.day(self, offset: Int) -> Date {
  @first_monday.plus_days(offset) else panic("a day of the term is before the exam")
}

// Returns the weeks that lie wholly between two dates, which are both included.
pub fn Term.weeks_within(self, from: Date, to: Date) -> Span {
  claim result.end <= @weeks
  claim every week in 0..@weeks { result.has(week) == @is_week_within(week, from, to) }

  @clipped(@offset(from).ceil_div(7), (@offset(to) + 3).floor_div(7))
}

// Returns the weeks that have any working day between two dates, which are both included.
pub fn Term.weeks_touching(self, from: Date, to: Date) -> Span {
  claim result.end <= @weeks
  claim if from <= to {
    every week in 0..@weeks { result.has(week) == @is_week_touched(week, from, to) }
  }

  @clipped((@offset(from) + 2).floor_div(7), @offset(to).floor_div(7) + 1)
}

// Returns how many of the weeks have begun by this date, which is the position of the next one.
pub fn Term.week_after(self, date: Date) -> Weeks {
  claim result <= @weeks
  claim every week in 0..@weeks { (result <= week) == (time.epoch_day(date) < @monday(week)) }

  (@offset(date).floor_div(7) + 1).clamp(0, @weeks)
}

// A break or an absence, which includes both dates.
pub data TimeAway { from: Date, to: Date } where from <= to

// Returns whether each week is clear of all this time away.
pub fn Term.free_weeks(self, away: [TimeAway]) -> List<Bool> {
  claim result.size == @weeks
  claim every week, is_free in result {
    is_free == every period in away { not @is_week_touched(week, period.from, period.to) }
  }

  var by_week = List.filled(@weeks, true)
  for period in away {
    weeks = @weeks_touching(period.from, period.to)
    by_week[weeks.first..weeks.end].fill(false)
  }

  by_week
}

pub spec fn Term.days_present(self, week: Int, away: [TimeAway]) -> Int {
  range_list(0, 5).count(day => every period in away {
    not (time.epoch_day(period.from) <= @monday(week) + day <= time.epoch_day(period.to))
  })
}

pub fn Term.days_worked(self, week: Weeks, away: [TimeAway]) -> Int {
  claim result == @days_present(week, away)

  var days = 0
  for weekday in 0..5 {
    day = 7 * week + weekday
    if not away.any(period => @offset(period.from) <= day <= @offset(period.to)) { days += 1 }
  }

  days
}

fn Term.offset(self, date: Date) -> Int { time.days_between(@first_monday, date) }

// Dates outside the term are allowed, so that old rows can stay when the start is moved on.
fn Term.clipped(self, first: Int, end: Int) -> Span {
  first_in_term = first.clamp(0, @weeks)
  Span { first: first_in_term, end: end.clamp(first_in_term, @weeks) }
}
