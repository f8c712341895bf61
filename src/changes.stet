// Prints how the coming weeks differ from the published ones, as CSV.
import csv
import ./layout
import ./losses
import ./plan { Plan }
import ./rules
import ./term { Span }
import ./timetable

type Kind = dropped | added

data Change { kind: Kind, site: Size, reason: losses.Reason? = none }

pub fn write(made: Plan) -> Text {
  proved require rules.is_well_formed(made.college)

  college = made.college
  var writer = csv.Writer.for_people(',', line_ending: :lf)
  writer.write_row(["student", "change", "site", "from", "to", "reason"])
  for student, person in college.students {
    for (weeks, change) in changes_for(made, student) {
      writer.write_row([
        person.name,
        change.kind.name,
        college.sites[change.site].name,
        "{college.term.first_day(weeks)}",
        "{college.term.last_day(weeks)}",
        change.reason?.words else "",
      ])
    }
  }

  writer.take_text()
}

fn changes_for(made: Plan, student: Size) -> List<(Span, Change)> {
  proved require rules.is_well_formed(made.college)

  college = made.college
  weeks = college.term.weeks
  before = timetable.of(college.students[student].published, weeks)
  after = timetable.of(made.calendars[student], weeks)
  var dropped = List<Change?>.filled(weeks, none), added = List<Change?>.filled(weeks, none)
  for week in 0..weeks {
    if before[week] == after[week] { continue }
    if after[week] is some(site) { added[week] = Change { kind: :added, site } }
    if before[week] is some(site) {
      reason = losses.reason(college, made.calendars, student, site, week)
        else panic("a repaired plan has a reason for each dropped week")
      dropped[week] = Change { kind: :dropped, site, reason }
    }
  }

  // The sort is stable, so a dropped row stays before an added one with the same date.
  (rows(dropped) + rows(added)).sorted_by(((span, _)) => span.first)
}

fn rows(by_week: [Change?]) -> List<(Span, Change)> {
  layout.runs(by_week).filter_map(span => by_week[span.first].map(change => (span, change)))
}
