// Reads the coordinator's folder, plans the placements, and prints the report that was asked for.
import cli
import io
import system
import ./bookings
import ./calendars
import ./changes
import ./college { College }
import ./drafts
import ./extra_places
import ./input { Files, Sheet }
import ./plan { Plan }
import ./repair
import ./requests
import ./rosters
import ./rules
import ./sheet { Names, Problem }
import ./summary

// Plans nursing students' clinical placements from a folder of CSV files.
type Command =
  | summary(folder: cli.File)                // print who is ready, and what is scarce
  | calendars(folder: cli.File, OneStudent)  // print each student's blocks and hours
  | rosters(folder: cli.File, OneSite)       // print who is at each site, week by week
  | requests(folder: cli.File)               // print the extra places to ask for
  | report(folder: cli.File)                 // print all four
  | blocks(folder: cli.File, Scope)          // print every block as CSV, in the form of booked.csv
  | changes(folder: cli.File)                // print the differences from published.csv, as CSV

data OneStudent {
  student: Text?,  // print only this student's
}

data OneSite {
  site: Text?,  // print only this site's
}

data Scope {
  if_granted: Bool,  // print the plan that the extra places would allow
}

Command is cli.Cli
Scope is cli.Cli
OneSite is cli.Cli { site as "--site NAME" }
OneStudent is cli.Cli { student as "--student NAME" }

data UnknownName { kind: Text, name: Text }

fn read_files(folder: Path) -> Files {
  var files = Files()
  for name in io.list_names(folder) {
    if Sheet.all.first_where(each => each.file() == name) is some(known) {
      files[known] = io.read_text("{folder}/{name}")
    } else if name.lower_ascii().ends_with(".csv") {
      // A misspelled absences.csv would otherwise go unnoticed.
      Log.line("rotations: ignoring {name}, which isn't one of the input files")
    }
  }

  files
}

// Every command reads its college here, so that none can leave out a warning.
fn read_and_warn(files: Files) -> College {
  claim if succeeds { rules.can_be_planned(result) }

  college = input.read_college(files)
  for overfull in college.overfull_weeks {
    Log.line("rotations: {system.unquoted_line(overfull.warning(college))}")
  }

  college
}

// Returns the position of the name that was asked for, or every position if none was.
fn chosen(kind: Str, names: [Text], wanted: Text?) -> List<Size> {
  name = wanted else return List<Size>.filled_by(names.size, at => at)
  [Names.of(kind, names).find(name) else fail UnknownName { kind, name }]
}

fn plan_for(folder: cli.File) -> Plan {
  claim if succeeds { drafts.can_be_reworked(result.college) }

  repair.make_plan(read_and_warn(read_files(folder.path())))
}

fn calendars_of(made: Plan, wanted: Text? = none) -> Text {
  students = chosen("student", made.college.students.map(each => each.name), wanted)
  students.map(student => calendars.calendar(made, student)).join("\n")
}

fn rosters_of(made: Plan, wanted: Text? = none) -> Text {
  sites = chosen("site", made.college.sites.map(each => each.name), wanted)
  sites.map(site => rosters.roster(made, site)).join("\n")
}

fn requests_of(made: Plan) -> Text {
  proved require drafts.can_be_reworked(made.college)

  requests.requests(made, extra_places.plan_if_granted(made))
}

fn full_report(made: Plan) -> Text {
  proved require drafts.can_be_reworked(made.college)

  [
    "SUMMARY\n\n{summary.summary(made)}",
    "CALENDARS\n\n{calendars_of(made)}",
    "ROSTERS\n\n{rosters_of(made)}",
    "EXTRA PLACES\n\n{requests_of(made)}",
  ].join("\n")
}

fn changes_in(folder: cli.File) -> Text {
  files = read_files(folder.path())
  college = read_and_warn(files)
  if not files.has(:published) {
    fail Problem { file: Sheet.published.file(), message: "this file is missing" }
  }

  changes.write(repair.make_plan(college))
}

fn run(command: Command) -> Text {
  claim never uses input.read_college except [read_and_warn]

  match command {
    :summary(folder) => summary.summary(plan_for(folder))
    :calendars(folder, only) => calendars_of(plan_for(folder), only.student)
    :rosters(folder, only) => rosters_of(plan_for(folder), only.site)
    :requests(folder) => requests_of(plan_for(folder))
    :report(folder) => full_report(plan_for(folder))
    :blocks(folder, scope) => {
      made = plan_for(folder)
      bookings.write(if scope.if_granted { extra_places.plan_if_granted(made) } else { made })
    }
    :changes(folder) => changes_in(folder)
  }
}

fn report_error(exit_code: u8, message: Str) -> u8 {
  io.report(exit_code, "rotations: {system.unquoted_line(message)}")
}

fn main() -> u8 {
  command = cli.read<Command>("rotations") catch e { return cli.report(e) }
  report = run(command) catch e {
    return match e {
      Problem(problem) => report_error(1, problem.text())
      io.Error(reason) => report_error(1, "{reason}")
      UnknownName(unknown) => report_error(2, "there's no {unknown.kind} \"{unknown.name}\"")
    }
  }

  io.with_stdout(add => add(report)) catch e {
    return report_error(3, "the output is incomplete: {e}")
  }

  0
}
