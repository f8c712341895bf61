// Builds a College from the coordinator's CSV files, which README.md describes.
import time { Date }
import unicode
import ./bookings
import ./college {
  College, EarnedHours, Minutes, Site, Specialty, Student, WeeklyHours, hours_in_a_week,
  hours_in_two_years, minutes_in_a_day,
}
import ./lab { Session }
import ./past
import ./prerequisites
import ./rules
import ./sheet { Names, Problem, Row }
import ./supervision { Duty, Rota }
import ./term { Term, TimeAway, max_weeks }

// Each sheet is the file NAME.csv.
pub table Sheet | is_required: Bool {
  college       | true
  specialties   | true
  sites         | true
  supervisors   | true
  students      | true
  travel        | true
  earned        | false
  breaks        | false
  booked        | false
  absences      | false
  published     | false
  lab           | false
}

pub fn Sheet.file(self) -> Text { "{@name}.csv" }

// The text of each file that's there.
pub type Files = Map<Sheet, Text>

fn Sheet.rows(self, files: Files, columns: [Text]) -> List<Row> {
  if files.get(self) is some(text) { return sheet.rows(@file(), text, columns) }
  if @is_required {
    fail Problem { file: @file(), message: "this file is missing" }
  }

  []
}

// What sites.csv says of a site.
data SiteEntry { name: Text, specialty: Size, weekly_hours: WeeklyHours }

// What students.csv and travel.csv say of a student.
data StudentEntry { name: Text, travel_limit: Minutes, commutes: List<Minutes?> }

// Of several mistakes, the one that's reported is the first that's read here.
pub fn read_college(files: Files) -> College {
  claim if succeeds { rules.can_be_planned(result) }

  [settings] = Sheet.college.rows(files, ["start", "exam", "long_commute_minutes"])
    else fail Problem { file: Sheet.college.file(), message: "there must be exactly one row" }

  term = read_term(settings)
  long_commute = settings.number("long_commute_minutes", 0, minutes_in_a_day)
  specialties = read_specialties(files)
  specialty_names = Names.of("specialty", specialties.map(specialty => specialty.name))

  site_entries = read_sites(files, specialty_names)
  site_names = Names.of("site", site_entries.map(site => site.name))
  rota = read_rota(files, term, site_names)
  sites = List.filled_by(site_entries.size, at => {
    SiteEntry { name, specialty, weekly_hours } = site_entries[at]
    Site { name, specialty, weekly_hours, places: rota.places_at(at) }
  })

  student_entries = read_students(files, sites)
  student_names = Names.of("student", student_entries.map(student => student.name))
  earned = read_earned_hours(files, student_names, specialty_names)
  away = read_breaks_and_absences(files, student_names)
  sessions = read_sessions(files, settings.date("start"), term, student_names, specialty_names)
  placements = bookings.read(
    Sheet.booked.rows(files, bookings.columns),
    Sheet.published.rows(files, bookings.columns),
    term,
    student_names,
    site_names,
  )
  students = List.filled_by(student_entries.size, at => {
    StudentEntry { name, travel_limit, commutes } = student_entries[at]
    var hours = copy earned[at]
    lab.add_past_hours(edit hours, sessions[at], away[at])
    past.add_hours(edit hours, placements.worked[at], sites, term.past(), away[at])
    Student {
      name,
      travel_limit,
      commutes,
      earned: hours,
      is_free: term.free_weeks(away[at]),
      booked: placements.booked[at],
      published: placements.published[at],
      worked: placements.worked[at],
      lab: lab.coming(sessions[at], away[at]),
      held: placements.booked[at],
    }
  })

  past_places = List.filled_by(sites.size, at => rota.past_places_at(at))
  overfull_weeks = past.overfull_weeks(students, sites, term.past(), past_places, away)
  college = College { term, long_commute, specialties, sites, students, overfull_weeks }
  placements.check(college)
  college
}

fn read_term(settings: Row) -> Term {
  claim if succeeds { result.weeks > 0 }

  (start, exam) = (settings.date("start"), settings.date("exam"))
  whole = Term.between(start, exam) catch e { fail settings.problem(e.message) }
  if settings.is_blank("replan_from") { return whole }

  whole.rest_from(settings.date("replan_from"))
    else fail settings.misfit("replan_from", "the Monday of one of the term's weeks")
}

fn read_specialties(files: Files) -> List<Specialty> {
  claim if succeeds { result.size > 0 and rules.has_whole_chains(result) }

  rows = Sheet.specialties.rows(files, ["specialty", "hours", "block_weeks", "prerequisites"])

  // With nothing required, every student would be shown as ready.
  if rows.is_empty() {
    fail Problem { file: Sheet.specialties.file(), message: "it has no rows" }
  }

  names = Names.listed_in(rows, "specialty")
  var direct = List<List<Size>>()
  for row in rows { direct.push(read_prerequisites(row, names)) }
  specialties = specialties_in(rows, direct)
  prove every at, specialty in specialties {
    every needed in specialty.prerequisites {
      needed < specialties.size and every further in specialties[needed].prerequisites {
        specialty.prerequisites.has(further)
      }
    }
  } by {
    prerequisites.chains_join(
      direct,
      at,
      specialty.prerequisites,
      needed,
      specialties[needed].prerequisites,
    )
  }

  specialties
}

// `direct` has the prerequisites that each row lists.
fn specialties_in(rows: [Row], direct: [List<Size>]) -> List<Specialty> {
  claim if succeeds {
    result.size == rows.size and every at, specialty in result {
      prerequisites.has_all(direct, at, specialty.prerequisites)
        and prerequisites.has_only(direct, at, specialty.prerequisites)
        and not specialty.prerequisites.has(at)
    }
  }

  var specialties = List<Specialty>()
  for at, row in rows {
    name = row.name("specialty")
    needed = prerequisites.all_of(direct, at)
    if needed.has(at) {
      fail row.problem("the prerequisites of {name} lead back to it")
    }

    specialties.push(Specialty {
      name,
      required: row.hours("hours", 0, hours_in_two_years),
      block_weeks: row.number("block_weeks", 1, max_weeks),
      prerequisites: needed,
    })
  }

  specialties
}

fn read_prerequisites(row: Row, names: Names) -> List<Size> {
  cell = row.text("prerequisites")
  var found = List<Size>()
  for part in cell.split(';') {
    name = unicode.trim(part)
    if not name.is_empty() { found.push_unique(row.position_of(name, names)) }
  }

  found
}

fn read_sites(files: Files, specialty_names: Names) -> List<SiteEntry> {
  claim if succeeds {
    every site in result { site.specialty < specialty_names.count }
  }

  rows = Sheet.sites.rows(files, ["site", "specialty", "hours_per_week"])
  names = Names.listed_in(rows, "site")
  if names.find("home") is some(at) {
    fail rows[at].problem("a site can't be called \"home\", which is another column of travel.csv")
  }

  var sites = List<SiteEntry>()
  for row in rows {
    invariant every site in sites { site.specialty < specialty_names.count }

    sites.push(SiteEntry {
      name: row.name("site"),
      specialty: row.refers_to(specialty_names),
      weekly_hours: row.hours("hours_per_week", 0.01, hours_in_a_week),
    })
  }

  sites
}

fn read_rota(files: Files, term: Term, site_names: Names) -> Rota {
  claim if succeeds { result.term == term }

  var rota = Rota.new(term)
  for row in Sheet.supervisors.rows(files, ["site", "supervisor", "from", "to", "students"]) {
    (site, name) = (row.refers_to(site_names), row.name("supervisor"))
    (from, to) = row.dates()
    students = row.count("students")
    if not rota.add(Duty { site, supervisor: unicode.name_key(name), from, to, students }) {
      fail row.problem("{name} is already counted at this site in one of these weeks")
    }
  }

  rota
}

fn read_students(files: Files, sites: [Site]) -> List<StudentEntry> {
  claim if succeeds {
    every student in result { student.commutes.size == sites.size }
  }

  columns: List<Text> = ["home"]
  travel = Sheet.travel.rows(files, columns + sites.map(site => site.name))
  homes = Names.listed_in(travel, "home")
  var commutes = List<List<Minutes?>>(), students = List<StudentEntry>()
  for row in travel { commutes.push(read_commutes(row, sites)) }

  rows = Sheet.students.rows(files, ["student", "home", "travel_limit_minutes"])
  _ = Names.listed_in(rows, "student")
  for row in rows {
    students.push(StudentEntry {
      name: row.name("student"),
      travel_limit: row.number("travel_limit_minutes", 0, minutes_in_a_day),
      commutes: commutes[row.refers_to(homes)],
    })
  }

  students
}

fn read_commutes(row: Row, sites: [Site]) -> List<Minutes?> {
  claim if succeeds { result.size == sites.size }

  var commutes = List<Minutes?>.filled(sites.size, none)
  for at, site in sites {
    if row.text(site.name) != "" { commutes[at] = row.number(site.name, 0, minutes_in_a_day) }
  }

  commutes
}

// By student and specialty. Rows aren't added up, since one that was pasted twice could then make a
// student ready.
fn read_earned_hours(
  files: Files,
  names: Names,
  specialty_names: Names,
) -> List<List<EarnedHours>> {
  claim if succeeds {
    result.size == names.count and every hours in result { hours.size == specialty_names.count }
  }

  var earned = List.filled(names.count, List<EarnedHours>.filled(specialty_names.count, 0))
  var seen = Set<(Size, Size)>()
  for row in Sheet.earned.rows(files, ["student", "specialty", "hours"]) {
    (student, specialty) = (row.refers_to(names), row.refers_to(specialty_names))
    if not seen.add((student, specialty)) {
      fail row.problem("this student already has a row for this specialty")
    }

    earned[student][specialty] = row.hours("hours", 0, hours_in_two_years)
  }

  earned
}

// Returns each student's lab sessions, in order of date.
fn read_sessions(
  files: Files,
  start: Date,
  term: Term,
  names: Names,
  specialty_names: Names,
) -> List<List<Session>> {
  var by_student = List<List<Session>>.filled(names.count, [])
  for row in Sheet.lab.rows(files, ["student", "specialty", "date", "hours"]) {
    edit sessions = by_student[row.refers_to(names)]
    date = row.date("date")
    if date.weekday() < 6 { fail row.misfit("date", "a Saturday or a Sunday") }
    if not (start <= date < term.exam) {
      fail row.misfit("date", "on or after the start and before the exam")
    }

    if sessions.any(other => other.date == date) {
      fail row.problem("this student already has a session on this day")
    }

    sessions.push(Session {
      specialty: row.refers_to(specialty_names),
      date,
      hours: row.hours("hours", 0.01, lab.max_hours),
      next_week: term.week_after(date),
    })
  }

  for edit sessions in by_student { sessions.sort_by(session => session.date) }
  by_student
}

// By student.
fn read_breaks_and_absences(files: Files, names: Names) -> List<List<TimeAway>> {
  var breaks = List<TimeAway>()
  for row in Sheet.breaks.rows(files, ["from", "to"]) { breaks.push(read_time_away(row)) }

  var away = List.filled(names.count, breaks)
  for row in Sheet.absences.rows(files, ["student", "from", "to"]) {
    absence = read_time_away(row)
    away[row.refers_to(names)].push(absence)
  }

  away
}

fn read_time_away(row: Row) -> TimeAway {
  (from, to) = row.dates()
  TimeAway { from, to }
}
