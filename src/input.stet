// Builds a College from the coordinator's CSV files, which README.md describes.
import time { Date }
import unicode
import ./bookings
import ./college {
  College, Minutes, Site, Specialty, Student, hours_in_a_week, hours_in_two_years, minutes_in_a_day,
}
import ./lab { Session }
import ./past
import ./prerequisites
import ./rules
import ./sheet { Names, Problem, Row }
import ./supervision { Duty, Rota }
import ./term { Term, TimeAway, max_weeks }
import ./timetable

// Each sheet is the file NAME.csv.
pub table Sheet | is_required: Bool {
  college       | true
  specialties   | true
  sites         | true
  supervisors   | true
  students      | true
  travel        | true
  earned        | false
  breaks        | false
  booked        | false
  absences      | false
  published     | false
  lab           | false
}

pub fn Sheet.file(self) -> Text { "{@name}.csv" }

// The text of each file that's there.
pub type Files = Map<Sheet, Text>

fn Sheet.rows(self, files: Files, columns: [Text]) -> List<Row> {
  if files.get(self) is some(text) { return sheet.rows(@file(), text, columns) }
  if @is_required {
    fail Problem { file: @file(), message: "this file is missing" }
  }

  []
}

pub fn read_college(files: Files) -> College {
  claim if succeeds { rules.can_be_planned(result) }

  [settings] = Sheet.college.rows(files, ["start", "exam", "long_commute_minutes"])
    else fail Problem { file: Sheet.college.file(), message: "there must be exactly one row" }

  term = read_term(settings)
  long_commute = settings.number("long_commute_minutes", 0, minutes_in_a_day)
  specialties = read_specialties(files)
  specialty_names = Names.of("specialty", specialties.map(specialty => specialty.name))
  var sites = read_sites(files, specialty_names)
  rota = read_rota(files, term, Names.of("site", sites.map(site => site.name)))
  for at, edit site in sites { site.places = rota.places_at(at) }

  var students = read_students(files, specialties.size, sites)
  student_names = Names.of("student", students.map(student => student.name))
  add_earned_hours(edit students, files, student_names, specialty_names)
  away = time_away(files, student_names)
  sessions = read_sessions(files, settings.date("start"), term, student_names, specialty_names)
  for at, edit student in students {
    student.is_free = term.free_weeks(away[at])
    lab.add_sessions(edit student, sessions[at], away[at])
  }

  var college = College { term, long_commute, specialties, sites, students }
  booked = Sheet.booked.rows(files, bookings.columns)
  add_history(edit college, booked, Sheet.published.rows(files, bookings.columns), away)
  past_places = List.filled_by(college.sites.size, at => rota.past_places_at(at))
  college.overfull_weeks = past.overfull_weeks(college, term.whole(), past_places, away)
  bookings.add(edit college, booked)
  college
}

// Gives each student the weeks that they've worked, the hours for them, and their coming published
// weeks.
fn add_history(
  edit college: College,
  booked_rows: [Row],
  published_rows: [Row],
  away: [List<TimeAway>],
) {
  proved require rules.is_well_formed(college)
  claim rules.is_well_formed(college)

  term = college.term
  whole = term.whole()
  booked = bookings.timetables(college, term.past(), booked_rows)
  published = bookings.timetables(college, whole, published_rows)
  for at, edit student in college.students {
    student.worked = timetable.merged(booked[at], published[at][..term.past_weeks])
    student.published = timetable.blocks(published[at][term.past_weeks..])
    past.add_hours(edit student, college.sites, whole, away[at])
  }
}

fn read_term(settings: Row) -> Term {
  claim if succeeds { result.weeks > 0 }

  (start, exam) = (settings.date("start"), settings.date("exam"))
  whole = Term.between(start, exam) catch e { fail settings.problem(e.message) }
  if settings.is_blank("replan_from") { return whole }

  whole.rest_from(settings.date("replan_from"))
    else fail settings.misfit("replan_from", "the Monday of one of the term's weeks")
}

fn read_specialties(files: Files) -> List<Specialty> {
  claim if succeeds { result.size > 0 and rules.has_whole_chains(result) }

  rows = Sheet.specialties.rows(files, ["specialty", "hours", "block_weeks", "prerequisites"])

  // With nothing required, every student would be shown as ready.
  if rows.is_empty() {
    fail Problem { file: Sheet.specialties.file(), message: "it has no rows" }
  }

  names = Names.listed_in(rows, "specialty")
  var direct = List<List<Size>>()
  for row in rows { direct.push(read_prerequisites(row, names)) }
  specialties = specialties_in(rows, direct)
  prove every at, specialty in specialties {
    every needed in specialty.prerequisites {
      needed < specialties.size and every further in specialties[needed].prerequisites {
        specialty.prerequisites.has(further)
      }
    }
  } by {
    prerequisites.chains_join(
      direct,
      at,
      specialty.prerequisites,
      needed,
      specialties[needed].prerequisites,
    )
  }

  specialties
}

// `direct` has the prerequisites that each row lists.
fn specialties_in(rows: [Row], direct: [List<Size>]) -> List<Specialty> {
  claim if succeeds {
    result.size == rows.size and every at, specialty in result {
      prerequisites.has_all(direct, at, specialty.prerequisites)
        and prerequisites.has_only(direct, at, specialty.prerequisites)
        and not specialty.prerequisites.has(at)
    }
  }

  var specialties = List<Specialty>()
  for at, row in rows {
    name = row.name("specialty")
    needed = prerequisites.all_of(direct, at)
    if needed.has(at) {
      fail row.problem("the prerequisites of {name} lead back to it")
    }

    specialties.push(Specialty {
      name,
      required: row.hours("hours", 0, hours_in_two_years),
      block_weeks: row.number("block_weeks", 1, max_weeks),
      prerequisites: needed,
    })
  }

  specialties
}

fn read_prerequisites(row: Row, names: Names) -> List<Size> {
  cell = row.text("prerequisites")
  var found = List<Size>()
  for part in cell.split(';') {
    name = unicode.trim(part)
    if not name.is_empty() { found.push_unique(row.position_of(name, names)) }
  }

  found
}

fn read_sites(files: Files, specialty_names: Names) -> List<Site> {
  claim if succeeds {
    every site in result { site.specialty < specialty_names.count }
  }

  rows = Sheet.sites.rows(files, ["site", "specialty", "hours_per_week"])
  names = Names.listed_in(rows, "site")
  if names.find("home") is some(at) {
    fail rows[at].problem("a site can't be called \"home\", which is another column of travel.csv")
  }

  var sites = List<Site>()
  for row in rows {
    invariant every site in sites { site.specialty < specialty_names.count }

    sites.push(Site {
      name: row.name("site"),
      specialty: row.refers_to(specialty_names),
      weekly_hours: row.hours("hours_per_week", 0.01, hours_in_a_week),
      places: [],
    })
  }

  sites
}

fn read_rota(files: Files, term: Term, site_names: Names) -> Rota {
  claim if succeeds { result.term == term }

  var rota = Rota.new(term)
  for row in Sheet.supervisors.rows(files, ["site", "supervisor", "from", "to", "students"]) {
    (site, name) = (row.refers_to(site_names), row.name("supervisor"))
    (from, to) = row.dates()
    students = row.count("students")
    if not rota.add(Duty { site, supervisor: unicode.name_key(name), from, to, students }) {
      fail row.problem("{name} is already counted at this site in one of these weeks")
    }
  }

  rota
}

fn read_students(files: Files, specialty_count: Size, sites: [Site]) -> List<Student> {
  claim if succeeds {
    every student in result {
      student.commutes.size == sites.size and student.earned.size == specialty_count
    }
  }

  columns: List<Text> = ["home"]
  travel = Sheet.travel.rows(files, columns + sites.map(site => site.name))
  homes = Names.listed_in(travel, "home")
  var commutes = List<List<Minutes?>>(), students = List<Student>()
  for row in travel { commutes.push(read_commutes(row, sites)) }

  rows = Sheet.students.rows(files, ["student", "home", "travel_limit_minutes"])
  _ = Names.listed_in(rows, "student")
  for row in rows {
    students.push(Student {
      name: row.name("student"),
      travel_limit: row.number("travel_limit_minutes", 0, minutes_in_a_day),
      commutes: commutes[row.refers_to(homes)],
      earned: List.filled(specialty_count, 0),
      is_free: [],
    })
  }

  students
}

fn read_commutes(row: Row, sites: [Site]) -> List<Minutes?> {
  claim if succeeds { result.size == sites.size }

  var commutes = List<Minutes?>.filled(sites.size, none)
  for at, site in sites {
    if row.text(site.name) != "" { commutes[at] = row.number(site.name, 0, minutes_in_a_day) }
  }

  commutes
}

// Rows aren't added up, since one that was pasted twice could then make a student ready.
fn add_earned_hours(edit students: [Student], files: Files, names: Names, specialty_names: Names) {
  claim every at, student in students {
    before = (old students)[at]
    student == Student { ..before, earned: student.earned }
      and student.earned.size == before.earned.size
  }

  var seen = Set<(Size, Size)>()
  for row in Sheet.earned.rows(files, ["student", "specialty", "hours"]) {
    (student, specialty) = (row.refers_to(names), row.refers_to(specialty_names))
    if not seen.add((student, specialty)) {
      fail row.problem("this student already has a row for this specialty")
    }

    students[student].earned[specialty] = row.hours("hours", 0, hours_in_two_years)
  }
}

// Returns each student's lab sessions, in order of date.
fn read_sessions(
  files: Files,
  start: Date,
  term: Term,
  names: Names,
  specialty_names: Names,
) -> List<List<Session>> {
  var by_student = List<List<Session>>.filled(names.count, [])
  for row in Sheet.lab.rows(files, ["student", "specialty", "date", "hours"]) {
    edit sessions = by_student[row.refers_to(names)]
    date = row.date("date")
    if date.weekday() < 6 { fail row.misfit("date", "a Saturday or a Sunday") }
    if not (start <= date < term.exam) {
      fail row.misfit("date", "on or after the start and before the exam")
    }

    if sessions.any(other => other.date == date) {
      fail row.problem("this student already has a session on this day")
    }

    sessions.push(Session {
      specialty: row.refers_to(specialty_names),
      date,
      hours: row.hours("hours", 0.01, lab.max_hours),
      next_week: term.week_after(date),
    })
  }

  for edit sessions in by_student { sessions.sort_by(session => session.date) }
  by_student
}

// Returns each student's breaks and absences.
fn time_away(files: Files, names: Names) -> List<List<TimeAway>> {
  var breaks = List<TimeAway>()
  for row in Sheet.breaks.rows(files, ["from", "to"]) { breaks.push(read_time_away(row)) }

  var away = List.filled(names.count, breaks)
  for row in Sheet.absences.rows(files, ["student", "from", "to"]) {
    absence = read_time_away(row)
    away[row.refers_to(names)].push(absence)
  }

  away
}

fn read_time_away(row: Row) -> TimeAway {
  (from, to) = row.dates()
  TimeAway { from, to }
}
