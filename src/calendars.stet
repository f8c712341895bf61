// Prints a student's blocks, and their hours in each specialty.
import ./college { College }
import ./lab
import ./layout
import ./plan { Block, Plan }
import ./rules
import ./waits

// Every report takes its word for a student from here.
pub fn status(made: Plan, student: Size) -> Str {
  require student < made.college.students.size
  claim (result == "ready") == every specialty in 0..made.college.specialties.size {
    rules.is_met(made.college, made.college.students[student], made.calendars[student], specialty)
  }

  if made.is_ready(student) { "ready" } else { "NOT READY" }
}

pub fn calendar(made: Plan, student: Size) -> Text {
  require student < made.college.students.size

  // The first line is this student's name, and says "ready" exactly when they are.
  claim {
    person = made.college.students[student]
    is_ready = rules.is_ready(made.college, person, made.calendars[student])
    (
      person.name.bytes + if is_ready { ": ready\n".bytes } else { ": NOT READY\n".bytes }
    ).is_prefix_of(result.bytes)
  }

  heading = "{made.college.students[student].name}: {status(made, student)}"
  sessions = session_lines(made.college, student)
  "{heading}\n{sessions}{block_table(made, student)}\n{hours_table(made, student)}"
}

fn session_lines(college: College, student: Size) -> Text {
  lines = college.students[student].lab.map(session => {
    specialty = college.specialties[session.specialty].name
    "  Lab on {session.date}: {layout.hours(session.hours)} hours of {specialty}\n"
  })

  lines.join("")
}

fn block_table(made: Plan, student: Size) -> Text {
  college = made.college
  if made.calendars[student].is_empty() { return "  No placements are planned.\n" }

  rows = made.calendars[student].map(
    block => layout.period(college.term, block.weeks) + [
      college.specialties[block.specialty(college)].name,
      college.sites[block.site].name,
      layout.hours(block.hours(college)),
      "{college.students[student].commute(block.site)} min",
      notes(made, student, block),
    ]
  )
  headings: List<Text> = ["Weeks", "From", "To", "Specialty", "Site", "Hours", "Commute", "Notes"]
  layout.grid(headings, rows, numeric: [5, 6])
}

fn notes(made: Plan, student: Size, block: Block) -> Text {
  var found = List<Text>()
  if block.is_makeup(made.college, made.college.students[student]) { found.push("makeup") }
  if made.college.is_long_commute(student, block.site) { found.push("long commute") }
  found.join(", ")
}

fn hours_table(made: Plan, student: Size) -> Text {
  college = made.college
  var rows = List<List<Text>>()
  for at, specialty in college.specialties {
    missing = made.missing(student, at)
    on_wards = plan.planned_hours(college, made.calendars[student], at)
    rows.push([
      specialty.name,
      layout.hours(college.students[student].earned[at]),
      layout.hours(on_wards + lab.hours(college.students[student], at)),
      layout.hours(specialty.required),
      if missing == 0 {
        "met"
      } else {
        "{layout.hours(missing)} short: {obstacle(made, student, at)}"
      },
    ])
  }

  layout.grid(["Specialty", "Earned", "Planned", "Required", "Result"], rows, numeric: [1, 2, 3])
}

fn obstacle(made: Plan, student: Size, specialty: Size) -> Text {
  college = made.college
  if college.sites_in_reach(student, specialty).is_empty() {
    return "no site is within the travel limit"
  }

  waiting = college.specialties[specialty].prerequisites.filter(at => made.missing(student, at) > 0)
  if waiting.is_empty() {
    return waits.too_late_for(made, student, specialty)?.reason(college)
      else "no place is free in the weeks that are left"
  }

  names = waiting.map(at => college.specialties[at].name).join(" and ")
  "{names} must be finished first"
}
