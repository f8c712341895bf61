// Prints who is ready, which specialties are scarce, and how the long commutes are shared.
import ./calendars
import ./layout
import ./plan { Plan }
import ./scarcity

pub fn summary(made: Plan) -> Text {
  term = made.college.term
  students = List<Size>.filled_by(made.calendars.size, at => at)
  [
    "{term.weeks.with_noun("week", "weeks")} from {term.first_monday}, for the exam on {term.exam}\n"
      + "Students ready: {made.ready_count()} of {students.size}\n",
    layout.grid(
      ["Scarcest first", "Hours needed", "On offer", "Still short"],
      scarcity.scarcest_first(made.college).map(at => specialty_row(made, at, students)),
      numeric: [1, 2, 3],
    ),
    layout.grid(
      ["Student", "Status", "Weeks", "Long commute weeks", "Hours short"],
      students.map(student => student_row(made, student)),
      numeric: [2, 3],
    ),
  ].join("\n")
}

fn specialty_row(made: Plan, specialty: Size, students: [Size]) -> List<Text> {
  demand = scarcity.demand(made.college, specialty)
  [
    made.college.specialties[specialty].name,
    layout.hours(demand.needed),
    layout.hours(demand.on_offer),
    layout.hours(students.sum(student => made.missing(student, specialty))),
  ]
}

fn student_row(made: Plan, student: Size) -> List<Text> {
  college = made.college
  blocks = made.calendars[student]
  var short = List<Text>()
  for at, specialty in college.specialties {
    missing = made.missing(student, at)
    if missing > 0 { short.push("{specialty.name} {layout.hours(missing)}") }
  }

  [
    college.students[student].name,
    calendars.status(made, student),
    "{blocks.sum(block => block.weeks.size())}",
    "{plan.long_commute_weeks(college, student, blocks)}",
    short.join(", "),
  ]
}
