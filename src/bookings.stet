// Reads and writes booked.csv, which holds the blocks that are agreed and mustn't be moved, and
// published.csv, which has the same form.
import csv
import ./college { College }
import ./plan { Block, Breach, Fault, Plan }
import ./rules
import ./sheet { Names, Problem, Row }
import ./term { Span, Term }
import ./timetable { Timetable }

pub const columns: List<Text> = ["student", "site", "from", "to"]

data Booking { student: Size, block: Block, row: Row }

// Gives each student their coming booked blocks, which have to keep the rules by themselves.
pub fn add(edit college: College, rows: [Row]) {
  proved require rules.is_well_formed(college)
  claim if succeeds { rules.can_be_planned(college) }

  bookings = read_bookings(college, college.term, rows)
  calendars = by_student(college, bookings)
  for at, edit student in college.students {
    student.booked = calendars[at]
    student.held = calendars[at]
  }

  _ = Plan.checked(college, college.students.map(student => copy student.held)) catch fault {
    fail problem(college, bookings, fault)
  }
}

// Returns each student's sites in the weeks of `term`. They may break any rule, except that
// nobody can be given a week twice.
pub fn timetables(college: College, term: Term, rows: [Row]) -> List<Timetable> {
  var found = List.filled(college.students.size, Timetable.filled(term.weeks, none))
  for booking in read_bookings(college, term, rows) {
    edit sites = found[booking.student]
    for week in booking.block.weeks.first..booking.block.weeks.end {
      if sites[week] is not none {
        fail booking.row.problem("this block {Breach.overlaps.message}")
      }

      sites[week] = booking.block.site
    }
  }

  found
}

fn read_bookings(college: College, term: Term, rows: [Row]) -> List<Booking> {
  claim if succeeds {
    every booking in result { booking.block.site < college.sites.size }
  }

  students = Names.of("student", college.students.map(student => student.name))
  sites = Names.of("site", college.sites.map(site => site.name))
  var bookings = List<Booking>()
  for row in rows {
    student = row.position_of(csv.unescape_formula(row.text("student")), students)
    site = row.position_of(csv.unescape_formula(row.text("site")), sites)
    weeks = read_weeks(row, term)
    if weeks.size() > 0 {
      bookings.push(Booking { student, block: Block { site, weeks }, row })
    }
  }

  bookings
}

fn by_student(college: College, bookings: [Booking]) -> List<List<Block>> {
  // Each student gets all of their own bookings, and no others.
  claim result.size == college.students.size and every student, blocks in result {
    every block: Block {
      blocks.has(block)
        == any booking in bookings { booking.student == student and booking.block == block }
    }
  }

  var calendars = List<List<Block>>.filled(college.students.size, [])
  for booking in bookings { calendars[booking.student].push(booking.block) }
  for edit blocks in calendars { blocks.sort_by(block => block.weeks.first) }
  calendars
}

// Weeks before the start are left out, since their hours belong in earned.csv.
fn read_weeks(row: Row, term: Term) -> Span {
  (from, to) = row.dates()
  if from.weekday() != 1 or to.weekday() != 5 {
    fail row.problem("a block runs from a Monday to a Friday")
  }

  if to >= term.exam { fail row.problem("this block isn't over before the exam") }
  term.weeks_within(from, to)
}

fn problem(college: College, bookings: [Booking], fault: Fault) -> Problem {
  match fault {
    :overfull(site, week) => {
      last = bookings.last_where(each => each.block.site == site and each.block.weeks.has(week))
        else panic("an overfull site has a booking")
      monday = college.term.monday_of(week)
      last.row.problem("{college.sites[site].name} has too few places in the week of {monday}")
    }
    :bad_block(student, block, breach) => {
      last = bookings.last_where(each => each.student == student and each.block == block)
        else panic("every block is from a booking")
      last.row.problem("this block {breach.message}")
    }
  }
}

// Past weeks are written too, so that the text can replace published.csv.
pub fn write(made: Plan) -> Text {
  college = made.college
  whole = college.term.whole()
  var writer = csv.Writer.for_people(',', line_ending: :lf)
  writer.write_row(columns)
  for student, blocks in made.calendars {
    sites = college.students[student].worked + timetable.of(blocks, college.term.weeks)
    for block in timetable.blocks(sites) {
      writer.write_row([
        college.students[student].name,
        college.sites[block.site].name,
        "{whole.first_day(block.weeks)}",
        "{whole.last_day(block.weeks)}",
      ])
    }
  }

  writer.take_text()
}
