// Reads and writes booked.csv, which holds the blocks that are agreed and mustn't be moved, and
// published.csv, which has the same form.
import csv
import ./college { College }
import ./plan { Block, Breach, Fault, Plan }
import ./rules
import ./sheet { Names, Problem, Row }
import ./term { Span, Term, Weeks }
import ./timetable { Timetable }

pub const columns: List<Text> = ["student", "site", "from", "to"]

data Booking { student: Size, block: Block, row: Row }

// What the two files say. The first three lists are by student.
pub type Placements {
  pub readonly worked: List<Timetable>,       // The past weeks of both.
  pub readonly booked: List<List<Block>>,     // The coming weeks of booked.csv.
  pub readonly published: List<List<Block>>,  // The coming weeks of published.csv.
  sources: List<Booking>,                     // The rows that `booked` came from.
}

// The rows may break any rule, except that nobody is given a past or published week twice. The
// coming booked weeks are left to `check`.
pub fn read(
  booked_rows: [Row],
  published_rows: [Row],
  term: Term,
  students: Names,
  sites: Names,
) -> Placements {
  claim if succeeds {
    result.booked.size == students.count and every blocks in result.booked {
      every block in blocks { block.site < sites.count }
    }
  }

  whole = term.whole()
  booked = read_rows(booked_rows, whole, students, sites)
  booked_past = timetables(booked, students.count, term.past_weeks)
  published =
    timetables(read_rows(published_rows, whole, students, sites), students.count, whole.weeks)
  sources = coming(booked, term.past_weeks)
  Placements {
    worked: List.filled_by(students.count, at => {
      timetable.merged(booked_past[at], published[at][..term.past_weeks])
    }),
    booked: by_student(sources, students.count),
    published: published.map(sites_by_week => timetable.blocks(sites_by_week[term.past_weeks..])),
    sources,
  }
}

// Refuses the coming booked blocks unless they keep the rules by themselves.
pub fn Placements.check(self, college: College) {
  proved require rules.is_well_formed(college),
    every student in college.students {
      student.held == student.booked and rules.has_real_sites(college, student.held)
    }

  claim if succeeds { rules.can_be_planned(college) }

  _ = Plan.checked(college, college.students.map(student => copy student.held)) catch fault {
    fail problem(college, @sources, fault)
  }
}

// The weeks are counted from the start of the whole term.
fn read_rows(rows: [Row], whole: Term, students: Names, sites: Names) -> List<Booking> {
  claim if succeeds {
    every booking in result { booking.block.site < sites.count }
  }

  var bookings = List<Booking>()
  for row in rows {
    student = row.position_of(csv.unescape_formula(row.text("student")), students)
    site = row.position_of(csv.unescape_formula(row.text("site")), sites)
    weeks = read_weeks(row, whole)
    if weeks.size() > 0 {
      bookings.push(Booking { student, block: Block { site, weeks }, row })
    }
  }

  bookings
}

// Returns each student's sites in this many weeks from the start.
fn timetables(bookings: [Booking], class_size: Size, weeks: Weeks) -> List<Timetable> {
  var found = List.filled(class_size, Timetable.filled(weeks, none))
  for booking in bookings {
    edit sites = found[booking.student]
    for week in booking.block.weeks.first..min(booking.block.weeks.end, weeks) {
      if sites[week] is not none {
        fail booking.row.problem("this block {Breach.overlaps.message}")
      }

      sites[week] = booking.block.site
    }
  }

  found
}

// Leaves out the past weeks, and counts the rest from the first coming one.
fn coming(bookings: [Booking], past_weeks: Weeks) -> List<Booking> {
  claim every part in result {
    any booking in bookings { booking.block.site == part.block.site }
  }

  var found = List<Booking>()
  for booking in bookings {
    Block { site, weeks } = booking.block
    if weeks.end <= past_weeks { continue }
    rest = Span { first: max(weeks.first - past_weeks, 0), end: weeks.end - past_weeks }
    found.push(Booking { ..booking, block: Block { site, weeks: rest } })
  }

  found
}

fn by_student(bookings: [Booking], class_size: Size) -> List<List<Block>> {
  // Each student gets all of their own bookings, and no others.
  claim result.size == class_size and every student, blocks in result {
    every block: Block {
      blocks.has(block)
        == any booking in bookings { booking.student == student and booking.block == block }
    }
  }

  var calendars = List<List<Block>>.filled(class_size, [])
  for booking in bookings { calendars[booking.student].push(booking.block) }
  for edit blocks in calendars { blocks.sort_by(block => block.weeks.first) }
  calendars
}

// Weeks before the start are left out, since their hours belong in earned.csv.
fn read_weeks(row: Row, term: Term) -> Span {
  (from, to) = row.dates()
  if from.weekday() != 1 or to.weekday() != 5 {
    fail row.problem("a block runs from a Monday to a Friday")
  }

  if to >= term.exam { fail row.problem("this block isn't over before the exam") }
  term.weeks_within(from, to)
}

fn problem(college: College, bookings: [Booking], fault: Fault) -> Problem {
  match fault {
    :overfull(site, week) => {
      last = bookings.last_where(each => each.block.site == site and each.block.weeks.has(week))
        else panic("an overfull site has a booking")
      monday = college.term.monday_of(week)
      last.row.problem("{college.sites[site].name} has too few places in the week of {monday}")
    }
    :bad_block(student, block, breach) => {
      last = bookings.last_where(each => each.student == student and each.block == block)
        else panic("every block is from a booking")
      last.row.problem("this block {breach.message}")
    }
  }
}

// Past weeks are written too, so that the text can replace published.csv.
pub fn write(made: Plan) -> Text {
  college = made.college
  whole = college.term.whole()
  var writer = csv.Writer.for_people(',', line_ending: :lf)
  writer.write_row(columns)
  for student, blocks in made.calendars {
    sites = college.students[student].worked + timetable.of(blocks, college.term.weeks)
    for block in timetable.blocks(sites) {
      writer.write_row([
        college.students[student].name,
        college.sites[block.site].name,
        "{whole.first_day(block.weeks)}",
        "{whole.last_day(block.weeks)}",
      ])
    }
  }

  writer.take_text()
}
