import ./extra_places
import ./input
import ./planner
import ./samples { block, book, random_college, small_files }

fn with_bookings(rows: Str) -> College {
  var files = small_files()
  files[:booked] = "student,site,from,to\n{rows}"
  input.read_college(files)
}

fn refusal(rows: Str) -> Text {
  _ = with_bookings(rows) catch e { return "{e.line else 0}: {e.message}" }
  "accepted"
}

test refusal {
  "Ann,Elm,2027-09-07,2027-09-17"                                => "2: a block runs from a Monday to a Friday"
  "Ann,Elm,2027-09-06,2027-09-16"                                => "2: a block runs from a Monday to a Friday"
  "Ann,Elm,2027-10-04,2027-10-15"                                => "2: this block isn't over before the exam"
  "Ann,Elm,2027-09-20,2027-09-24"                                => "2: this block falls in a break or an absence"
  "Bo,ICU,2027-09-13,2027-09-17"                                 => "2: this block is beyond the travel limit"
  "Ann,ICU,2027-09-13,2027-09-17"                                => "2: this block starts before its prerequisites are finished"
  "Ann,Elm,2027-09-13,2027-09-17\nAnn,Elm,2027-09-06,2027-09-17" => "2: this block overlaps another"
  "Ann,Elm,2027-09-27,2027-10-01\nBo,Elm,2027-09-27,2027-10-01"  => "3: Elm has too few places in the week of 2027-09-27"
}

test "a block can't end on the day of the exam" {
  var files = small_files()
  files[:college] = files[:college].replace("2027-10-11", "2027-10-08")
  files[:booked] = "student,site,from,to\nAnn,Elm,2027-09-27,2027-10-08"
  expect input.read_college(files) fails Problem {
    message: "this block isn't over before the exam",
    ..,
  }
}

test "booked weeks before the start earn nothing" {
  read_in = with_bookings("Ann,Elm,2027-08-02,2027-08-06\nAnn,Elm,2027-08-30,2027-09-10")
  expect read_in.students[0].booked == [block(0, 0, 1)]
}

test "written blocks read back, whatever the names" (seed: u32) {
  var college = random_college(seed)
  for at, edit student in college.students { student.name = "={at}, \"Zoë\"" }
  made = planner.make_plan(college)
  students = Names.of("student", college.students.map(student => student.name))
  sites = Names.of("site", college.sites.map(site => site.name))
  rows = sheet.rows("booked.csv", write(made), columns)
  placements = read(rows, [], college.term, students, sites)
  expect placements.booked == made.calendars
  for at, edit student in college.students { book(edit student, placements.booked[at]) }
  expect placements.check(college) succeeds
}

fn keeps_bookings(made: Plan) -> Bool {
  every at, student in made.college.students {
    student.booked.all(
      booked => made.calendars[at].any(
        kept => kept.site == booked.site
          and kept.weeks.first <= booked.weeks.first
          and booked.weeks.end <= kept.weeks.end
      )
    )
  }
}

test "booked blocks stay where they are" (seed: u32, count: u8) {
  var college = random_college(seed)
  first_plan = planner.make_plan(college)
  for at, edit student in college.students {
    book(edit student, first_plan.calendars[at].first_items((Int(count) + at) % 4))
    for edit commute in student.commutes {
      commute = commute.map(minutes => if minutes <= 90 { 90 - minutes } else { minutes })
    }
  }

  made = planner.make_plan(college)
  expect keeps_bookings(made) and keeps_bookings(extra_places.plan_if_granted(made))
}

test "once the places are granted and booked, the promised students are ready" (seed: u32) {
  granted = extra_places.plan_if_granted(planner.make_plan(random_college(seed)))
  var college = copy granted.college
  for at, edit student in college.students { book(edit student, granted.calendars[at]) }
  made = planner.make_plan(college)
  for at in 0..college.students.size { expect made.is_ready(at) == granted.is_ready(at) }
}
