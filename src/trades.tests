import ./college { College, CourseHours }
import ./plan { Plan }
import ./samples { block, book, college_of, specialty }

// Two students, who are near the first ward and far from the second. Each ward has one place.
fn two_wards(weeks: Weeks, hours: CourseHours) -> College {
  var college = college_of(weeks, 2, [specialty(hours, 2)], [(0, 1), (0, 1)])
  for edit student in college.students { student.commutes = [20, 60] }
  college
}

fn after_trades(college: College, calendars: [List<Block>]) -> List<List<Block>> {
  made = Plan.checked(college, calendars)
  var board = Board.of(made)
  has_traded = share_commutes(edit board)
  result = board.finish().calendars
  expect has_traded == (result != calendars)
  result
}

const four_weeks: List<List<Block>> = [[block(0, 0, 4)], [block(1, 0, 4)]]

test "a trade leaves booked weeks alone" {
  var college = two_wards(4, 160)
  student = each(0, 1)
  book(edit college.students[student], [block(student, 1, 2)])
  expect after_trades(college, four_weeks)
    == [[block(0, 0, 2), block(1, 2, 4)], [block(1, 0, 2), block(0, 2, 4)]]
}

test "nobody trades beyond their travel limit" {
  var college = two_wards(4, 160)
  college.students[0].travel_limit = 59
  expect after_trades(college, four_weeks) == four_weeks
}

test "nobody trades their hours away" {
  var college = two_wards(4, 160)
  college.sites[each(0, 1)].weekly_hours = 39
  expect after_trades(college, four_weeks) == four_weeks
}

test "nobody trades into a makeup block" {
  calendars: List<List<Block>> = [[block(0, 0, 3)], [block(1, 0, 3)]]
  expect after_trades(two_wards(3, 120), calendars) == calendars
}

test "a trade that only passes the long weeks on isn't made" {
  calendars: List<List<Block>> = [[block(0, 0, 2)], [block(1, 0, 2)]]
  expect after_trades(two_wards(2, 80), calendars) == calendars
}

test "a week that a trade makes needless is given up" {
  var college = two_wards(5, 130)
  college.sites[1].weekly_hours = 30
  expect after_trades(college, [[block(0, 0, 4)], [block(1, 0, 5)]])
    == [[block(1, 0, 2), block(0, 2, 4)], [block(0, 0, 2), block(1, 2, 4)]]
}

test "a trade between sites with the same hours shortens no block" {
  var college = college_of(6, 2, [specialty(170, 2)], [(0, 1), (0, 1), (0, 2)])
  for edit student in college.students { student.commutes = [20, 60, 20] }
  college.sites[2].weekly_hours = 10
  rest = block(2, 4, 6)
  expect after_trades(college, [[block(0, 0, 4), rest], [block(1, 0, 4), rest]])
    == [[block(1, 0, 2), block(0, 2, 4), rest], [block(0, 0, 2), block(1, 2, 4), rest]]
}
