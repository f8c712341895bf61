import ./samples { block, college_of, specialty }

test "an empty place goes to whoever has the fewest hours, and not by the class list" {
  var college = college_of(1, 2, [specialty(80, 1)], [(0, 1)])
  college.students[0].earned[0] = 10
  expect settle(Board.new(college), [0]).calendars == [[], [block(0, 0, 1)]]
}
