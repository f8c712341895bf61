import ./samples { block, college_of, specialty }

fn filled(college: College) -> List<Block> {
  var board = Board.new(college)
  for specialty in 0..college.specialties.size { board.fill(0, specialty) }
  board.finish().calendars[0]
}

test "a block waits for enough weeks in a row" {
  var college = college_of(8, 1, [specialty(120, 3)], [(0, 1)])
  college.students[0].is_free[1] = false
  college.sites[0].places[4] = 0
  expect filled(college) == [block(0, 5, 8)]
}

test "what doesn't fit in one block is made up in the gaps" {
  var college = college_of(6, 1, [specialty(160, 4)], [(0, 1)])
  college.students[0].is_free[2] = false
  expect filled(college) == [block(0, 0, 1), block(0, 3, 6)]
}

test "earned hours shorten a block, and a part of a week takes a whole one" {
  var college = college_of(6, 1, [specialty(160, 4)], [(0, 1)])
  college.students[0].earned[0] = 119.5
  expect filled(college) == [block(0, 0, 2)]
}

test "a placement follows its prerequisite, and isn't booked while that's short" {
  var college = college_of(6, 1, [specialty(80, 2), specialty(40, 1, after: [0])], [(0, 1), (1, 1)])
  college.sites[0].places = [0, 0, 1, 1, 0, 0]
  expect filled(college) == [block(0, 2, 4), block(1, 4, 5)]
  college.sites[0].places[3] = 0
  expect filled(college) == [block(0, 2, 3)]
}

test "the nearer of two sites is chosen, and one that's too far never is" {
  var college = college_of(2, 1, [specialty(80, 1)], [(0, 1), (0, 1)])
  college.students[0].commutes = [91, 20]
  college.sites[1].places[0] = 0
  expect filled(college) == [block(1, 1, 2)]
  college.students[0].commutes[0] = 90
  expect filled(college) == [block(0, 0, 1), block(1, 1, 2)]
}
