import ./plan { Plan }
import ./samples { block, book, college_of, specialty }

fn after_turns(college: College, calendars: [List<Block>]) -> List<List<Block>> {
  made = Plan.checked(college, calendars)
  var board = Board.of(made)
  has_changed = even_out(edit board)
  result = board.finish().calendars
  expect has_changed == (result != calendars)
  result
}

// Two students each need all eight weeks of a ward with one place, in blocks of four.
fn one_ward() -> College { college_of(8, 2, [specialty(320, 4)], [(0, 1)]) }

const all_to_one: List<List<Block>> = [[block(0, 0, 8)], []]

test "a classmate gives up one block, and no more" {
  expect after_turns(one_ward(), all_to_one) == [[block(0, 4, 8)], [block(0, 0, 4)]]
}

test "a classmate gives up as much of a block as the student can use" {
  var college = one_ward()
  college.students[1].is_free = [true, false, true, true, false, false, false, false]
  expect after_turns(college, all_to_one)
    == [[block(0, 1, 2), block(0, 4, 8)], [block(0, 0, 1), block(0, 2, 4)]]
}

test "a classmate keeps her booked weeks" {
  var college = one_ward()
  book(edit college.students[0], [block(0, 0, 2), block(0, 4, 8)])
  expect after_turns(college, all_to_one) == [[block(0, 0, 2), block(0, 4, 8)], [block(0, 2, 4)]]
}

test "a classmate makes the block up from empty places" {
  var college = college_of(8, 2, [specialty(320, 4)], [(0, 1), (0, 1)])
  college.students[1].commutes[1] = none
  expect after_turns(college, all_to_one) == [[block(1, 0, 4), block(0, 4, 8)], [block(0, 0, 4)]]
}

test "the block comes from the classmate who's furthest ahead" {
  var college = college_of(4, 3, [specialty(160, 1)], [(0, 2)])
  college.students[2].is_free[1..].fill(false)
  expect after_turns(college, [[block(0, 0, 4)], [block(0, 0, 3)], []])
    == [[block(0, 1, 4)], [block(0, 0, 3)], [block(0, 0, 1)]]
}

test "a student who's less than two blocks behind gets nothing" {
  var college = one_ward()
  college.students[1].earned[0] = 0.01
  expect after_turns(college, all_to_one) == all_to_one
}

test "a prerequisite stays whole" {
  college = college_of(8, 2, [specialty(320, 4), specialty(40, 1, after: [0])], [(0, 1)])
  expect after_turns(college, all_to_one) == all_to_one
}

test "a student's turn comes after her prerequisites" {
  var college =
    college_of(8, 2, [specialty(320, 4, after: [1]), specialty(40, 1)], [(0, 1), (1, 1)])
  college.students[0].earned[1] = 40
  expect after_turns(college, all_to_one) == all_to_one
  expect after_turns(college, [[block(0, 0, 8)], [block(1, 5, 6)]])
    == [[block(0, 0, 6)], [block(1, 5, 6), block(0, 6, 8)]]
}
