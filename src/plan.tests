import ./samples { block, book, college_of, session, specialty }

// Two students each need two weeks at site 0, and then one at site 1. Each site takes one student.
fn two_wards() -> College {
  college_of(6, 2, [specialty(80, 2), specialty(40, 1, after: [0])], [(0, 1), (1, 1)])
}

fn breach_by(college: College, blocks: [Block]) -> Breach? {
  _ = Plan.checked(college, [copy blocks, []]) catch :bad_block(_, _, breach) { return breach }
  none
}

test "a site can't take more students than it has places, even for one week" {
  expect Plan.checked(two_wards(), [[block(0, 0, 2)], [block(0, 2, 4)]]) succeeds
  expect Plan.checked(two_wards(), [[block(0, 0, 2)], [block(0, 1, 3)]]) fails :overfull(0, 1)
}

test "a prerequisite has to be whole, and over" {
  expect breach_by(two_wards(), [block(0, 0, 2), block(1, 2, 3)]) is none
  expect breach_by(two_wards(), [block(0, 0, 1), block(1, 2, 3)]) == :too_early
  expect breach_by(two_wards(), [block(0, 0, 1), block(1, 1, 2), block(0, 2, 3)]) == :too_early
}

test "a student is in one place at a time, in reach, and only when free" {
  var college = two_wards()
  expect breach_by(college, [block(0, 0, 2), block(0, 1, 3)]) == :overlaps
  expect breach_by(college, [block(0, 5, 7)]) == :not_free
  college.students[0].is_free[1] = false
  expect breach_by(college, [block(0, 0, 3)]) == :not_free
  college.students[0].commutes[0] = 90
  expect breach_by(college, [block(0, 2, 4)]) is none
  college.students[0].commutes[0] = if each(true, false) { 91 } else { none }
  expect breach_by(college, [block(0, 2, 4)]) == :too_far
}

test "a booked block may grow, but can't be dropped, cut short or moved" {
  var college = college_of(6, 2, [specialty(80, 2)], [(0, 1), (0, 1)])
  book(edit college.students[0], [block(0, 1, 3)])
  expect breach_by(college, [block(0, 1, 3)]) is none
  expect breach_by(college, [block(0, 0, 4)]) is none
  expect breach_by(college, []) == :not_kept
  expect breach_by(college, [each(block(0, 1, 2), block(0, 2, 4), block(1, 1, 3))]) == :not_kept
  expect Plan.checked(college, [[], [block(0, 1, 3)]]) fails :bad_block(0, _, :not_kept)
}

test "surplus hours in one specialty don't make up for another" {
  var college = two_wards()
  college.students[0].earned = [1000, 39.99]
  college.students[1].earned = [40, 0]
  plan = Plan.checked(college, [[], [block(0, 0, 1), block(1, 1, 2)]])
  expect not plan.is_ready(0) and plan.missing(0, 1) == 0.01
  expect plan.is_ready(1)
}

test "a commute is long only if it takes more than the college's limit" {
  var college = two_wards()
  college.students[0].commutes = [45, 46]
  expect long_commute_weeks(college, 0, [block(0, 0, 2), block(1, 2, 3)]) == 1
}

test "a short block is makeup time, unless it holds the whole requirement" {
  college = college_of(6, 1, [specialty(80, 4)], [(0, 1)])
  student = college.students[0]
  expect block(0, 0, 1).is_makeup(college, student)
    and not block(0, 0, 2).is_makeup(college, student)
}

test "a block that's under way is makeup time only if its whole length is short" {
  college = college_of(6, 1, [specialty(400, 3)], [(0, 1), (0, 1)])
  var student = copy college.students[0]
  student.worked = [1, 0, 0]
  expect not block(0, 0, 1).is_makeup(college, student)
  expect block(0, 1, 2).is_makeup(college, student) and block(1, 0, 2).is_makeup(college, student)
  student.worked = [0, none, 0]
  expect block(0, 0, 1).is_makeup(college, student)
}

test "a lab session counts toward a prerequisite only from the week after it" {
  var college = two_wards()
  college.students[0].earned[0] = 30
  college.students[0].lab = [session(0, 1, 4), session(1, 2, 12), session(0, 3, 6)]
  expect breach_by(college, [block(0, 0, 1), block(1, 2, 4)]) == :too_early
  expect breach_by(college, [block(0, 0, 1), block(1, 3, 4)]) is none
  expect breach_by(college, [block(0, 0, 2), block(1, 2, 3)]) is none
}
