import ./planner
import ./samples { block, college_of, random_college, specialty }
import ./scarcity

test "a student who has a choice makes room for one who hasn't" {
  var college = college_of(4, 2, [specialty(80, 2)], [(0, 1)])
  college.students[1].is_free = [true, true, false, false]
  expect planner.make_plan(college).calendars == [[block(0, 2, 4)], [block(0, 0, 2)]]
}

test "long commutes are shared evenly" {
  specialties = [specialty(80, 2), specialty(80, 2)]
  var college = college_of(4, 4, specialties, [(0, 1), (0, 1), (1, 1), (1, 1)])
  for edit student in college.students { student.commutes = [10, 80, 10, 80] }
  made = planner.make_plan(college)
  for student, blocks in made.calendars {
    expect made.is_ready(student) and plan.long_commute_weeks(college, student, blocks) == 2
  }
}

test "nobody travels far if a nearer place is free later" {
  var college = college_of(6, 3, [specialty(80, 2)], [(0, 3), (0, 1)])
  for edit student in college.students { student.commutes = [40, 10] }
  expect planner.make_plan(college).calendars.all(blocks => blocks.map(each => each.site) == [1])
}

test "blocks are packed at the start, so that the last weeks stay free" {
  var college = college_of(60, 20, [specialty(80, 2)], [(0, 20), (0, 1)])
  for edit student in college.students { student.commutes = [40, 10] }
  ends = planner.make_plan(college).calendars.flat_map(blocks => blocks.map(each => each.weeks.end))
  expect ends.max() == 40
}

test "a commute isn't shortened at the cost of hours" {
  var college = college_of(2, 1, [specialty(80, 2)], [(0, 1), (0, 1)])
  college.students[0].commutes = [80, 10]
  college.sites[1].weekly_hours = 30
  expect planner.make_plan(college).calendars == [[block(0, 0, 2)]]
}

test "reworking never takes hours from anyone" (college_seed: u32, goal: Goal) {
  college = random_college(college_seed)
  order = scarcity.planning_order(college)
  var board = Board.new(college)
  for student in 0..college.students.size {
    for each in order { board.fill(student, each) }
  }

  before = board.finish()
  improve(edit board, order, goal)
  after = board.finish()
  for student in 0..college.students.size {
    for each in order {
      expect after.missing(student, each) <= before.missing(student, each)
    }
  }
}
