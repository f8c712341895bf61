// What holds while a request is worked out, and why the plan that goes with it is valid.
part of extra_places

spec fn has_valid_calendar(board: Board, student: Size) -> Bool {
  student < board.calendars.size
    and rules.is_valid_calendar(
      board.college,
      board.college.students[student],
      board.calendars[student],
    )
}

spec fn keeps_held_blocks(board: Board, student: Size) -> Bool {
  student < board.calendars.size
    and rules.keeps_held_blocks(board.college.students[student], board.calendars[student])
}

spec fn needs_every_week(board: Board, student: Size) -> Bool {
  student < board.calendars.size
    and rules.needs_every_week(
      board.college,
      board.college.students[student],
      board.calendars[student],
    )
}

spec fn adds_no_needless_week(
  college: College,
  student: college.Student,
  original: [Block],
  blocks: [Block],
) -> Bool {
  rules.needs_every_week(college, student, blocks)
    or not rules.needs_every_week(college, student, original)
}

spec fn are_in_reach(board: Board, student: Size, blocks: [Block]) -> Bool {
  student < board.calendars.size and every block in blocks {
    rules.is_within_reach(board.college.students[student], block)
  }
}

spec fn can_add(board: Board, student: Size, next: Block?) -> Bool {
  block = next else return true
  student < board.calendars.size
    and drafts.can_add(
      board.college,
      board.college.students[student],
      board.calendars[student],
      block,
    )
}

spec fn only_changes(board: Board, student: Size, before: [List<Block>]) -> Bool {
  student < board.calendars.size
    and student < before.size
    and board.calendars == before.with_item_at(student, board.calendars[student])
}

spec fn only_adds(board: Board, student: Size, before: [List<Block>]) -> Bool {
  only_changes(board, student, before)
    and drafts.adds_to(
      board.college,
      board.college.students[student],
      before[student],
      board.calendars[student],
    )
}

// The calendar keeps the rules, and leaves the student with the specialties that the original
// finishes, no more hours short, and no needless week unless the original has one.
spec fn can_replace(college: College, student: Int, original: [Block], blocks: [Block]) -> Bool {
  if not (0 <= student < college.students.size) { return false }
  person = college.students[student]
  rules.is_valid_calendar(college, person, blocks)
    and drafts.is_orderly(college, person, blocks)
    and adds_no_needless_week(college, person, original, blocks)
    and rules.keeps_finished(college, person, original, blocks)
    and rules.total_shortfall(college, person, blocks)
      <= rules.total_shortfall(college, person, original)
}

spec fn Best.is_sound(self, college: College, student: Size, original: [Block]) -> Bool {
  can_replace(college, student, original, @blocks)
    and not @cost.loses_specialty
    and @cost.missing.units == rules.total_shortfall(college, college.students[student], @blocks)
}

// The student's calendar on the board can replace the original.
spec fn has_replacement(board: Board, student: Size, original: [Block]) -> Bool {
  student < board.calendars.size
    and drafts.is_orderly(board.college, board.college.students[student], original)
    and can_replace(board.college, student, original, board.calendars[student])
}

spec fn has_replacements(made: Plan, board: Board) -> Bool {
  board.college == made.college and every at, blocks in board.calendars {
    can_replace(made.college, at, made.calendars[at], blocks)
  }
}

proof fn same_work_same_total(
  college: College,
  student: college.Student,
  before: [Block],
  after: [Block],
) {
  require drafts.is_same_work(college, before, after)
  claim rules.total_shortfall(college, student, after)
    == rules.total_shortfall(college, student, before)
}

proof fn granting_makes_valid(college: College, granted: College, calendars: [List<Block>]) {
  require rules.has_just_enough_added(college, granted, calendars),
    calendars.size == college.students.size
  require every at, student in college.students {
    rules.is_valid_calendar(college, student, calendars[at])
  }

  claim rules.is_valid_plan(granted, calendars)

  prove every at, student in college.students {
    rules.is_valid_calendar(granted, student, calendars[at])
  } by {
    places_leave_calendar_valid(college, granted, student, calendars[at])
  }
}

proof fn places_leave_calendar_valid(
  college: College,
  granted: College,
  student: college.Student,
  blocks: [Block],
) {
  require rules.is_same_but_for_places(college, granted),
    rules.is_valid_calendar(college, student, blocks)
  claim rules.is_valid_calendar(granted, student, blocks)
}
