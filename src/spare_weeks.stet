// Takes back the weeks that a student doesn't need. A week at shorter hours becomes one when later
// weeks at longer hours cover it, and so can any week after a move to another site.
import ./board { Board }
import ./college { College, Hours, Student }
import ./cutting
import ./drafts
import ./lab
import ./plan { Block }
import ./rules
import ./term { Span }

// Returns whether anyone had such a week.
pub fn drop_all(edit board: Board) -> Bool {
  proved require rules.is_valid_plan(board.college, board.calendars)
  claim rules.is_valid_plan(board.college, board.calendars)
  claim drafts.nobody_loses_hours(board.college, old board.calendars, board.calendars)
  claim rules.has_no_spare_weeks(board.college, board.calendars)
  claim result or board.calendars == old board.calendars

  var has_dropped = false
  for student in 0..board.calendars.size {
    if drop_for(edit board, student) { has_dropped = true }
  }

  has_dropped
}

// The last such week goes first, even if that leaves a shorter block. Returns whether there was
// one. The calendar may be a draft.
pub fn drop_for(edit board: Board, student: Size) -> Bool {
  proved require student < board.calendars.size
  claim board.calendars == (old board.calendars).with_item_at(student, board.calendars[student])
  claim result or board.calendars == old board.calendars
  claim is_trimmed(
    board.college,
    board.college.students[student],
    (old board.calendars)[student],
    board.calendars[student],
  )
  claim rules.needs_every_week(
    board.college,
    board.college.students[student],
    board.calendars[student],
  )

  college = board.college
  var has_dropped = false
  while last_spare_week(college, college.students[student], board.calendars[student])
      is some((at, weeks)) {
    fewer = cutting.reassigned(board.calendars[student], at, weeks, none)
    board.restore(student, fewer)
    has_dropped = true
  }

  has_dropped
}

spec fn is_trimmed(college: College, student: Student, before: [Block], after: [Block]) -> Bool {
  drafts.takes_from(student, before, after)
    and drafts.loses_no_hours(college, student, before, after)
    and (drafts.has_prerequisites(college, student, after)
      or not drafts.has_prerequisites(college, student, before))
}

// Returns the week, and the position of its block.
fn last_spare_week(college: College, student: Student, blocks: [Block]) -> (Size, Span)? {
  for at, block in reverse blocks {
    site = college.sites[block.site]
    if not can_spare(college, student, blocks, site.specialty, site.weekly_hours) { continue }
    for week in reverse block.weeks.first..block.weeks.end {
      if not student.booked.any(booked => booked.site == block.site and booked.weeks.has(week)) {
        return (at, Span { first: week, end: week + 1 })
      }
    }
  }

  none
}

fn can_spare(
  college: College,
  student: Student,
  blocks: [Block],
  specialty: Size,
  hours: Hours,
) -> Bool {
  missing = plan.missing_without_lab(college, student, blocks, specialty) + hours
  missing <= lab.hours(student, specialty) and blocks.all(block => {
    not college.specialties[block.specialty(college)].prerequisites.has(specialty)
      or missing <= lab.hours_before(student, specialty, block.weeks.first)
  })
}
