// Takes back the weeks that a student doesn't need. A week at shorter hours becomes one when later
// weeks at longer hours cover it, and so can any week after a move to another site.
import ./board { Board }
import ./college { College, Hours, Site, Student }
import ./cutting
import ./drafts
import ./lab
import ./plan { Block }
import ./rules
import ./term { Span, Weeks, max_weeks }

// Returns whether anyone had such a week.
pub fn drop_all(edit board: Board) -> Bool {
  proved require rules.is_valid_plan(board.college, board.calendars)
  claim rules.is_valid_plan(board.college, board.calendars)
  claim drafts.nobody_loses_hours(board.college, old board.calendars, board.calendars)
  claim rules.has_no_spare_weeks(board.college, board.calendars)
  claim result or board.calendars == old board.calendars

  var has_dropped = false
  for student in 0..board.calendars.size {
    if drop_for(edit board, student) { has_dropped = true }
  }

  has_dropped
}

// The last such week goes first, even if that leaves a shorter block. Returns whether there was
// one. The calendar may be a draft.
pub fn drop_for(edit board: Board, student: Size) -> Bool {
  proved require student < board.calendars.size
  claim board.calendars == (old board.calendars).with_item_at(student, board.calendars[student])
  claim result or board.calendars == old board.calendars
  claim is_trimmed(
    board.college,
    board.college.students[student],
    (old board.calendars)[student],
    board.calendars[student],
  )
  claim rules.needs_every_week(
    board.college,
    board.college.students[student],
    board.calendars[student],
  )

  college = board.college
  var has_dropped = false
  while last_spare_week(college, college.students[student], board.calendars[student])
      is some((at, weeks)) {
    fewer = cutting.reassigned(board.calendars[student], at, weeks, none)
    board.restore(student, fewer)
    has_dropped = true
  }

  has_dropped
}

spec fn is_trimmed(college: College, student: Student, before: [Block], after: [Block]) -> Bool {
  drafts.takes_from(student, before, after)
    and drafts.loses_no_hours(college, student, before, after)
    and (drafts.has_prerequisites(college, student, after)
      or not drafts.has_prerequisites(college, student, before))
}

// Returns the week, and the position of its block.
fn last_spare_week(college: College, student: Student, blocks: [Block]) -> (Size, Span)? {
  surpluses =
    List.filled_by(college.specialties.size, at => surplus(college, student, blocks, at, max_weeks))
  for at, block in reverse blocks {
    site = college.sites[block.site]
    if surpluses[site.specialty] < site.weekly_hours { continue }
    if is_relied_on(college, student, blocks, site) { continue }
    for week in reverse block.weeks.first..block.weeks.end {
      if not student.booked.any(booked => booked.site == block.site and booked.weeks.has(week)) {
        return (at, Span { first: week, end: week + 1 })
      }
    }
  }

  none
}

// Whether some block would have to wait for a lab session, with one week fewer at this site.
fn is_relied_on(college: College, student: Student, blocks: [Block], site: Site) -> Bool {
  blocks.any(block => {
    college.specialties[block.specialty(college)].prerequisites.has(site.specialty)
      and surplus(college, student, blocks, site.specialty, block.weeks.first) < site.weekly_hours
  })
}

// The hours beyond the requirement, without the sessions that are still to come in this week.
fn surplus(
  college: College,
  student: Student,
  blocks: [Block],
  specialty: Size,
  week: Weeks,
) -> Hours {
  lab.hours_before(student, specialty, week)
    - plan.missing_without_lab(college, student, blocks, specialty)
}
