// Takes back the weeks that a student doesn't need. A week at shorter hours becomes one when later
// weeks at longer hours cover it, and so can any week after a move to another site.
import ./board { Board }
import ./college { College, Hours, Student }
import ./cutting
import ./drafts
import ./lab
import ./plan { Block }
import ./rules
import ./term { Span, Weeks, max_weeks }
import ./timetable { Timetable }

part proofs/needless_weeks

// Returns whether anyone had such a week.
pub fn drop_all(edit board: Board) -> Bool {
  proved require rules.is_valid_plan(board.college, board.calendars)
  claim rules.is_valid_plan(board.college, board.calendars)
  claim drafts.nobody_loses_hours(board.college, old board.calendars, board.calendars)
  claim rules.has_no_needless_weeks(board.college, board.calendars)
  claim result or board.calendars == old board.calendars

  var has_dropped = false
  for student in 0..board.calendars.size {
    if drop_for(edit board, student) { has_dropped = true }
  }

  has_dropped
}

// The last such week goes first, even if that leaves a shorter block. Returns whether there was
// one. The calendar may be a draft.
pub fn drop_for(edit board: Board, student: Size) -> Bool {
  proved require student < board.calendars.size
  claim board.calendars == (old board.calendars).with_item_at(student, board.calendars[student])
  claim result or board.calendars == old board.calendars
  claim drafts.nobody_loses_hours(board.college, old board.calendars, board.calendars)
  claim drafts.takes_from(
    board.college.students[student],
    (old board.calendars)[student],
    board.calendars[student],
  )
  claim if rules.is_valid_plan(board.college, old board.calendars) {
    rules.is_valid_plan(board.college, board.calendars)
  }

  claim rules.needs_every_week(
    board.college,
    board.college.students[student],
    board.calendars[student],
  )

  college = board.college
  var has_dropped = false
  while last_needless_week(college, college.students[student], board.calendars[student])
      is some((at, weeks)) {
    // So far, no held week, no needed hour and no prerequisite has been lost.
    invariant is_trimmed(
      college,
      college.students[student],
      (old board.calendars)[student],
      board.calendars[student],
    )

    spec before = board.calendars[student]
    fewer = without_week(college, college.students[student], board.calendars[student], at, weeks)
    proof trimming_twice(
      college,
      college.students[student],
      (old board.calendars)[student],
      before,
      fewer,
    )
    board.restore(student, fewer)
    has_dropped = true
  }

  proof trimming_keeps_valid(college, old board.calendars, student, board.calendars[student])

  has_dropped
}

// The same for the weeks that a repair has added to a student's held ones. It goes through them
// just once, from the last.
pub fn drop_added(college: College, student: Student, held: Timetable, edit added: Timetable) {
  var surplus = surpluses(college, student, timetable.blocks(timetable.merged(held, added)))
  for week in reverse 0..added.size {
    site = college.sites[added[week] else continue]
    if surplus[site.specialty] < site.weekly_hours { continue }
    surplus[site.specialty] -= site.weekly_hours
    added[week] = none
  }
}

// The college and the student are only for the proof.
fn without_week(
  college: College,
  student: Student,
  blocks: [Block],
  at: Size,
  weeks: Span,
) -> List<Block> {
  proved require is_draft(college, student, blocks),
    is_needless(college, student, blocks, at, weeks)
  claim drafts.is_orderly(college, student, result) and is_trimmed(college, student, blocks, result)

  fewer = cutting.reassigned(blocks, at, weeks, none)
  spec site = college.sites[blocks[at].site]
  prove drafts.takes_from(student, blocks, fewer)
  prove drafts.keeps_other_hours(college, site.specialty, blocks, fewer)
  prove fewer.sum(block => rules.hours_from(college, block, site.specialty))
    == blocks.sum(block => rules.hours_from(college, block, site.specialty))
      - site.weekly_hours.units
  proof doing_without(college, student, blocks, fewer, site.specialty, site.weekly_hours.units)
  fewer
}

// Returns the week, and the position of its block.
fn last_needless_week(college: College, student: Student, blocks: [Block]) -> (Size, Span)? {
  proved require is_draft(college, student, blocks)
  claim match result {
    some((at, weeks)) => is_needless(college, student, blocks, at, weeks)
    none => rules.needs_every_week(college, student, blocks)
  }

  surplus = surpluses(college, student, blocks)
  for at, block in reverse blocks {
    invariant every later in blocks[at..] { is_needed(college, student, blocks, later) }

    site = college.sites[block.site]
    if surplus[site.specialty] < site.weekly_hours { continue }
    for week in reverse block.weeks.first..block.weeks.end {
      invariant every later in week..block.weeks.end {
        rules.is_at(student.held, block.site, later)
      }

      if not student.held.any(held => held.site == block.site and held.weeks.has(week)) {
        return (at, Span.one_week(week))
      }
    }
  }

  none
}

// By specialty, the hours that the student could do without. A lab session counts only if it's over
// before the first block that needs its specialty. This and its helper are inline, so that the
// search's claims never to panic can use what their callers know of the blocks.
inline fn surpluses(college: College, student: Student, blocks: [Block]) -> List<Hours> {
  claim result.size == college.specialties.size
  claim if is_draft(college, student, blocks) {
    every specialty, surplus in result {
      every hours: Int {
        rules.can_do_without(college, student, blocks, specialty, hours) == (hours <= surplus.units)
      }
    }
  }

  // That block has had the fewest sessions before it, so the later ones needn't be tried.
  proof lab.hours_only_grow(student)
  List.filled_by(college.specialties.size, at => {
    week = if student.lab.is_empty() { max_weeks } else { first_week_needing(college, blocks, at) }
    surplus_by(college, student, blocks, at, week)
  })
}

// If no block needs the specialty, this is after the end of any term.
inline fn first_week_needing(college: College, blocks: [Block], specialty: Size) -> Weeks {
  for block in blocks {
    if college.specialties[block.specialty(college)].prerequisites.has(specialty) {
      return block.weeks.first
    }
  }

  max_weeks
}

// The hours beyond the requirement, without the sessions that are still to come in this week.
fn surplus_by(
  college: College,
  student: Student,
  blocks: [Block],
  specialty: Size,
  week: Weeks,
) -> Hours {
  claim if is_draft(college, student, blocks) and specialty < college.specialties.size {
    result.units
      == student.earned[specialty].units
        + blocks.sum(block => rules.hours_from(college, block, specialty))
        + rules.lab_hours_before(student, specialty, week)
        - college.specialties[specialty].required.units
  }

  lab.hours_before(student, specialty, week)
    - plan.missing_without_lab(college, student, blocks, specialty)
}
