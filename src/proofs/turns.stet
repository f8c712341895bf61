// What the search for a turn has ruled out, and why handing one over keeps the plan valid.
part of turns

spec fn can_pass(need: Need, classmate: Student, theirs: Block, week: Int) -> Bool {
  theirs.weeks.has(week)
    and need.weeks.holds(week)
    and not rules.is_at(classmate.held, theirs.site, week)
}

spec fn gives_nothing(
  board: Board,
  student: Size,
  specialty: Size,
  classmate: Int,
  blocks: [Block],
) -> Bool {
  every theirs in blocks {
    rules.teaches(board.college, theirs, specialty) == false
      or every week in theirs.weeks.first..theirs.weeks.end {
        not rules.is_owed_a_turn(
          board.college, board.calendars, student, classmate, theirs.site, week,
        )
      }
  }
}

spec fn is_owed_nothing(
  college: College,
  calendars: [List<Block>],
  student: Int,
  specialty: Int,
) -> Bool {
  every classmate in 0..calendars.size {
    every site in 0..college.sites.size {
      college.sites[site].specialty != specialty or every week in 0..college.term.weeks {
        not rules.is_owed_a_turn(college, calendars, student, classmate, site, week)
      }
    }
  }
}

// The student has this week, it isn't held, and they need it for nothing else.
spec fn can_give_up(board: Board, student: Size, site: Size, week: Int) -> Bool {
  student < board.calendars.size
    and site < board.college.sites.size
    and not board.college.is_prerequisite(board.college.sites[site].specialty)
    and rules.is_at(board.calendars[student], site, week)
    and not rules.is_at(board.college.students[student].held, site, week)
}

spec fn can_move(board: Board, student: Size, classmate: Size, site: Size, week: Int) -> Bool {
  if student >= board.calendars.size or not can_give_up(board, classmate, site, week) {
    return false
  }

  (person, blocks) = (board.college.students[student], board.calendars[student])
  specialty = board.college.sites[site].specialty
  person.can_reach(site)
    and drafts.is_unlocked(board.college, person, blocks, specialty, week)
    and drafts.is_open(board.college, person, blocks, specialty, week)
}

spec fn can_hand_over(board: Board, student: Size, handover: Handover) -> Bool {
  handover.classmate < board.calendars.size and every week in handover.weeks {
    can_move(board, student, handover.classmate, handover.site, week)
  }
}

proof fn nobody_is_owed(college: College, calendars: [List<Block>]) {
  require every specialty in 0..college.specialties.size {
    every student in 0..calendars.size { is_owed_nothing(college, calendars, student, specialty) }
  }

  claim rules.has_even_turns(college, calendars) by {
    prove every site in college.sites {
      site.specialty >= college.specialties.size or every student in 0..calendars.size {
        is_owed_nothing(college, calendars, student, site.specialty)
      }
    }
  }
}

// Cutting or joining blocks changes nobody's turns.
pub proof fn same_work_keeps_turns(college: College, before: [List<Block>], after: [List<Block>]) {
  require drafts.are_same_work(college, before, after), rules.has_even_turns(college, before)
  claim rules.has_even_turns(college, after)

  prove every student in 0..after.size {
    every classmate in 0..after.size {
      every site in 0..college.sites.size {
        every week in 0..college.term.weeks {
          not rules.is_owed_a_turn(college, after, student, classmate, site, week)
        }
      }
    }
  } by {
    if student < college.students.size {
      same_work_same_weeks(
        college,
        college.students[student],
        before[student],
        after[student],
        site,
        week,
      )
    }
  }
}

proof fn same_work_same_weeks(
  college: College,
  student: Student,
  before: [Block],
  after: [Block],
  site: Size,
  week: Int,
) {
  require drafts.is_same_work(college, before, after)
  claim if rules.could_take(college, student, after, site, week) {
    rules.could_take(college, student, before, site, week)
  }

  prove every block in before {
    rules.is_at(after, block.site, block.weeks.end - 1)
      and (not block.weeks.has(week) or rules.is_at(after, block.site, week))
  }
}
