// Why a settled plan is still settled once its blocks are joined.
part of settling

proof fn joining_keeps_rules(college: College, before: [List<Block>], after: [List<Block>]) {
  require drafts.are_same_work(college, before, after)
  require rules.has_even_turns(college, before), rules.has_no_needless_weeks(college, before)
  claim rules.has_even_turns(college, after) and rules.has_no_needless_weeks(college, after)
  claim drafts.keeps_everyone_ready(college, before, after)

  turns.same_work_keeps_turns(college, before, after)
  prove every at, student in college.students {
    rules.needs_every_week(college, student, after[at])
  } by {
    needless_weeks.same_work_same_needs(college, student, before[at], after[at])
  }
}
