// Why taking back a needless week keeps a plan valid, and costs nobody any hours.
part of needless_weeks

spec fn is_draft(college: College, student: Student, blocks: [Block]) -> Bool {
  rules.is_well_formed(college)
    and student.earned.size == college.specialties.size
    and drafts.is_orderly(college, student, blocks)
}

// It's one week of the block `at`, which isn't held and whose hours aren't needed.
spec fn is_needless(
  college: College,
  student: Student,
  blocks: [Block],
  at: Size,
  weeks: Span,
) -> Bool {
  if at >= blocks.size or blocks[at].site >= college.sites.size { return false }
  site = college.sites[blocks[at].site]
  weeks.end == weeks.first + 1
    and blocks[at].weeks.has(weeks.first)
    and not rules.is_at(student.held, blocks[at].site, weeks.first)
    and rules.can_do_without(college, student, blocks, site.specialty, site.weekly_hours.units)
}

spec fn is_needed(college: College, student: Student, blocks: [Block], block: Block) -> Bool {
  if block.site >= college.sites.size { return false }
  site = college.sites[block.site]
  not rules.can_do_without(college, student, blocks, site.specialty, site.weekly_hours.units)
    or every week in block.weeks.first..block.weeks.end {
      rules.is_at(student.held, block.site, week)
    }
}

spec fn is_trimmed(college: College, student: Student, before: [Block], after: [Block]) -> Bool {
  drafts.takes_from(student, before, after)
    and drafts.loses_no_hours(college, student, before, after)
    and (drafts.has_prerequisites(college, student, after)
      or not drafts.has_prerequisites(college, student, before))
}

proof fn doing_without(
  college: College,
  student: Student,
  before: [Block],
  after: [Block],
  specialty: Size,
  hours: Int,
) {
  require is_draft(college, student, before), drafts.takes_from(student, before, after)
  require rules.can_do_without(college, student, before, specialty, hours)
  require drafts.keeps_other_hours(college, specialty, before, after)
  require after.sum(block => rules.hours_from(college, block, specialty))
    == before.sum(block => rules.hours_from(college, block, specialty)) - hours
  claim is_trimmed(college, student, before, after)

  lab.hours_only_grow(student)
  prove every block in after { rules.is_at(before, block.site, block.weeks.first) }
  prove drafts.loses_no_hours(college, student, before, after)
}

proof fn trimming_twice(
  college: College,
  student: Student,
  first: [Block],
  second: [Block],
  third: [Block],
) {
  require is_trimmed(college, student, first, second), is_trimmed(college, student, second, third)
  claim is_trimmed(college, student, first, third)
}

proof fn trimming_keeps_valid(
  college: College,
  before: [List<Block>],
  student: Size,
  blocks: List<Block>,
) {
  require before.size == college.students.size, student < before.size
  require is_draft(college, college.students[student], blocks)
  require is_trimmed(college, college.students[student], before[student], blocks)
  claim if rules.is_valid_plan(college, before) {
    rules.is_valid_plan(college, before.with_item_at(student, blocks))
  }

  if rules.is_valid_plan(college, before) {
    drafts.valid_means(college, college.students[student], before[student])
  }
}

// Cutting or joining blocks makes no week needless.
pub proof fn same_work_same_needs(
  college: College,
  student: Student,
  before: [Block],
  after: [Block],
) {
  require drafts.is_same_work(college, before, after)
  claim if rules.needs_every_week(college, student, before) {
    rules.needs_every_week(college, student, after)
  }
}
