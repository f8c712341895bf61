// Why joining blocks keeps a calendar valid.
part of joining

// `done` is what the blocks before `at` have become.
spec fn is_joined_up_to(
  college: College,
  student: Student,
  blocks: [Block],
  at: Int,
  done: [Block],
) -> Bool {
  opaque
  0 <= at <= blocks.size
    and drafts.is_orderly(college, student, done)
    and drafts.is_same_work(college, blocks[..at], done)
    and drafts.is_within(blocks[..at], done)
    and every block in done {
      any other in blocks { other.site == block.site }
        and every later in at..blocks.size { drafts.may_follow(college, block, blocks[later]) }
    }
}

proof fn pushing(college: College, student: Student, blocks: [Block], at: Int, done: [Block]) {
  require drafts.is_orderly(college, student, blocks), 0 <= at < blocks.size
  require is_joined_up_to(college, student, blocks, at, done)
  claim is_joined_up_to(college, student, blocks, at + 1, done + [blocks[at]])

  prove drafts.is_same_work(college, blocks[..at + 1], done + [blocks[at]])
}

proof fn stretching(
  college: College,
  student: Student,
  blocks: [Block],
  at: Int,
  done: [Block],
  whole: Block,
) {
  require drafts.is_orderly(college, student, blocks), 0 <= at < blocks.size
  require is_joined_up_to(college, student, blocks, at, done), done.size > 0
  require is_cut_into(whole, done[done.size - 1], blocks[at])
  claim is_joined_up_to(college, student, blocks, at + 1, done.with_item_at(done.size - 1, whole))

  stretching_keeps_work(college, blocks[..at], blocks[at], done, whole)
}

spec fn is_cut_into(whole: Block, first: Block, second: Block) -> Bool {
  first.site == whole.site
    and second.site == whole.site
    and first.weeks.first == whole.weeks.first
    and first.weeks.end == second.weeks.first
    and second.weeks.end == whole.weeks.end
}

proof fn stretching_keeps_work(
  college: College,
  blocks: [Block],
  next: Block,
  done: [Block],
  whole: Block,
) {
  require done.size > 0,
    is_cut_into(whole, done[done.size - 1], next),
    drafts.is_same_work(college, blocks, done)
  claim drafts.is_same_work(college, blocks + [next], done.with_item_at(done.size - 1, whole))
}

proof fn finishing(college: College, student: Student, blocks: [Block], done: [Block]) {
  require rules.is_well_formed(college), student.earned.size == college.specialties.size
  require rules.is_valid_calendar(college, student, blocks)
  require is_joined_up_to(college, student, blocks, blocks.size, done)
  claim rules.is_valid_calendar(college, student, done)
    and drafts.is_same_work(college, blocks, done)

  drafts.valid_means(college, student, blocks)
  prove every block in done { rules.is_at(blocks, block.site, block.weeks.first) }
  drafts.prerequisites_carry_over(college, student, blocks, done)
}
