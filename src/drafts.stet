// What holds of a calendar while the search is working on it, in words for the prover. A draft may
// for a while overfill a site, or lack a prerequisite's hours, but it's always orderly.
import ./college { College, Student }
import ./plan { Block }
import ./rules

part proofs/drafts

pub spec fn needs(college: College, specialty: Int, needed: Int) -> Bool {
  0 <= specialty < college.specialties.size
    and any each in college.specialties[specialty].prerequisites { each == needed }
}

// This is -1 for a site that doesn't exist.
pub spec fn specialty_of(college: College, block: Block) -> Int {
  if block.site < college.sites.size { college.sites[block.site].specialty } else { -1 }
}

pub spec fn is_allowed(college: College, student: Student, block: Block) -> Bool {
  rules.is_available(college, student, block) and rules.is_within_reach(student, block)
}

pub spec fn may_follow(college: College, earlier: Block, later: Block) -> Bool {
  earlier.weeks.end <= later.weeks.first
    and not needs(college, specialty_of(college, earlier), specialty_of(college, later))
}

// The student can go to each block, and none overlaps another or comes before one that it needs.
pub spec fn is_orderly(college: College, student: Student, blocks: [Block]) -> Bool {
  every block in blocks { is_allowed(college, student, block) } and every later in 0..blocks.size {
    every earlier in 0..later { may_follow(college, blocks[earlier], blocks[later]) }
  }
}

// The calendar would still be orderly with this block in it.
pub spec fn fits(college: College, student: Student, blocks: [Block], block: Block) -> Bool {
  is_allowed(college, student, block) and every other in blocks {
    may_follow(college, other, block) or may_follow(college, block, other)
  }
}

pub spec fn is_busy(blocks: [Block], week: Int) -> Bool {
  any block in blocks { block.weeks.first <= week < block.weeks.end }
}
