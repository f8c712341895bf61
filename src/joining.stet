// Makes one block of those that follow each other at the same site.
import ./college { College, Student }
import ./drafts
import ./plan { Block }
import ./rules
import ./term { Span }

part proofs/joining

// The college and the student are only for the proof.
pub fn joined(college: College, student: Student, blocks: [Block]) -> List<Block> {
  proved require rules.is_well_formed(college), student.earned.size == college.specialties.size
  proved require rules.is_valid_calendar(college, student, blocks)
  claim rules.is_valid_calendar(college, student, result)
  claim drafts.is_same_work(college, blocks, result)

  var result = List<Block>()
  for at, block in blocks {
    // The result so far is orderly, and has just the weeks of the blocks so far.
    invariant is_joined_up_to(college, student, blocks, at, result)

    if result.last() is some(last)
        and last.site == block.site
        and last.weeks.end == block.weeks.first {
      whole = Block {
        site: block.site,
        weeks: Span { first: last.weeks.first, end: block.weeks.end },
      }

      proof stretching(college, student, blocks, at, result, whole)
      result[result.size - 1] = whole
    } else {
      proof pushing(college, student, blocks, at, result)
      result.push(block)
    }
  }

  proof finishing(college, student, blocks, result)
  result
}
