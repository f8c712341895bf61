// Changes some of the weeks in a calendar, and keeps the rest of each block.
import ./plan { Block }
import ./rules
import ./term { Span }

// Returns the calendar with these weeks of the block `at` spent at another site, or at none.
pub fn reassigned(blocks: [Block], at: Size, weeks: Span, site: Size?) -> List<Block> {
  proved require at < blocks.size
  proved require blocks[at].weeks.first <= weeks.first < weeks.end <= blocks[at].weeks.end
  proved require rules.is_one_at_a_time(blocks)
  claim every part in result {
    part.site == site or any block in blocks { block.site == part.site }
  }

  claim every other: Int {
    every week: Int {
      rules.is_at(result, other, week)
        == if weeks.has(week) {
          site is some(chosen) and chosen == other
        } else {
          rules.is_at(blocks, other, week)
        }
    }
  }

  whole = blocks[at]
  var parts = List<Block>()
  if whole.weeks.first < weeks.first {
    parts.push(Block { ..whole, weeks: Span { first: whole.weeks.first, end: weeks.first } })
  }

  if site is some(other) { parts.push(Block { site: other, weeks }) }
  if weeks.end < whole.weeks.end {
    parts.push(Block { ..whole, weeks: Span { first: weeks.end, end: whole.weeks.end } })
  }

  blocks[..at] + parts + blocks[at + 1..]
}

// Returns the weeks that two calendars spend at the same site.
pub fn in_common(blocks: [Block], others: [Block]) -> List<Block> {
  claim every part in result {
    any block in blocks { block.site == part.site }
  }

  blocks.flat_map(block => within(others, block.weeks).filter(part => part.site == block.site))
}

fn within(blocks: [Block], weeks: Span) -> List<Block> {
  var parts = List<Block>()
  for block in blocks {
    (first, end) = (max(block.weeks.first, weeks.first), min(block.weeks.end, weeks.end))
    if first < end {
      parts.push(Block { site: block.site, weeks: Span { first, end } })
    }
  }

  parts
}
