// Changes some of the weeks in a calendar, and keeps the rest of each block.
import ./plan { Block }
import ./term { Span, max_weeks }

// Returns the calendar with these weeks spent at this site, or at none.
pub fn reassigned(blocks: [Block], weeks: Span, site: Size?) -> List<Block> {
  proved require weeks.first < weeks.end

  var result = within(blocks, Span { first: 0, end: weeks.first })
  if site is some(other) { result.push(Block { site: other, weeks }) }
  result + within(blocks, Span { first: weeks.end, end: max_weeks })
}

// Returns the weeks that two calendars spend at the same site.
pub fn in_common(blocks: [Block], others: [Block]) -> List<Block> {
  blocks.flat_map(block => within(others, block.weeks).filter(part => part.site == block.site))
}

fn within(blocks: [Block], weeks: Span) -> List<Block> {
  var parts = List<Block>()
  for block in blocks {
    (first, end) = (max(block.weeks.first, weeks.first), min(block.weeks.end, weeks.end))
    if first < end {
      parts.push(Block { site: block.site, weeks: Span { first, end } })
    }
  }

  parts
}
