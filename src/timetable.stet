// A calendar that's laid out week by week, for work that looks at single weeks and not at blocks.
import ./layout
import ./plan { Block }
import ./rules
import ./term { Weeks }

// The site for each week, or none.
pub type Timetable = List<Size?>

pub fn of(calendar: [Block], weeks: Weeks) -> Timetable {
  var sites = Timetable.filled(weeks, none)
  for block in calendar { sites[block.weeks.first..block.weeks.end].fill(block.site) }
  sites
}

// Where both have a week, the first one's site counts.
pub fn merged(first: [Size?], second: [Size?]) -> Timetable {
  List.filled_by(first.size, week => first[week] else second[week])
}

// Weeks that follow each other at one site make one block.
pub fn blocks(sites: [Size?]) -> List<Block> {
  claim rules.is_one_at_a_time(result)

  var found = List<Block>()
  runs = layout.runs(sites)
  for at, weeks in runs {
    invariant every block in found { at > 0 and block.weeks.end <= runs[at - 1].end }

    if sites[weeks.first] is some(site) { found.push(Block { site, weeks }) }
  }

  found
}
