// Makes the plan around the published weeks that can be kept.
import ./board { Board }
import ./by_hand
import ./college { College }
import ./drafts
import ./losses
import ./makeup
import ./plan { Block, Plan }
import ./planner
import ./rules
import ./sketch { Sketch }
import ./timetable

// The result's students hold their kept weeks as well as their booked ones.
pub fn make_plan(college: College) -> Plan {
  proved require rules.can_be_planned(college)
  claim drafts.can_be_reworked(result.college)
  claim rules.is_same_but_for_held(college, result.college)
  claim rules.is_valid_plan(college, result.calendars)
  claim rules.drops_only_for_reasons(college, result.calendars)
  claim rules.has_even_turns(result.college, result.calendars)
  claim rules.has_no_needless_weeks(result.college, result.calendars)
  claim if college.students.all(student => student.published.is_empty())
      and by_hand.filled(Board.new(college)).is_everyone_ready() {
    rules.is_everyone_ready(college, result.calendars)
  }

  if college.students.all(student => student.published.is_empty()) {
    return planner.make_plan(college)
  }

  var sketch = Sketch.new(college)
  makeup.save_weeks(edit sketch)
  var made = planner.search_from(starting_plan(copy college, sketch))

  // The search moves makeup. That may finish a prerequisite in time for a dropped week, or free a
  // place that would, and then the week has to be kept.
  loop {
    held = copy sketch.held
    sketch.follow(made)
    makeup.offer_again(edit sketch)
    if sketch.held == held { break }
    sketch.fill_from(made)
    made = planner.settle_only(starting_plan(copy college, sketch))
  }

  _ = checked(college, made.calendars)
  if not losses.all_have_reasons(college, made.calendars) {
    panic("a week was dropped for no reason")
  }

  made
}

// Holds the kept weeks, so that no search can move them.
fn starting_plan(take college: College, sketch: Sketch) -> Plan {
  proved require rules.is_well_formed(college)
  claim drafts.can_be_reworked(result.college)
  claim rules.is_same_but_for_held(old college, result.college)

  for at, edit student in college.students { student.held = timetable.blocks(sketch.held[at]) }
  made = checked(college, List.filled_by(college.students.size, at => sketch.calendar(at)))
  prove every at, student in college.students {
    drafts.is_orderly(college, student, student.held)
  } by {
    drafts.held_blocks_are_orderly(college, student, made.calendars[at])
  }

  made
}

// Unlike a board, a sketch isn't proved to keep the rules.
fn checked(college: College, calendars: [List<Block>]) -> Plan {
  proved require rules.is_well_formed(college)
  claim result.college == college and result.calendars == calendars

  if calendars.any(blocks => blocks.any(block => block.site >= college.sites.size)) {
    panic("the repair made up a site")
  }

  Plan.checked(college, calendars) catch _ { panic("the repair broke a rule") }
}
