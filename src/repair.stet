// Makes the plan around the published weeks that can be kept.
import ./college { College }
import ./drafts
import ./losses
import ./makeup
import ./plan { Plan }
import ./planner
import ./rules
import ./sketch { Sketch }

// The result's college has the kept weeks among its bookings.
pub fn make_plan(college: College) -> Plan {
  proved require rules.can_be_planned(college)
  claim drafts.can_be_reworked(result.college)

  if college.students.all(student => student.published.is_empty()) {
    return planner.make_plan(college)
  }

  var sketch = Sketch.new(college)
  makeup.save_weeks(edit sketch)
  var made = planner.plan_around(sketch.plan())

  // The search moves makeup. That may finish a prerequisite in time for a dropped week, or free a
  // place that would, and then the week has to be kept.
  loop {
    held = copy sketch.held
    sketch.follow(made)
    makeup.offer_again(edit sketch)
    if sketch.held == held { break }
    sketch.fill_from(made)
    made = planner.top_up(sketch.plan())
  }

  if not losses.all_have_reasons(college, made.calendars) {
    panic("a week was dropped for no reason")
  }

  made
}
