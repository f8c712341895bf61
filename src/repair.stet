// Makes the plan around the published weeks that can be kept.
import ./college { College }
import ./drafts
import ./losses
import ./plan { Plan }
import ./planner
import ./rules
import ./sketch { Sketch }

// The result's college has the kept weeks among its bookings.
pub fn make_plan(college: College) -> Plan {
  proved require rules.can_be_planned(college)
  claim drafts.can_be_reworked(result.college)

  if college.students.all(student => student.published.is_empty()) {
    return planner.make_plan(college)
  }

  var sketch = Sketch.new(college)
  var made = planner.plan_around(sketch.plan())

  // The search may finish a prerequisite in time for a dropped week, which then has to be kept.
  loop {
    held = copy sketch.held
    sketch.follow(made)
    if sketch.held == held { break }
    made = planner.top_up(sketch.plan())
  }

  if not losses.all_have_reasons(college, made.calendars) {
    panic("a week was dropped for no reason")
  }

  made
}
