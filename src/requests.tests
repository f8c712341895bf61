import ./extra_places
import ./planner
import ./samples { college_of, random_college, specialty, tiny_college }

fn request_for(made: Plan) -> Text { requests(made, extra_places.plan_if_granted(made)) }

test "a better plan that needs no extra place is offered as that" {
  college = college_of(2, 1, [specialty(80, 2)], [(0, 1)])
  expect request_for(Plan.checked(college, [[]])) == """
    Students ready now: 0 of 1
    With no extra places, in the plan that `blocks --if-granted` prints: 1 of 1

    """
}

test "where the request's search beats the planner's, the gain isn't put down to extra places" {
  college = each(random_college(13_823), tiny_college(3216, specialty_count: 3, places: 2))
  made = planner.make_plan(college)
  granted = extra_places.plan_if_granted(made)
  expect requests(made, granted).contains("With no extra places")
    == (granted.ready_count() > made.ready_count())
}

test "a place is asked for, if only a classmate's finished specialty could free one" {
  made = planner.make_plan(tiny_college(18_573, specialty_count: 3, places: 2))
  expect request_for(made).starts_with("""
    Students ready now: 1 of 3
    If every place below is granted: 2 of 3

    ward3: care2, 1 student-week more
    """)
}

// Starting from empty calendars, the request's search often needs no extra place.
test "more ready students are promised either for places that are listed, or for none" (seed: u32) {
  college = random_college(seed)
  made = Plan.checked(college, List.filled(college.students.size, []))
  granted = extra_places.plan_if_granted(made)
  if granted.ready_count() == made.ready_count() { return }

  request = requests(made, granted)
  has_places = granted.college != college
  expect request.contains("student-week") == has_places
  expect request.contains("If every place below") == has_places
  expect request.contains("--if-granted") != has_places
}
