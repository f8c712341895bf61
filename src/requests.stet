// Prints the extra places that the college should ask its sites for.
import ./layout
import ./plan { Plan }
import ./waits { Wait }

// `granted` is the plan that would be possible with those places.
pub fn requests(made: Plan, granted: Plan) -> Text {
  class_size = made.calendars.size
  if made.ready_count() == class_size { return "No extra places are needed.\n" }

  var by_site = List<Text>()
  for site in 0..made.college.sites.size {
    if site_request(made, granted, site) is some(request) { by_site.push(request) }
  }

  // The request's search can come upon a better plan for the places that there are.
  condition = if by_site.is_empty() and granted.ready_count() > made.ready_count() {
    "With no extra places, in the plan that `blocks --if-granted` prints"
  } else {
    "If every place below is granted"
  }

  var sections: List<Text> = [
    "Students ready now: {made.ready_count()} of {class_size}\n"
      + "{condition}: {granted.ready_count()} of {class_size}\n",
  ]
  sections.extend(by_site)

  var stuck = List<List<Text>>()
  for student, person in made.college.students {
    if not granted.is_ready(student) { stuck.push([person.name, obstacle(granted, student)]) }
  }

  if not stuck.is_empty() {
    sections.push("Extra places aren't enough for:\n{layout.grid(["Student", "Why"], stuck)}")
  }

  sections.join("\n")
}

fn site_request(made: Plan, granted: Plan, at: Size) -> Text? {
  college = made.college
  site = college.sites[at]
  weeks = List.filled_by(college.term.weeks, week => {
    (site.places[week], granted.college.sites[at].places[week] - site.places[week])
  })

  var rows = List<List<Text>>(), total = 0
  for span in layout.runs(weeks) {
    (places, extra) = weeks[span.first]
    if extra == 0 { continue }
    rows.push(layout.period(college.term, span) + ["{places}", "{extra}"])
    total += extra * span.size()
  }

  if rows.is_empty() { return none }
  specialty = college.specialties[site.specialty].name
  heading = "{site.name}: {specialty}, {total.with_noun("student-week", "student-weeks")} more"
  "{heading}\n{layout.grid(["Weeks", "From", "To", "Places now", "Ask for"], rows, numeric: [3, 4])}"
}

fn obstacle(granted: Plan, student: Size) -> Text {
  college = granted.college
  var out_of_reach = List<Text>(), late = List<Wait>()
  for at, specialty in college.specialties {
    if granted.missing(student, at) > 0 and college.sites_in_reach(student, at).is_empty() {
      out_of_reach.push(specialty.name)
    }

    if waits.too_late_for(granted, student, at) is some(wait) { late.push(wait) }
  }

  if out_of_reach.is_empty() {
    return late.max_by(wait => wait.date)?.reason(college)
      else "too few free weeks are left before the exam"
  }

  "no site is within the travel limit for {out_of_reach.join(" and ")}"
}
