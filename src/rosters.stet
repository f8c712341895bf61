// Prints who is at a site in each week.
import ./layout
import ./plan { Plan }
import ./rules

pub fn roster(made: Plan, at: Size) -> Text {
  college = made.college
  site = college.sites[at]
  heading = "{site.name}: {college.specialties[site.specialty].name}"
  weeks = List.filled_by(college.term.weeks, week => (site.places[week], present(made, at, week)))
  var rows = List<List<Text>>()
  for span in layout.runs(weeks) {
    (places, students) = weeks[span.first]
    if places == 0 and students.is_empty() { continue }
    names = students.map(student => college.students[student].name).join("; ")
    rows.push(layout.period(college.term, span) + ["{students.size} of {places}", names])
  }

  if rows.is_empty() { return "{heading}\n  It has no places in any week.\n" }
  "{heading}\n{layout.grid(["Weeks", "From", "To", "Places", "Students"], rows)}"
}

fn present(made: Plan, site: Size, week: Size) -> List<Size> {
  require site < made.college.sites.size and week < made.college.sites[site].places.size
  claim result.size == rules.headcount(made.calendars, site, week)
  claim result.size <= made.college.sites[site].places[week]
  claim every student, blocks in made.calendars {
    result.has(student) == rules.is_at(blocks, site, week)
  }

  var students = List<Size>()
  for student, blocks in made.calendars {
    if blocks.any(block => block.site == site and block.weeks.has(week)) { students.push(student) }
  }

  students
}
