import ./samples { small_files }

fn problem_after(changed: Sheet, before: Str, after: Str) -> Text {
  var files = small_files()
  files[changed] = files[changed].replace(before, after)
  _ = read_college(files) catch e { return e.text() }
  "accepted"
}

test "the files give places and free time by week, and commutes by site" {
  read = read_college(small_files())
  expect read.sites[0].places == [1, 3, 1, 1, 1] and read.sites[1].places == [1, 1, 1, 1, 0]
  expect read.sites[0].weekly_hours == 37.5 and read.sites[1].specialty == 1
  expect read.students[0].is_free == [true, true, false, true, true]
  expect read.students[1] == Student {
    name: "Bo",
    travel_limit: 60,
    commutes: [30, none],
    earned: [60.5, 0],
    is_free: [false, true, false, true, true],
  }
}

test "a prerequisite's own prerequisites count too, wherever they're listed" {
  var files = small_files()
  files[:specialties] = files[:specialties].replace("75,2,", "75,2, basics ;") + "\nBasics,8,1,"
  expect read_college(files).specialties.map(each => each.prerequisites) == [[2], [0, 2], []]
}

test "only some files may be left out" {
  var files = small_files()
  missing = each(Sheet.all)
  _ = files.swap_remove(missing)
  if missing is :earned | :breaks | :absences | :booked {
    expect read_college(files) succeeds
  } else {
    expect read_college(files) fails Problem { message: "this file is missing", .. }
  }
}

test problem_after {
  :college, "2027-10-11", "2037-10-11"                      => "college.csv, line 2: the exam is more than two years after the start"
  :college, "45\n", "45\n2027-09-06,2027-10-11,45"          => "college.csv: there must be exactly one row"
  :specialties, "75,2,", "75,2,Intensive"                   => "specialties.csv, line 2: the prerequisites of Medical lead back to it"
  :specialties, "2,Medical", "2,Dental"                     => "specialties.csv, line 3: there's no specialty \"Dental\""
  :specialties, "Medical,75,2,\nIntensive,80,2,Medical", "" => "specialties.csv: it has no rows"
  :sites, "37.5", "0"                                       => "sites.csv, line 2: hours_per_week must be a number from 0.01 to 168 with at most two decimals, not \"0\""
  :supervisors, "Sam", "pat"                                => "supervisors.csv, line 3: pat is already counted at this site in one of these weeks"
  :supervisors, "17,2", "17,-2"                             => "supervisors.csv, line 3: students must be a count such as 0 or 3, not \"-2\""
  :students, "Bo,", "ANN,"                                  => "students.csv, line 3: \"ANN\" is listed twice"
  :students, "Farm", "Hill"                                 => "students.csv, line 3: there's no home \"Hill\""
  :travel, "ICU", "IUC"                                     => "travel.csv: there's no column \"ICU\""
  :earned, "60.5", "60.5\nBo,Medical,60.5"                  => "earned.csv, line 3: this student already has a row for this specialty"
  :absences, "09-01", "09-07"                               => "absences.csv, line 2: it ends before it starts"
}

test "a damaged file is read or refused, and never panics" (damaged: Sheet, at: u8, byte: Ascii?) {
  var files = small_files()
  text = files.get(damaged) else ""
  cut = Int(at) % (text.size + 1)
  rest = if byte is some(b) { "{Char(b)}{text[min(cut + 1, text.size)..]}" } else { "" }
  files[damaged] = "{text[..cut]}{rest}"
  _ = read_college(files) catch e { expect e.file.ends_with(".csv") }
}
