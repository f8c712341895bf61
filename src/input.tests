import random { Rng }
import ./college { Hours }
import ./samples { replanned_files, small_files }

fn problem_after(changed: Sheet, before: Str, after: Str) -> Text {
  var files = small_files()
  files[changed] = files[changed].replace(before, after)
  _ = read_college(files) catch e { return e.text() }
  "accepted"
}

test "the files give places and free time by week, and commutes by site" {
  read = read_college(small_files())
  expect read.sites[0].places == [1, 3, 1, 1, 1] and read.sites[1].places == [1, 1, 1, 1, 0]
  expect read.sites[0].weekly_hours == 37.5 and read.sites[1].specialty == 1
  expect read.students[0].is_free == [true, true, false, true, true]
  expect read.students[1] == Student {
    name: "Bo",
    travel_limit: 60,
    commutes: [30, none],
    earned: [60.5, 0],
    is_free: [false, true, false, true, true],
  }
}

test "a prerequisite's own prerequisites count too, wherever they're listed" {
  var files = small_files()
  files[:specialties] = files[:specialties].replace("75,2,", "75,2, basics ;") + "\nBasics,8,1,"
  expect read_college(files).specialties.map(each => each.prerequisites) == [[2], [0, 2], []]
}

test "only some files may be left out" {
  var files = small_files()
  missing = each(Sheet.all)
  _ = files.swap_remove(missing)
  if missing is :earned | :breaks | :absences | :booked | :published | :lab {
    expect read_college(files) succeeds
  } else {
    expect read_college(files) fails Problem { message: "this file is missing", .. }
  }
}

test problem_after {
  :college, "2027-10-11", "2037-10-11"                      => "college.csv, line 2: the exam is more than two years after the start"
  :college, "45\n", "45\n2027-09-06,2027-10-11,45"          => "college.csv: there must be exactly one row"
  :specialties, "75,2,", "75,2,Intensive"                   => "specialties.csv, line 2: the prerequisites of Medical lead back to it"
  :specialties, "2,Medical", "2,Dental"                     => "specialties.csv, line 3: there's no specialty \"Dental\""
  :specialties, "Medical,75,2,\nIntensive,80,2,Medical", "" => "specialties.csv: it has no rows"
  :sites, "37.5", "0"                                       => "sites.csv, line 2: hours_per_week must be a number from 0.01 to 168 with at most two decimals, not \"0\""
  :supervisors, "Sam", "pat"                                => "supervisors.csv, line 3: pat is already counted at this site in one of these weeks"
  :supervisors, "17,2", "17,-2"                             => "supervisors.csv, line 3: students must be a count such as 0 or 3, not \"-2\""
  :students, "Bo,", "ANN,"                                  => "students.csv, line 3: \"ANN\" is listed twice"
  :students, "Farm", "Hill"                                 => "students.csv, line 3: there's no home \"Hill\""
  :travel, "ICU", "IUC"                                     => "travel.csv: there's no column \"ICU\""
  :earned, "60.5", "60.5\nBo,Medical,60.5"                  => "earned.csv, line 3: this student already has a row for this specialty"
  :absences, "09-01", "09-07"                               => "absences.csv, line 2: it ends before it starts"
}

test "a site's travel times are never read from the column of homes" {
  var files = small_files()
  name = each("Home", "home", " HOME")
  files[:sites] = files[:sites].replace("Elm", name)
  files[:supervisors] = files[:supervisors].replace("Elm", name)
  files[:students] = "student,home,travel_limit_minutes\nAnn,12,60\nBo,12,60"
  files[:travel] = each("home,ICU\n12,50", "home,ICU,Home\n12,50,90")
  expect read_college(files) fails Problem { file: "sites.csv", line: some(2), .. }
}

test "a site with no column of travel times is refused, even if it's named like a heading" {
  var files = small_files()
  headings = files.values().flat_map(text => text.lines()[0].split(',').map(cell => "{cell}"))
  name = each(headings.filter(heading => heading != "Elm" and heading != "ICU"))
  files[:sites] += "{name},Medical,40"
  files[:students] = "student,home,travel_limit_minutes\nAnn,12,60\nBo,12,60"
  files[:travel] = "home,ICU,Elm\n12,50,10"
  expect read_college(files) fails Problem { .. }
}

test "a damaged file is read or refused, and never panics" (damaged: Sheet, at: u8, byte: Ascii?) {
  var files = small_files()
  files[:lab] = "student,specialty,date,hours\nAnn,Medical,2027-09-11,7.5\n"
  text = files.get(damaged) else ""
  cut = Int(at) % (text.size + 1)
  rest = if byte is some(b) { "{Char(b)}{text[min(cut + 1, text.size)..]}" } else { "" }
  files[damaged] = "{text[..cut]}{rest}"
  _ = read_college(files) catch e { expect e.file.ends_with(".csv") }
}

// The proofs begin at the dates and numbers in a row. The tests below begin at the text of the
// files, so they also see a row that's skipped, or that's given to the wrong site or student.

// The small sample's term has five weeks. Days are counted from its first Monday.
const sample_weeks = 5

data Days { first: Int, last: Int }

fn random_days(edit rng: Rng) -> Days {
  first = rng.between(-9, 40)
  Days { first, last: first + rng.below(if rng.chance(0.5) { 4 } else { 40 }) }
}

fn date_of(day: Int) -> Date {
  monday = Date.of(2027, 9, 6) else panic("that's a date")
  monday.plus_days(day) else panic("it's before 9999")
}

fn Days.cells(self) -> Text { "{date_of(@first)},{date_of(@last)}" }

fn Days.working_days_in(self, week: Int) -> Int {
  [0, 1, 2, 3, 4].count(day => @first <= week * 7 + day <= @last)
}

test "drawn supervisors give the places that counting them day by day does" (seed: u32) {
  var rng = random.new(seed), files = small_files(), is_repeated = false
  var places = [[0; sample_weeks]; 2], counted = Set<(Int, Int, Int)>()
  files[:supervisors] = "students,supervisor,from,to,site\n"
  for _ in 0..rng.below(8) {
    (site, person, students, days) =
      (rng.below(2), rng.below(3), rng.below(4), random_days(edit rng))
    name = "{if rng.chance(0.5) { "Pat" } else { " PAT" }}{person}"
    files[:supervisors] += "{students},{name},{days.cells()},{["elm", "ICU"][site]}\n"
    for week in 0..sample_weeks {
      if days.working_days_in(week) < 5 { continue }
      places[site][week] += students
      if not counted.add((site, person, week)) { is_repeated = true }
    }
  }

  if is_repeated {
    expect read_college(files) fails Problem { file: "supervisors.csv", .. }
  } else {
    for at, site in read_college(files).sites {
      expect site.places.map(each => Int(each)) == places[at]
    }
  }
}

test "drawn breaks and absences give the free weeks that looking at each day does" (seed: u32) {
  var rng = random.new(seed), files = small_files(), is_free = [[true; sample_weeks]; 2]
  files[:breaks] = "from,to\n"
  files[:absences] = "student,from,to\n"
  for _ in 0..rng.below(6) {
    (student, days, is_break) = (rng.below(2), random_days(edit rng), rng.chance(0.3))
    if is_break {
      files[:breaks] += "{days.cells()}\n"
    } else {
      files[:absences] += "{["Ann", "bo"][student]},{days.cells()}\n"
    }

    for week in 0..sample_weeks {
      if days.working_days_in(week) == 0 { continue }
      is_free[student][week] = false
      if is_break { is_free[1 - student][week] = false }
    }
  }

  for at, student in read_college(files).students { expect student.is_free == is_free[at] }
}

test "drawn prerequisites are followed to the end of every chain, or refused as a loop" (
  seed: u32,
) {
  names: List<Text> = ["Medical", "Intensive", "A", "B", "C", "D"]
  var rng = random.new(seed), files = small_files(), needs = [[false; 6]; 6]
  files[:specialties] = "specialty,hours,block_weeks,prerequisites\n"
  for at, name in names {
    for other in 0..names.size {
      needs[at][other] = rng.chance(if at == other { 0.02 } else { 0.2 })
    }

    listed = List.filled_by(names.size, other => if needs[at][other] { names[other] } else { "" })
    files[:specialties] += "{name},40,1,{listed.join(";")}\n"
  }

  for through in 0..names.size {
    for at in 0..names.size {
      for other in 0..names.size {
        if needs[at][through] and needs[through][other] { needs[at][other] = true }
      }
    }
  }

  if any at in 0..names.size { needs[at][at] } {
    expect read_college(files) fails Problem { file: "specialties.csv", .. }
  } else {
    for at, specialty in read_college(files).specialties {
      for other in 0..names.size {
        expect specialty.prerequisites.has(other) == needs[at][other]
      }
    }
  }
}

test "drawn hours and travel times go to the right student, specialty and site" (seed: u32) {
  var rng = random.new(seed), files = small_files()
  minutes = List.filled_by(4, _ => rng.below(200))
  hours = List.filled_by(4, _ => Hours.units(rng.below(20_000)))
  files[:travel] = "ICU,home,Elm\n{minutes[3]},Farm,{minutes[2]}\n{minutes[1]},Town,{minutes[0]}"
  var rows = List.filled_by(
    4,
    at => "{["Ann", "Bo"][at / 2]},{["Medical", "Intensive"][at % 2]},{hours[at]}",
  )
  rng.shuffle(edit rows)
  files[:earned] = "student,specialty,hours\n{rows.join("\n")}"
  for at, student in read_college(files).students {
    for column in 0..2 {
      expect student.commutes[column] == minutes[at * 2 + column]
      expect student.earned[column] == hours[at * 2 + column]
    }
  }
}

test "a blank replan_from is the first week" {
  expect read_college(replanned_files(each("", "2027-09-06"))) == read_college(small_files())
}

test "replan_from gives the college that a later start would, but for its past weeks" {
  (monday, past_weeks) = each(("2027-09-13", 1), ("2027-10-04", 4))
  var files = small_files()
  files[:college] = files[:college].replace("2027-09-06", monday)
  var later = read_college(files)
  later.term.past_weeks = past_weeks
  for edit student in later.students { student.worked = List.filled(past_weeks, none) }
  expect read_college(replanned_files(monday)) == later
}

test "replan_from has to be the Monday of one of the term's weeks" {
  files = replanned_files(each("2027-08-30", "2027-09-15", "2027-09-12", "2027-10-11", "soon"))
  expect read_college(files) fails Problem { file: "college.csv", line: some(2), .. }
}

test "drawn past weeks earn the hours that counting each day once does" (seed: u32) {
  var rng = random.new(seed), files = replanned_files("2027-10-04"), away = List<Days>()
  files[:sites] = files[:sites].replace("37.5", "33.33")
  files[:breaks] = "from,to\n"
  files[:absences] = "student,from,to\nAnn,{random_days(edit rng).cells()}\n"
  for _ in 0..rng.below(4) {
    days = random_days(edit rng)
    away.push(days)
    if rng.chance(0.5) {
      files[:breaks] += "{days.cells()}\n"
    } else {
      files[:absences] += "Bo,{days.cells()}\n"
    }
  }

  // Bo has no route to the ICU, and lacks its prerequisite.
  var earned = [6050, 0], worked = List<Size?>.filled(4, none)
  for file in [Sheet.published, Sheet.booked] {
    files[file] = "student,site,from,to\n"
    for week in -1..4 {
      if rng.chance(0.4) { continue }
      (site, days) = (rng.below(2), Days { first: 7 * week, last: 7 * week + 4 })
      files[file] += "Bo,{["Elm", "ICU"][site]},{days.cells()}\n"
      if week >= 0 { worked[week] = site }
    }
  }

  for week, place in worked {
    site = place else continue
    days =
      [0, 1, 2, 3, 4].count(day => not away.any(off => off.first <= 7 * week + day <= off.last))
    earned[site] += [3333, 4000][site] * days / 5
  }

  students = read_college(files).students
  expect students[1].worked == worked and students[1].earned.map(hours => hours.units) == earned
  expect students[0].earned == [0, 0]
}

test "worked hours are added to the most that earned.csv can hold" {
  var files = replanned_files("2027-09-13")
  files[:earned] = "student,specialty,hours\nAnn,Medical,17544"
  files[:published] = "student,site,from,to\nAnn,Elm,2027-09-06,2027-09-10"
  expect read_college(files).students[0].earned[0] == 17_581.5
}

test "two rows can't give a student the same week, past or coming" {
  var files = replanned_files(each("", "2027-09-27"))
  file = each(Sheet.published, Sheet.booked)
  files[file] = "student,site,from,to\nAnn,Elm,2027-09-06,2027-09-17\nAnn,Elm,2027-09-13,2027-09-17"
  _ = read_college(files) catch e {
    expect e.text() == "{file.file()}, line 3: this block overlaps another"
    return
  }

  expect false
}

test "a coming booking can rest on a lab session before it, but not on one after it" {
  var files = small_files()
  files[:earned] = "student,specialty,hours\nAnn,Medical,70"
  files[:booked] = "student,site,from,to\nAnn,ICU,2027-09-13,2027-09-17"
  files[:lab] = "student,specialty,date,hours\nAnn,Medical,2027-09-12,5"
  expect read_college(files) succeeds
  files[:lab] = files[:lab].replace("09-12", "09-18")
  expect read_college(files) fails Problem { file: "booked.csv", .. }
}

test "a coming booking can rest on worked hours, but not on missed or published ones" {
  var files = replanned_files("2027-09-20")
  files[:published] = "student,site,from,to\nAnn,Elm,2027-09-06,2027-09-17"
  files[:booked] = "student,site,from,to\nAnn,ICU,2027-09-27,2027-10-01"
  expect read_college(files) succeeds
  if each(true, false) {
    files[:absences] += "Ann,2027-09-07,2027-09-07"
  } else {
    files[:college] = replanned_files("2027-09-13")[:college]
  }

  expect read_college(files) fails Problem { file: "booked.csv", .. }
}

fn problem_with_lab(rows: Str) -> Text {
  var files = small_files()
  files[:absences] += "Bo,2027-09-11,2027-09-11"
  files[:lab] = "student,specialty,date,hours\n{rows}"
  _ = read_college(files) catch e { return e.text() }
  "accepted"
}

test problem_with_lab {
  ""                            => "accepted"
  "Ann,Medical,2027-09-11,0.01\nAnn,Medical,2027-09-12,12\nBo,Medical,2027-09-12,12" => "accepted"
  "Ann,Medical,2027-09-17,7.5"  => "lab.csv, line 2: date must be a Saturday or a Sunday, not \"2027-09-17\""
  "Ann,Medical,2027-09-13,7.5"  => "lab.csv, line 2: date must be a Saturday or a Sunday, not \"2027-09-13\""
  "Ann,Medical,2027-09-05,7.5"  => "lab.csv, line 2: date must be on or after the start and before the exam, not \"2027-09-05\""
  "Ann,Medical,2027-10-16,7.5"  => "lab.csv, line 2: date must be on or after the start and before the exam, not \"2027-10-16\""
  "Ann,Medical,2027-09-11,0"    => "lab.csv, line 2: hours must be a number from 0.01 to 12 with at most two decimals, not \"0\""
  "Bo,Medical,2027-09-11,12.01" => "lab.csv, line 2: hours must be a number from 0.01 to 12 with at most two decimals, not \"12.01\""
  "Ann,Medical,2027-09-18,4\nAnn,Medical,2027-09-18,3.5" => "lab.csv, line 3: this student already has a session on this day"
  "Bo,Medical,2027-09-11,4\nBO,Intensive,2027-09-11,4" => "lab.csv, line 3: this student already has a session on this day"
  "Cy,Medical,2027-09-11,4"     => "lab.csv, line 2: there's no student \"Cy\""
  "Ann,Dental,2027-09-11,4"     => "lab.csv, line 2: there's no specialty \"Dental\""
}

test "a session may be on the day of the start, but not on that of the exam" {
  var files = small_files()
  files[:college] = "start,exam,long_commute_minutes\n2027-09-05,2027-10-10,45"
  files[:lab] = "student,specialty,date,hours\nAnn,Medical,2027-09-05,3\nAnn,Medical,2027-10-09,4\n"
  ann = read_college(files).students[0]
  expect ann.earned == [3, 0] and ann.lab.map(session => session.next_week) == [5]
  files[:lab] += "Ann,Medical,{each("2027-09-04", "2027-10-10")},5"
  expect read_college(files) fails Problem { file: "lab.csv", line: some(4), .. }
}

test "drawn sessions count once, for their own student and specialty, unless away" (seed: u32) {
  var rng = random.new(seed), rows = List<Text>()
  past_weeks = rng.below(sample_weeks)
  var files = replanned_files(date_of(7 * past_weeks).text())
  (vacation, absences) = (random_days(edit rng), List.filled_by(2, _ => random_days(edit rng)))
  files[:breaks] = "from,to\n{vacation.cells()}"
  files[:absences] = "student,from,to\nAnn,{absences[0].cells()}\nBo,{absences[1].cells()}"
  var expected = read_college(files)
  for at, edit student in expected.students {
    for day in 0..7 * sample_weeks {
      if day % 7 < 5 or rng.chance(0.4) { continue }
      (specialty, hours) = (rng.below(2), Hours.units(1 + rng.below(1200)))
      rows.push("{["ann", "Bo"][at]},{["Medical", "intensive"][specialty]},{date_of(day)},{hours}")
      if [vacation, absences[at]].any(off => off.first <= day <= off.last) { continue }
      if day < 7 * past_weeks {
        student.earned[specialty] += hours
      } else {
        next_week = day / 7 + 1 - past_weeks
        student.lab.push(Session { specialty, date: date_of(day), hours, next_week })
      }
    }
  }

  rng.shuffle(edit rows)
  files[:lab] = "student,specialty,date,hours\n{rows.join("\n")}"
  expect read_college(files) == expected
}

test "past sessions are added to the most that can be earned and worked" {
  var files = small_files()
  files[:college] =
    "start,exam,long_commute_minutes,replan_from\n2027-09-06,2029-09-03,45,2029-08-27"
  files[:sites] = files[:sites].replace("37.5", "168")
  files[:breaks] = "from,to"
  files[:earned] = "student,specialty,hours\nAnn,Medical,17544"
  files[:published] = "student,site,from,to\nAnn,Elm,2027-09-06,2029-08-24"
  rows = List.filled_by(206, at => "Ann,Medical,{date_of(at / 2 * 7 + 5 + at % 2)},12")
  files[:lab] = "student,specialty,date,hours\n{rows.join("\n")}"
  expect read_college(files).students[0].earned[0] == 37_320
}
