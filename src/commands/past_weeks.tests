// What the weeks before replan_from earn, and the warnings about them.
import random { Rng }
import time { Date }
import server/scenarios { CommandResult, run_command, write_file }
import /src/folders { Class, in_town, one_ward }
import /src/input { Files, Sheet }
import /src/main { expect_output, printed, with_class, with_folder, with_sample }
import /src/samples { replanned_files }

test "in mid-course, reports cover the coming weeks, which keep their numbers" with scenarios {
  with_sample(() => {
    write_file("in/college.csv", replanned_files("2027-09-27")[:college])
    expect run_command("summary in").stdout.starts_with("2 weeks from 2027-09-27, for the exam")
    expect run_command("rosters in --site ICU") == printed("""
      ICU: Intensive
        Weeks  From        To          Places  Students
        4      2027-09-27  2027-10-01  0 of 1
      """)

    write_file("in/college.csv", replanned_files("2027-09-15")[:college])
    expect run_command("summary in") == CommandResult {
      exit_code: 1,
      stderr: "rotations: college.csv, line 2: replan_from must be the Monday of one of the term's weeks, not \"2027-09-15\"\n",
    }
  })
}

test "past days are earned once, and a block under way is judged whole" with scenarios {
  class = Class {
    exam: "2027-10-11",
    replan_from: "2027-09-20",
    specialties: "Medical,150,4,",
    sites: "Lark Ward,Medical,37.5\nTown Ward,Medical,33.33",
    supervisors: """
      Lark Ward,Patel,2027-09-06,2027-10-08,2
      Town Ward,Novak,2027-09-06,2027-09-17,1
      """,
    students: in_town(["Ann", "Bo"]),
    commutes: [20, 60],
    published: "Ann,Lark Ward,2027-09-06,2027-10-01\nBo,Lark Ward,2027-09-06,2027-10-01",
    absences: "Ann,2027-09-13,2027-09-14",
    breaks: "2027-09-13,2027-09-13",
    booked: "Bo,Town Ward,2027-09-13,2027-09-17",
    earned: "Ann,Medical,10",
  }

  expect_output(
    class,
    "calendars",
    """
      Ann: ready
        Weeks  From        To          Specialty  Site       Hours  Commute  Notes
        3-5    2027-09-20  2027-10-08  Medical    Lark Ward  112.5   20 min

        Specialty  Earned  Planned  Required  Result
        Medical        70    112.5       150  met

      Bo: ready
        Weeks  From        To          Specialty  Site       Hours  Commute  Notes
        3-5    2027-09-20  2027-10-08  Medical    Lark Ward  112.5   20 min  makeup

        Specialty  Earned  Planned  Required  Result
        Medical     64.16    112.5       150  met
      """,
  )
}

test "one absence in a prerequisite gets a booking that needs it refused" with scenarios {
  class = Class {
    exam: "2027-10-25",
    replan_from: "2027-09-13",
    specialties: "Basics,37.5,1,\nChildren,75,2,Basics",
    sites: "Ward A,Basics,37.5\nWard B,Children,37.5",
    supervisors: "Ward A,Sam,2027-09-06,2027-10-22,1\nWard B,Pat,2027-09-06,2027-10-22,1",
    booked: "Ann,Ward A,2027-09-06,2027-09-10\nAnn,Ward B,2027-09-27,2027-10-08",
    absences: "Ann,2027-09-07,2027-09-07",
  }

  with_class(class, () => {
    expect run_command("summary in") == CommandResult {
      exit_code: 1,
      stderr: "rotations: booked.csv, line 3: this block starts before its prerequisites are finished\n",
    }
  })
}

test "past weeks at a ward with no supervisor count, but with a warning" with scenarios {
  class = Class {
    exam: "2027-11-01",
    replan_from: "2027-09-20",
    specialties: "Medical,150,4,",
    sites: "Ward A,Medical,37.5",
    supervisors: "Ward A,Sam,2027-09-20,2027-10-29,1",
    published: "Ann,Ward A,2027-09-06,2027-10-01",
  }

  with_class(class, () => {
    expect run_command("calendars in") == CommandResult {
      stdout: """
        Ann: ready
          Weeks  From        To          Specialty  Site    Hours  Commute  Notes
          3-4    2027-09-20  2027-10-01  Medical    Ward A     75   20 min

          Specialty  Earned  Planned  Required  Result
          Medical        75       75       150  met

        """,
      stderr: """
        rotations: Ward A had 0 places in the week of 2027-09-06, but hours there count for Ann
        rotations: Ward A had 0 places in the week of 2027-09-13, but hours there count for Ann

        """,
    }
  })
}

test "a supervisor who's listed twice in a past week counts for the larger number" with scenarios {
  rows = """
    Ann,Ward A,2027-09-06,2027-09-10
    Bo,Ward A,2027-09-06,2027-09-10
    Cy,Ward A,2027-09-06,2027-09-10
    """
  class = Class {
    exam: "2027-09-20",
    replan_from: "2027-09-13",
    students: in_town(["Ann", "Bo", "Cy"]),
    specialties: "Medical,37.5,1,",
    sites: "Ward A,Medical,37.5",
    supervisors: "Ward A,Sam,2027-09-06,2027-09-10,2\nWard A,Sam,2027-09-06,2027-09-17,1",
    published: rows,
  }

  with_class(class, () => {
    expect run_command("blocks in") == CommandResult {
      stdout: "student,site,from,to\n{rows}\n",
      stderr: "rotations: Ward A had 2 places in the week of 2027-09-06, but hours there count for Ann; Bo; Cy\n",
    }
  })
}

test "a warning names every student, however many there are" with scenarios {
  names = List.filled_by(300, at => "Student {at}")
  class = Class {
    ..one_ward(names, "37.5", "2027-10-01", places: 1),
    replan_from: "2027-09-13",
    published: names.map(name => "{name},Ward A,2027-09-06,2027-09-10").join("\n"),
  }

  with_class(class, () => {
    expect run_command("summary in").stderr.ends_with("count for {names.join("; ")}\n")
  })
}

// Days are counted from the start, on 2027-09-06.
fn dates(first: Int, last: Int) -> Text {
  [first, last]
    .map(day => "{Date.of(2027, 9, 6)?.plus_days(day) else panic("that's a date")}")
    .join(",")
}

const ward_names: List<Text> = ["Elm", "ICU"]
const student_names: List<Text> = ["Ann", "Bo", "Cy"]

// Draws the supervisors of the four past weeks, and returns the places by site and week. One who's
// listed twice in a week counts once.
fn draw_past_places(edit files: Files, edit rng: Rng) -> List<List<Int>> {
  var takes = [[[0; 2]; 4]; 2]
  files[:supervisors] = "site,supervisor,from,to,students\n"
  for _ in 0..rng.below(8) {
    (site, person, students, first) =
      (rng.below(2), rng.below(2), rng.below(3), rng.between(-9, 20))
    last = rng.between(first, 27)
    files[:supervisors] += "{ward_names[site]},Pat{person},{dates(first, last)},{students}\n"
    for week in 0..4 {
      if first <= 7 * week and 7 * week + 4 <= last {
        takes[site][week][person] = max(takes[site][week][person], students)
      }
    }
  }

  takes.map(weeks => weeks.map(people => people.sum()))
}

// Draws those weeks' rows and absences, and returns who earns hours, by site and week.
fn draw_past_weeks(edit files: Files, edit rng: Rng) -> List<List<List<Text>>> {
  var earners = List.filled(2, List<List<Text>>.filled(4, []))
  files[:absences] = "student,from,to\n"
  for file in [Sheet.published, Sheet.booked] { files[file] = "student,site,from,to\n" }
  for name in student_names {
    for week in 0..4 {
      var worked: Int? = none
      for file in [Sheet.published, Sheet.booked] {
        if rng.chance(0.5) { continue }
        site = rng.below(2)
        files[file] += "{name},{ward_names[site]},{dates(7 * week, 7 * week + 4)}\n"
        worked = site
      }

      days_away = [0, 0, 4, 5][rng.below(4)]
      if days_away > 0 {
        files[:absences] += "{name},{dates(7 * week, 7 * week + days_away - 1)}\n"
      }

      if worked is some(site) and days_away < 5 { earners[site][week].push(name) }
    }
  }

  earners
}

test "every command warns of just the past weeks that earn hours beyond a site's places" (seed: u32)
    with scenarios {
  var rng = random.new(seed), files = replanned_files("2027-10-04"), warnings = ""
  files[:students] += "Cy,Town,60\n"
  files[:breaks] = "from,to\n"
  places = draw_past_places(edit files, edit rng)
  for site, weeks in draw_past_weeks(edit files, edit rng) {
    for week, names in weeks {
      if names.size <= places[site][week] { continue }
      (had, monday) = (places[site][week].with_noun("place", "places"), dates(7 * week, 0)[..10])
      warnings += "rotations: {ward_names[site]} had {had} in the week of {monday}, "
      warnings += "but hours there count for {names.join("; ")}\n"
    }
  }

  with_folder(files, () => {
    for command in ["summary", "calendars", "rosters", "requests", "report", "blocks", "changes"] {
      result = run_command("{command} in")
      expect result.exit_code == 0 and result.stderr == warnings
    }
  })
}
