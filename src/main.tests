// These tests run the real main on a simulated machine.
import random { Rng }
import time { Date }
import server/scenarios { CommandResult, run_command, write_file }
import ./folders { Class, in_town }
import ./samples { replanned_files, small_files }

// Runs a test's commands with the small sample in the folder "in".
fn with_sample(scene: fn()) { with_folder(small_files(), scene) }

fn with_folder(folder: Files, scene: fn()) {
  files = folder.map((each, text) => ("in/{each.file()}", text))
  scenarios.run(
    main,
    autostart: false,
    files: files.map(((name, text)) => (name[..], text.bytes)),
    scene,
  )
}

fn with_class(class: Class, scene: fn()) { with_folder(class.files(), scene) }

fn printed(text: Str) -> CommandResult { CommandResult { stdout: "{text}\n" } }

test "calendars show blocks, makeup time and why hours are short" with scenarios {
  with_sample(() => {
    expect run_command("calendars in") == printed("""
      Ann: NOT READY
        Weeks  From        To          Specialty  Site  Hours  Commute  Notes
        1-2    2027-09-06  2027-09-17  Medical    Elm      75   10 min
        4      2027-09-27  2027-10-01  Intensive  ICU      40   50 min  makeup, long commute

        Specialty  Earned  Planned  Required  Result
        Medical         0       75        75  met
        Intensive       0       40        80  40 short: no place is free in the weeks that are left

      Bo: NOT READY
        Weeks  From        To          Specialty  Site  Hours  Commute  Notes
        2      2027-09-13  2027-09-17  Medical    Elm    37.5   30 min  makeup

        Specialty  Earned  Planned  Required  Result
        Medical      60.5     37.5        75  met
        Intensive       0        0        80  80 short: no site is within the travel limit
      """)
  })
}

test "a student is ready once every specialty is met, and can be printed alone" with scenarios {
  with_sample(() => {
    write_file("in/earned.csv", "student,specialty,hours\nAnn,Intensive,40\n")
    output = run_command("calendars in --student ann").stdout
    expect output.starts_with("Ann: ready\n") and not output.contains("Bo")
  })
}

test "a short prerequisite is named" with scenarios {
  with_sample(() => {
    write_file("in/supervisors.csv", "site,supervisor,from,to,students\n")
    output = run_command("calendars in --student Ann").stdout
    expect output.contains("No placements") and output.contains("Medical must be finished first")
  })
}

test "the summary shows scarcity, readiness and long commutes" with scenarios {
  with_sample(() => {
    write_file("in/breaks.csv", "from,to\n")
    expect run_command("summary in") == printed("""
      5 weeks from 2027-09-06, for the exam on 2027-10-11
      Students ready: 1 of 2

        Scarcest first  Hours needed  On offer  Still short
        Intensive                160       160           80
        Medical                 89.5       225            0

        Student  Status     Weeks  Long commute weeks  Hours short
        Ann      ready          4                   2
        Bo       NOT READY      1                   0  Intensive 80
      """)
  })
}

test "rosters show each run of weeks with the same students and places" with scenarios {
  with_sample(() => {
    expect run_command("rosters in") == printed("""
      Elm: Medical
        Weeks  From        To          Places  Students
        1      2027-09-06  2027-09-10  1 of 1  Ann
        2      2027-09-13  2027-09-17  2 of 3  Ann; Bo
        3-5    2027-09-20  2027-10-08  0 of 1

      ICU: Intensive
        Weeks  From        To          Places  Students
        1-3    2027-09-06  2027-09-24  0 of 1
        4      2027-09-27  2027-10-01  1 of 1  Ann
      """)

    write_file("in/supervisors.csv", "site,supervisor,from,to,students\n")
    expect run_command("rosters in --site icu")
      == printed("ICU: Intensive\n  It has no places in any week.")
  })
}

test "requests list the extra places, and who they wouldn't help" with scenarios {
  with_sample(() => {
    expect run_command("requests in") == printed("""
      Students ready now: 0 of 2
      If every place below is granted: 1 of 2

      ICU: Intensive, 1 student-week more
        Weeks  From        To          Places now  Ask for
        5      2027-10-04  2027-10-08           0        1

      Extra places aren't enough for:
        Student  Why
        Bo       no site is within the travel limit for Intensive
      """)

    write_file("in/breaks.csv", "from,to\n2027-09-20,2027-10-01\n")
    expect run_command("requests in").stdout.contains("Ann      too few free weeks")

    write_file(
      "in/earned.csv",
      "student,specialty,hours\nAnn,Intensive,80\nBo,Intensive,80\nBo,Medical,75",
    )
    expect run_command("requests in") == printed("No extra places are needed.")
  })
}

const three_sites = "Ward 3,Medical,30\nICU,Intensive care,40\nDistrict Team,Community,40"

test "a student who can't finish gets a request that keeps her prerequisite" with scenarios {
  class = Class {
    exam: "2027-09-27",
    specialties: "Medical,30,1,\nIntensive care,40,1,Medical\nCommunity,80,2,",
    sites: three_sites,
    supervisors: "Ward 3,Patel,2027-09-13,2027-09-17,1\nICU,Novak,2027-09-06,2027-09-24,1",
  }

  with_class(class, () => {
    request = """
      Students ready now: 0 of 1
      If every place below is granted: 0 of 1

      District Team: Community, 1 student-week more
        Weeks  From        To          Places now  Ask for
        1      2027-09-06  2027-09-10           0        1

      Extra places aren't enough for:
        Student  Why
        Ann      too few free weeks are left before the exam
      """
    expect run_command("requests in") == printed(request)
    expect run_command("blocks in --if-granted") == printed("""
      student,site,from,to
      Ann,District Team,2027-09-06,2027-09-10
      Ann,Ward 3,2027-09-13,2027-09-17
      Ann,ICU,2027-09-20,2027-09-24
      """)
    expect run_command("report in") == printed("""
      SUMMARY

      3 weeks from 2027-09-06, for the exam on 2027-09-27
      Students ready: 0 of 1

        Scarcest first  Hours needed  On offer  Still short
        Community                 80         0           80
        Medical                   30        30            0
        Intensive care            40       120            0

        Student  Status     Weeks  Long commute weeks  Hours short
        Ann      NOT READY      2                   0  Community 80

      CALENDARS

      Ann: NOT READY
        Weeks  From        To          Specialty       Site    Hours  Commute  Notes
        2      2027-09-13  2027-09-17  Medical         Ward 3     30   20 min
        3      2027-09-20  2027-09-24  Intensive care  ICU        40   20 min

        Specialty       Earned  Planned  Required  Result
        Medical              0       30        30  met
        Intensive care       0       40        40  met
        Community            0        0        80  80 short: no place is free in the weeks that are left

      ROSTERS

      Ward 3: Medical
        Weeks  From        To          Places  Students
        2      2027-09-13  2027-09-17  1 of 1  Ann

      ICU: Intensive care
        Weeks  From        To          Places  Students
        1-2    2027-09-06  2027-09-17  0 of 1
        3      2027-09-20  2027-09-24  1 of 1  Ann

      District Team: Community
        It has no places in any week.

      EXTRA PLACES

      {request}
      """)
  })
}

test "a student who can't finish gets a request beside a classmate who's ready" with scenarios {
  class = Class {
    exam: "2027-10-11",
    students: in_town(["Ann", "Bo"]),
    specialties: "Medical,60,2,\nIntensive care,80,2,Medical\nCommunity,80,2,",
    sites: three_sites,
    supervisors: "Ward 3,Patel,2027-09-06,2027-10-08,1\nICU,Novak,2027-09-06,2027-10-01,1",
    earned: "Bo,Medical,60\nBo,Community,80",
  }

  with_class(class, () => {
    expect run_command("requests in") == printed("""
      Students ready now: 1 of 2
      If every place below is granted: 1 of 2

      District Team: Community, 1 student-week more
        Weeks  From        To          Places now  Ask for
        5      2027-10-04  2027-10-08           0        1

      Extra places aren't enough for:
        Student  Why
        Ann      too few free weeks are left before the exam
      """)
  })
}

test "a finished specialty isn't given up for a chain of others" with scenarios {
  class = Class {
    exam: "2027-09-27",
    specialties: """
      Fundamentals,30,1,
      Medical,30,1,Fundamentals
      Intensive care,40,1,Medical
      Community,60,2,
      """,
    sites: """
      Rowan House,Fundamentals,30
      Ward 3,Medical,30
      ICU,Intensive care,40
      District Team,Community,30
      """,
    supervisors: """
      Rowan House,Lund,2027-09-06,2027-09-24,1
      Ward 3,Patel,2027-09-06,2027-09-10,1
      ICU,Novak,2027-09-20,2027-09-24,1
      District Team,Fraser,2027-09-06,2027-09-24,1
      """,
  }

  with_class(class, () => {
    expect run_command("blocks in --if-granted") == printed("""
      student,site,from,to
      Ann,Rowan House,2027-09-06,2027-09-10
      Ann,District Team,2027-09-13,2027-09-24
      """)
  })
}

test "a student whose absence keeps her from finishing gets a request" with scenarios {
  class = Class {
    exam: "2027-10-18",
    specialties: "Medical,30,1,\nIntensive care,80,2,Medical\nCommunity,120,3,",
    sites: three_sites,
    supervisors: "Ward 3,Patel,2027-09-20,2027-10-01,1\nICU,Novak,2027-09-06,2027-10-08,1",
    absences: "Ann,2027-10-11,2028-06-30",
  }

  with_class(class, () => {
    expect run_command("requests in") == printed("""
      Students ready now: 0 of 1
      If every place below is granted: 0 of 1

      District Team: Community, 2 student-weeks more
        Weeks  From        To          Places now  Ask for
        1-2    2027-09-06  2027-09-17           0        1

      Extra places aren't enough for:
        Student  Why
        Ann      too few free weeks are left before the exam
      """)
  })
}

test "places are asked for both a student who can't finish and her classmate" with scenarios {
  class = Class {
    exam: "2027-09-27",
    students: in_town(["Ann", "Bo"]),
    specialties: """
      Fundamentals,40,1,
      Medical,30,1,Fundamentals
      Intensive care,120,3,Medical
      Community,30,1,
      """,
    sites: """
      Rowan House,Fundamentals,40
      Ward 3,Medical,30
      ICU,Intensive care,40
      District Team,Community,30
      """,
    supervisors: """
      Rowan House,Lund,2027-09-06,2027-09-24,1
      District Team,Fraser,2027-09-06,2027-09-24,1
      """,
    earned: "Bo,Fundamentals,40\nBo,Medical,30\nBo,Community,30",
  }

  with_class(class, () => {
    expect run_command("requests in") == printed("""
      Students ready now: 0 of 2
      If every place below is granted: 1 of 2

      Ward 3: Medical, 1 student-week more
        Weeks  From        To          Places now  Ask for
        3      2027-09-20  2027-09-24           0        1

      ICU: Intensive care, 3 student-weeks more
        Weeks  From        To          Places now  Ask for
        1-3    2027-09-06  2027-09-24           0        1

      Extra places aren't enough for:
        Student  Why
        Ann      too few free weeks are left before the exam
      """)
  })
}

test "a request keeps a finished specialty, though another would give more hours" with scenarios {
  class = Class {
    exam: "2027-10-11",
    specialties: "Children,120,4,\nCommunity,200,4,",
    sites: "Lark Ward,Children,30\nDistrict Team,Community,32",
    supervisors: "Lark Ward,Patel,2027-09-06,2027-10-01,1",
  }

  with_class(class, () => {
    expect run_command("requests in") == printed("""
      Students ready now: 0 of 1
      If every place below is granted: 0 of 1

      District Team: Community, 1 student-week more
        Weeks  From        To          Places now  Ask for
        5      2027-10-04  2027-10-08           0        1

      Extra places aren't enough for:
        Student  Why
        Ann      too few free weeks are left before the exam
      """)
  })
}

// Town Ward is 20 minutes away and has one place. Coast Ward is 60 minutes away.
fn two_wards(exam: Str, students: [Text], hours: Int, coast_places: Int) -> Class {
  Class {
    exam,
    students: in_town(students),
    specialties: "Medical,{hours},4,",
    sites: "Town Ward,Medical,40\nCoast Ward,Medical,40",
    supervisors: """
      Town Ward,Patel,2027-09-06,2027-11-26,1
      Coast Ward,Novak,2027-09-06,2027-11-26,{coast_places}
      """,
    commutes: [20, 60],
  }
}

test "two students change over, so that they share the long commute" with scenarios {
  class = two_wards(exam: "2027-11-01", students: ["Ann", "Bo"], hours: 320, coast_places: 1)
  with_class(class, () => {
    expect run_command("summary in") == printed("""
      8 weeks from 2027-09-06, for the exam on 2027-11-01
      Students ready: 2 of 2

        Scarcest first  Hours needed  On offer  Still short
        Medical                  640       640            0

        Student  Status  Weeks  Long commute weeks  Hours short
        Ann      ready       8                   4
        Bo       ready       8                   4
      """)
  })
}

test "three students each have a block at the near ward" with scenarios {
  class = two_wards(exam: "2027-11-29", students: ["Ann", "Bo", "Cy"], hours: 480, coast_places: 2)
  with_class(class, () => {
    expect run_command("summary in") == printed("""
      12 weeks from 2027-09-06, for the exam on 2027-11-29
      Students ready: 3 of 3

        Scarcest first  Hours needed  On offer  Still short
        Medical                 1440      1440            0

        Student  Status  Weeks  Long commute weeks  Hours short
        Ann      ready      12                   8
        Bo       ready      12                   8
        Cy       ready      12                   8
      """)
  })
}

test "students change over after a booked block" with scenarios {
  class = Class {
    ..two_wards(exam: "2027-11-01", students: ["Ann", "Bo"], hours: 320, coast_places: 1),
    booked: "Ann,Town Ward,2027-09-06,2027-10-01",
  }

  with_class(class, () => {
    expect run_command("blocks in") == printed("""
      student,site,from,to
      Ann,Town Ward,2027-09-06,2027-10-01
      Ann,Coast Ward,2027-10-04,2027-10-29
      Bo,Coast Ward,2027-09-06,2027-10-01
      Bo,Town Ward,2027-10-04,2027-10-29
      """)
  })
}

// Lark Ward has one place, and teaches Children for 40 hours a week.
fn lark_ward(exam: Str, students: [Text], hours: Int, block_weeks: Int) -> Class {
  Class {
    exam,
    students: in_town(students),
    specialties: "Children,{hours},{block_weeks},",
    sites: "Lark Ward,Children,40",
    supervisors: "Lark Ward,Patel,2027-09-06,2027-12-24,1",
  }
}

test "a student who can only go early gets a turn" with scenarios {
  class = Class {
    ..lark_ward(exam: "2027-12-27", students: ["Ann", "Bo"], hours: 640, block_weeks: 4),
    absences: "Bo,2027-10-04,2027-12-24",
  }

  with_class(class, () => {
    expect run_command("blocks in") == printed("""
      student,site,from,to
      Ann,Lark Ward,2027-10-04,2027-12-24
      Bo,Lark Ward,2027-09-06,2027-10-01
      """)
  })
}

test "a student who's behind gets the part of a block that isn't booked" with scenarios {
  class = Class {
    ..lark_ward(exam: "2027-12-27", students: ["Ann", "Bo"], hours: 640, block_weeks: 4),
    absences: "Bo,2027-10-04,2027-12-24",
    booked: "Ann,Lark Ward,2027-09-06,2027-09-17",
  }

  with_class(class, () => {
    expect run_command("blocks in") == printed("""
      student,site,from,to
      Ann,Lark Ward,2027-09-06,2027-09-17
      Ann,Lark Ward,2027-10-04,2027-12-24
      Bo,Lark Ward,2027-09-20,2027-10-01
      """)
  })
}

test "a student who's exactly two blocks behind gets a turn" with scenarios {
  class = Class {
    ..lark_ward(exam: "2027-09-20", students: ["Ann", "Bo"], hours: 80, block_weeks: 1),
    absences: "Bo,2027-09-13,2027-09-17",
  }

  with_class(class, () => {
    expect run_command("blocks in") == printed("""
      student,site,from,to
      Ann,Lark Ward,2027-09-13,2027-09-17
      Bo,Lark Ward,2027-09-06,2027-09-10
      """)
  })
}

test "a stretched block is one turn, even at a scarce ward" with scenarios {
  class = lark_ward(exam: "2027-12-13", students: ["Ann", "Bo", "Cy"], hours: 280, block_weeks: 4)
  with_class(class, () => {
    expect run_command("summary in") == printed("""
      14 weeks from 2027-09-06, for the exam on 2027-12-13
      Students ready: 2 of 3

        Scarcest first  Hours needed  On offer  Still short
        Children                 840       560          280

        Student  Status     Weeks  Long commute weeks  Hours short
        Ann      ready          7                   0
        Bo       ready          7                   0
        Cy       NOT READY      0                   0  Children 280
      """)
  })
}

test "the report holds the same plan as each of its parts" with scenarios {
  with_sample(() => {
    part = run_command("{each("summary", "calendars", "rosters", "requests")} in").stdout
    expect part != "" and run_command("report in").stdout.contains(part)
  })
}

test "blocks at extra places count only once they're granted" with scenarios {
  with_sample(() => {
    expect run_command("blocks in").stdout.contains("Ann,ICU,2027-09-27,2027-10-01\n")
    blocks = run_command("blocks in --if-granted")
    expect blocks == printed("""
      student,site,from,to
      Ann,Elm,2027-09-06,2027-09-17
      Ann,ICU,2027-09-27,2027-10-08
      Bo,Elm,2027-09-13,2027-09-17
      """)

    write_file("in/booked.csv", blocks.stdout)
    expect run_command("summary in") == CommandResult {
      exit_code: 1,
      stderr: "rotations: booked.csv, line 3: ICU has too few places in the week of 2027-10-04\n",
    }

    write_file(
      "in/supervisors.csv",
      small_files()[:supervisors] + "\nICU,Lee,2027-10-04,2027-10-08,1",
    )
    expect run_command("calendars in").stdout.starts_with("Ann: ready\n")
  })
}

test "mistakes are reported, and nothing is printed" with scenarios {
  with_sample(() => {
    expect run_command("calendars in --student Cy")
      == CommandResult { exit_code: 2, stderr: "rotations: there's no student \"Cy\"\n" }
    expect run_command("calendars x")
      == CommandResult { exit_code: 1, stderr: "rotations: \"x\": no such file or folder\n" }
    expect run_command("").exit_code == 2

    write_file("in/earned.csv", "student,specialty,hours\nCy,Medical,8\n")
    expect run_command("calendars in") == CommandResult {
      exit_code: 1,
      stderr: "rotations: earned.csv, line 2: there's no student \"Cy\"\n",
    }
  })
}

test "a misspelled file gets a warning" with scenarios {
  with_sample(() => {
    write_file("in/absence.csv", "")
    expect run_command("calendars in").stderr
      == "rotations: ignoring absence.csv, which isn't one of the input files\n"
  })
}

test "in mid-course, reports cover the coming weeks, which keep their numbers" with scenarios {
  with_sample(() => {
    write_file("in/college.csv", replanned_files("2027-09-27")[:college])
    expect run_command("summary in").stdout.starts_with("2 weeks from 2027-09-27, for the exam")
    expect run_command("rosters in --site ICU") == printed("""
      ICU: Intensive
        Weeks  From        To          Places  Students
        4      2027-09-27  2027-10-01  0 of 1
      """)

    write_file("in/college.csv", replanned_files("2027-09-15")[:college])
    expect run_command("summary in") == CommandResult {
      exit_code: 1,
      stderr: "rotations: college.csv, line 2: replan_from must be the Monday of one of the term's weeks, not \"2027-09-15\"\n",
    }
  })
}

fn expect_output(class: Class, command: Str, output: Str) {
  with_class(class, () => { expect run_command("{command} in") == printed(output) })
}

test "past days are earned once, and a block under way is judged whole" with scenarios {
  class = Class {
    exam: "2027-10-11",
    replan_from: "2027-09-20",
    specialties: "Medical,150,4,",
    sites: "Lark Ward,Medical,37.5\nTown Ward,Medical,33.33",
    supervisors: """
      Lark Ward,Patel,2027-09-06,2027-10-08,2
      Town Ward,Novak,2027-09-06,2027-09-17,1
      """,
    students: in_town(["Ann", "Bo"]),
    commutes: [20, 60],
    published: "Ann,Lark Ward,2027-09-06,2027-10-01\nBo,Lark Ward,2027-09-06,2027-10-01",
    absences: "Ann,2027-09-13,2027-09-14",
    breaks: "2027-09-13,2027-09-13",
    booked: "Bo,Town Ward,2027-09-13,2027-09-17",
    earned: "Ann,Medical,10",
  }

  expect_output(
    class,
    "calendars",
    """
      Ann: ready
        Weeks  From        To          Specialty  Site       Hours  Commute  Notes
        3-5    2027-09-20  2027-10-08  Medical    Lark Ward  112.5   20 min

        Specialty  Earned  Planned  Required  Result
        Medical        70    112.5       150  met

      Bo: ready
        Weeks  From        To          Specialty  Site       Hours  Commute  Notes
        3-5    2027-09-20  2027-10-08  Medical    Lark Ward  112.5   20 min  makeup

        Specialty  Earned  Planned  Required  Result
        Medical     64.16    112.5       150  met
      """,
  )
}

test "the last place goes to whoever was there the week before" with scenarios {
  class = Class {
    exam: "2027-10-25",
    replan_from: "2027-09-20",
    specialties: "Children,75,2,",
    sites: "Lark Ward,Children,37.5",
    supervisors: """
      Lark Ward,Patel,2027-09-06,2027-10-22,1
      Lark Ward,Novak,2027-09-06,2027-09-17,2
      """,
    students: in_town(["Ann", "Bo", "Cy"]),
    published: """
      Ann,Lark Ward,2027-09-20,2027-10-01
      Bo,Lark Ward,2027-09-13,2027-09-24
      Cy,Lark Ward,2027-09-20,2027-10-01
      """,
    absences: "Cy,2027-10-04,2027-10-08",
  }

  expect_output(
    class,
    "changes",
    """
      student,change,site,from,to,reason
      Ann,dropped,Lark Ward,2027-09-20,2027-09-24,no place
      Ann,added,Lark Ward,2027-10-04,2027-10-08,
      Cy,dropped,Lark Ward,2027-09-20,2027-10-01,no place
      Cy,added,Lark Ward,2027-10-11,2027-10-22,
      """,
  )
}

test "a dropped week has the first reason that's true" with scenarios {
  class = Class {
    exam: "2027-10-04",
    specialties: "Medical,112.5,3,",
    sites: "Town Ward,Medical,37.5\nCoast Ward,Medical,37.5",
    supervisors: """
      Town Ward,Patel,2027-09-06,2027-10-01,2
      Coast Ward,Novak,2027-09-06,2027-10-01,2
      """,
    students: "Ann,Town,45\nBo,Town,60",
    commutes: [20, 60],
    published: "Ann,Coast Ward,2027-09-06,2027-09-24\nBo,Coast Ward,2027-09-06,2027-09-24",
    absences: "Ann,2027-09-08,2027-09-08",
    booked: "Ann,Town Ward,2027-09-20,2027-09-24\nBo,Town Ward,2027-09-20,2027-09-24",
  }

  expect_output(
    class,
    "changes",
    """
      student,change,site,from,to,reason
      Ann,dropped,Coast Ward,2027-09-06,2027-09-10,away
      Ann,dropped,Coast Ward,2027-09-13,2027-09-24,too far
      Ann,added,Town Ward,2027-09-13,2027-10-01,
      Bo,dropped,Coast Ward,2027-09-20,2027-09-24,booked
      Bo,added,Town Ward,2027-09-20,2027-09-24,
      """,
  )
}

test "a week that's dropped for a prerequisite leaves its place to a classmate" with scenarios {
  class = Class {
    exam: "2027-10-11",
    replan_from: "2027-09-27",
    specialties: "Basics,75,2,\nMedical,75,2,Basics",
    sites: "Birch House,Basics,37.5\nLark Ward,Medical,37.5",
    supervisors: """
      Birch House,Novak,2027-09-06,2027-09-17,2
      Lark Ward,Patel,2027-09-06,2027-10-08,1
      Lark Ward,Osei,2027-09-06,2027-09-24,1
      """,
    students: in_town(["Ann", "Bo"]),
    published: """
      Ann,Birch House,2027-09-06,2027-09-17
      Ann,Lark Ward,2027-09-20,2027-10-01
      Bo,Birch House,2027-09-06,2027-09-17
      Bo,Lark Ward,2027-09-27,2027-10-08
      """,
    absences: "Ann,2027-09-16,2027-09-16",
  }

  expect_output(
    class,
    "changes",
    """
      student,change,site,from,to,reason
      Ann,dropped,Lark Ward,2027-09-27,2027-10-01,prerequisite
      """,
  )
}

test "kept weeks aren't traded, so nothing changes" with scenarios {
  class = Class {
    exam: "2027-11-08",
    replan_from: "2027-09-13",
    specialties: "Medical,360,4,",
    sites: "Town Ward,Medical,40\nCoast Ward,Medical,40",
    supervisors: """
      Town Ward,Patel,2027-09-06,2027-11-05,1
      Coast Ward,Novak,2027-09-06,2027-11-05,1
      """,
    students: in_town(["Ann", "Bo"]),
    commutes: [20, 60],
    published: "Ann,Coast Ward,2027-09-06,2027-11-05\nBo,Town Ward,2027-09-06,2027-11-05",
  }

  expect_output(
    class,
    "changes",
    """
      student,change,site,from,to,reason
      """,
  )
}

test "changes needs published.csv, though it may have no rows" with scenarios {
  with_sample(() => {
    expect run_command("changes in")
      == CommandResult { exit_code: 1, stderr: "rotations: published.csv: this file is missing\n" }

    write_file("in/published.csv", "student,site,from,to")
    expect run_command("changes in") == printed("""
      student,change,site,from,to,reason
      Ann,added,Elm,2027-09-06,2027-09-17,
      Ann,added,ICU,2027-09-27,2027-10-01,
      Bo,added,Elm,2027-09-13,2027-09-17,
      """)
  })
}

test "the makeup place goes to whoever is closest, and the other loses one week" with scenarios {
  class = Class {
    exam: "2027-11-01",
    replan_from: "2027-09-20",
    specialties: "Basics,75,2,\nMedical,150,4,Basics",
    sites: "Birch House,Basics,37.5\nLark Ward,Medical,37.5",
    supervisors: """
      Birch House,Novak,2027-09-06,2027-10-29,1
      Birch House,Osei,2027-09-06,2027-09-17,2
      Lark Ward,Patel,2027-09-06,2027-10-29,3
      """,
    students: in_town(["Ann", "Bo", "Cy"]),
    published: """
      Ann,Birch House,2027-09-06,2027-09-17
      Ann,Lark Ward,2027-09-27,2027-10-22
      Bo,Birch House,2027-09-06,2027-09-17
      Bo,Lark Ward,2027-09-27,2027-10-22
      Cy,Birch House,2027-09-06,2027-09-17
      Cy,Lark Ward,2027-09-27,2027-10-22
      """,
    absences: "Ann,2027-09-14,2027-09-15\nBo,2027-09-10,2027-09-12",
  }

  expect_output(
    class,
    "changes",
    """
      student,change,site,from,to,reason
      Ann,dropped,Lark Ward,2027-09-27,2027-10-01,prerequisite
      Ann,added,Birch House,2027-09-27,2027-10-01,
      Ann,added,Lark Ward,2027-10-25,2027-10-29,
      Bo,added,Birch House,2027-09-20,2027-09-24,
      """,
  )
  expect_output(
    class,
    "blocks",
    """
      student,site,from,to
      Ann,Birch House,2027-09-06,2027-09-17
      Ann,Birch House,2027-09-27,2027-10-01
      Ann,Lark Ward,2027-10-04,2027-10-29
      Bo,Birch House,2027-09-06,2027-09-24
      Bo,Lark Ward,2027-09-27,2027-10-22
      Cy,Birch House,2027-09-06,2027-09-17
      Cy,Lark Ward,2027-09-27,2027-10-22
      """,
  )
}

// Four weeks, in which each student needs these hours at one ward. It has places until `last_day`.
fn one_ward(students: [Text], hours: Str, last_day: Str, places: Int) -> Class {
  Class {
    exam: "2027-10-04",
    students: in_town(students),
    specialties: "Children,{hours},2,",
    sites: "Ward A,Children,37.5",
    supervisors: "Ward A,Sam,2027-09-06,{last_day},{places}",
  }
}

test "a lab session makes up a sick day when the ward is full" with scenarios {
  class = Class {
    ..one_ward(["Ann", "Bo"], "75", "2027-09-17", places: 2),
    replan_from: "2027-09-20",
    published: "Ann,Ward A,2027-09-06,2027-09-17\nBo,Ward A,2027-09-06,2027-09-17",
    absences: "Ann,2027-09-08,2027-09-08\nBo,2027-09-09,2027-09-09",
    lab: "Ann,Children,2027-09-25,7.5",
  }

  expect_output(
    class,
    "calendars",
    """
      Ann: ready
        Lab on 2027-09-25: 7.5 hours of Children
        No placements are planned.

        Specialty  Earned  Planned  Required  Result
        Children     67.5      7.5        75  met

      Bo: NOT READY
        No placements are planned.

        Specialty  Earned  Planned  Required  Result
        Children     67.5        0        75  7.5 short: no place is free in the weeks that are left
      """,
  )
}

test "past sessions are earned, and coming ones are planned and listed by date" with scenarios {
  class = Class {
    ..one_ward(["Ann"], "95.25", "2027-10-01", places: 1),
    replan_from: "2027-09-13",
    lab: """
      Ann,Children,2027-10-03,4.25
      ann,children,2027-09-12,10
      Ann,Children,2027-09-18,6
      """,
  }

  expect_output(
    class,
    "calendars",
    """
      Ann: ready
        Lab on 2027-09-18: 6 hours of Children
        Lab on 2027-10-03: 4.25 hours of Children
        Weeks  From        To          Specialty  Site    Hours  Commute  Notes
        2-3    2027-09-13  2027-09-24  Children   Ward A     75   20 min

        Specialty  Earned  Planned  Required  Result
        Children       10    85.25     95.25  met
      """,
  )
}

test "a session saves an added week, but a published one is kept" with scenarios {
  class = Class {
    ..one_ward(["Ann", "Bo", "Cy"], "75", "2027-09-24", places: 3),
    replan_from: "2027-09-20",
    published: """
      Ann,Ward A,2027-09-06,2027-09-17
      Bo,Ward A,2027-09-06,2027-09-17
      Cy,Ward A,2027-09-06,2027-09-24
      """,
    absences: """
      Ann,2027-09-08,2027-09-08
      Bo,2027-09-09,2027-09-09
      Cy,2027-09-10,2027-09-10
      """,
    lab: "Ann,Children,2027-09-25,7.5\nCy,Children,2027-09-18,7.5",
  }

  expect_output(
    class,
    "changes",
    """
      student,change,site,from,to,reason
      Bo,added,Ward A,2027-09-20,2027-09-24,
      """,
  )
}

test "a session in a break or an absence counts for nothing" with scenarios {
  class = Class {
    ..one_ward(["Ann", "Bo", "Cy"], "45", "2027-09-10", places: 3),
    absences: "Bo,2027-09-17,2027-09-18",
    breaks: "2027-09-25,2027-09-26",
    lab: """
      Ann,Children,2027-09-18,7.5
      Bo,Children,2027-09-18,7.5
      Cy,Children,2027-09-26,7.5
      """,
  }

  expect_output(
    class,
    "summary",
    """
      4 weeks from 2027-09-06, for the exam on 2027-10-04
      Students ready: 1 of 3

        Scarcest first  Hours needed  On offer  Still short
        Children               127.5     112.5           15

        Student  Status     Weeks  Long commute weeks  Hours short
        Ann      ready          1                   0
        Bo       NOT READY      1                   0  Children 7.5
        Cy       NOT READY      1                   0  Children 7.5
      """,
  )
}

test "a session after the last week shortens the blocks, and gets no row" with scenarios {
  class = Class {
    ..one_ward(["Ann"], "45", "2027-09-17", places: 1),
    lab: "Ann,Children,2027-10-02,7.5",
  }

  expect_output(
    class,
    "blocks",
    """
      student,site,from,to
      Ann,Ward A,2027-09-06,2027-09-10
      """,
  )
}

test "a session on a weekday, twice in a day or after the exam is refused" with scenarios {
  lab = each(
    "Ann,Children,2027-09-17,7.5",
    "Ann,Children,2027-09-18,4\nAnn,Children,2027-09-18,3.5",
    "Ann,Children,2027-10-09,7.5",
  )
  class = Class { ..one_ward(["Ann"], "75", "2027-10-01", places: 1), lab }
  with_class(class, () => {
    result = run_command("summary in")
    expect result.exit_code == 1 and result.stdout == "" and result.stderr.contains("lab.csv")
  })
}

test "a request asks only for the hours that sessions leave missing" with scenarios {
  class = Class {
    ..one_ward(["Ann"], "82.5", "2027-09-10", places: 1),
    lab: "Ann,Children,2027-10-02,7.5",
  }

  with_class(class, () => {
    expect run_command("requests in").stdout.contains("Ward A: Children, 1 student-week more")
  })
}

test "a class is ready if it fits only by working up to a break" with scenarios {
  size = each(2, 80)
  class = Class {
    exam: "2028-03-20",
    students: in_town(List.filled_by(size, at => "S{at}")),
    specialties: "Basics,300,4,\nMedical,300,4,Basics",
    sites: "Ward A,Basics,37.5\nWard B,Medical,37.5",
    supervisors: """
      Ward A,Sam,2027-09-06,2028-03-17,{size / 2}
      Ward B,Pat,2027-09-06,2028-03-17,{size / 2}
      """,
    breaks: "2027-12-20,2027-12-31",
  }

  with_class(class, () => {
    expect run_command("requests in") == printed("No extra places are needed.")
  })
}

test "past weeks at a ward with no supervisor count, but with a warning" with scenarios {
  class = Class {
    exam: "2027-11-01",
    replan_from: "2027-09-20",
    specialties: "Medical,150,4,",
    sites: "Ward A,Medical,37.5",
    supervisors: "Ward A,Sam,2027-09-20,2027-10-29,1",
    published: "Ann,Ward A,2027-09-06,2027-10-01",
  }

  with_class(class, () => {
    expect run_command("calendars in") == CommandResult {
      stdout: """
        Ann: ready
          Weeks  From        To          Specialty  Site    Hours  Commute  Notes
          3-4    2027-09-20  2027-10-01  Medical    Ward A     75   20 min

          Specialty  Earned  Planned  Required  Result
          Medical        75       75       150  met

        """,
      stderr: """
        rotations: Ward A had 0 places in the week of 2027-09-06, but hours there count for Ann
        rotations: Ward A had 0 places in the week of 2027-09-13, but hours there count for Ann

        """,
    }
  })
}

// Days are counted from the start, on 2027-09-06.
fn dates(first: Int, last: Int) -> Text {
  [first, last]
    .map(day => "{Date.of(2027, 9, 6)?.plus_days(day) else panic("that's a date")}")
    .join(",")
}

const ward_names: List<Text> = ["Elm", "ICU"]
const student_names: List<Text> = ["Ann", "Bo", "Cy"]

// Draws the supervisors of the four past weeks, and returns the places by site and week. One who's
// listed twice in a week counts once.
fn draw_past_places(edit files: Files, edit rng: Rng) -> List<List<Int>> {
  var takes = [[[0; 2]; 4]; 2]
  files[:supervisors] = "site,supervisor,from,to,students\n"
  for _ in 0..rng.below(8) {
    (site, person, students, first) =
      (rng.below(2), rng.below(2), rng.below(3), rng.between(-9, 20))
    last = rng.between(first, 27)
    files[:supervisors] += "{ward_names[site]},Pat{person},{dates(first, last)},{students}\n"
    for week in 0..4 {
      if first <= 7 * week and 7 * week + 4 <= last {
        takes[site][week][person] = max(takes[site][week][person], students)
      }
    }
  }

  takes.map(weeks => weeks.map(people => people.sum()))
}

// Draws those weeks' rows and absences, and returns who earns hours, by site and week.
fn draw_past_weeks(edit files: Files, edit rng: Rng) -> List<List<List<Text>>> {
  var earners = List.filled(2, List<List<Text>>.filled(4, []))
  files[:absences] = "student,from,to\n"
  for file in [Sheet.published, Sheet.booked] { files[file] = "student,site,from,to\n" }
  for name in student_names {
    for week in 0..4 {
      var worked: Int? = none
      for file in [Sheet.published, Sheet.booked] {
        if rng.chance(0.5) { continue }
        site = rng.below(2)
        files[file] += "{name},{ward_names[site]},{dates(7 * week, 7 * week + 4)}\n"
        worked = site
      }

      days_away = [0, 0, 4, 5][rng.below(4)]
      if days_away > 0 {
        files[:absences] += "{name},{dates(7 * week, 7 * week + days_away - 1)}\n"
      }

      if worked is some(site) and days_away < 5 { earners[site][week].push(name) }
    }
  }

  earners
}

test "every command warns of just the past weeks that earn hours beyond a site's places" (seed: u32)
    with scenarios {
  var rng = random.new(seed), files = replanned_files("2027-10-04"), warnings = ""
  files[:students] += "Cy,Town,60\n"
  files[:breaks] = "from,to\n"
  places = draw_past_places(edit files, edit rng)
  for site, weeks in draw_past_weeks(edit files, edit rng) {
    for week, names in weeks {
      if names.size <= places[site][week] { continue }
      (had, monday) = (places[site][week].with_noun("place", "places"), dates(7 * week, 0)[..10])
      warnings += "rotations: {ward_names[site]} had {had} in the week of {monday}, "
      warnings += "but hours there count for {names.join("; ")}\n"
    }
  }

  with_folder(files, () => {
    for command in ["summary", "calendars", "rosters", "requests", "report", "blocks", "changes"] {
      result = run_command("{command} in")
      expect result.exit_code == 0 and result.stderr == warnings
    }
  })
}

test "a warning names every student, however many there are" with scenarios {
  names = List.filled_by(300, at => "Student {at}")
  class = Class {
    ..one_ward(names, "37.5", "2027-10-01", places: 1),
    replan_from: "2027-09-13",
    published: names.map(name => "{name},Ward A,2027-09-06,2027-09-10").join("\n"),
  }

  with_class(class, () => {
    expect run_command("summary in").stderr.ends_with("count for {names.join("; ")}\n")
  })
}

// Ann and Bo have ten weeks. Ward B has places until `last_day`.
fn basics_then_children(basics_hours: Str, last_day: Str) -> Class {
  Class {
    exam: "2027-11-15",
    students: in_town(["Ann", "Bo"]),
    specialties: "Basics,{basics_hours},1,\nChildren,75,2,Basics",
    sites: "Ward A,Basics,37.5\nWard B,Children,37.5",
    supervisors: "Ward A,Sam,2027-09-06,2027-11-12,5\nWard B,Pat,2027-09-06,{last_day},5",
  }
}

test "a calendar names the late week that leaves too little time, and no other" with scenarios {
  class = Class {
    ..basics_then_children("37.5", last_day: "2027-10-29"),
    published: "Ann,Ward A,2027-11-01,2027-11-05\nBo,Ward A,2027-10-25,2027-10-29",
  }

  with_class(class, () => {
    expect run_command("calendars in") == printed("""
      Ann: NOT READY
        Weeks  From        To          Specialty  Site    Hours  Commute  Notes
        9      2027-11-01  2027-11-05  Basics     Ward A   37.5   20 min

        Specialty  Earned  Planned  Required  Result
        Basics          0     37.5      37.5  met
        Children        0        0        75  75 short: waits for the Basics week of 2027-11-01

      Bo: NOT READY
        Weeks  From        To          Specialty  Site    Hours  Commute  Notes
        8      2027-10-25  2027-10-29  Basics     Ward A   37.5   20 min

        Specialty  Earned  Planned  Required  Result
        Basics          0     37.5      37.5  met
        Children        0        0        75  75 short: no place is free in the weeks that are left
      """)
  })
}

test "a request names the late session or week that a student waits for" with scenarios {
  class = Class {
    ..basics_then_children("45", last_day: "2027-11-12"),
    published: "Bo,Ward A,2027-11-08,2027-11-12",
    lab: "Ann,Basics,2027-11-13,7.5",
  }

  with_class(class, () => {
    expect run_command("requests in") == printed("""
      Students ready now: 0 of 2
      If every place below is granted: 0 of 2

      Extra places aren't enough for:
        Student  Why
        Ann      waits for the Basics lab session on 2027-11-13
        Bo       waits for the Basics week of 2027-11-08
      """)
  })
}

test "a week at shorter hours is given up once later weeks cover it" with scenarios {
  class = Class {
    exam: "2027-10-25",
    specialties: "Medical,150,1,",
    sites: "Ward A,Medical,37.5\nClinic,Medical,30",
    supervisors: "Ward A,Sam,2027-09-13,2027-10-08,1\nClinic,Kim,2027-09-06,2027-09-10,1",
  }

  with_class(class, () => {
    expect run_command("calendars in") == printed("""
      Ann: ready
        Weeks  From        To          Specialty  Site    Hours  Commute  Notes
        2-5    2027-09-13  2027-10-08  Medical    Ward A    150   20 min

        Specialty  Earned  Planned  Required  Result
        Medical         0      150       150  met
      """)
  })
}

test "a request asks for no week that the student could do without" with scenarios {
  class = Class {
    exam: "2027-10-25",
    specialties: "Medical,150,2,",
    sites: "Ward A,Medical,37.5\nClinic,Medical,30",
    supervisors: "Clinic,Kim,2027-09-06,2027-09-10,1",
    lab: "Ann,Medical,2027-09-11,7.5",
  }

  with_class(class, () => {
    request = run_command("requests in").stdout
    expect request.contains("Ward A: Medical, 3 student-weeks") and not request.contains("Clinic")
  })
}

test "nobody is sent far while the near ward is empty in the same weeks" with scenarios {
  class = Class {
    exam: "2027-12-13",
    students: in_town(["Ann", "Bo"]),
    specialties: """
      Basics,112.5,4,
      Medical,150,4,Basics
      Theatre,37.5,4,Medical
      ICU,187.5,4,Theatre
      """,
    sites: """
      Ward A,Basics,37.5
      Near,Medical,37.5
      Far,Medical,37.5
      Ward T,Theatre,37.5
      Ward I,ICU,37.5
      """,
    supervisors: """
      Ward A,Sam,2027-09-06,2027-09-17,1
      Ward A,Sam,2027-09-27,2027-12-10,1
      Near,Kim,2027-09-06,2027-12-10,1
      Far,Lee,2027-09-06,2027-12-10,1
      Ward T,Pat,2027-09-06,2027-12-10,1
      Ward I,Max,2027-09-06,2027-12-10,1
      """,
    commutes: [20, 20, 60, 20, 20],
  }

  with_class(class, () => {
    expect run_command("rosters in --site Far") == printed("""
      Far: Medical
        Weeks  From        To          Places  Students
        1-14   2027-09-06  2027-12-10  0 of 1
      """)
  })
}

// Basics has a week of 30 hours at the Clinic, and then one of 37.5 at Ward A.
fn clinic_then_ward(basics_hours: Str) -> Class {
  Class {
    exam: "2027-10-04",
    specialties: "Basics,{basics_hours},1,\nChildren,75,2,Basics",
    sites: "Clinic,Basics,30\nWard A,Basics,37.5\nWard B,Children,37.5",
    supervisors: """
      Clinic,Kim,2027-09-06,2027-09-10,1
      Ward A,Sam,2027-09-13,2027-09-17,1
      Ward B,Pat,2027-09-06,2027-10-01,1
      """,
  }
}

test "a prerequisite keeps a week that only a late session could replace" with scenarios {
  class = Class { ..clinic_then_ward("45"), lab: "Ann,Basics,2027-10-02,7.5" }
  expect_output(
    class,
    "blocks",
    """
      student,site,from,to
      Ann,Clinic,2027-09-06,2027-09-10
      Ann,Ward A,2027-09-13,2027-09-17
      Ann,Ward B,2027-09-20,2027-10-01
      """,
  )
}

test "makeup at shorter hours is given up once a later week covers it" with scenarios {
  class = Class { ..clinic_then_ward("37.5"), published: "Ann,Ward B,2027-09-20,2027-10-01" }
  expect_output(
    class,
    "changes",
    """
      student,change,site,from,to,reason
      Ann,added,Ward A,2027-09-13,2027-09-17,
      """,
  )
}

test "a supervisor who's listed twice in a past week counts for the larger number" with scenarios {
  rows = """
    Ann,Ward A,2027-09-06,2027-09-10
    Bo,Ward A,2027-09-06,2027-09-10
    Cy,Ward A,2027-09-06,2027-09-10
    """
  class = Class {
    exam: "2027-09-20",
    replan_from: "2027-09-13",
    students: in_town(["Ann", "Bo", "Cy"]),
    specialties: "Medical,37.5,1,",
    sites: "Ward A,Medical,37.5",
    supervisors: "Ward A,Sam,2027-09-06,2027-09-10,2\nWard A,Sam,2027-09-06,2027-09-17,1",
    published: rows,
  }

  with_class(class, () => {
    expect run_command("blocks in") == CommandResult {
      stdout: "student,site,from,to\n{rows}\n",
      stderr: "rotations: Ward A had 2 places in the week of 2027-09-06, but hours there count for Ann; Bo; Cy\n",
    }
  })
}

test "one absence in a prerequisite gets a booking that needs it refused" with scenarios {
  class = Class {
    exam: "2027-10-25",
    replan_from: "2027-09-13",
    specialties: "Basics,37.5,1,\nChildren,75,2,Basics",
    sites: "Ward A,Basics,37.5\nWard B,Children,37.5",
    supervisors: "Ward A,Sam,2027-09-06,2027-10-22,1\nWard B,Pat,2027-09-06,2027-10-22,1",
    booked: "Ann,Ward A,2027-09-06,2027-09-10\nAnn,Ward B,2027-09-27,2027-10-08",
    absences: "Ann,2027-09-07,2027-09-07",
  }

  with_class(class, () => {
    expect run_command("summary in") == CommandResult {
      exit_code: 1,
      stderr: "rotations: booked.csv, line 3: this block starts before its prerequisites are finished\n",
    }
  })
}

test "a calendar names a short prerequisite, even behind one that's earned" with scenarios {
  class = Class {
    exam: "2027-10-04",
    students: "Ann,Town,60\nBo,Town,61",
    specialties: "Basics,75,2,\nMedical,37.5,1,Basics\nIntensive care,37.5,1,Medical",
    sites: "Ward A,Basics,37.5\nWard B,Medical,37.5\nICU,Intensive care,37.5",
    supervisors: """
      Ward A,Sam,2027-09-06,2027-10-01,2
      Ward B,Pat,2027-09-06,2027-10-01,2
      ICU,Kim,2027-09-06,2027-10-01,2
      """,
    commutes: [61, 20, 20],
    earned: "Ann,Medical,37.5",
  }

  with_class(class, () => {
    expect run_command("calendars in --student ANN") == printed("""
      Ann: NOT READY
        No placements are planned.

        Specialty       Earned  Planned  Required  Result
        Basics               0        0        75  75 short: no site is within the travel limit
        Medical           37.5        0      37.5  met
        Intensive care       0        0      37.5  37.5 short: Basics must be finished first
      """)
    expect run_command("calendars in --student Cy")
      == CommandResult { exit_code: 2, stderr: "rotations: there's no student \"Cy\"\n" }
  })
}

test "a roster counts only supervisors' whole weeks, and no misspelled file" with scenarios {
  class = Class {
    exam: "2027-09-27",
    students: in_town(["Ann", "Bo"]),
    specialties: "Medical,75,2,",
    sites: "Ward A,Medical,37.5",
    supervisors: "Ward A,Sam,2027-09-06,2027-09-24,1\nWard A,Kim,2027-09-07,2027-09-23,1",
    absences: "Bo,2027-09-06,2027-09-06",
  }

  with_class(class, () => {
    write_file("in/break.csv", "from,to\n2027-09-13,2027-09-17\n")
    warning = "rotations: ignoring break.csv, which isn't one of the input files\n"
    expect run_command("rosters in") == CommandResult {
      stdout: """
        Ward A: Medical
          Weeks  From        To          Places  Students
          1      2027-09-06  2027-09-10  1 of 1  Ann
          2      2027-09-13  2027-09-17  2 of 2  Ann; Bo
          3      2027-09-20  2027-09-24  1 of 1  Bo

        """,
      stderr: warning,
    }

    expect run_command("changes in") == CommandResult {
      exit_code: 1,
      stderr: "{warning}rotations: published.csv: this file is missing\n",
    }
  })
}
