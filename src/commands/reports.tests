// What the summary, the calendars and the rosters say, and the reasons that a student is short.
import server/scenarios { CommandResult, run_command, write_file }
import /src/folders { Class, in_town }
import /src/main { printed, with_class, with_sample }

test "calendars show blocks, makeup time and why hours are short" with scenarios {
  with_sample(() => {
    expect run_command("calendars in") == printed("""
      Ann: NOT READY
        Weeks  From        To          Specialty  Site  Hours  Commute  Notes
        1-2    2027-09-06  2027-09-17  Medical    Elm      75   10 min
        4      2027-09-27  2027-10-01  Intensive  ICU      40   50 min  makeup, long commute

        Specialty  Earned  Planned  Required  Result
        Medical         0       75        75  met
        Intensive       0       40        80  40 short: no place is free in the weeks that are left

      Bo: NOT READY
        Weeks  From        To          Specialty  Site  Hours  Commute  Notes
        2      2027-09-13  2027-09-17  Medical    Elm    37.5   30 min  makeup

        Specialty  Earned  Planned  Required  Result
        Medical      60.5     37.5        75  met
        Intensive       0        0        80  80 short: no site is within the travel limit
      """)
  })
}

test "a student is ready once every specialty is met, and can be printed alone" with scenarios {
  with_sample(() => {
    write_file("in/earned.csv", "student,specialty,hours\nAnn,Intensive,40\n")
    output = run_command("calendars in --student ann").stdout
    expect output.starts_with("Ann: ready\n") and not output.contains("Bo")
  })
}

test "a short prerequisite is named" with scenarios {
  with_sample(() => {
    write_file("in/supervisors.csv", "site,supervisor,from,to,students\n")
    output = run_command("calendars in --student Ann").stdout
    expect output.contains("No placements") and output.contains("Medical must be finished first")
  })
}

test "a calendar names a short prerequisite, even behind one that's earned" with scenarios {
  class = Class {
    exam: "2027-10-04",
    students: "Ann,Town,60\nBo,Town,61",
    specialties: "Basics,75,2,\nMedical,37.5,1,Basics\nIntensive care,37.5,1,Medical",
    sites: "Ward A,Basics,37.5\nWard B,Medical,37.5\nICU,Intensive care,37.5",
    supervisors: """
      Ward A,Sam,2027-09-06,2027-10-01,2
      Ward B,Pat,2027-09-06,2027-10-01,2
      ICU,Kim,2027-09-06,2027-10-01,2
      """,
    commutes: [61, 20, 20],
    earned: "Ann,Medical,37.5",
  }

  with_class(class, () => {
    expect run_command("calendars in --student ANN") == printed("""
      Ann: NOT READY
        No placements are planned.

        Specialty       Earned  Planned  Required  Result
        Basics               0        0        75  75 short: no site is within the travel limit
        Medical           37.5        0      37.5  met
        Intensive care       0        0      37.5  37.5 short: Basics must be finished first
      """)
    expect run_command("calendars in --student Cy")
      == CommandResult { exit_code: 2, stderr: "rotations: there's no student \"Cy\"\n" }
  })
}

test "the summary shows scarcity, readiness and long commutes" with scenarios {
  with_sample(() => {
    write_file("in/breaks.csv", "from,to\n")
    expect run_command("summary in") == printed("""
      5 weeks from 2027-09-06, for the exam on 2027-10-11
      Students ready: 1 of 2

        Scarcest first  Hours needed  On offer  Still short
        Intensive                160       160           80
        Medical                 89.5       225            0

        Student  Status     Weeks  Long commute weeks  Hours short
        Ann      ready          4                   2
        Bo       NOT READY      1                   0  Intensive 80
      """)
  })
}

test "rosters show each run of weeks with the same students and places" with scenarios {
  with_sample(() => {
    expect run_command("rosters in") == printed("""
      Elm: Medical
        Weeks  From        To          Places  Students
        1      2027-09-06  2027-09-10  1 of 1  Ann
        2      2027-09-13  2027-09-17  2 of 3  Ann; Bo
        3-5    2027-09-20  2027-10-08  0 of 1

      ICU: Intensive
        Weeks  From        To          Places  Students
        1-3    2027-09-06  2027-09-24  0 of 1
        4      2027-09-27  2027-10-01  1 of 1  Ann
      """)

    write_file("in/supervisors.csv", "site,supervisor,from,to,students\n")
    expect run_command("rosters in --site icu")
      == printed("ICU: Intensive\n  It has no places in any week.")
  })
}

test "a roster counts only supervisors' whole weeks, and no misspelled file" with scenarios {
  class = Class {
    exam: "2027-09-27",
    students: in_town(["Ann", "Bo"]),
    specialties: "Medical,75,2,",
    sites: "Ward A,Medical,37.5",
    supervisors: "Ward A,Sam,2027-09-06,2027-09-24,1\nWard A,Kim,2027-09-07,2027-09-23,1",
    absences: "Bo,2027-09-06,2027-09-06",
  }

  with_class(class, () => {
    write_file("in/break.csv", "from,to\n2027-09-13,2027-09-17\n")
    warning = "rotations: ignoring break.csv, which isn't one of the input files\n"
    expect run_command("rosters in") == CommandResult {
      stdout: """
        Ward A: Medical
          Weeks  From        To          Places  Students
          1      2027-09-06  2027-09-10  1 of 1  Ann
          2      2027-09-13  2027-09-17  2 of 2  Ann; Bo
          3      2027-09-20  2027-09-24  1 of 1  Bo

        """,
      stderr: warning,
    }

    expect run_command("changes in") == CommandResult {
      exit_code: 1,
      stderr: "{warning}rotations: published.csv: this file is missing\n",
    }
  })
}

test "the report holds the same plan as each of its parts" with scenarios {
  with_sample(() => {
    part = run_command("{each("summary", "calendars", "rosters", "requests")} in").stdout
    expect part != "" and run_command("report in").stdout.contains(part)
  })
}

// Ann and Bo have ten weeks. Ward B has places until `last_day`.
fn basics_then_children(basics_hours: Str, last_day: Str) -> Class {
  Class {
    exam: "2027-11-15",
    students: in_town(["Ann", "Bo"]),
    specialties: "Basics,{basics_hours},1,\nChildren,75,2,Basics",
    sites: "Ward A,Basics,37.5\nWard B,Children,37.5",
    supervisors: "Ward A,Sam,2027-09-06,2027-11-12,5\nWard B,Pat,2027-09-06,{last_day},5",
  }
}

test "a calendar names the late week that leaves too little time, and no other" with scenarios {
  class = Class {
    ..basics_then_children("37.5", last_day: "2027-10-29"),
    published: "Ann,Ward A,2027-11-01,2027-11-05\nBo,Ward A,2027-10-25,2027-10-29",
  }

  with_class(class, () => {
    expect run_command("calendars in") == printed("""
      Ann: NOT READY
        Weeks  From        To          Specialty  Site    Hours  Commute  Notes
        9      2027-11-01  2027-11-05  Basics     Ward A   37.5   20 min

        Specialty  Earned  Planned  Required  Result
        Basics          0     37.5      37.5  met
        Children        0        0        75  75 short: waits for the Basics week of 2027-11-01

      Bo: NOT READY
        Weeks  From        To          Specialty  Site    Hours  Commute  Notes
        8      2027-10-25  2027-10-29  Basics     Ward A   37.5   20 min

        Specialty  Earned  Planned  Required  Result
        Basics          0     37.5      37.5  met
        Children        0        0        75  75 short: no place is free in the weeks that are left
      """)
  })
}

test "a request names the late session or week that a student waits for" with scenarios {
  class = Class {
    ..basics_then_children("45", last_day: "2027-11-12"),
    published: "Bo,Ward A,2027-11-08,2027-11-12",
    lab: "Ann,Basics,2027-11-13,7.5",
  }

  with_class(class, () => {
    expect run_command("requests in") == printed("""
      Students ready now: 0 of 2
      If every place below is granted: 0 of 2

      Extra places aren't enough for:
        Student  Why
        Ann      waits for the Basics lab session on 2027-11-13
        Bo       waits for the Basics week of 2027-11-08
      """)
  })
}
