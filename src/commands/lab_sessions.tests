// How sessions in the skills lab are counted and shown.
import server/scenarios { run_command }
import /src/folders { Class, clinic_then_ward, one_ward }
import /src/main { expect_output, with_class }

test "a lab session makes up a sick day when the ward is full" with scenarios {
  class = Class {
    ..one_ward(["Ann", "Bo"], "75", "2027-09-17", places: 2),
    replan_from: "2027-09-20",
    published: "Ann,Ward A,2027-09-06,2027-09-17\nBo,Ward A,2027-09-06,2027-09-17",
    absences: "Ann,2027-09-08,2027-09-08\nBo,2027-09-09,2027-09-09",
    lab: "Ann,Children,2027-09-25,7.5",
  }

  expect_output(
    class,
    "calendars",
    """
      Ann: ready
        Lab on 2027-09-25: 7.5 hours of Children
        No placements are planned.

        Specialty  Earned  Planned  Required  Result
        Children     67.5      7.5        75  met

      Bo: NOT READY
        No placements are planned.

        Specialty  Earned  Planned  Required  Result
        Children     67.5        0        75  7.5 short: no place is free in the weeks that are left
      """,
  )
}

test "past sessions are earned, and coming ones are planned and listed by date" with scenarios {
  class = Class {
    ..one_ward(["Ann"], "95.25", "2027-10-01", places: 1),
    replan_from: "2027-09-13",
    lab: """
      Ann,Children,2027-10-03,4.25
      ann,children,2027-09-12,10
      Ann,Children,2027-09-18,6
      """,
  }

  expect_output(
    class,
    "calendars",
    """
      Ann: ready
        Lab on 2027-09-18: 6 hours of Children
        Lab on 2027-10-03: 4.25 hours of Children
        Weeks  From        To          Specialty  Site    Hours  Commute  Notes
        2-3    2027-09-13  2027-09-24  Children   Ward A     75   20 min

        Specialty  Earned  Planned  Required  Result
        Children       10    85.25     95.25  met
      """,
  )
}

test "a session saves an added week, but a published one is kept" with scenarios {
  class = Class {
    ..one_ward(["Ann", "Bo", "Cy"], "75", "2027-09-24", places: 3),
    replan_from: "2027-09-20",
    published: """
      Ann,Ward A,2027-09-06,2027-09-17
      Bo,Ward A,2027-09-06,2027-09-17
      Cy,Ward A,2027-09-06,2027-09-24
      """,
    absences: """
      Ann,2027-09-08,2027-09-08
      Bo,2027-09-09,2027-09-09
      Cy,2027-09-10,2027-09-10
      """,
    lab: "Ann,Children,2027-09-25,7.5\nCy,Children,2027-09-18,7.5",
  }

  expect_output(
    class,
    "changes",
    """
      student,change,site,from,to,reason
      Bo,added,Ward A,2027-09-20,2027-09-24,
      """,
  )
}

test "a session in a break or an absence counts for nothing" with scenarios {
  class = Class {
    ..one_ward(["Ann", "Bo", "Cy"], "45", "2027-09-10", places: 3),
    absences: "Bo,2027-09-17,2027-09-18",
    breaks: "2027-09-25,2027-09-26",
    lab: """
      Ann,Children,2027-09-18,7.5
      Bo,Children,2027-09-18,7.5
      Cy,Children,2027-09-26,7.5
      """,
  }

  expect_output(
    class,
    "summary",
    """
      4 weeks from 2027-09-06, for the exam on 2027-10-04
      Students ready: 1 of 3

        Scarcest first  Hours needed  On offer  Still short
        Children               127.5     112.5           15

        Student  Status     Weeks  Long commute weeks  Hours short
        Ann      ready          1                   0
        Bo       NOT READY      1                   0  Children 7.5
        Cy       NOT READY      1                   0  Children 7.5
      """,
  )
}

test "a session after the last week shortens the blocks, and gets no row" with scenarios {
  class = Class {
    ..one_ward(["Ann"], "45", "2027-09-17", places: 1),
    lab: "Ann,Children,2027-10-02,7.5",
  }

  expect_output(
    class,
    "blocks",
    """
      student,site,from,to
      Ann,Ward A,2027-09-06,2027-09-10
      """,
  )
}

test "a request asks only for the hours that sessions leave missing" with scenarios {
  class = Class {
    ..one_ward(["Ann"], "82.5", "2027-09-10", places: 1),
    lab: "Ann,Children,2027-10-02,7.5",
  }

  with_class(class, () => {
    expect run_command("requests in").stdout.contains("Ward A: Children, 1 student-week more")
  })
}

test "a prerequisite keeps a week that only a late session could replace" with scenarios {
  class = Class { ..clinic_then_ward("45"), lab: "Ann,Basics,2027-10-02,7.5" }
  expect_output(
    class,
    "blocks",
    """
      student,site,from,to
      Ann,Clinic,2027-09-06,2027-09-10
      Ann,Ward A,2027-09-13,2027-09-17
      Ann,Ward B,2027-09-20,2027-10-01
      """,
  )
}

test "a session on a weekday, twice in a day or after the exam is refused" with scenarios {
  lab = each(
    "Ann,Children,2027-09-17,7.5",
    "Ann,Children,2027-09-18,4\nAnn,Children,2027-09-18,3.5",
    "Ann,Children,2027-10-09,7.5",
  )
  class = Class { ..one_ward(["Ann"], "75", "2027-10-01", places: 1), lab }
  with_class(class, () => {
    result = run_command("summary in")
    expect result.exit_code == 1 and result.stdout == "" and result.stderr.contains("lab.csv")
  })
}
