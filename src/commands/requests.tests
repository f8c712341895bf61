// The extra places that are asked for, and the plan that goes with them.
import server/scenarios { CommandResult, run_command, write_file }
import /src/folders { Class, in_town }
import /src/main { printed, with_class, with_sample }
import /src/samples { small_files }

test "requests list the extra places, and who they wouldn't help" with scenarios {
  with_sample(() => {
    expect run_command("requests in") == printed("""
      Students ready now: 0 of 2
      If every place below is granted: 1 of 2

      ICU: Intensive, 1 student-week more
        Weeks  From        To          Places now  Ask for
        5      2027-10-04  2027-10-08           0        1

      Extra places aren't enough for:
        Student  Why
        Bo       no site is within the travel limit for Intensive
      """)

    write_file("in/breaks.csv", "from,to\n2027-09-20,2027-10-01\n")
    expect run_command("requests in").stdout.contains("Ann      too few free weeks")

    write_file(
      "in/earned.csv",
      "student,specialty,hours\nAnn,Intensive,80\nBo,Intensive,80\nBo,Medical,75",
    )
    expect run_command("requests in") == printed("No extra places are needed.")
  })
}

test "blocks at extra places count only once they're granted" with scenarios {
  with_sample(() => {
    expect run_command("blocks in").stdout.contains("Ann,ICU,2027-09-27,2027-10-01\n")
    blocks = run_command("blocks in --if-granted")
    expect blocks == printed("""
      student,site,from,to
      Ann,Elm,2027-09-06,2027-09-17
      Ann,ICU,2027-09-27,2027-10-08
      Bo,Elm,2027-09-13,2027-09-17
      """)

    write_file("in/booked.csv", blocks.stdout)
    expect run_command("summary in") == CommandResult {
      exit_code: 1,
      stderr: "rotations: booked.csv, line 3: ICU has too few places in the week of 2027-10-04\n",
    }

    write_file(
      "in/supervisors.csv",
      small_files()[:supervisors] + "\nICU,Lee,2027-10-04,2027-10-08,1",
    )
    expect run_command("calendars in").stdout.starts_with("Ann: ready\n")
  })
}

const three_sites = "Ward 3,Medical,30\nICU,Intensive care,40\nDistrict Team,Community,40"

test "a student who can't finish gets a request that keeps her prerequisite" with scenarios {
  class = Class {
    exam: "2027-09-27",
    specialties: "Medical,30,1,\nIntensive care,40,1,Medical\nCommunity,80,2,",
    sites: three_sites,
    supervisors: "Ward 3,Patel,2027-09-13,2027-09-17,1\nICU,Novak,2027-09-06,2027-09-24,1",
  }

  with_class(class, () => {
    request = """
      Students ready now: 0 of 1
      If every place below is granted: 0 of 1

      District Team: Community, 1 student-week more
        Weeks  From        To          Places now  Ask for
        1      2027-09-06  2027-09-10           0        1

      Extra places aren't enough for:
        Student  Why
        Ann      too few free weeks are left before the exam
      """
    expect run_command("requests in") == printed(request)
    expect run_command("blocks in --if-granted") == printed("""
      student,site,from,to
      Ann,District Team,2027-09-06,2027-09-10
      Ann,Ward 3,2027-09-13,2027-09-17
      Ann,ICU,2027-09-20,2027-09-24
      """)
    expect run_command("report in") == printed("""
      SUMMARY

      3 weeks from 2027-09-06, for the exam on 2027-09-27
      Students ready: 0 of 1

        Scarcest first  Hours needed  On offer  Still short
        Community                 80         0           80
        Medical                   30        30            0
        Intensive care            40       120            0

        Student  Status     Weeks  Long commute weeks  Hours short
        Ann      NOT READY      2                   0  Community 80

      CALENDARS

      Ann: NOT READY
        Weeks  From        To          Specialty       Site    Hours  Commute  Notes
        2      2027-09-13  2027-09-17  Medical         Ward 3     30   20 min
        3      2027-09-20  2027-09-24  Intensive care  ICU        40   20 min

        Specialty       Earned  Planned  Required  Result
        Medical              0       30        30  met
        Intensive care       0       40        40  met
        Community            0        0        80  80 short: no place is free in the weeks that are left

      ROSTERS

      Ward 3: Medical
        Weeks  From        To          Places  Students
        2      2027-09-13  2027-09-17  1 of 1  Ann

      ICU: Intensive care
        Weeks  From        To          Places  Students
        1-2    2027-09-06  2027-09-17  0 of 1
        3      2027-09-20  2027-09-24  1 of 1  Ann

      District Team: Community
        It has no places in any week.

      EXTRA PLACES

      {request}
      """)
  })
}

test "a student who can't finish gets a request beside a classmate who's ready" with scenarios {
  class = Class {
    exam: "2027-10-11",
    students: in_town(["Ann", "Bo"]),
    specialties: "Medical,60,2,\nIntensive care,80,2,Medical\nCommunity,80,2,",
    sites: three_sites,
    supervisors: "Ward 3,Patel,2027-09-06,2027-10-08,1\nICU,Novak,2027-09-06,2027-10-01,1",
    earned: "Bo,Medical,60\nBo,Community,80",
  }

  with_class(class, () => {
    expect run_command("requests in") == printed("""
      Students ready now: 1 of 2
      If every place below is granted: 1 of 2

      District Team: Community, 1 student-week more
        Weeks  From        To          Places now  Ask for
        5      2027-10-04  2027-10-08           0        1

      Extra places aren't enough for:
        Student  Why
        Ann      too few free weeks are left before the exam
      """)
  })
}

test "a finished specialty isn't given up for a chain of others" with scenarios {
  class = Class {
    exam: "2027-09-27",
    specialties: """
      Fundamentals,30,1,
      Medical,30,1,Fundamentals
      Intensive care,40,1,Medical
      Community,60,2,
      """,
    sites: """
      Rowan House,Fundamentals,30
      Ward 3,Medical,30
      ICU,Intensive care,40
      District Team,Community,30
      """,
    supervisors: """
      Rowan House,Lund,2027-09-06,2027-09-24,1
      Ward 3,Patel,2027-09-06,2027-09-10,1
      ICU,Novak,2027-09-20,2027-09-24,1
      District Team,Fraser,2027-09-06,2027-09-24,1
      """,
  }

  with_class(class, () => {
    expect run_command("blocks in --if-granted") == printed("""
      student,site,from,to
      Ann,Rowan House,2027-09-06,2027-09-10
      Ann,District Team,2027-09-13,2027-09-24
      """)
  })
}

test "a student whose absence keeps her from finishing gets a request" with scenarios {
  class = Class {
    exam: "2027-10-18",
    specialties: "Medical,30,1,\nIntensive care,80,2,Medical\nCommunity,120,3,",
    sites: three_sites,
    supervisors: "Ward 3,Patel,2027-09-20,2027-10-01,1\nICU,Novak,2027-09-06,2027-10-08,1",
    absences: "Ann,2027-10-11,2028-06-30",
  }

  with_class(class, () => {
    expect run_command("requests in") == printed("""
      Students ready now: 0 of 1
      If every place below is granted: 0 of 1

      District Team: Community, 2 student-weeks more
        Weeks  From        To          Places now  Ask for
        1-2    2027-09-06  2027-09-17           0        1

      Extra places aren't enough for:
        Student  Why
        Ann      too few free weeks are left before the exam
      """)
  })
}

test "places are asked for both a student who can't finish and her classmate" with scenarios {
  class = Class {
    exam: "2027-09-27",
    students: in_town(["Ann", "Bo"]),
    specialties: """
      Fundamentals,40,1,
      Medical,30,1,Fundamentals
      Intensive care,120,3,Medical
      Community,30,1,
      """,
    sites: """
      Rowan House,Fundamentals,40
      Ward 3,Medical,30
      ICU,Intensive care,40
      District Team,Community,30
      """,
    supervisors: """
      Rowan House,Lund,2027-09-06,2027-09-24,1
      District Team,Fraser,2027-09-06,2027-09-24,1
      """,
    earned: "Bo,Fundamentals,40\nBo,Medical,30\nBo,Community,30",
  }

  with_class(class, () => {
    expect run_command("requests in") == printed("""
      Students ready now: 0 of 2
      If every place below is granted: 1 of 2

      Ward 3: Medical, 1 student-week more
        Weeks  From        To          Places now  Ask for
        3      2027-09-20  2027-09-24           0        1

      ICU: Intensive care, 3 student-weeks more
        Weeks  From        To          Places now  Ask for
        1-3    2027-09-06  2027-09-24           0        1

      Extra places aren't enough for:
        Student  Why
        Ann      too few free weeks are left before the exam
      """)
  })
}

test "a request keeps a finished specialty, though another would give more hours" with scenarios {
  class = Class {
    exam: "2027-10-11",
    specialties: "Children,120,4,\nCommunity,200,4,",
    sites: "Lark Ward,Children,30\nDistrict Team,Community,32",
    supervisors: "Lark Ward,Patel,2027-09-06,2027-10-01,1",
  }

  with_class(class, () => {
    expect run_command("requests in") == printed("""
      Students ready now: 0 of 1
      If every place below is granted: 0 of 1

      District Team: Community, 1 student-week more
        Weeks  From        To          Places now  Ask for
        5      2027-10-04  2027-10-08           0        1

      Extra places aren't enough for:
        Student  Why
        Ann      too few free weeks are left before the exam
      """)
  })
}

test "a request asks for no week that the student could do without" with scenarios {
  class = Class {
    exam: "2027-10-25",
    specialties: "Medical,150,2,",
    sites: "Ward A,Medical,37.5\nClinic,Medical,30",
    supervisors: "Clinic,Kim,2027-09-06,2027-09-10,1",
    lab: "Ann,Medical,2027-09-11,7.5",
  }

  with_class(class, () => {
    request = run_command("requests in").stdout
    expect request.contains("Ward A: Medical, 3 student-weeks") and not request.contains("Clinic")
  })
}
