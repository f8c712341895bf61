// Which published weeks are kept, and the changes that are listed.
import server/scenarios { CommandResult, run_command, write_file }
import /src/folders { Class, clinic_then_ward, in_town }
import /src/main { expect_output, printed, with_sample }

test "changes needs published.csv, though it may have no rows" with scenarios {
  with_sample(() => {
    expect run_command("changes in")
      == CommandResult { exit_code: 1, stderr: "rotations: published.csv: this file is missing\n" }

    write_file("in/published.csv", "student,site,from,to")
    expect run_command("changes in") == printed("""
      student,change,site,from,to,reason
      Ann,added,Elm,2027-09-06,2027-09-17,
      Ann,added,ICU,2027-09-27,2027-10-01,
      Bo,added,Elm,2027-09-13,2027-09-17,
      """)
  })
}

test "kept weeks aren't traded, so nothing changes" with scenarios {
  class = Class {
    exam: "2027-11-08",
    replan_from: "2027-09-13",
    specialties: "Medical,360,4,",
    sites: "Town Ward,Medical,40\nCoast Ward,Medical,40",
    supervisors: """
      Town Ward,Patel,2027-09-06,2027-11-05,1
      Coast Ward,Novak,2027-09-06,2027-11-05,1
      """,
    students: in_town(["Ann", "Bo"]),
    commutes: [20, 60],
    published: "Ann,Coast Ward,2027-09-06,2027-11-05\nBo,Town Ward,2027-09-06,2027-11-05",
  }

  expect_output(
    class,
    "changes",
    """
      student,change,site,from,to,reason
      """,
  )
}

test "a dropped week has the first reason that's true" with scenarios {
  class = Class {
    exam: "2027-10-04",
    specialties: "Medical,112.5,3,",
    sites: "Town Ward,Medical,37.5\nCoast Ward,Medical,37.5",
    supervisors: """
      Town Ward,Patel,2027-09-06,2027-10-01,2
      Coast Ward,Novak,2027-09-06,2027-10-01,2
      """,
    students: "Ann,Town,45\nBo,Town,60",
    commutes: [20, 60],
    published: "Ann,Coast Ward,2027-09-06,2027-09-24\nBo,Coast Ward,2027-09-06,2027-09-24",
    absences: "Ann,2027-09-08,2027-09-08",
    booked: "Ann,Town Ward,2027-09-20,2027-09-24\nBo,Town Ward,2027-09-20,2027-09-24",
  }

  expect_output(
    class,
    "changes",
    """
      student,change,site,from,to,reason
      Ann,dropped,Coast Ward,2027-09-06,2027-09-10,away
      Ann,dropped,Coast Ward,2027-09-13,2027-09-24,too far
      Ann,added,Town Ward,2027-09-13,2027-10-01,
      Bo,dropped,Coast Ward,2027-09-20,2027-09-24,booked
      Bo,added,Town Ward,2027-09-20,2027-09-24,
      """,
  )
}

test "the last place goes to whoever was there the week before" with scenarios {
  class = Class {
    exam: "2027-10-25",
    replan_from: "2027-09-20",
    specialties: "Children,75,2,",
    sites: "Lark Ward,Children,37.5",
    supervisors: """
      Lark Ward,Patel,2027-09-06,2027-10-22,1
      Lark Ward,Novak,2027-09-06,2027-09-17,2
      """,
    students: in_town(["Ann", "Bo", "Cy"]),
    published: """
      Ann,Lark Ward,2027-09-20,2027-10-01
      Bo,Lark Ward,2027-09-13,2027-09-24
      Cy,Lark Ward,2027-09-20,2027-10-01
      """,
    absences: "Cy,2027-10-04,2027-10-08",
  }

  expect_output(
    class,
    "changes",
    """
      student,change,site,from,to,reason
      Ann,dropped,Lark Ward,2027-09-20,2027-09-24,no place
      Ann,added,Lark Ward,2027-10-04,2027-10-08,
      Cy,dropped,Lark Ward,2027-09-20,2027-10-01,no place
      Cy,added,Lark Ward,2027-10-11,2027-10-22,
      """,
  )
}

test "a week that's dropped for a prerequisite leaves its place to a classmate" with scenarios {
  class = Class {
    exam: "2027-10-11",
    replan_from: "2027-09-27",
    specialties: "Basics,75,2,\nMedical,75,2,Basics",
    sites: "Birch House,Basics,37.5\nLark Ward,Medical,37.5",
    supervisors: """
      Birch House,Novak,2027-09-06,2027-09-17,2
      Lark Ward,Patel,2027-09-06,2027-10-08,1
      Lark Ward,Osei,2027-09-06,2027-09-24,1
      """,
    students: in_town(["Ann", "Bo"]),
    published: """
      Ann,Birch House,2027-09-06,2027-09-17
      Ann,Lark Ward,2027-09-20,2027-10-01
      Bo,Birch House,2027-09-06,2027-09-17
      Bo,Lark Ward,2027-09-27,2027-10-08
      """,
    absences: "Ann,2027-09-16,2027-09-16",
  }

  expect_output(
    class,
    "changes",
    """
      student,change,site,from,to,reason
      Ann,dropped,Lark Ward,2027-09-27,2027-10-01,prerequisite
      """,
  )
}

test "the makeup place goes to whoever is closest, and the other loses one week" with scenarios {
  class = Class {
    exam: "2027-11-01",
    replan_from: "2027-09-20",
    specialties: "Basics,75,2,\nMedical,150,4,Basics",
    sites: "Birch House,Basics,37.5\nLark Ward,Medical,37.5",
    supervisors: """
      Birch House,Novak,2027-09-06,2027-10-29,1
      Birch House,Osei,2027-09-06,2027-09-17,2
      Lark Ward,Patel,2027-09-06,2027-10-29,3
      """,
    students: in_town(["Ann", "Bo", "Cy"]),
    published: """
      Ann,Birch House,2027-09-06,2027-09-17
      Ann,Lark Ward,2027-09-27,2027-10-22
      Bo,Birch House,2027-09-06,2027-09-17
      Bo,Lark Ward,2027-09-27,2027-10-22
      Cy,Birch House,2027-09-06,2027-09-17
      Cy,Lark Ward,2027-09-27,2027-10-22
      """,
    absences: "Ann,2027-09-14,2027-09-15\nBo,2027-09-10,2027-09-12",
  }

  expect_output(
    class,
    "changes",
    """
      student,change,site,from,to,reason
      Ann,dropped,Lark Ward,2027-09-27,2027-10-01,prerequisite
      Ann,added,Birch House,2027-09-27,2027-10-01,
      Ann,added,Lark Ward,2027-10-25,2027-10-29,
      Bo,added,Birch House,2027-09-20,2027-09-24,
      """,
  )
  expect_output(
    class,
    "blocks",
    """
      student,site,from,to
      Ann,Birch House,2027-09-06,2027-09-17
      Ann,Birch House,2027-09-27,2027-10-01
      Ann,Lark Ward,2027-10-04,2027-10-29
      Bo,Birch House,2027-09-06,2027-09-24
      Bo,Lark Ward,2027-09-27,2027-10-22
      Cy,Birch House,2027-09-06,2027-09-17
      Cy,Lark Ward,2027-09-27,2027-10-22
      """,
  )
}

test "makeup at shorter hours is given up once a later week covers it" with scenarios {
  class = Class { ..clinic_then_ward("37.5"), published: "Ann,Ward B,2027-09-20,2027-10-01" }
  expect_output(
    class,
    "changes",
    """
      student,change,site,from,to,reason
      Ann,added,Ward A,2027-09-13,2027-09-17,
      """,
  )
}
