// How the plan shares out long commutes and scarce places.
import server/scenarios { run_command }
import /src/folders { Class, in_town }
import /src/main { printed, with_class }

// Town Ward is 20 minutes away and has one place. Coast Ward is 60 minutes away.
fn two_wards(exam: Str, students: [Text], hours: Int, coast_places: Int) -> Class {
  Class {
    exam,
    students: in_town(students),
    specialties: "Medical,{hours},4,",
    sites: "Town Ward,Medical,40\nCoast Ward,Medical,40",
    supervisors: """
      Town Ward,Patel,2027-09-06,2027-11-26,1
      Coast Ward,Novak,2027-09-06,2027-11-26,{coast_places}
      """,
    commutes: [20, 60],
  }
}

test "two students change over, so that they share the long commute" with scenarios {
  class = two_wards(exam: "2027-11-01", students: ["Ann", "Bo"], hours: 320, coast_places: 1)
  with_class(class, () => {
    expect run_command("summary in") == printed("""
      8 weeks from 2027-09-06, for the exam on 2027-11-01
      Students ready: 2 of 2

        Scarcest first  Hours needed  On offer  Still short
        Medical                  640       640            0

        Student  Status  Weeks  Long commute weeks  Hours short
        Ann      ready       8                   4
        Bo       ready       8                   4
      """)
  })
}

test "three students each have a block at the near ward" with scenarios {
  class = two_wards(exam: "2027-11-29", students: ["Ann", "Bo", "Cy"], hours: 480, coast_places: 2)
  with_class(class, () => {
    expect run_command("summary in") == printed("""
      12 weeks from 2027-09-06, for the exam on 2027-11-29
      Students ready: 3 of 3

        Scarcest first  Hours needed  On offer  Still short
        Medical                 1440      1440            0

        Student  Status  Weeks  Long commute weeks  Hours short
        Ann      ready      12                   8
        Bo       ready      12                   8
        Cy       ready      12                   8
      """)
  })
}

test "students change over after a booked block" with scenarios {
  class = Class {
    ..two_wards(exam: "2027-11-01", students: ["Ann", "Bo"], hours: 320, coast_places: 1),
    booked: "Ann,Town Ward,2027-09-06,2027-10-01",
  }

  with_class(class, () => {
    expect run_command("blocks in") == printed("""
      student,site,from,to
      Ann,Town Ward,2027-09-06,2027-10-01
      Ann,Coast Ward,2027-10-04,2027-10-29
      Bo,Coast Ward,2027-09-06,2027-10-01
      Bo,Town Ward,2027-10-04,2027-10-29
      """)
  })
}

test "nobody is sent far while the near ward is empty in the same weeks" with scenarios {
  class = Class {
    exam: "2027-12-13",
    students: in_town(["Ann", "Bo"]),
    specialties: """
      Basics,112.5,4,
      Medical,150,4,Basics
      Theatre,37.5,4,Medical
      ICU,187.5,4,Theatre
      """,
    sites: """
      Ward A,Basics,37.5
      Near,Medical,37.5
      Far,Medical,37.5
      Ward T,Theatre,37.5
      Ward I,ICU,37.5
      """,
    supervisors: """
      Ward A,Sam,2027-09-06,2027-09-17,1
      Ward A,Sam,2027-09-27,2027-12-10,1
      Near,Kim,2027-09-06,2027-12-10,1
      Far,Lee,2027-09-06,2027-12-10,1
      Ward T,Pat,2027-09-06,2027-12-10,1
      Ward I,Max,2027-09-06,2027-12-10,1
      """,
    commutes: [20, 20, 60, 20, 20],
  }

  with_class(class, () => {
    expect run_command("rosters in --site Far") == printed("""
      Far: Medical
        Weeks  From        To          Places  Students
        1-14   2027-09-06  2027-12-10  0 of 1
      """)
  })
}

// Lark Ward has one place, and teaches Children for 40 hours a week.
fn lark_ward(exam: Str, students: [Text], hours: Int, block_weeks: Int) -> Class {
  Class {
    exam,
    students: in_town(students),
    specialties: "Children,{hours},{block_weeks},",
    sites: "Lark Ward,Children,40",
    supervisors: "Lark Ward,Patel,2027-09-06,2027-12-24,1",
  }
}

test "a student who can only go early gets a turn" with scenarios {
  class = Class {
    ..lark_ward(exam: "2027-12-27", students: ["Ann", "Bo"], hours: 640, block_weeks: 4),
    absences: "Bo,2027-10-04,2027-12-24",
  }

  with_class(class, () => {
    expect run_command("blocks in") == printed("""
      student,site,from,to
      Ann,Lark Ward,2027-10-04,2027-12-24
      Bo,Lark Ward,2027-09-06,2027-10-01
      """)
  })
}

test "a student who's behind gets the part of a block that isn't booked" with scenarios {
  class = Class {
    ..lark_ward(exam: "2027-12-27", students: ["Ann", "Bo"], hours: 640, block_weeks: 4),
    absences: "Bo,2027-10-04,2027-12-24",
    booked: "Ann,Lark Ward,2027-09-06,2027-09-17",
  }

  with_class(class, () => {
    expect run_command("blocks in") == printed("""
      student,site,from,to
      Ann,Lark Ward,2027-09-06,2027-09-17
      Ann,Lark Ward,2027-10-04,2027-12-24
      Bo,Lark Ward,2027-09-20,2027-10-01
      """)
  })
}

test "a student who's exactly two blocks behind gets a turn" with scenarios {
  class = Class {
    ..lark_ward(exam: "2027-09-20", students: ["Ann", "Bo"], hours: 80, block_weeks: 1),
    absences: "Bo,2027-09-13,2027-09-17",
  }

  with_class(class, () => {
    expect run_command("blocks in") == printed("""
      student,site,from,to
      Ann,Lark Ward,2027-09-13,2027-09-17
      Bo,Lark Ward,2027-09-06,2027-09-10
      """)
  })
}

test "a stretched block is one turn, even at a scarce ward" with scenarios {
  class = lark_ward(exam: "2027-12-13", students: ["Ann", "Bo", "Cy"], hours: 280, block_weeks: 4)
  with_class(class, () => {
    expect run_command("summary in") == printed("""
      14 weeks from 2027-09-06, for the exam on 2027-12-13
      Students ready: 2 of 3

        Scarcest first  Hours needed  On offer  Still short
        Children                 840       560          280

        Student  Status     Weeks  Long commute weeks  Hours short
        Ann      ready          7                   0
        Bo       ready          7                   0
        Cy       NOT READY      0                   0  Children 280
      """)
  })
}

test "a class is ready if it fits only by working up to a break" with scenarios {
  size = each(2, 80)
  class = Class {
    exam: "2028-03-20",
    students: in_town(List.filled_by(size, at => "S{at}")),
    specialties: "Basics,300,4,\nMedical,300,4,Basics",
    sites: "Ward A,Basics,37.5\nWard B,Medical,37.5",
    supervisors: """
      Ward A,Sam,2027-09-06,2028-03-17,{size / 2}
      Ward B,Pat,2027-09-06,2028-03-17,{size / 2}
      """,
    breaks: "2027-12-20,2027-12-31",
  }

  with_class(class, () => {
    expect run_command("requests in") == printed("No extra places are needed.")
  })
}

test "a week at shorter hours is given up once later weeks cover it" with scenarios {
  class = Class {
    exam: "2027-10-25",
    specialties: "Medical,150,1,",
    sites: "Ward A,Medical,37.5\nClinic,Medical,30",
    supervisors: "Ward A,Sam,2027-09-13,2027-10-08,1\nClinic,Kim,2027-09-06,2027-09-10,1",
  }

  with_class(class, () => {
    expect run_command("calendars in") == printed("""
      Ann: ready
        Weeks  From        To          Specialty  Site    Hours  Commute  Notes
        2-5    2027-09-13  2027-10-08  Medical    Ward A    150   20 min

        Specialty  Earned  Planned  Required  Result
        Medical         0      150       150  met
      """)
  })
}
