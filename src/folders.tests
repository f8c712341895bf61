// Makes a coordinator's folder from just the rows that a test cares about.
import ./input { Files, Sheet }

// A class that starts on 2027-09-06, and whose commutes are long beyond 45 minutes. A field that's
// named for a file has the rows below its heading, and a file that's none is left out.
pub data Class {
  exam: Text,
  replan_from: Text = "",
  students: Text = "Ann,Town,60",
  specialties: Text,
  sites: Text,
  supervisors: Text,
  commutes: List<Int>? = none,  // From Town, by site. If it's none, each takes 20 minutes.
  earned: Text? = none,
  breaks: Text? = none,
  absences: Text? = none,
  booked: Text? = none,
  published: Text? = none,
  lab: Text? = none,
}

// The rows for students who live in Town, and can travel for an hour.
pub fn in_town(names: [Text]) -> Text { names.map(name => "{name},Town,60").join("\n") }

pub fn Class.files(self) -> Files {
  sites = @sites.lines().map(row => row.cut(',').0)
  commutes = (@commutes else List.filled(sites.size, 20)).map(minutes => "{minutes}")
  sheets: List<(Sheet, Text, Text?)> = [
    (
      :college,
      "start,exam,long_commute_minutes,replan_from",
      "2027-09-06,{@exam},45,{@replan_from}",
    ),
    (:students, "student,home,travel_limit_minutes", @students),
    (:specialties, "specialty,hours,block_weeks,prerequisites", @specialties),
    (:sites, "site,specialty,hours_per_week", @sites),
    (:supervisors, "site,supervisor,from,to,students", @supervisors),
    (:travel, "home,{sites.join(",")}", "Town,{commutes.join(",")}"),
    (:earned, "student,specialty,hours", @earned),
    (:breaks, "from,to", @breaks),
    (:absences, "student,from,to", @absences),
    (:booked, "student,site,from,to", @booked),
    (:published, "student,site,from,to", @published),
    (:lab, "student,specialty,date,hours", @lab),
  ]

  var files = Files()
  for (sheet, heading, rows) in sheets { files[sheet] = "{heading}\n{rows else continue}" }
  files
}

// Four weeks, in which each student needs these hours at one ward. It has places until `last_day`.
pub fn one_ward(students: [Text], hours: Str, last_day: Str, places: Int) -> Class {
  Class {
    exam: "2027-10-04",
    students: in_town(students),
    specialties: "Children,{hours},2,",
    sites: "Ward A,Children,37.5",
    supervisors: "Ward A,Sam,2027-09-06,{last_day},{places}",
  }
}

// Basics has a week of 30 hours at the Clinic, and then one of 37.5 at Ward A.
pub fn clinic_then_ward(basics_hours: Str) -> Class {
  Class {
    exam: "2027-10-04",
    specialties: "Basics,{basics_hours},1,\nChildren,75,2,Basics",
    sites: "Clinic,Basics,30\nWard A,Basics,37.5\nWard B,Children,37.5",
    supervisors: """
      Clinic,Kim,2027-09-06,2027-09-10,1
      Ward A,Sam,2027-09-13,2027-09-17,1
      Ward B,Pat,2027-09-06,2027-10-01,1
      """,
  }
}
