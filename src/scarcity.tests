import ./samples { college_of, specialty }

test "the specialty with the least to spare is first, and one that nobody needs is last" {
  specialties = [specialty(0, 1), specialty(40, 1), specialty(200, 1), specialty(40, 1)]
  expect planning_order(college_of(9, 4, specialties, [(1, 1), (2, 2)])) == [3, 2, 1, 0]
}

test "a scarce specialty takes its prerequisites ahead with it" {
  specialties = [
    specialty(80, 1),
    specialty(200, 1, after: [2, 3]),
    specialty(50, 1, after: [3]),
    specialty(40, 1),
  ]
  college = college_of(9, 4, specialties, [(0, 1), (1, 1), (2, 1), (3, 1)])
  expect planning_order(college) == [3, 2, 1, 0]
}

test "places that nobody can use aren't on offer" {
  var college = college_of(3, 3, [specialty(80, 1)], [(0, 9)])
  college.students[0].commutes[0] = none
  college.students[1].earned[0] = 100
  college.students[2].is_free[0] = false
  expect demand(college, 0) == Demand { needed: 160, on_offer: 80 }
}
