fn row_with(cell: Str) -> Row { rows("a.csv", "x,y\n{cell},1\n", ["x"])[0] }

test "a spreadsheet's byte-order mark, capitals, spaces and blank rows are accepted" {
  found = rows("a.csv", "\u{feff}Note, Site \r\n,\r\nnew,\" Ward 1, east \"\r\n", ["site"])
  expect found.size == 1 and found[0].text("site") == "Ward 1, east" and found[0].line == 3
}

test "a missing column or a broken row is reported" {
  expect rows("a.csv", each("", "y\n1\n"), ["x"]) fails Problem { line: none, .. }
  expect rows("a.csv", each("x\n1,2\n", "x\n\"1\n"), ["x"]) fails Problem { line: some(2), .. }
}

test "a cell has to fit its column" {
  expect row_with("9").number("x", 0, 9) == 9
  expect row_with("37.5").hours("x", 0, 168) == 37.5
  bad = row_with(each("", "-1", "169", "1.005", "ten", "99999999999999999999"))
  expect bad.number("x", 0, 168) fails Problem { .. }
  expect bad.hours("x", 0, 168) fails Problem { .. }
  expect row_with("2027-02-30").date("x") fails Problem { .. }
  expect row_with(each("", "\"a\nb\"", "a\u{1b}[2J")).name("x") fails Problem { .. }
}

test "names are matched whatever their case, and can't be listed twice" {
  names = Names.listed_in(rows("a.csv", "x\nAnn\nZoë\n", ["x"]), "x")
  expect row_with("ZOË").refers_to(names) == 1
  expect row_with("Bo").refers_to(names) fails Problem { message: "there's no x \"Bo\"", .. }
  expect Names.listed_in(rows("a.csv", "x\nAnn\nann\n", ["x"]), "x") fails Problem {
    line: some(3),
    ..,
  }
}
