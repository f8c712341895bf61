// Reads the cells of a CSV file, and says where and why when one is wrong.
import csv
import time { Date }
import unicode
import ./college { CourseHours, Hours }

pub data Problem { file: Text, line: Size? = none, message: Text }

pub Problem is Shown {
  fn text(self) -> Text {
    if @line is some(line) { "{@file}, line {line}: {@message}" } else { "{@file}: {@message}" }
  }
}

pub type Row { file: Text, line: Size, cells: Map<Text, Text> }

// Returns the rows that aren't blank. The file must have these columns, and may have others.
pub fn rows(file: Str, text: Str, columns: [Text]) -> List<Row> {
  read_rows(file, text, columns) catch csv.ParseError(e) {
    fail Problem { file, line: e.line, message: "{e.kind.message()}" }
  }
}

fn read_rows(file: Str, text: Str, columns: [Text]) -> List<Row> {
  var reader = csv.named_reader(text, ','), found = List<Row>()
  reader.rename_columns(name => unicode.name_key(name))
  for column in columns {
    if not reader.names.has(unicode.name_key(column)) {
      fail Problem { file, message: "there's no column \"{column}\"" }
    }
  }

  while reader.next() {
    if reader.row.all(cell => unicode.trim(cell).is_empty()) { continue }
    var cells = Map<Text, Text>()
    for at, name in reader.names { cells[name] = unicode.trim(reader.row[at]) }
    found.push(Row { file, line: reader.line, cells })
  }

  found
}

pub fn Row.problem(self, message: Str) -> Problem { Problem { file: @file, line: @line, message } }

pub fn Row.text(self, column: Str) -> Text {
  @cells.get(unicode.name_key(column)) else panic("`rows` was asked for this column")
}

// A column that the file doesn't have is blank too.
pub fn Row.is_blank(self, column: Str) -> Bool {
  @cells.get(unicode.name_key(column))?.is_empty() else true
}

pub fn Row.misfit(self, column: Str, expected: Str) -> Problem {
  @problem("{column} must be {expected}, not \"{@text(column)}\"")
}

pub fn Row.name(self, column: Str) -> Text {
  name = @text(column)
  if name.is_empty() or name.char_list().any(c => c.is_unsafe_to_print()) {
    fail @misfit(column, "a name on one line")
  }

  name
}

pub fn Row.number(self, column: Str, low: Int, high: Int) -> Int {
  claim if succeeds { low <= result <= high }

  if @text(column).to_int() is some(number) and low <= number <= high { return number }
  fail @misfit(column, "a whole number from {low} to {high}")
}

pub fn Row.count(self, column: Str) -> u32 {
  if @text(column).to_int() is some(number) and u32.of(number) is some(count) { return count }
  fail @misfit(column, "a count such as 0 or 3")
}

pub fn Row.hours(self, column: Str, low: CourseHours, high: CourseHours) -> Hours {
  claim if succeeds { low <= result <= high }

  if Hours.read(@text(column)) is some(hours) and low <= hours <= high { return hours }
  range = "{low.text().without_trailing_zeros()} to {high.text().without_trailing_zeros()}"
  fail @misfit(column, "a number from {range} with at most two decimals")
}

pub fn Row.date(self, column: Str) -> Date {
  Date.parse(@text(column)) else fail @misfit(column, "a date such as 2027-09-06")
}

// Reads the columns "from" and "to".
pub fn Row.dates(self) -> (Date, Date) {
  (from, to) = (@date("from"), @date("to"))
  if to < from { fail @problem("it ends before it starts") }
  (from, to)
}

// Names that are listed in one file, and that other files refer to. Case doesn't matter.
pub type Names { kind: Text, pub readonly count: Size, positions: Map<Text, Size> }
  claim every _, at in @positions { at < @count }

pub fn Names.of(kind: Str, names: [Text]) -> Names {
  claim result.count == names.size

  var positions = Map<Text, Size>()
  for at, name in names { positions[unicode.name_key(name)] = at }
  Names { kind, count: names.size, positions }
}

// Gives each row's name the position of that row.
pub fn Names.listed_in(listing: [Row], column: Str) -> Names {
  var seen = Set<Text>(), names = List<Text>()
  for row in listing {
    name = row.name(column)
    if not seen.add(unicode.name_key(name)) { fail row.problem("\"{name}\" is listed twice") }
    names.push(name)
  }

  Names.of(column, names)
}

pub fn Names.find(self, name: Str) -> Size? { @positions.get(unicode.name_key(name)) }

pub fn Row.position_of(self, name: Str, names: Names) -> Size {
  names.find(name) else fail @problem("there's no {names.kind} \"{name}\"")
}

// Returns the position of the name that this row has in the column of that kind.
pub fn Row.refers_to(self, names: Names) -> Size { @position_of(@text(names.kind), names) }
