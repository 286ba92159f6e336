import system { FakeLog, FakeStdin, FakeStdout }

const orders: [u8] = embed "orders.csv"

// Returns the exit code, what was printed, and the lines on standard error.
fn run_with_log(input: [u8]) -> (u8, Text, List<Text>) {
  var stdout = FakeStdout.new(), log = FakeLog.new()
  code = with Console = edit stdout, Stdin = FakeStdin.new(input), Log = edit log { main() }
  (code, stdout.out.utf8_lossy(), log.lines)
}

fn run(input: [u8]) -> (u8, Text) {
  (code, printed, _) = run_with_log(input)
  (code, printed)
}

test "the sample orders have a key of two fields" {
  (code, printed) = run(orders)
  expect code == 0
  expect printed.lines().first_items(9) == [
    "6 records",
    "",
    "Keys:",
    "  confirmed: (order, line) is a key (checked 6 records)",
    "",
    "Dependencies:",
    "  confirmed: order decides postal_code (checked 6 records, with 2 repeats)",
    "  confirmed: order decides city (checked 6 records, with 2 repeats)",
    "  confirmed: postal_code decides city (checked 6 records, with 3 repeats)",
  ]
}

test "input that isn't a table gets no report" {
  expect run(each("", "a,a\n1,2\n", "a,b\n1\n", "a,b\n1,\"2\n")) == (1, "")
}

// This is what `cut` makes of one column in which two values are missing.
test "a blank line in a file of one column is a record with an empty value" {
  (code, printed) = run("order\n1\n\n2\n\n3\n")
  expect code == 0
  expect printed.lines().first() == "5 records"
  expect printed.contains("rejected: order is a key (records 2 and 4 both have \"\")")
}

table Cell   | value: Str | written: Str {
  empty      | ""         | ""
  quoted     | ""         | `""`
  space      | " "        | " "
  word       | "a"        | "a"
  comma      | ","        | `","`
  quote      | `"`        | `""""`
  paragraphs | "a\n\nb"   | "\"a\n\nb\""
  crlf       | "a\r\nb"   | "\"a\r\nb\""
  lone_cr    | "a\rb"     | "\"a\rb\""
}

type Width = Int where 1 <= it <= 3

fn written(row: [Cell]) -> Text { row.map(cell => cell.written).join(",") }

test "the report is of just the table that was written" (width: Width, rows: List<[Cell; 3]>) {
  ending = each("\n", "\r\n")
  names: List<Text> = ["a", "b", "c"]
  var finder = Finder.new(names[..width]), file = names[..width].join(",") + ending
  for row in rows {
    finder.add(row[..width].map(cell => copy cell.value))
    file.add(written(row[..width]) + ending)
  }

  expect run(file) == (0, "{finder.report()}\n")
}

test "a blank line is no record before the header, or in a file of several columns" {
  expect run("\norder\n1\n2") == run("order\n1\n2\n")
  expect run("\na,b\n1,2\n\n1,3\n\n") == run("a,b\n1,2\n1,3\n")
}

test "a row of the wrong width is named by the line that it starts on" {
  ending = each("\n", "\r\n")
  lines = ["a,b", "1,2", "", `"x`, `y",3`, `"p`, `q",4,5`]
  expect run_with_log(lines.join(ending) + ending)
    == (1, "", ["error: a record has 3 values, not 2, on line 6"])
}

test "so is a last row with no line break after it" {
  expect run_with_log("a,b\n1,2\n3") == (1, "", ["error: a record has 1 value, not 2, on line 3"])
}

// Among the good rows, none stands for a blank line. The rows after the bad one have any width.
test "the line that's named is where the first bad row starts" (
  width: Width,
  good: List<[Cell; 3]?>,
  bad: List<Cell>,
  later: List<List<Cell>>,
) {
  if bad.size == width or written(bad).is_empty() { return }
  ending = each("\n", "\r\n")
  names: List<Text> = [each("a", "\u{feff}a", "{ending}{ending}a", "\"a{ending}a\""), "b", "c"]
  var file = names[..width].join(",") + ending
  for row in good {
    file.add((if row is some(cells) { written(cells[..width]) } else { "" }) + ending)
  }

  line = file.count("\n") + 1
  file.add(written(bad))
  for row in later { file.add(ending + written(row)) }

  found = bad.size.with_noun("value", "values")
  expect run_with_log(file) == (1, "", ["error: a record has {found}, not {width}, on line {line}"])
}

test "the other errors about a file keep their words" {
  expect run_with_log("a,a\n1,2\n") == (1, "", [`error: two fields are called "a"`])
  expect run_with_log("a,b\n1,2\n3,\"") == (1, "", ["error: a quote isn't closed, on line 3"])
}
