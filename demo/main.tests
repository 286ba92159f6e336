import system { FakeEnv, FakeLog, FakeStdin, FakeStdout }

const orders: [u8] = embed "orders.csv"

// Returns the exit code, what was printed, and the lines on standard error.
fn run_with_log(input: [u8], arguments: List<Text> = []) -> (u8, Text, List<Text>) {
  var stdout = FakeStdout.new(), log = FakeLog.new()
  env = FakeEnv { arguments, trusts_arguments: true }
  code = with Console = edit stdout, Stdin = FakeStdin.new(input), Log = edit log, Env = env {
    main()
  }

  (code, stdout.out.utf8_lossy(), log.lines)
}

fn run(input: [u8]) -> (u8, Text) {
  (code, printed, _) = run_with_log(input)
  (code, printed)
}

test "the sample orders have a key of two fields" {
  (code, printed) = run(orders)
  expect code == 0
  expect printed.lines().first_items(9) == [
    "6 records",
    "",
    "Keys:",
    "  confirmed: (order, line) is a key (checked 6 records)",
    "",
    "Dependencies:",
    "  confirmed: order decides postal_code (checked 6 records, with 2 repeats)",
    "  confirmed: order decides city (checked 6 records, with 2 repeats)",
    "  confirmed: postal_code decides city (checked 6 records, with 3 repeats)",
  ]
}

test "input that isn't a table gets no report" {
  expect run(each("", "a,a\n1,2\n", "a,b\n1\n", "a,b\n1,\"2\n")) == (1, "")
}

// This is what `cut` makes of one column in which two values are missing.
test "a blank line in a file of one column is a record with an empty value" {
  (code, printed) = run("order\n1\n\n2\n\n3\n")
  expect code == 0
  expect printed.lines().first() == "5 records"
  expect printed.contains("rejected: order is a key (records 2 and 4 both have \"\")")
}

test "that's so even at the end of the file" {
  expect run("id\n1\n2\n\n").1.contains("  confirmed: id is a key (checked 3 records)\n")
  expect run("id\n1\n2\n\n\n").1.contains(`rejected: id is a key (records 3 and 4 both have "")`)
}

table Cell   | value: Str | written: Str {
  empty      | ""         | ""
  quoted     | ""         | `""`
  space      | " "        | " "
  word       | "a"        | "a"
  comma      | ","        | `","`
  quote      | `"`        | `""""`
  paragraphs | "a\n\nb"   | "\"a\n\nb\""
  crlf       | "a\r\nb"   | "\"a\r\nb\""
  lone_cr    | "a\rb"     | "\"a\rb\""
}

type Width = Int where 1 <= it <= 3

fn written(row: [Cell]) -> Text { row.map(cell => cell.written).join(",") }

test "the report is of just the table that was written" (width: Width, rows: List<[Cell; 3]>) {
  ending = each("\n", "\r\n")
  names: List<Text> = ["a", "b", "c"]
  var finder = Finder.new(names[..width]), file = names[..width].join(",") + ending
  for row in rows {
    finder.add(row[..width].map(cell => copy cell.value))
    file.add(written(row[..width]) + ending)
  }

  expect run(file) == (0, "{finder.report()}\n")
}

test "a blank line is no record before the header, or in a file of several columns" {
  expect run("\norder\n1\n2") == run("order\n1\n2\n")
  expect run("\na,b\n1,2\n\n1,3\n\n") == run("a,b\n1,2\n1,3\n")
}

test "a row of the wrong width is named by the line that it starts on" {
  ending = each("\n", "\r\n")
  lines = ["a,b", "1,2", "", `"x`, `y",3`, `"p`, `q",4,5`]
  expect run_with_log(lines.join(ending) + ending)
    == (1, "", ["error: a record has 3 values, not 2, on line 6"])
}

test "so is a last row with no line break after it" {
  expect run_with_log("a,b\n1,2\n3") == (1, "", ["error: a record has 1 value, not 2, on line 3"])
}

// Among the good rows, none stands for a blank line. The rows after the bad one have any width.
test "the line that's named is where the first bad row starts" (
  width: Width,
  good: List<[Cell; 3]?>,
  bad: List<Cell>,
  later: List<List<Cell>>,
) {
  if bad.size == width or written(bad).is_empty() { return }
  ending = each("\n", "\r\n")
  names: List<Text> = [each("a", "\u{feff}a", "{ending}{ending}a", "\"a{ending}a\""), "b", "c"]
  var file = names[..width].join(",") + ending
  for row in good {
    file.add((if row is some(cells) { written(cells[..width]) } else { "" }) + ending)
  }

  line = file.count("\n") + 1
  file.add(written(bad))
  for row in later { file.add(ending + written(row)) }

  found = bad.size.with_noun("value", "values")
  expect run_with_log(file) == (1, "", ["error: a record has {found}, not {width}, on line {line}"])
}

test "the other errors about a file keep their words" {
  expect run_with_log("a,a\n1,2\n") == (1, "", [`error: two fields are called "a"`])
  expect run_with_log("a,b\n1,2\n3,\"") == (1, "", ["error: a quote isn't closed, on line 3"])
}

test "input with no rows has no header" {
  expect run_with_log(each("", "\n\n")) == (1, "", ["error: the input has no header row"])
}

const order_lines = """
  order,line,zip,city
  1,1,10115,Berln
  1,2,10115,Berlin
  2,1,10115,Berlin
  3,1,80331,Munich
  3,1,80331,Munich
  """

fn answers(input: [u8], arguments: List<Text>) -> List<Text> {
  (code, printed, log) = run_with_log(input, arguments)
  expect code == 0 and log.is_empty()
  section = printed.split_text("\n\n").get(1) else ""
  section.trim_prefix("Questions:\n").lines().map(line => copy line.trim())
}

test "questions are answered in the order of the arguments" {
  key = `rejected: (order, line) is a key (records 4 and 5 both have ("3", "1"))`
    + "; 1 exception in 5 records"
  dependency = `rejected: zip decides city (records 1 and 2 both have "10115", `
    + `but then "Berln" and "Berlin"); 1 exception in 5 records`
  expect answers(order_lines, ["--key", "order,line", "--dependency", "zip,city"])
    == [key, dependency]
  expect answers(order_lines, [
    "--dependency", "zip,city", "--key", "line,order", "--key", "order,line",
  ]) == [dependency, key]
}

test "a dependency's last name is its target" {
  expect answers(order_lines, ["--dependency", "city,order,zip"])
    == ["confirmed: (order, city) decides zip (checked 5 records, with 1 repeat)"]
}

test "names are written as in CSV" {
  expect answers("\"a,b\",c\n1,2\n", ["--key", `"a,b"`])
    == [`confirmed: "a,b" is a key (checked 1 record)`]

  cell = each(Cell.all.filter(cell => cell != :empty))
  expect answers("{cell.written},c\n1,2\n", ["--key", cell.written])
    == ["confirmed: {Rule.key([cell.value])} (checked 1 record)"]
}

fn complaint(arguments: List<Text>) -> Text {
  (code, printed, log) = run_with_log(order_lines, arguments)
  expect code == 1 and printed.is_empty()
  log.join("\n")
}

test "a bad question gets an error and no report" {
  expect complaint(["--key", "nope"]) == `error: no field is called "nope"`
  expect complaint(["--dependency", "city"]) == "error: a question has no fields: () decides city"
  expect complaint(["--dependency", "city,city"])
    == "error: a question has its target among its fields: city decides city"
}

test "so do names that aren't one row of CSV" {
  expected = "error: expected one row of field names after --key"
  expect complaint(["--key"]) == expected
  expect complaint(["--key", each("", "order\nline")]) == expected
  expect complaint(["--key", `"order`])
    == "error: the names after --key aren't CSV: a quote isn't closed"
}

test "so does any other argument" {
  other = each("--frob", "--help", "--", "orders.csv")
  expected = "error: unknown argument {other}; the options are --key and --dependency"
  expect complaint([other]) == expected
  expect complaint(["--key", "order", other, "line"]) == expected
}

test "an argument can't add lines to an error" {
  expect complaint(["a\nb"]).starts_with(`error: unknown argument "a\x0ab";`)
}

fn other_separator(name: Str) -> (u8, Text, List<Text>) {
  (1, "", ["error: the header has only one name, with {name} in it; only commas separate fields"])
}

test "a file with another separator is refused" {
  arguments: List<Text> = each([], ["--key", "id"])
  expect run_with_log("id;city\n1;a\n1;b\n", arguments) == other_separator("a semicolon")
  expect run_with_log("id\tcity\n1\ta\n1\tb\n", arguments) == other_separator("a tab")
  expect run_with_log("id|zip;city\n", arguments) == other_separator("a vertical bar")
}

test "if its names are quoted, it's refused as bad CSV" {
  expected = "error: there's text after a cell's closing quote, on line 1 "
    + "(a quote inside a quoted cell has to be doubled)"

  expect run_with_log(`"id";"city"` + each("", "\n")) == (1, "", [expected])
}

test "a semicolon can be in a value, or in one of several names" {
  expect run("a;b,c\n1;2,x\n").1
    .contains("a;b is a key (checked 1 record)\n  confirmed: c is a key")
  expect run("id\n1;a\n1;b\n").1.contains("confirmed: id is a key (checked 2 records)")
}

table Mark  | text: Str | separator: Str? {
  letter    | "a"       | none
  space     | " "       | none
  colon     | ":"       | none
  wide      | "；"      | none
  semicolon | ";"       | "a semicolon"
  tab       | "\t"      | "a tab"
  bar       | "|"       | "a vertical bar"
}

// With one name, the bad row or question would be an error too.
test "a header is refused just when its only name has a separator, and before anything else" (
  marks: List<Mark>,
  is_quoted: Bool,
) {
  name = "n" + marks.map(mark => mark.text).join("")
  header = if is_quoted { "\"{name}\"" } else { name }
  expect run("{header},other\n1,2\n").0 == 0 and run("other,{header}\n1,2\n").0 == 0

  if marks.filter_map(mark => mark.separator).first() is some(first) {
    rest = each("", "\n1\n", "\n1,2\n", "\n\"1")
    arguments: List<Text> = each([], ["--key", "nope"], ["--dependency", "n"])
    expect run_with_log(header + rest, arguments) == other_separator(first)
  } else {
    expect run("{header}\n1\n").0 == 0
  }
}
