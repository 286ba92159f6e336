// Reads CSV with a header row from standard input, and prints what it finds. It takes any
// number of questions, as `--key order,line` or `--dependency postal_code,city`.

import csv
import determinants { Finder, Rule, WrongWidth }
import error
import io
import streams
import system

// A row's line is the one that it starts on, since a quoted value can carry it over several.
type BadRow { problem: WrongWidth, line: Int }

BadRow is Shown {
  fn text(self) -> Text { "{@problem}, on line {@line}" }
}

// A file that has one of these between its fields would be taken as a single column.
table Separator | char: Char | words: Str {
  semicolon     | ';'        | "a semicolon"
  tab           | '\t'       | "a tab"
  vertical_bar  | '|'        | "a vertical bar"
}

type NotCommas { separator: Separator }

NotCommas is Shown {
  fn text(self) -> Text {
    "the header has only one name, with {@separator.words} in it; only commas separate fields"
  }
}

fn main() {
  questions = questions_in(Env.args().map(argument => "{argument}"))
  var lines = streams.LineReader.new(system.no_limit)
  var reader = csv.line_reader_with(csv.Options { max_row_bytes: system.no_limit })
  var finder: Finder? = none
  while lines.next(() => io.read_stdin_chunk()) {
    match reader.add_line(lines.line_with_ending()) {
      :row => add_row(edit finder, reader.row, reader.line, questions)
      :need_input => if not reader.is_mid_row() { add_blank_line(edit finder) }
      :invalid(kind) => fail csv.ParseError { line: reader.error_line(), kind }
    }
  }

  if reader.end() is :invalid(kind) { fail csv.ParseError { line: reader.error_line(), kind } }
  finished = finder else fail error.other("the input has no header row")
  Console.print("{finished.report()}")
}

fn questions_in(arguments: [Text]) -> List<Rule> {
  var questions = List<Rule>()
  for pair in arguments.chunks(2) {
    option = pair[0]
    if option != "--key" and option != "--dependency" {
      fail error.other("unknown argument {option}; the options are --key and --dependency")
    }

    var names = names_in(option, pair.get(1) else "")
    target = if option == "--dependency" { names.pop() } else { none }
    questions.push(Rule { fields: names, target })
  }

  questions
}

fn names_in(option: Str, written: Str) -> List<Text> {
  rows = csv.rows(written, ',') catch problem {
    fail error.other("the names after {option} aren't CSV: {problem.kind.message()}")
  }

  [names] = rows else fail error.other("expected one row of field names after {option}")
  names
}

// The first row names the fields, so there's no finder until it has come.
fn add_row(edit finder: Finder?, row: [Text], line: Int, questions: [Rule]) {
  if edit finder is some(started) {
    started.add(row) catch problem { fail BadRow { problem, line } }
  } else {
    if row is [name] and first_separator(name) is some(separator) { fail NotCommas { separator } }
    finder = Finder.with_questions(row, questions)
  }
}

fn first_separator(name: Str) -> Separator? {
  for char in name.chars {
    if Separator.all.first_where(each => each.char == char) is some(found) { return found }
  }

  none
}

// The reader skips a blank line, but with one column that's how an empty value is written.
fn add_blank_line(edit finder: Finder?) {
  if edit finder is some(started) and started.fields.size == 1 { started.add([""]) }
}
