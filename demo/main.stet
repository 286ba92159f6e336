// Reads CSV with a header row from standard input, and prints what it finds.

import csv
import determinants { Finder }
import error
import io
import system

fn main() {
  var reader = csv.chunk_reader(',', system.no_limit)
  var finder: Finder? = none
  while io.read_stdin_chunk() is some(chunk) { add_rows(edit finder, reader.add(chunk)) }
  add_rows(edit finder, reader.end())

  finished = finder else fail error.other("the input has no header row")
  Console.print("{finished.report()}")
}

// The first row names the fields, so there's no finder until it has come.
fn add_rows(edit finder: Finder?, take rows: List<List<Text>>) {
  for row in take rows {
    if edit finder is some(started) { started.add(row) } else { finder = Finder.new(row) }
  }
}
