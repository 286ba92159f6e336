import determinants { Finder }

// Adds a record for each line, whose values are separated by commas.
pub fn add_lines(edit finder: Finder, lines: [Str]) {
  for line in lines { finder.add(line.split(',').map(value => copy value)) }
}

// Returns the text of each answer in the finder's report.
pub fn answers(finder: Finder) -> List<Text> { finder.report().answers.map(answer => "{answer}") }
