// Tests that the text of a rejected dependency shows where its two values first differ.

import determinants { Finder, Rule }

fn finder_with(first_city: Str, second_city: Str) -> Finder {
  var finder = Finder.new(["zip", "city"])
  for city in [first_city, second_city] { finder.add(["1", copy city]) }
  finder
}

fn rejection(first_city: Str, second_city: Str) -> Text {
  "{finder_with(first_city, second_city).verdict(Rule.dependency(["zip"], "city"))}"
}

test "a no-break space is pointed out in both the verdict and the report" {
  expected = "rejected: zip decides city (records 1 and 2 both have \"1\", but then \"New York\" "
    + "and \"New\u{a0}York\", which differ at character 4: U+0020 and U+00A0)"

  expect rejection("New York", "New\u{a0}York") == expected
  expect "{finder_with("New York", "New\u{a0}York").report()}".lines().last_items(3)
    == ["Rejections:", `  rejected: zip is a key (records 1 and 2 both have "1")`, "  {expected}"]
}

test "a value that has run out has the end" {
  expect rejection("Berlin", "Berlin\u{200b}")
    .ends_with(", which differ at character 7: the end and U+200B)")
  expect rejection("Berlin\u{200b}", "Berlin")
    .ends_with(", which differ at character 7: U+200B and the end)")
}

test "an accent that's a separate mark is told from one that isn't" {
  expect rejection("K\u{f6}ln", "Ko\u{308}ln")
    .ends_with(", which differ at character 2: U+00F6 and U+006F)")
}

test "characters are code points, however many bytes they take" {
  expect rejection("\u{1f600}\u{1f600}", "\u{1f600}\u{1f601}")
    .ends_with(", which differ at character 2: U+1F600 and U+1F601)")
}

test "characters are counted before they're escaped" {
  expect rejection(`a"`, "a\"\u{200f}")
    .ends_with(`but then "a\"" and "a\"\u200f", which differ at character 3: the end and U+200F)`)
}

test "nothing is added if the first difference is in ASCII" {
  expect rejection("K\u{f6}ln 1", "K\u{f6}ln 2").ends_with("\"K\u{f6}ln 1\" and \"K\u{f6}ln 2\")")
  expect rejection("Berlin", "Berlin ").ends_with(`"Berlin" and "Berlin ")`)
  expect rejection("", "x\u{e9}").ends_with("\"\" and \"x\u{e9}\")")
}

// What the rule adds for two values, worked out a position at a time.
fn expected_addition(first: Str, second: Str) -> Text {
  for at in 0..max(first.char_count(), second.char_count()) {
    codes = [first, second].map(value => value.char_list().get(at).map(char => Int(char)))
    if codes[0] == codes[1] { continue }
    if codes.all(code => code is none or code is some(0..=127)) { return "" }
    words = codes.map(code => if code is some(n) { "U+{hexadecimal(n)}" } else { "the end" })
    return ", which differ at character {at + 1}: {words.join(" and ")}"
  }

  panic("the values are the same")
}

fn hexadecimal(n: Int, width: Int = 4) -> Text {
  if n == 0 and width <= 0 { return "" }
  "{hexadecimal(n / 16, width - 1)}{Char("0123456789ABCDEF"[n % 16])}"
}

// Returns what comes between the last value and the closing parenthesis.
fn addition(rejected: Str) -> Text {
  (_, ending) = rejected.cut_last('"')
  (ending else panic("a rejection quotes a value")).trim_suffix(")")
}

test "any two values are told apart at their first difference" (start: Text, a: Text, b: Text) {
  if a == b { return }
  expect addition(rejection(start + a, start + b)) == expected_addition(start + a, start + b)
}

// These are at the edges of ASCII and of each size in UTF-8, or are escaped, or share all but their
// last byte with another.
const odd_characters =
  "\u{0}a\"\u{7f}\u{80}\u{a0}\u{7ff}\u{800}\u{200b}\u{200f}\u{ffff}\u{10000}\u{10001}\u{10ffff}"

test "so are all the short values of odd characters" {
  pieces: List<Text> = [""] + odd_characters.char_list().map(char => "{char}")
  values = Set.of(pieces.flat_map(start => pieces.map(end => start + end)))
  for first in values {
    for second in values {
      if first != second {
        expect addition(rejection(first, second)) == expected_addition(first, second)
      }
    }
  }
}

table Value   | written: Str {
  latin       | "a"
  cyrillic    | "\u{430}"
  with_space  | "a "
  with_accent | "a\u{301}"
}

test "each rejection in a report is about its own target's values" (rows: List<[Value; 3]>) {
  var finder = Finder.new(["a", "\u{430}", "c"])
  for row in rows { finder.add(row.map(value => copy value.written)) }
  for rejected in finder.report().rejections {
    if rejected.rule.target is some(name) {
      at = finder.fields.find(name) else panic("a target is a field")
      expect addition("{rejected}")
        == expected_addition(rejected.first.values[at], rejected.second.values[at])
    } else {
      expect not "{rejected}".contains("differ")
    }
  }
}
