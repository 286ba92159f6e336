// Tests that the text of a rejected dependency shows where its two values first differ.

import determinants { Finder, Rule }

fn finder_with(first_city: Str, second_city: Str) -> Finder {
  var finder = Finder.new(["zip", "city"])
  for city in [first_city, second_city] { finder.add(["1", copy city]) }
  finder
}

fn rejection(first_city: Str, second_city: Str) -> Text {
  "{finder_with(first_city, second_city).verdict(Rule.dependency(["zip"], "city"))}"
}

test "a no-break space is pointed out in both the verdict and the report" {
  expected = "rejected: zip decides city (records 1 and 2 both have \"1\", but then \"New York\" "
    + "and \"New\u{a0}York\", which differ at character 4: U+0020 and U+00A0)"

  expect rejection("New York", "New\u{a0}York") == expected
  expect "{finder_with("New York", "New\u{a0}York").report()}".lines().last_items(3)
    == ["Rejections:", `  rejected: zip is a key (records 1 and 2 both have "1")`, "  {expected}"]
}

test "a value that has run out has the end" {
  expect rejection("Berlin", "Berlin\u{200b}")
    .ends_with(", which differ at character 7: the end and U+200B)")
  expect rejection("Berlin\u{200b}", "Berlin")
    .ends_with(", which differ at character 7: U+200B and the end)")
}

test "an accent that's a separate mark is told from one that isn't" {
  expect rejection("K\u{f6}ln", "Ko\u{308}ln")
    .ends_with(", which differ at character 2: U+00F6 and U+006F)")
}

test "characters are code points, however many bytes they take" {
  expect rejection("\u{1f600}\u{1f600}", "\u{1f600}\u{1f601}")
    .ends_with(", which differ at character 2: U+1F600 and U+1F601)")
}

test "characters are counted before they're escaped" {
  expect rejection(`a"`, "a\"\u{200f}")
    .ends_with(`but then "a\"" and "a\"\u200f", which differ at character 3: the end and U+200F)`)
}

test "nothing is added if the first difference is in ASCII" {
  expect rejection("K\u{f6}ln 1", "K\u{f6}ln 2").ends_with("\"K\u{f6}ln 1\" and \"K\u{f6}ln 2\")")
  expect rejection("Berlin", "Berlin ").ends_with(`"Berlin" and "Berlin ")`)
  expect rejection("", "x\u{e9}").ends_with("\"\" and \"x\u{e9}\")")
}
