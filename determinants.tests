import json
import ./tests/helpers { add_lines }

fn finder_after(lines: [Str], options: Options = Options {}) -> Finder {
  var finder = Finder.new(["order", "postal_code", "city"], options)
  add_lines(edit finder, lines)
  finder
}

fn orders() -> Finder {
  finder_after(["1,10115,Berlin", "2,10117,Berlin", "3,80331,Munich", "4,10115,Berlin"])
}

test "order number is unique, and postal code decides city" {
  report = orders().report()
  expect report.record_count == 4
  expect report.keys == [
    Finding {
      rule: Rule.key(["order"]),
      evidence: Evidence { status: :confirmed, checked: 4, repeats: 0 },
    },
  ]

  expect report.dependencies == [
    Finding {
      rule: Rule.dependency(["postal_code"], "city"),
      evidence: Evidence { status: :confirmed, checked: 4, repeats: 1 },
    },
  ]
}

test "each other idea comes with the records that disprove it" {
  rejections = orders().report().rejections
  expect rejections.map(each => (each.rule, each.first.number, each.second.number)) == [
    (Rule.key(["postal_code"]), 1, 4),
    (Rule.dependency(["postal_code"], "order"), 1, 4),
    (Rule.key(["city"]), 1, 2),
    (Rule.dependency(["city"], "order"), 1, 2),
    (Rule.dependency(["city"], "postal_code"), 1, 2),
    (Rule.key(["postal_code", "city"]), 1, 4),
    (Rule.dependency(["postal_code", "city"], "order"), 1, 4),
  ]

  expect rejections[0].second.values == ["4", "10115", "Berlin"]
}

test "a report can be taken partway, and a later record can overturn it" {
  var finder = orders()
  expect finder.report().dependencies.size == 1
  finder.add(["5", "10115", "Potsdam"])
  expect finder.report().dependencies.is_empty()
}

test "with no records, each field is a key on no evidence" {
  report = finder_after([]).report()
  expect report.keys.map(key => key.evidence.checked) == [0, 0, 0]
  expect report.dependencies.is_empty() and report.rejections.is_empty()
}

test "values are compared exactly, and an empty one is a value" {
  report = finder_after(["1,,Berlin", "01,,berlin"]).report()
  expect report.keys.map(key => key.rule) == [Rule.key(["order"]), Rule.key(["city"])]
}

test "a record of the wrong width is refused, and changes nothing" {
  var finder = orders()
  expect finder.add(["1", "10115"]) fails WrongWidth { expected: 3, found: 2 }
  expect finder.add(["1", "10115", "Berlin", ""]) fails WrongWidth { expected: 3, found: 4 }
  expect finder.report() == orders().report()
}

test "two fields can't share a name" {
  expect Finder.new(["a", "b", "a"]) fails DuplicateField { name: "a" }
}

test "a feed with no fields has no rules" {
  var finder = Finder.new([])
  finder.add([])
  report = finder.report()
  expect report.record_count == 1 and report.keys.is_empty() and report.rejections.is_empty()
}

test "a verdict on one rule is the report's finding or rejection" {
  finder = orders()
  report = finder.report()
  expect finder.verdict(Rule.key(["order"])) == :confirmed(report.keys[0])
  expect finder.verdict(Rule.key(["city", "postal_code", "city"]))
    == :rejected(report.rejections[5])
}

test "a verdict on a rule that follows from a smaller one has that one's finding" {
  finder = orders()
  key = finder.report().keys[0]
  expect finder.verdict(Rule.dependency(["order"], "city")) == :confirmed(key)
  expect finder.verdict(Rule.key(["order", "postal_code", "city"])) == :confirmed(key)
}

test "a key that outgrew its sample isn't confirmed" {
  finder = finder_after(["1,a,x", "2,a,x", "3,a,x"], Options { sample_size: 2 })
  expect finder.verdict(Rule.key(["order"])) is :unconfirmed(finding)
    and finding.evidence.checked == 2
}

test "of several unconfirmed findings, a verdict has the one that was checked most" {
  // Every order comes once and every postal code twice, so a sample of codes covers more records.
  finder =
    finder_after(["1,a,x", "2,a,x", "3,b,y", "4,b,y", "5,c,z", "6,c,z"], Options { sample_size: 2 })

  expect finder.verdict(Rule.dependency(["order"], "city")) is :unconfirmed(key)
    and key.evidence.checked == 2
  expect finder.verdict(Rule.dependency(["order", "postal_code"], "city")) is :unconfirmed(best)
    and best.rule == Rule.dependency(["postal_code"], "city")
    and best.evidence.checked == 4
}

test "of findings that were checked alike, a verdict has the one with the earliest fields" {
  finder = finder_after(["1,a,x", "2,b,y", "3,c,z"], Options { sample_size: 2 })
  expect finder.verdict(Rule.key(["city", "postal_code"])) is :unconfirmed(best)
    and best.rule == Rule.key(["postal_code"])
}

test "a rule past the size limit is untested, unless a known pair disproves it" {
  finder = finder_after(["1,a,x", "1,b,x", "2,a,x"], Options { max_set_size: 1 })
  expect finder.verdict(Rule.key(["order", "postal_code"])) == :untested
  expect finder.verdict(Rule.key(["order", "city"])) is :rejected(_)
}

test "a rule that can't be a candidate is untested until a pair or a finding settles it" {
  var finder = Finder.new(["zip", "city"])
  finder.add(["1", "a"])
  expect finder.verdict(Rule.key([])) == :untested

  finder.add(["1", "b"])
  expect "{finder.verdict(Rule.key([]))}" == "rejected: () is a key (records 1 and 2 both have ())"
  expect finder.verdict(Rule.dependency([], "zip")) == :untested
  expect "{finder.verdict(Rule.dependency(["zip", "city"], "city"))}"
    == "confirmed: city is a key (checked 2 records)"
}

test "a set that comes up again after its last candidate failed has to catch up again" {
  var finder = Finder.new(["a", "b", "c"], Options { sample_size: 4 })
  add_lines(edit finder, ["0,0,0", "0,1,0", "1,0,0"])
  expect "{finder.report()}".contains("  confirmed: (a, b) is a key (checked 3 records)\n")

  finder.add(["0", "0", "0"])
  expect finder.verdict(Rule.key(["a", "b"])) is :rejected(_)

  add_lines(edit finder, ["0,0,0", "0,2,1", "2,0,1"])
  expect "{finder.report()}".contains(
    "  unconfirmed: (a, b) decides c (checked 5 records, with 1 repeat; "
      + "missed records 5 to 6, before it was a candidate)\n"
  )
}

test "a verdict's rule can only name the feed's fields" {
  expect orders().verdict(Rule.key(["zip"])) fails UnknownField { name: "zip" }
  expect orders().verdict(Rule.dependency(["city"], "zip")) fails UnknownField { name: "zip" }
}

test "a report reads as sentences" {
  expect "{orders().report()}" == """
    4 records

    Keys:
      confirmed: order is a key (checked 4 records)

    Dependencies:
      confirmed: postal_code decides city (checked 4 records, with 1 repeat)

    Rejections:
      rejected: postal_code is a key (records 1 and 4 both have "10115")
      rejected: postal_code decides order (records 1 and 4 both have "10115", but then "1" and "4")
      rejected: city is a key (records 1 and 2 both have "Berlin")
      rejected: city decides order (records 1 and 2 both have "Berlin", but then "1" and "2")
      rejected: city decides postal_code (records 1 and 2 both have "Berlin", but then "10115" and "10117")
      rejected: (postal_code, city) is a key (records 1 and 4 both have ("10115", "Berlin"))
      rejected: (postal_code, city) decides order (records 1 and 4 both have ("10115", "Berlin"), but then "1" and "4")
    """
}

test "a section with nothing in it says so" {
  expect "{Finder.new([]).report()}"
    == "0 records\n\nKeys: none\n\nDependencies: none\n\nRejections: none"
}

test "a verdict only reads as confirmed when it is" {
  finder = finder_after(["1,a,x", "2,a,x", "3,a,x"], Options { sample_size: 2 })
  expect "{finder.verdict(Rule.dependency(["postal_code"], "city"))}"
    == "confirmed: postal_code decides city (checked 3 records, with 2 repeats)"
  expect "{finder.verdict(Rule.key(["order"]))}"
    == "unconfirmed: order is a key (checked 2 records; missed 1 outside its sample)"
  expect "{finder.verdict(Rule.dependency(["city"], "city"))}" == "untested"
  expect "{UnknownField { name: "zip" }}" == "no field is called \"zip\""
}

test "an unconfirmed finding says both kinds of record that it missed" {
  missed = Missed { unsampled: 1500, unseen: Span { first: 11, last: 70 } }
  evidence = Evidence { status: :unconfirmed(missed), checked: 10, repeats: 0 }
  expect "{Finding { rule: Rule.key(["a", "b"]), evidence }}"
    == "unconfirmed: (a, b) is a key (checked 10 records; missed 1,500 outside its sample, "
      + "and records 11 to 70, before it was a candidate)"
}

test "an unconfirmed finding only mentions the kind of record that it missed" {
  expect what_was_missed(Missed { unsampled: 1, unseen: none }) == "1 outside its sample"
  expect what_was_missed(Missed { unsampled: 0, unseen: Span { first: 7, last: 7 } })
    == "record 7, before it was a candidate"
}

test "a value can't add lines to a report" {
  verdict = finder_after(["1,a\n\u{9b},x", "2,a\n\u{9b},x"]).verdict(Rule.key(["postal_code"]))
  expect "{verdict}" == "rejected: postal_code is a key (records 1 and 2 both have \"a\\n\\u009b\")"
}

// These are what two of Windows-1252's apostrophes become in a feed that was read as Latin-1.
test "a rejection shows how two values differ, even by a control character" {
  finder = finder_after(["1,a,O\u{92}Fallon", "2,a,O\u{91}Fallon"])
  expect "{finder.verdict(Rule.dependency(["postal_code"], "city"))}".ends_with(
    `but then "O\u0092Fallon" and "O\u0091Fallon", which differ at character 2: U+0092 and U+0091)`
  )
}

// Whether a rejection prints the value safely, and in a way that gives back exactly that value.
fn reads_back(value: Text) -> Bool {
  var finder = Finder.new(["a"])
  for _ in 0..2 { finder.add([value]) }
  line = "{finder.verdict(Rule.key(["a"]))}"
  shown = line.trim_prefix("rejected: a is a key (records 1 and 2 both have ").trim_suffix(")")
  json.unquote(shown) == value and not shown.char_list().any(char => char.is_unsafe_to_print())
}

test "any value can be read back from a rejection" (value: Text) { expect reads_back(value) }

test "so can each character that's unsafe to print" {
  for code in 0..=0x10ffff {
    if Char.of(u32(code)) is some(char) and char.is_unsafe_to_print() {
      expect reads_back("\\{char}0")
    }
  }
}

// A data frame's index is exported under an empty name.
test "a name that's empty or has a comma is quoted" {
  expect "{Rule.key([""])}" == `"" is a key`
  expect "{Rule.dependency(["city, state", "street"], "zip")}"
    == `("city, state", street) decides zip`
}

test "a field's name can't add lines to a failure" {
  expect "{DuplicateField { name: "a\n" }}" == `two fields are called "a\n"`
  expect "{UnknownField { name: "a\n" }}" == `no field is called "a\n"`
}

test "a field's name can't add lines to a report, on either side of a rule" {
  expect "{Rule.key(["a\n"])}" == `"a\n" is a key`
  expect "{Rule.dependency(["a\r", "b\u{9b}"], "c\u{1b}")}"
    == `("a\r", "b\u009b") decides "c\u001b"`
}

// Most of these look like a piece of a rule's text, or like another name once it's printed.
const odd_names: List<Text> = [
  "a",
  "b",
  "",
  " ",
  "a ",
  "a, b",
  "a,",
  "(a, b)",
  "(a",
  "b)",
  "a decides b",
  "b decides a",
  "b is a key",
  "decides",
  `""`,
  `"a"`,
  `"a, b"`,
  "a\n",
  "a\t",
  `a\n`,
  `"a\n"`,
]

test "no two rules read alike" {
  var sets: List<List<Text>> = [[]], rules = Map<Text, Rule>()
  for first in odd_names { sets += [[first]] + odd_names.map(second => [first, second]) }
  for fields in sets {
    for rule in [Rule.key(fields)] + odd_names.map(target => Rule.dependency(fields, target)) {
      expect rules.get_or_insert("{rule}", rule) == rule
    }
  }
}

test "no name puts a control character in a rule or a failure" (name: Text) {
  text = "{Rule.dependency([name], name)} {DuplicateField { name }} {UnknownField { name }}"
  expect not text.char_list().any(char => char.is_unsafe_to_print())
}

// The report has a key, a dependency, and rejections of both kinds, so names and values come up in
// each place where they can.
test "nothing in a feed can put a control character in a report" {
  odd = each("\n", "\r", "\t", "\u{0}", "\u{1b}", "\u{7f}", "\u{9b}", "\u{2028}", "\u{202e}")
  var finder = Finder.new(["order{odd}", "postal_code{odd}", "city{odd}"])
  for record in ["1ax", "2bx", "3cy", "4ax"] {
    finder.add(record.char_list().map(letter => "{letter}{odd}"))
  }

  lines = "{finder.report()}".split('\n').list()
  expect lines.size == "{orders().report()}".split('\n').count()
  expect not lines.any(line => line.char_list().any(char => char.is_unsafe_to_print()))
}

// The duplicates are 2,000 records apart, so a sample of 100 that was chosen by position or by
// chance would seldom hold both. One that's chosen by value misses all 400 with a chance under
// 1e-9.
test "a small sample finds duplicates that are far apart" {
  var finder = Finder.new(["order"], Options { sample_size: 100, seed: each(0, 1, 2, 3, 4) })
  for n in 0..2400 { finder.add(["{n % 2000}"]) }
  expect finder.verdict(Rule.key(["order"])) is :rejected(found)
    and found.second.number == found.first.number + 2000
}

test "a duplicate outside the sample leaves a key unconfirmed, and a larger sample finds it" {
  lines = List.filled_by(500, n => "{n},a,x") + ["250,a,x"]
  key = Rule.key(["order"])
  expect finder_after(lines.map(line => line[..]), Options { sample_size: 5 }).verdict(key)
    is :unconfirmed(_)
  expect finder_after(lines.map(line => line[..]), Options { sample_size: 500 }).verdict(key)
    is :rejected(_)
}
