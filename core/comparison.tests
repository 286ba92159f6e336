import ./helpers { pair }

test "they disprove a set of targets just when they disprove one of them" {
  both = pair("aaa", each("aaa", "aab", "abb", "bab"))
  fields: List<Field> = each([0], [1], [0, 1])
  targets: List<Target> = each([], [:identity], [:field(2)], [:field(0), :field(1)])
  expect Comparison.new(both).disproves_any(fields, TargetSet.of(targets))
    == targets.any(target => both.disproves(Candidate { fields, target }))
}

test "fields that are far apart aren't mistaken for each other" {
  comparison = Comparison.new(pair("a".repeat(130), "a".repeat(129) + "b"))
  field = each(1..130)
  expect comparison.disproves_any([0], TargetSet.of([:field(field)])) == (field == 129)
}
