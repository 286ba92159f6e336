// Why two records' joined values are equal just when the values are.

part of tally

spec fn joining_of(record: Record, fields: [Field]) -> [u8] {
  last = fields.last() else return []
  joining_of(record, fields[..fields.size - 1]) + value_bytes(record, last) + [end_mark]
}

spec fn value_bytes(record: Record, field: Field) -> [u8] {
  claim not result.has(end_mark) by { text_has_no_end_mark(result) }

  if field < record.values.size { record.values[field].bytes } else { [] }
}

proof fn text_has_no_end_mark(text: [u8]) {
  require is_utf8(text)
  decreases text.size

  claim not text.has(end_mark)

  if not text.is_empty() { text_has_no_end_mark(text[utf8_width(text[0])..]) }
}

spec fn is_joined(joint: [u8], record: Record, fields: [Field]) -> Bool {
  joint == joining_of(record, fields) and every field in fields { field < record.values.size }
}

proof fn joining_loses_nothing(a: Record, b: Record, fields: [Field]) {
  require every field in fields { field < a.values.size and field < b.values.size }

  about joining_of(a, fields), joining_of(b, fields)

  claim (joining_of(a, fields) == joining_of(b, fields)) == same_in(a, b, fields)

  if fields.last() is some(last) {
    rest = fields[..fields.size - 1]
    joining_loses_nothing(a, b, rest)
    if joining_of(a, fields) == joining_of(b, fields) {
      last_value_is_clear(
        joining_of(a, rest),
        value_bytes(a, last),
        joining_of(b, rest),
        value_bytes(b, last),
      )
    }
  }
}

proof fn last_value_is_clear(before_a: [u8], a: [u8], before_b: [u8], b: [u8]) {
  require before_a + a + [end_mark] == before_b + b + [end_mark]
  require not a.has(end_mark), not b.has(end_mark)
  require before_a.is_empty() or before_a[before_a.size - 1] == end_mark
  require before_b.is_empty() or before_b[before_b.size - 1] == end_mark

  claim before_a == before_b and a == b

  whole = before_a + a + [end_mark]

  // If either value were the longer, it would have the mark that comes before the other.
  prove if before_a.size < before_b.size {
    whole[before_b.size - 1] == a[before_b.size - 1 - before_a.size]
  }

  // And the other way around.
  prove if before_b.size < before_a.size {
    whole[before_a.size - 1] == b[before_a.size - 1 - before_b.size]
  }
}
