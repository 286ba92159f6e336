import ./hashing { HashedRecord }
import ./records { Pair, Record }

// Makes a record with one field for each character of the text.
pub fn record(number: Size, letters: Str) -> Frozen<Record> {
  Frozen.of(Record { number, values: letters.char_list().map(letter => "{letter}") })
}

pub fn pair(first: Str, second: Str) -> Pair {
  Pair { first: record(1, first), second: record(2, second) }
}

pub fn hashed(number: Size, letters: Str) -> HashedRecord {
  HashedRecord.new(record(number, letters).into_owned(), 0)
}
