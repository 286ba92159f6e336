// Puts results into words for people to read.

part of determinants

import json

pub Rule is Shown {
  fn text(self) -> Text {
    subject = together(@fields.map(show_name))
    if @target is some(name) { "{subject} decides {show_name(name)}" } else { "{subject} is a key" }
  }
}

pub Finding is Shown {
  fn text(self) -> Text {
    var support = "checked {@evidence.checked.with_noun("record", "records")}"
    if @rule.target is not none {
      support.add(", with {@evidence.repeats.with_noun("repeat", "repeats")}")
    }

    match @evidence.status {
      :confirmed => "confirmed: {@rule} ({support})"
      :unconfirmed(missed) => "unconfirmed: {@rule} ({support}; missed {what_was_missed(missed)})"
    }
  }
}

pub Rejection is Shown {
  fn text(self) -> Text {
    both = "records {@first.number} and {@second.number}"
    var reason = "{both} both have {@show(@first.value, @rule.fields)}"
    if @rule.target is some(name) {
      at = @column(name)
      reason.add(", but then {contrast(@first.values[at], @second.values[at])}")
    }

    "rejected: {@rule} ({reason})"
  }
}

pub Verdict is Shown {
  fn text(self) -> Text {
    match self {
      :confirmed(found) | :unconfirmed(found) => "{found}"
      :rejected(rejected) => "{rejected}"
      :untested => "untested"
    }
  }
}

pub Answer is Shown {
  fn text(self) -> Text {
    match self {
      :confirmed(found) | :unconfirmed(found) => "{found}"
      :rejected(rejected, exceptions) => "{rejected}; {how_many(exceptions)}"
    }
  }
}

pub Report is Shown {
  fn text(self) -> Text {
    var out = @record_count.with_noun("record", "records")
    if not @answers.is_empty() { add_section(edit out, "Questions", @answers) }
    add_section(edit out, "Keys", @keys)
    add_section(edit out, "Dependencies", @dependencies)
    add_section(edit out, "Rejections", @rejections)
    out
  }
}

fn add_section<T: Shown>(edit out: Text, title: Str, items: [T]) {
  out.add("\n\n{title}:")
  if items.is_empty() { out.add(" none") }
  for item in items { out.add("\n  {item}") }
}

fn how_many(exceptions: Exceptions) -> Text {
  count = exceptions.count.with_noun("exception", "exceptions")
  records = exceptions.record_count.with_noun("record", "records")
  if exceptions.is_lower_bound { "at least {count} in {records}" } else { "{count} in {records}" }
}

fn what_was_missed(missed: Missed) -> Text {
  var parts = List<Text>()
  if missed.unsampled > 0 {
    parts.push("{missed.unsampled.with_commas()} outside its sample")
  }

  if missed.unseen is some(span) {
    numbers = if span.first == span.last {
      "record {span.first}"
    } else {
      "records {span.first} to {span.last}"
    }

    parts.push("{numbers}, before it was a candidate")
  }

  parts.join(", and ")
}

fn Rejection.show(self, record: Record, names: [Text]) -> Text {
  together(names.map(name => quoted(record.values[@column(name)])))
}

fn Rejection.column(self, name: Text) -> Field {
  @header.value.find(name) else panic("a rejection's header has its rule's fields")
}

// Shows two values that differ. A character outside ASCII may be invisible or look like another,
// so if either value has one where they first differ, that place is spelled out.
fn contrast(first: Str, second: Str) -> Text {
  var out = "{quoted(first)} and {quoted(second)}"
  common = first.common_prefix(second)
  in_first = first[common.size..].chars.first()
  in_second = second[common.size..].chars.first()
  if is_beyond_ascii(in_first) or is_beyond_ascii(in_second) {
    out.add(", which differ at character {common.char_count() + 1}: ")
    out.add("{show_char(in_first)} and {show_char(in_second)}")
  }

  out
}

fn is_beyond_ascii(next: Char?) -> Bool { next is some(char) and Int(char) > 0x7f }

fn show_char(next: Char?) -> Text {
  if next is some(char) { "U+{Int(char).hex(4).upper_ascii()}" } else { "the end" }
}

// A name is quoted unless it's one plain word, so that it's clear where it starts and ends.
fn show_name(name: Text) -> Text {
  needs_quotes = name.is_empty() or name.char_list().any(char => {
    char is ',' | '(' | ')' | '"' or char.is_space() or char.is_unsafe_to_print()
  })

  if needs_quotes { quoted(name) } else { name }
}

// Writes a JSON string, so that an empty text or a stray space can be seen. What's unsafe to print
// is escaped too, and not replaced, since it may be all that tells two texts apart.
fn quoted(text: Str) -> Text {
  var out = ""
  for char in json.quote(text).chars {
    if char.is_unsafe_to_print() {
      for unit in "{char}".to_utf16() { out.add("\\u{Int(unit).hex(4)}") }
    } else {
      out.push_char(char)
    }
  }

  out
}

fn together(words: [Text]) -> Text {
  if words is [only] { only } else { "({words.join(", ")})" }
}
