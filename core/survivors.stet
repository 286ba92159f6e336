// Gathers the candidates that nothing has disproved, each with the evidence of its watch or its
// question.

part of tracker

pub data Survivor { candidate: Candidate, evidence: Evidence }

// Returns each standing candidate with its best evidence, in no particular order.
pub fn Tracker.survivors(self) -> List<Survivor> {
  proved require @is_between_calls()

  claim every survivor in result { survivor.is_honest(@feed) and @vouches_for(survivor) }
  claim every candidate: Candidate {
    if @search.stands(candidate) {
      any survivor in result { survivor.candidate == candidate }
    }
  }

  claim every survivor in result { @confirms_if_asked(survivor) }

  all_fields: List<Field> = List.filled_by(@search.field_count, field => field)
  prove every field in 0..@search.field_count {
    all_fields[field] == field and all_fields.has(field)
  }

  asked = @asked_survivors()
  @survivors_among(all_fields).map(survivor => best_of(survivor, asked))
}

// A question on the same candidate stands in for a watch, unless it was checked less.
fn best_of(survivor: Survivor, asked: [Survivor]) -> Survivor {
  same = asked.first_where(each => each.candidate == survivor.candidate) else return survivor
  if same.evidence.checked >= survivor.evidence.checked { same } else { survivor }
}

// Returns each question that hasn't been rejected, with its own evidence.
pub fn Tracker.asked_survivors(self) -> List<Survivor> {
  proved require @is_between_calls()

  claim every survivor in result { survivor.is_honest(@feed) and @vouches_for(survivor) }
  claim every survivor in result {
    any question in @questions.items { survivor.is_of(question) }
  }

  claim every question in @questions.items {
    if question.pair is none {
      any survivor in result { survivor.is_of(question) }
    }
  }

  @questions.items.filter_map(question => if question.pair is none {
    survivor_of(question)
  } else {
    none
  })
}

pub fn survivor_of(question: Question) -> Survivor {
  proved require question.pair is none

  claim result.is_of(question) and result.is_honest(question.feed())

  Survivor { candidate: question.candidate(), evidence: question.evidence() }
}

// Returns the standing candidates that have no fields but these, with their watches' evidence. On a
// wide feed that's far fewer than all of them.
pub fn Tracker.survivors_among(self, fields: [Field]) -> List<Survivor> {
  proved require @is_between_calls()

  claim every survivor in result { survivor.is_honest(@feed) and @vouches_for(survivor) }
  claim every survivor in result { @has_watch_for(survivor) }
  claim every candidate: Candidate {
    if @search.stands(candidate) and is_among(candidate.fields, fields) {
      any survivor in result { survivor.candidate == candidate }
    }
  }

  var found = List<Survivor>()
  for done, watch in @watches.items {
    invariant every candidate: Candidate {
      if @search.stands(candidate)
          and is_among(candidate.fields, fields)
          and any i in 0..done { @watches.items[i].fields() == candidate.fields } {
        any survivor in found { survivor.candidate == candidate }
      }
    }

    invariant every survivor in found {
      survivor.is_honest(@feed) and @vouches_for(survivor) and @has_watch_for(survivor)
    }

    if not watch.fields().all(field => fields.has(field)) { continue }
    standing = @search.standing[watch.fields()]
    evidence = @watches.evidence(done)
    spec before = found
    for at, target in watch.targets() {
      invariant before.is_prefix_of(found)
      invariant every survivor in found {
        survivor.is_honest(@feed) and @vouches_for(survivor) and @has_watch_for(survivor)
      }

      invariant every done_target in watch.targets()[..at] {
        if standing.has(done_target) {
          any survivor in found {
            survivor.candidate.fields == watch.fields() and survivor.candidate.target == done_target
          }
        }
      }

      if not standing.has(target) { continue }
      candidate = Candidate { fields: watch.fields(), target }
      proof evidence_is_true(watch, evidence, target, @feed, @options.seed)
      proof survivor_holds_between_neighbors(self, candidate)
      found.push(Survivor { candidate, evidence })
    }
  }

  found
}

pub spec fn Survivor.is_honest(self, feed: [Record]) -> Bool {
  @evidence.accounts_for(feed.size)
    and supports(@evidence, @candidate, feed)
    and if @evidence.status is :confirmed { @candidate.holds_in(feed) }
}

pub spec fn Survivor.is_of(self, question: Question) -> Bool {
  @candidate == question.candidate()
    and question.has_evidence(@evidence)
    and (@evidence.status is :confirmed) == question.is_within_limit()
}

// Whether no known pair breaks the candidate, nor any two records in a row, and the evidence is a
// watch's or a question's.
pub spec fn Tracker.vouches_for(self, survivor: Survivor) -> Bool {
  not @search.is_disproved(survivor.candidate)
    and survivor.candidate.holds_between_neighbors(@feed)
    and survivor.evidence.saw_ends(@options.sample_size, @feed.size)
    and (@has_watch_for(survivor) or any question in @questions.items { survivor.is_of(question) })
}

// Whether the survivor is confirmed, if a question on its candidate is.
pub spec fn Tracker.confirms_if_asked(self, survivor: Survivor) -> Bool {
  every question in @questions.items {
    if question.candidate() == survivor.candidate
        and question.pair is none
        and question.is_within_limit() {
      survivor.evidence.status is :confirmed
    }
  }
}

// Whether the candidate stands, and the evidence is that of the watch on its fields.
pub spec fn Tracker.has_watch_for(self, survivor: Survivor) -> Bool {
  @search.stands(survivor.candidate) and any watch in @watches.items {
    watch.fields() == survivor.candidate.fields and watch.has_evidence(survivor.evidence)
  }
}

pub spec fn is_among(chosen: [Field], fields: [Field]) -> Bool {
  every field in chosen { fields.has(field) }
}
