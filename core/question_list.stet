// The questions that a tracker has been asked. Each gives the search the pair that rejects it, and
// is shown the search's pairs in turn, since past its limit it may miss its own.

import ./question { Question }
import ./records { Candidate, Pair, Record }
import ./search { Search }

pub type QuestionList {
  // In the order that they were asked.
  pub readonly items: List<Question> = [],
  // How many of the search's pairs they have been shown.
  pairs_followed: Size = 0,
}
  claim @items.all_distinct(question => question.candidate())

pub fn QuestionList.new() -> QuestionList { QuestionList {} }

pub fn QuestionList.about(self, candidate: Candidate) -> read Question? {
  @items.first_where(question => question.candidate() == candidate)
}

// Adds a question that has caught up with the feed, and shows it the pairs that the rest have seen.
pub fn QuestionList.add(
  edit self,
  take question: Question,
  edit search: Search,
  feed: ProofOnly<List<Record>>,
) {
  proved require search.is_complete() and search.is_from(feed)
  proved require @has_checked(feed) and @has_reported_to(search) and question.feed() == feed
  proved require every each in @items { each.candidate() != question.candidate() }

  claim search.is_complete() and search.is_from(feed) and search.has_grown_from(old search)
  claim @has_checked(feed) and @has_reported_to(search)
  claim are_same_questions(@items, old @items + [old question])
  claim @spare_pairs(search) <= (old self).spare_pairs(old search)

  if question.pair is some(pair) { search.adopt(pair) }
  consider_each(edit question, search.pairs[..@pairs_followed])
  @items.push(question)
}

// Has each question check the next record, and gives the search the pairs that they find.
pub fn QuestionList.check(
  edit self,
  record: Frozen<Record>,
  edit search: Search,
  feed: ProofOnly<List<Record>>,
) {
  proved require search.is_complete() and search.is_from(feed) and record.number == feed.size
  proved require @has_reported_to(search)
  proved require every question in @items { question.feed() + [record.value] == feed }

  claim search.is_complete() and search.is_from(feed) and search.has_grown_from(old search)
  claim @has_checked(feed) and @has_reported_to(search) and are_same_questions(@items, old @items)
  claim @spare_pairs(search) <= (old self).spare_pairs(old search)

  for at, edit question in @items {
    invariant search.is_complete() and search.is_from(feed) and search.has_grown_from(old search)
    invariant are_same_questions(@items, old @items)
    invariant every i, each in @items {
      has_pair_of(search, each)
        and if i < at { each.feed() == feed } else { each.feed() + [record.value] == feed }
    }

    if question.check(record) is some(pair) { search.adopt(pair) }
  }
}

// Has each question consider a pair from elsewhere, and gives that to the search if it rejects any.
pub fn QuestionList.consider(
  edit self,
  pair: Pair,
  edit search: Search,
  feed: ProofOnly<List<Record>>,
) {
  proved require search.is_complete() and search.is_from(feed) and pair.is_from(feed)
  proved require @has_checked(feed) and @has_reported_to(search)

  claim search.is_complete() and search.is_from(feed) and search.has_grown_from(old search)
  claim @has_checked(feed) and @has_reported_to(search) and are_same_questions(@items, old @items)
  claim every question in @items { has_considered(question, [pair]) }
  claim @spare_pairs(search) <= (old self).spare_pairs(old search)

  for at, edit question in @items {
    invariant search.is_complete() and search.is_from(feed) and search.has_grown_from(old search)
    invariant every i, each in @items {
      each.feed() == feed
        and has_pair_of(search, each)
        and if i < at { has_considered(each, [pair]) }
    }

    if question.consider(pair) { search.adopt(pair) }
  }
}

// Has each question consider the pairs that the search has gained since the last call.
pub fn QuestionList.follow(edit self, search: Search, feed: ProofOnly<List<Record>>) {
  proved require search.is_from(feed) and @has_checked(feed) and @has_reported_to(search)

  claim @has_checked(feed) and @has_reported_to(search) and are_same_questions(@items, old @items)
  claim @has_followed(search) and @spare_pairs(search) <= (old self).spare_pairs(search)

  for at, edit question in @items {
    invariant every i, each in @items {
      each.feed() == feed
        and has_pair_of(search, each)
        and has_considered(
          each,
          if i < at { search.pairs[..] } else { search.pairs[..@pairs_followed] },
        )
    }

    consider_each(edit question, search.pairs[@pairs_followed..])
  }

  @pairs_followed = search.pairs.size
}

// The first of these pairs to break the question is the one that rejects it.
fn consider_each(edit question: Question, pairs: [Pair]) {
  proved require every pair in pairs { pair.is_from(question.feed()) }

  claim question.has_come_from(old question) and question.feed() == (old question).feed()
  claim has_considered(question, pairs)
  claim question.pair == (old question).pair or (question.pair is some(pair) and pairs.has(pair))

  for pair in pairs { question.consider(pair) }
}

pub spec fn QuestionList.has_checked(self, feed: [Record]) -> Bool {
  every question in @items { question.feed() == feed }
}

// Whether the search has each question's pair. It may have others that they're yet to be shown.
pub spec fn QuestionList.has_reported_to(self, search: Search) -> Bool {
  @pairs_followed <= search.pairs.size and every question in @items {
    has_pair_of(search, question) and has_considered(question, search.pairs[..@pairs_followed])
  }
}

// Whether each question that any of the search's pairs breaks has been rejected.
pub spec fn QuestionList.has_followed(self, search: Search) -> Bool {
  every question in @items { has_considered(question, search.pairs) }
}

// Whether the question is rejected if any of these pairs breaks it.
spec fn has_considered(question: Question, pairs: [Pair]) -> Bool {
  question.pair is not none or every pair in pairs { not pair.breaks(question.candidate()) }
}

spec fn has_pair_of(search: Search, question: Question) -> Bool {
  if question.pair is some(pair) { search.pairs.has(pair) }
}

pub spec fn are_same_questions(questions: [Question], earlier: [Question]) -> Bool {
  questions.size == earlier.size and every at, each in questions { each.has_come_from(earlier[at]) }
}

spec fn QuestionList.rejected_count(self) -> Int {
  @items.count(question => question.pair is not none)
}

// How many more pairs the search has than there are rejections, of candidates and of questions.
pub spec fn QuestionList.spare_pairs(self, search: Search) -> Int {
  search.pairs.size - search.rejected.size - @rejected_count()
}
