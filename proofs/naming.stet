// Carries what's proved of candidates, whose fields are positions, over to rules, whose fields are
// names.

part of determinants

// Whether the rule says by name what the candidate says by position.
spec fn Rule.means(self, names: [Text], candidate: Candidate) -> Bool {
  (every field in candidate.fields { field < names.size and @fields.has(names[field]) })
    and (every name in @fields {
      any field in candidate.fields { names[field] == name }
    })
    and match candidate.target {
      :identity => @target is none
      :field(field) => field < names.size and @target == names[field]
    }
}

spec fn Rule.acts_as(self, names: [Text], candidate: Candidate) -> Bool {
  every a: Record {
    every b: Record { @is_broken_by(names, a, b) == candidate.is_broken_by(a, b) }
  }
}

proof fn meaning_decides_breaking(rule: Rule, names: [Text], candidate: Candidate) {
  require are_distinct(names), rule.means(names, candidate)

  claim rule.acts_as(names, candidate)
}

proof fn following_carries_over(names: [Text], rule: Rule, candidate: Candidate) {
  require are_distinct(names), rule.means(names, candidate)

  claim every other: Rule {
    if other.means(names, candidate) { other.is_same_as(rule) }
  }

  claim every other: Rule {
    every listed: Candidate {
      if other.means(names, listed) { rule.follows_from(other) == candidate.follows_from(listed) }
    }
  }
}

proof fn search_answers_for_it(finder: Finder, rule: Rule, candidate: Candidate) {
  require finder.answers_for(rule),
    rule.means(finder.fields, candidate),
    is_rising(candidate.fields)

  claim finder.tracker.search.answers_for(candidate)

  pigeonhole(candidate.fields, field => finder.fields.get(field) else "", rule.fields)
}

spec fn positions(names: [Text], chosen: [Text]) -> [Field] {
  claim is_rising(result) and result.size <= names.size
  claim every field: Field {
    result.has(field) == (field < names.size and chosen.has(names[field]))
  }

  last = names.last() else return []
  before = positions(names[..names.size - 1], chosen)
  if chosen.has(last) { before + [names.size - 1] } else { before }
}

spec fn candidate_for(names: [Text], rule: Rule) -> Candidate {
  require names.size <= Size.max_items()

  claim is_rising(result.fields) and if rule.only_names(names) { rule.means(names, result) }

  target: Target = if rule.target is some(name) and names.find(name) is some(at) {
    :field(at)
  } else {
    :identity
  }

  Candidate { fields: positions(names, rule.fields), target }
}

spec fn Report.lists(self, candidate: Candidate) -> Bool {
  any each in @findings() { each.rule.means(@fields, candidate) }
}

spec fn Finder.has_pairs_of(self, report: Report) -> Bool {
  (every each in report.rejections { @has_pair_of(each) }) and every answer in report.answers {
    if answer is :rejected(each, _) { @has_pair_of(each) }
  }
}

spec fn Finder.has_pair_of(self, rejected: Rejection) -> Bool {
  @tracker.search.pairs.has(Pair { first: rejected.first, second: rejected.second })
}

spec fn Finder.has_survivor_for(self, finding: Finding) -> Bool {
  any survivor: Survivor {
    @tracker.vouches_for(survivor)
      and finding.rule.means(@fields, survivor.candidate)
      and finding.evidence == survivor.evidence
  }
}

proof fn nothing_is_missing(finder: Finder, report: Report) {
  require report.fields == finder.fields
  require every candidate, _ in finder.tracker.search.rejected {
    any each in report.rejections { each.rule.means(finder.fields, candidate) }
  }

  require every candidate: Candidate {
    if finder.tracker.search.stands(candidate) {
      report.lists(candidate) or report.lists(Candidate { ..candidate, target: :identity })
    }
  }

  claim every rule: Rule {
    if finder.answers_for(rule) { report.rejects(rule) or report.implies(rule) }
  } by {
    candidate = candidate_for(finder.fields, rule)
    search_answers_for_it(finder, rule, candidate)
    none_is_lost(finder.tracker.search, candidate)

    prove every other: Rule {
      if other.means(finder.fields, candidate) { other.is_same_as(rule) }
    }
  }
}

proof fn nothing_disproves(finder: Finder, report: Report, rule: Rule, candidate: Candidate) {
  require report.fields == finder.fields, rule.means(finder.fields, candidate)
  require not finder.tracker.search.is_disproved(candidate)
  require finder.has_pairs_of(report)

  claim not report.disproves(rule)
}
