// Judges stated exceptions, and separates violations from weaker performance.
import ./criteria { Shortfall }
import ./layout { Layout }
import ./merits { Case, is_true, misses, supports }
import ./review { Requirement }
import ./rulebook { Ground, Rulebook, loosened }
import ./survey { Facts, Subject }

pub type Judgment =
  | supported
  | not_needed    // The subject meets the criterion anyway.
  | not_allowed   // The commission doesn't accept this ground for this criterion.
  | contradicted  // The ground isn't true of the subject.
  | beyond_limit  // The ground is true, but the subject misses even the exception's looser limit.
  | unknown_name  // There is no such criterion, district or community.

// Whether a ground is true of a subject. `capacity` is the most people that a district may have.
pub fn holds(ground: Ground, facts: Facts, capacity: i128?) -> Bool {
  claim every layout: Layout {
    every subject: Subject {
      (if facts.never_flatters(layout, subject) and result {
        is_true(layout, capacity, ground, subject)
      })
        and if facts.describes(layout, subject) and is_true(layout, capacity, ground, subject) {
          result
        }
    }
  }

  match ground {
    :ferry => facts is :district(district) and district.pieces_with_ferries == 1
    :island => facts is :district(district) and district.shape.outer == 0
    :whole_community => facts is :district(district) and district.is_one_community
    // The community wouldn't fit in one district fewer.
    :too_large => facts is :community(community)
      and capacity is some(most)
      and i128(community.district_count - 1) * most < community.population
  }
}

pub fn judge(rules: Rulebook, rank: Size, ground: Ground, facts: Facts) -> Judgment {
  require rank < rules.criteria.size

  // An exception is supported only if the commission allows it and its ground is true.
  claim if result is :supported {
    holds(ground, facts, rules.capacity)
      and rules.criteria[rank].exceptions.any(allowance => allowance.ground == ground)
  }

  claim every layout: Layout {
    every subject: Subject {
      spec is_supported = supports(layout, rules, rank, subject, ground)
      (if facts.never_flatters(layout, subject) and result is :supported {
        is_supported or not misses(layout, rules, rank, subject)
      }) and if facts.describes(layout, subject) and is_supported { result is :supported }
    }
  }

  criterion = rules.criteria[rank]
  if criterion.test.shortfall(rules.quota, facts) is none { return :not_needed }
  allowance =
    criterion.exceptions.first_where(each => each.ground == ground) else return :not_allowed
  if not holds(ground, facts, rules.capacity) { return :contradicted }
  limit = allowance.limit else return :supported
  looser = loosened(criterion.test, limit) else panic("Rulebook.new checks each limit")
  if looser.shortfall(rules.quota, facts) is none { :supported } else { :beyond_limit }
}

// An exception that a plan states.
pub data Plea { rank: Size, subject: Subject, ground: Ground }

// How a subject stands with a criterion.
pub type Standing = meets | excused(Shortfall) | weakness(Shortfall) | violation(Shortfall)

pub spec fn Standing.is_right(self, case: Case, requirement: Requirement) -> Bool {
  (self is :violation(_)) == case.violates(requirement)
    and (self is :weakness(_)) == case.is_weak_on(requirement)
    and (self is :excused(_)) == case.excuses(requirement)
}

pub fn standing(
  rules: Rulebook,
  pleas: Set<Plea>,
  rank: Size,
  subject: Subject,
  facts: Facts,
) -> Standing {
  require rank < rules.criteria.size

  spec is_missed = rules.criteria[rank].test.shortfall(rules.quota, facts) is not none
  spec is_excused = any ground in Ground.all {
    pleas.has(Plea { rank, subject, ground }) and judge(rules, rank, ground, facts) is :supported
  }

  // A miss is a violation or a weakness, as its criterion says, unless a stated exception is
  // supported.
  claim (result is :meets) == not is_missed
  claim (result is :violation(_))
    == (is_missed and not is_excused and rules.criteria[rank].mandatory)
  claim (result is :weakness(_))
    == (is_missed and not is_excused and not rules.criteria[rank].mandatory)

  // True facts get the true standing, and only flattering ones could hide a violation.
  claim every layout: Layout {
    spec case = Case { layout, rules, pleas }
    spec requirement = Requirement { rank, subject }
    (if facts.never_flatters(layout, subject) and case.violates(requirement) {
      result is :violation(_)
    })
      and if facts.describes(layout, subject) and subject.exists_in(layout) {
        result.is_right(case, requirement)
      }
  }

  // No wording of an exception lets a plan escape a criterion that allows none.
  claim if rules.criteria[rank].exceptions.is_empty() { result is not :excused(_) }

  criterion = rules.criteria[rank]
  shortfall = criterion.test.shortfall(rules.quota, facts) else return :meets
  for ground in Ground.all {
    if pleas.has(Plea { rank, subject, ground })
        and judge(rules, rank, ground, facts) is :supported {
      return :excused(shortfall)
    }
  }

  if criterion.mandatory { :violation(shortfall) } else { :weakness(shortfall) }
}
