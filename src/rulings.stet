// Judges stated exceptions, and separates violations from weaker performance.
import ./criteria { Shortfall }
import ./rulebook { Ground, Rulebook, loosened }
import ./survey { Facts, Subject }

pub type Judgment =
  | supported
  | not_needed    // The subject meets the criterion anyway.
  | not_allowed   // The commission doesn't accept this ground for this criterion.
  | contradicted  // The ground isn't true of the subject.
  | beyond_limit  // The ground is true, but the subject misses even the exception's looser limit.
  | unknown_name  // There is no such criterion, district or community.

// Whether a ground is true of a subject. `capacity` is the most people that a district may have.
pub fn holds(ground: Ground, facts: Facts, capacity: i128?) -> Bool {
  match ground {
    :ferry => facts is :district(district) and district.pieces_with_ferries == 1
    :island => facts is :district(district) and district.shape.outer == 0
    :whole_community => facts is :district(district) and district.is_one_community
    // The community wouldn't fit in one district fewer.
    :too_large => facts is :community(community)
      and capacity is some(most)
      and i128(community.district_count - 1) * most < community.population
  }
}

pub fn judge(rules: Rulebook, rank: Size, ground: Ground, facts: Facts) -> Judgment {
  require rank < rules.criteria.size

  // An exception is supported only if the commission allows it and its ground is true.
  claim if result is :supported {
    holds(ground, facts, rules.capacity)
      and rules.criteria[rank].exceptions.any(allowance => allowance.ground == ground)
  }

  criterion = rules.criteria[rank]
  if criterion.test.shortfall(rules.quota, facts) is none { return :not_needed }
  allowance =
    criterion.exceptions.first_where(each => each.ground == ground) else return :not_allowed
  if not holds(ground, facts, rules.capacity) { return :contradicted }
  limit = allowance.limit else return :supported
  looser = loosened(criterion.test, limit) else panic("Rulebook.new checks each limit")
  if looser.shortfall(rules.quota, facts) is none { :supported } else { :beyond_limit }
}

// An exception that a plan states.
pub data Plea { rank: Size, subject: Subject, ground: Ground }

// How a subject stands with a criterion.
pub type Standing = meets | excused(Shortfall) | weakness(Shortfall) | violation(Shortfall)

pub fn standing(
  rules: Rulebook,
  pleas: Set<Plea>,
  rank: Size,
  subject: Subject,
  facts: Facts,
) -> Standing {
  require rank < rules.criteria.size

  spec is_missed = rules.criteria[rank].test.shortfall(rules.quota, facts) is not none
  spec is_excused = any ground in Ground.all {
    pleas.has(Plea { rank, subject, ground }) and judge(rules, rank, ground, facts) is :supported
  }

  // A miss is a violation or a weakness, as its criterion says, unless a stated exception is
  // supported.
  claim (result is :meets) == not is_missed
  claim (result is :violation(_))
    == (is_missed and not is_excused and rules.criteria[rank].mandatory)
  claim (result is :weakness(_))
    == (is_missed and not is_excused and not rules.criteria[rank].mandatory)

  // No wording of an exception lets a plan escape a criterion that allows none.
  claim if rules.criteria[rank].exceptions.is_empty() { result is not :excused(_) }

  criterion = rules.criteria[rank]
  shortfall = criterion.test.shortfall(rules.quota, facts) else return :meets
  for ground in Ground.all {
    if pleas.has(Plea { rank, subject, ground })
        and judge(rules, rank, ground, facts) is :supported {
      return :excused(shortfall)
    }
  }

  if criterion.mandatory { :violation(shortfall) } else { :weakness(shortfall) }
}
