// What it means for a plan to violate a criterion, written from the tables in README.md. Only
// claims use these definitions. They go by where each area is, and not by what was measured.
import ./criteria { Percent, Quota, Test }
import ./forecast { Transfer }
import ./layout { Layout, move_shifts_borders, move_shifts_people, move_shifts_spread }
import ./pieces { links_of, others_stay_as_connected }
import ./review { Requirement }
import ./rulebook { Ground, Rulebook }
import ./rulings { Plea }
import ./survey { Subject }

part proofs/merits

// `limit` replaces the test's own percentage. A test passes the kind of subject that it isn't
// about.
pub spec fn passes(
  layout: Layout,
  quota: Quota,
  test: Test,
  subject: Subject,
  limit: Percent?,
) -> Bool {
  match (test, subject) {
    (:population(rule), :district(district)) =>
      quota.is_within(layout.residents(district), limit else rule.max_deviation)
    (:connected(rule), :district(district)) => layout.connects(district, rule.ferries_connect)
    (:compact(rule), :district(district)) => {
      inner = layout.inner_length(district)
      whole = inner + layout.outer_length(district)
      layout.area_count(district) == 1
        or inner * 10_000 >= whole * (limit else rule.min_score).units
    }
    (:communities(rule), :community(community)) => layout.spread(community) <= rule.max_districts
    else => true
  }
}

pub spec fn is_true(layout: Layout, capacity: i128?, ground: Ground, subject: Subject) -> Bool {
  match ground {
    :ferry => subject is :district(district) and layout.connects(district, true)
    :island => subject is :district(district) and layout.outer_length(district) == 0
    :whole_community => subject is :district(district) and layout.is_one_community(district)
    :too_large => subject is :community(community)
      and capacity is some(most)
      and (layout.spread(community) - 1) * most < layout.people_of(community)
  }
}

pub spec fn misses(layout: Layout, rules: Rulebook, rank: Size, subject: Subject) -> Bool {
  rules.criteria.get(rank) is some(criterion)
    and not passes(layout, rules.quota, criterion.test, subject, none)
}

// Whether the exception is needed, allowed, true and within its limit.
pub spec fn supports(
  layout: Layout,
  rules: Rulebook,
  rank: Size,
  subject: Subject,
  ground: Ground,
) -> Bool {
  misses(layout, rules, rank, subject)
    and is_true(layout, rules.capacity, ground, subject)
    and any allowance in rules.criteria[rank].exceptions {
      allowance.ground == ground
        and (allowance.limit is none
          or passes(layout, rules.quota, rules.criteria[rank].test, subject, allowance.limit))
    }
}

// A plan as it comes before the commission, with the exceptions that it states.
pub spec data Case { layout: Layout, rules: Rulebook, pleas: Set<Plea> }

pub spec fn Case.misses(self, requirement: Requirement) -> Bool {
  requirement.subject.exists_in(@layout)
    and misses(@layout, @rules, requirement.rank, requirement.subject)
}

pub spec fn Case.supports(self, plea: Plea) -> Bool {
  supports(@layout, @rules, plea.rank, plea.subject, plea.ground)
}

pub spec fn Case.excuses(self, requirement: Requirement) -> Bool {
  (rank, subject) = (requirement.rank, requirement.subject)
  subject.exists_in(@layout) and any ground in Ground.all {
    @pleas.has(Plea { rank, subject, ground }) and supports(@layout, @rules, rank, subject, ground)
  }
}

pub spec fn Case.violates(self, requirement: Requirement) -> Bool {
  opaque
  @misses(requirement) and not @excuses(requirement) and @rules.criteria[requirement.rank].mandatory
}

pub spec fn Case.is_weak_on(self, requirement: Requirement) -> Bool {
  @misses(requirement)
    and not @excuses(requirement)
    and not @rules.criteria[requirement.rank].mandatory
}

// The plan that a transfer really gives. Its exceptions are judged afresh.
pub spec fn Case.after(self, transfer: Transfer) -> Case {
  Case { ..self, layout: @layout.moved(transfer.area, transfer.to) }
}

// Whether the transfer goes to a neighboring district, empties none and creates no violation.
pub spec fn Case.is_safe(self, transfer: Transfer) -> Bool {
  transfer.is_possible(@layout) and every requirement: Requirement {
    if @after(transfer).violates(requirement) { @violates(requirement) }
  }
}

pub spec fn Case.is_cured(self, requirement: Requirement, transfer: Transfer) -> Bool {
  @violates(requirement) and not @after(transfer).violates(requirement)
}
