// What it means for an assessment to be true of a proposal. Only claims use these definitions.
// Throughout, `names` are the districts' names.
part of assessment

internal spec fn Assessment.is_true_of(
  self,
  proposal: Proposal,
  case: Case,
  names: [Text],
) -> Bool {
  @has_true_verdict(case)
    and are_true_measures(@districts, case.layout, names)
    and lists_violations(@violations, case, names)
    and lists_weaknesses(@weaknesses, case, names)
    and lists_excused(@excused, case, names)
    and are_true_rulings(@rulings, proposal.exceptions, case, names)
}

// The plan complies exactly if it meets, or is excused from, every mandatory criterion.
internal spec fn Assessment.has_true_verdict(self, case: Case) -> Bool {
  (@verdict is :complies) == every requirement: Requirement { not case.violates(requirement) }
}

// Violations are under mandatory criteria and weaknesses aren't, and the verdict goes by the first.
internal spec fn Assessment.is_graded_by(self, criteria: [Criterion]) -> Bool {
  @verdict is :invalid
    or ((@verdict is :complies) == @violations.is_empty()
      and (every each in @violations { criteria.get(each.finding.rank - 1)?.mandatory == true })
      and every each in @weaknesses { criteria.get(each.rank - 1)?.mandatory == false })
}

// Every violation is reported, and nothing else is reported as one.
pub spec fn lists_violations(violations: [Violation], case: Case, names: [Text]) -> Bool {
  (every requirement: Requirement {
    if case.violates(requirement) {
      any violation in violations { violation.finding.is_about(requirement, case, names) }
    }
  })
    and every violation in violations {
      any requirement: Requirement {
        case.violates(requirement) and violation.reports(requirement, case, names)
      }
    }
}

pub spec fn lists_weaknesses(findings: [Finding], case: Case, names: [Text]) -> Bool {
  (every requirement: Requirement {
    if case.is_weak_on(requirement) {
      any each in findings { each.is_about(requirement, case, names) }
    }
  })
    and every each in findings {
      any requirement: Requirement {
        case.is_weak_on(requirement) and each.is_about(requirement, case, names)
      }
    }
}

pub spec fn lists_excused(findings: [Finding], case: Case, names: [Text]) -> Bool {
  (every requirement: Requirement {
    if case.excuses(requirement) {
      any each in findings { each.is_about(requirement, case, names) }
    }
  })
    and every each in findings {
      any requirement: Requirement {
        case.excuses(requirement) and each.is_about(requirement, case, names)
      }
    }
}

// Each stated exception has a ruling, which calls it supported exactly if it is.
pub spec fn are_true_rulings(
  rulings: [Ruling],
  stated: [StatedException],
  case: Case,
  names: [Text],
) -> Bool {
  rulings.size == stated.size and every at, ruling in rulings {
    ruling.exception == stated[at]
      and (ruling.judgment is :supported) == any plea: Plea {
        stated[at].states(plea, case.layout.region, case.rules, names) and case.supports(plea)
      }
  }
}

// Each district is shown with its own areas and people, and as one piece exactly if it's connected.
pub spec fn are_true_measures(districts: [Measures], layout: Layout, names: [Text]) -> Bool {
  districts.size == names.size and every number, district in districts {
    district.name == names[number]
      and district.areas == layout.area_count(number)
      and district.population == layout.residents(number)
      and (district.pieces_by_land == 1) == layout.connects(number, with_ferries: false)
      and (district.pieces_with_ferries == 1) == layout.connects(number, with_ferries: true)
  }
}

// Each transfer that's offered cures the violation, and creates no new one.
internal spec fn Violation.reports(
  self,
  requirement: Requirement,
  case: Case,
  names: [Text],
) -> Bool {
  @finding.is_about(requirement, case, names)
    and every suggestion in @transfers { suggestion.safely_cures(requirement, case, names) }
}

internal spec fn Suggestion.safely_cures(
  self,
  requirement: Requirement,
  case: Case,
  names: [Text],
) -> Bool {
  any transfer: Transfer {
    @describes(transfer, case.layout, names)
      and case.is_safe(transfer)
      and case.is_cured(requirement, transfer)
  }
}

// No two areas or districts have the same name, so a suggestion describes at most one transfer.
internal spec fn Suggestion.describes(
  self,
  transfer: Transfer,
  layout: Layout,
  names: [Text],
) -> Bool {
  layout.region.areas.get(transfer.area) is some(area)
    and layout.district_of.get(transfer.area) is some(from)
    and @area == area.id
    and @population == area.population
    and names.get(from) == @from
    and names.get(transfer.to) == @to
}

internal spec fn Finding.is_about(
  self,
  requirement: Requirement,
  case: Case,
  names: [Text],
) -> Bool {
  @rank == requirement.rank + 1
    and case.rules.criteria.get(requirement.rank) is some(criterion)
    and @criterion == criterion.name
    and match requirement.subject {
      :district(number) => names.get(number) == @subject
      :community(number) =>
        case.layout.region.communities.get(number) is some(community) and community.name == @subject
    }
}
