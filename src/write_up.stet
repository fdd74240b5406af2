// Writes the review of a valid plan up as its assessment, with names in place of numbers.
import ./assessment {
  Assessment, Finding, Measures, Mention, Suggestion, Violation, are_true_measures,
  are_true_rulings, lists_excused, lists_violations, lists_weaknesses,
}
import ./exceptions { rule_on }
import ./forecast { Forecast }
import ./merits { Case }
import ./proposal { Proposal }
import ./reasons
import ./review { Requirement, Review }
import ./rulings { Plea }
import ./transfers { Remedy, find_remedies }

pub fn write_up(review: Review, proposal: Proposal) -> Assessment {
  spec case = review.case()
  spec names = review.plan.names
  proved require review.readings.size == proposal.exceptions.size
    and every at, stated in proposal.exceptions {
      every plea: Plea {
        (review.readings[at] == :understood(plea))
          == stated.states(plea, review.region, review.rules, names)
      }
    }

  proved require every reading in review.readings { reading is not :rejected(:supported, _) }

  claim result.verdict is not :invalid and result.defects.is_empty()
  claim result.districts.sum(district => district.population)
    == review.survey.districts.sum(facts => facts.population)
  claim (result.placed else []) == review.plan.placed
  claim (result.placed is none) == review.plan.placed.is_empty()
  claim result.has_true_verdict(case)
  claim result.is_graded_by(review.rules.criteria)
  claim are_true_measures(result.districts, case.layout, names)
  claim lists_violations(result.violations, case, names)
  claim lists_weaknesses(result.weaknesses, case, names)
  claim lists_excused(result.excused, case, names)
  claim are_true_rulings(result.rulings, proposal.exceptions, case, names)

  misses = review.sort_misses()
  Assessment {
    plan: proposal.name,
    verdict: if misses.violated.is_empty() { :complies } else { :violates },
    districts: List.filled_by(review.plan.names.size, district => measures(review, district)),
    violations: with_transfers(review, misses.violated),
    weaknesses: misses.weak.map(requirement => finding(review, requirement)),
    excused: misses.excused.map(requirement => finding(review, requirement)),
    rulings: List.filled_by(
      review.readings.size,
      at => rule_on(review, proposal.exceptions[at], review.readings[at]),
    ),
    placed: if review.plan.placed.is_empty() { none } else { review.plan.placed },
  }
}

fn measures(review: Review, district: Size) -> Measures {
  facts = review.survey.districts[district]
  Measures {
    name: review.plan.names[district],
    areas: facts.area_count,
    population: facts.population,
    deviation: reasons.deviation(review.rules.quota, facts.population),
    compactness: reasons.score(facts),
    pieces_by_land: facts.pieces_by_land,
    pieces_with_ferries: facts.pieces_with_ferries,
  }
}

fn finding(review: Review, requirement: Requirement) -> Finding {
  claim result.is_about(requirement, review.case(), review.plan.names)

  Finding {
    rank: requirement.rank + 1,
    criterion: review.rules.criteria[requirement.rank].name,
    subject: review.name_of(requirement.subject),
    reason: reasons.explain_miss(review, requirement),
  }
}

fn with_transfers(review: Review, violated: [Requirement]) -> List<Violation> {
  spec case = review.case()

  claim result.size == violated.size
  claim every at, violation in result { violation.reports(violated[at], case, review.plan.names) }

  if violated.is_empty() { return [] }

  var suggestions = Map<Requirement, List<Suggestion>>()
  for remedy in find_remedies(review, Forecast.new(review.region, review.plan, review.survey)) {
    for cured in remedy.cures {
      suggestions.get_or_insert(cured, []).push(suggestion(review, remedy, cured))
    }
  }

  var violations = List<Violation>()
  for at, requirement in violated {
    invariant are_safe_cures(suggestions, case, review.plan.names)
    invariant violations.size == at and every done, violation in violations {
      violation.reports(violated[done], case, review.plan.names)
    }

    transfers = suggestions.swap_remove(requirement) else []
    violations.push(Violation { finding: finding(review, requirement), transfers })
  }

  violations
}

spec fn are_safe_cures(
  suggestions: Map<Requirement, List<Suggestion>>,
  case: Case,
  names: [Text],
) -> Bool {
  every requirement, offered in suggestions {
    every each in offered { each.safely_cures(requirement, case, names) }
  }
}

fn suggestion(review: Review, remedy: Remedy, cured: Requirement) -> Suggestion {
  proved require remedy.is_sound(review.case()) and remedy.cures.has(cured)

  claim result.safely_cures(cured, review.case(), review.plan.names)

  transfer = remedy.transfer
  Suggestion {
    area: review.region.areas[transfer.area].id,
    population: review.region.areas[transfer.area].population,
    from: review.plan.names[review.plan.district_of[transfer.area]],
    to: review.plan.names[transfer.to],
    also_cures: remedy.cures.filter(other => other != cured).map(other => mention(review, other)),
    weakens: remedy.weakens.map(weakened => mention(review, weakened)),
    deepens: remedy.deepens.map(deepened => mention(review, deepened)),
  }
}

fn mention(review: Review, requirement: Requirement) -> Mention {
  Mention {
    criterion: review.rules.criteria[requirement.rank].name,
    subject: review.name_of(requirement.subject),
  }
}
