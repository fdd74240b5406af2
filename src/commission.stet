// The library's entry point. Make one Commission, and have it assess or rank the proposals.
import ./assessment {
  Assessment, Finding, Measures, Mention, Suggestion, Violation, are_true_measures,
  are_true_rulings, lists_excused, lists_violations, lists_weaknesses,
}
import ./exceptions { Reading, interpret, rule_on }
import ./forecast { Forecast }
import ./league { League, Row, are_true_places, has_one_row_each, puts_compliance_first }
import ./merits { Case }
import ./plan {
  Placement, Plan, accounts_for, are_empty_and_unlisted, are_true_placements, defect_count, draws,
  is_valid, list_defects, only_the_empty_are_placed, order_sways_no_placement,
}
import ./proposal { Proposal }
import ./reasons
import ./region { Region }
import ./review { Requirement, Review }
import ./rulebook { Charter, CharterError, Rulebook }
import ./rulings { Plea }
import ./scorecard { Scorecard }
import ./transfers { Remedy, find_remedies }

pub type Commission { region: Region, internal readonly rules: Rulebook }
  claim @rules.quota.people == @region.areas.sum(area => area.population)

pub fn Commission.new(take region: Region, charter: Charter) -> Commission fails CharterError {
  claim if succeeds {
    identical(result.region, region) and result.rules == Rulebook.new(charter, region)
  }

  rules = Rulebook.new(charter, region)
  Commission { region, rules }
}

// Whether the case has this commission's region and rules, the districts that the proposal draws
// with the placed areas added, and just the exceptions that it states. `names` are the districts'.
internal spec fn Commission.hears(
  self,
  proposal: Proposal,
  placed: [Placement],
  case: Case,
  names: [Text],
) -> Bool {
  identical(case.layout.region, @region)
    and identical(case.rules, @rules)
    and draws(proposal.districts, placed, case.layout, names)
    and every plea: Plea {
      case.pleas.has(plea)
        == any stated in proposal.exceptions { stated.states(plea, @region, @rules, names) }
    }
}

pub fn Commission.assess(self, proposal: Proposal) -> Assessment {
  // A good plan is never called invalid, and any other always is, with a reason.
  claim (result.verdict is :invalid)
    == not is_valid(@region, proposal.districts, @rules.quota.districts, @rules.place_empty_areas)
  claim (result.verdict is :invalid) == (result.defects.size > 0)

  // The list of defects is short, and those listed and counted add up to all that the plan has.
  claim accounts_for(
    result.defects,
    defect_count(@region, proposal.districts, @rules.quota.districts, @rules.place_empty_areas),
  )

  // The populations that are reported sum to the exact total.
  claim if result.verdict is not :invalid {
    result.districts.sum(district => district.population)
      == @region.areas.sum(area => area.population)
  }

  // The verdict, findings, rulings and suggested transfers are true of the plan that was drawn,
  // as if it had listed the placed areas too.
  claim result.verdict is :invalid or any case: Case {
    any names: List<Text> {
      @hears(proposal, result.placed else [], case, names)
        and result.is_true_of(proposal, case, names)
    }
  }

  // A valid plan has just the areas that it left out placed, each where it has the most border.
  claim result.verdict is :invalid
    or are_true_placements(result.placed else [], @region, proposal.districts)

  // Nothing is placed unasked or for an invalid plan, and no placed area has people or is listed.
  claim if result.placed is some(placed) {
    @rules.place_empty_areas
      and result.verdict is not :invalid
      and placed.size > 0
      and are_empty_and_unlisted(placed, @region, proposal.districts)
  }

  @examine(proposal).assessment
}

// A row for each proposal, best first. If they're too many to hold at once, use a League.
pub fn Commission.rank(self, proposals: [Proposal]) -> List<Row> {
  // Every proposal has one row, whose verdict and misses are those of its own assessment.
  claim has_one_row_each(result, proposals.size) and every row in result {
    row.card.agrees_with(@assess(proposals[row.proposal]), @rules.criteria)
  }

  // Nothing but the proposal goes into its scorecard, and the scorecards decide the places.
  claim every row in result { row.card == @score(proposals[row.proposal]) }
  claim are_true_places(result, @rules.criteria) and puts_compliance_first(result)

  var league = League.new(self)
  for at, proposal in proposals {
    invariant identical(league.commission, self) and league.cards.size == at
    invariant every done, card in league.cards {
      card == @score(proposals[done])
        and card.agrees_with(@assess(proposals[done]), @rules.criteria)
    }

    league.enter(proposal)
  }

  league.rows()
}

internal fn Commission.score(self, proposal: Proposal) -> Scorecard {
  claim result.agrees_with(@assess(proposal), @rules.criteria) and result.suits(@rules.criteria)

  examined = @examine(proposal)
  prove examined.assessment.is_graded_by(@rules.criteria)
  Scorecard.new(@rules.criteria, examined.assessment, examined.splits)
}

// `splits` is each community's number of districts less one, summed.
data Examined { assessment: Assessment, splits: Int = 0 }

fn Commission.examine(self, proposal: Proposal) -> Examined {
  defects =
    list_defects(@region, proposal.districts, @rules.quota.districts, @rules.place_empty_areas)
  if not defects.is_empty() {
    return Examined { assessment: Assessment { plan: proposal.name, verdict: :invalid, defects } }
  }

  // Sorting keeps the order that the author chose out of the assessment. It copies every list, so
  // it waits until they're known to be no longer than the region's.
  districts = proposal.districts.sorted_by(district => district.name[..])
  plan = Plan.build(@region, districts)
  proof {
    order_sways_no_placement(plan.placed, @region, districts, proposal.districts)
    only_the_empty_are_placed(
      plan.placed, @region, proposal.districts, @rules.quota.districts, @rules.place_empty_areas,
    )
  }

  readings = proposal.exceptions.map(stated => interpret(@region, @rules, plan, stated))
  review = Review.new(@region, @rules, plan, pleas_in(readings))
  prove @hears(proposal, review.plan.placed, review.case(), review.plan.names)
  Examined {
    assessment: write_up(review, proposal, readings),
    splits: review.survey.communities.sum(facts => facts.district_count - 1),
  }
}

fn pleas_in(readings: [Reading]) -> Set<Plea> {
  claim every plea: Plea { result.has(plea) == readings.has(:understood(plea)) }

  Set.of(readings.filter_map(reading => if reading is :understood(plea) { plea } else { none }))
}

fn write_up(review: Review, proposal: Proposal, readings: [Reading]) -> Assessment {
  spec case = review.case()
  spec names = review.plan.names
  proved require readings.size == proposal.exceptions.size
    and every at, stated in proposal.exceptions {
      every plea: Plea {
        (readings[at] == :understood(plea))
          == stated.states(plea, review.region, review.rules, names)
      }
    }

  proved require every reading in readings { reading is not :rejected(:supported, _) }

  claim result.verdict is not :invalid and result.defects.is_empty()
  claim result.districts.sum(district => district.population)
    == review.survey.districts.sum(facts => facts.population)
  claim (result.placed else []) == review.plan.placed
  claim (result.placed is none) == review.plan.placed.is_empty()
  claim result.has_true_verdict(case)
  claim are_true_measures(result.districts, case.layout, names)
  claim lists_violations(result.violations, case, names)
  claim lists_weaknesses(result.weaknesses, case, names)
  claim lists_excused(result.excused, case, names)
  claim are_true_rulings(result.rulings, proposal.exceptions, case, names)

  misses = review.sort_misses()
  Assessment {
    plan: proposal.name,
    verdict: if misses.violated.is_empty() { :complies } else { :violates },
    districts: List.filled_by(review.plan.names.size, district => measures(review, district)),
    violations: with_transfers(review, misses.violated),
    weaknesses: misses.weak.map(requirement => finding(review, requirement)),
    excused: misses.excused.map(requirement => finding(review, requirement)),
    rulings: List.filled_by(
      readings.size,
      at => rule_on(review, proposal.exceptions[at], readings[at]),
    ),
    placed: if review.plan.placed.is_empty() { none } else { review.plan.placed },
  }
}

fn measures(review: Review, district: Size) -> Measures {
  facts = review.survey.districts[district]
  Measures {
    name: review.plan.names[district],
    areas: facts.area_count,
    population: facts.population,
    deviation: reasons.deviation(review.rules.quota, facts.population),
    compactness: reasons.score(facts),
    pieces_by_land: facts.pieces_by_land,
    pieces_with_ferries: facts.pieces_with_ferries,
  }
}

fn finding(review: Review, requirement: Requirement) -> Finding {
  claim result.is_about(requirement, review.case(), review.plan.names)

  Finding {
    rank: requirement.rank + 1,
    criterion: review.rules.criteria[requirement.rank].name,
    subject: review.name_of(requirement.subject),
    reason: reasons.explain_miss(review, requirement),
  }
}

fn with_transfers(review: Review, violated: [Requirement]) -> List<Violation> {
  spec case = review.case()

  claim result.size == violated.size
  claim every at, violation in result { violation.reports(violated[at], case, review.plan.names) }

  if violated.is_empty() { return [] }

  var suggestions = Map<Requirement, List<Suggestion>>()
  for remedy in find_remedies(review, Forecast.new(review.region, review.plan, review.survey)) {
    for cured in remedy.cures {
      suggestions.get_or_insert(cured, []).push(suggestion(review, remedy, cured))
    }
  }

  var violations = List<Violation>()
  for at, requirement in violated {
    invariant are_safe_cures(suggestions, case, review.plan.names)
    invariant violations.size == at and every done, violation in violations {
      violation.reports(violated[done], case, review.plan.names)
    }

    transfers = suggestions.swap_remove(requirement) else []
    violations.push(Violation { finding: finding(review, requirement), transfers })
  }

  violations
}

spec fn are_safe_cures(
  suggestions: Map<Requirement, List<Suggestion>>,
  case: Case,
  names: [Text],
) -> Bool {
  every requirement, offered in suggestions {
    every each in offered { each.safely_cures(requirement, case, names) }
  }
}

fn suggestion(review: Review, remedy: Remedy, cured: Requirement) -> Suggestion {
  proved require remedy.is_sound(review.case()) and remedy.cures.has(cured)

  claim result.safely_cures(cured, review.case(), review.plan.names)

  transfer = remedy.transfer
  Suggestion {
    area: review.region.areas[transfer.area].id,
    population: review.region.areas[transfer.area].population,
    from: review.plan.names[review.plan.district_of[transfer.area]],
    to: review.plan.names[transfer.to],
    also_cures: remedy.cures.filter(other => other != cured).map(other => mention(review, other)),
    weakens: remedy.weakens.map(weakened => mention(review, weakened)),
    deepens: remedy.deepens.map(deepened => mention(review, deepened)),
  }
}

fn mention(review: Review, requirement: Requirement) -> Mention {
  Mention {
    criterion: review.rules.criteria[requirement.rank].name,
    subject: review.name_of(requirement.subject),
  }
}
