// The library's entry point. Make one Commission, and have it assess each proposal.
import json { Json }
import ./criteria { Hundredths }
import ./exceptions { Ruling, StatedException, interpret, rule_on }
import ./forecast { Forecast }
import ./plan { DrawnDistrict, InvalidPlan, Plan, is_valid, order_keeps_validity }
import ./reasons
import ./region { Length, Name, Population, Region }
import ./review { Requirement, Review }
import ./rulebook { Charter, Rulebook }
import ./transfers { Remedy, find_remedies }

pub data Proposal {
  name: Name,
  districts: List<DrawnDistrict>,
  exceptions: List<StatedException> = [],
}

pub Proposal is Json

pub fn Proposal.read(source: [u8]) -> Proposal { json.decode_strict<Proposal>(source) }

pub type Verdict = invalid | violates | complies

// An invalid plan has only defects, since its districts can't be measured fairly. Findings are in
// order of rank.
pub data Assessment {
  plan: Text,
  verdict: Verdict,
  defects: List<Text> = [],
  districts: List<Measures> = [],
  violations: List<Violation> = [],
  weaknesses: List<Finding> = [],
  excused: List<Finding> = [],
  rulings: List<Ruling> = [],  // one for each stated exception
}

pub data Measures {
  name: Text,
  areas: Size,
  population: Population,
  deviation: Hundredths,    // percent of the ideal
  compactness: Hundredths,  // percent
  pieces_by_land: Size,
  pieces_with_ferries: Size,
}

// A criterion that a district or a community misses. Ranks count from 1 here.
pub data Finding { rank: Int, criterion: Text, subject: Text, reason: Text }

// The transfers are alternatives, best first.
pub data Violation { finding: Finding, transfers: List<Suggestion> }

pub data Suggestion {
  area: Text,
  population: Population,
  from: Text,
  to: Text,
  also_cures: List<Mention>,
  weakens: List<Mention>,  // the weaknesses that it would add
}

pub data Mention { criterion: Text, subject: Text }

pub Assessment is Json

pub type Commission { region: Region, rules: Rulebook }

pub fn Commission.new(take region: Region, charter: Charter) -> Commission {
  rules = Rulebook.new(charter, region)
  Commission { region, rules }
}

pub fn Commission.assess(self, proposal: Proposal) -> Assessment {
  // A good plan is never called invalid, and any other always is, with a reason.
  claim (result.verdict is :invalid)
    == not is_valid(@region, proposal.districts, @rules.quota.districts)
  claim (result.verdict is :invalid) == (result.defects.size > 0)

  // The populations that are reported sum to the exact total.
  claim if result.verdict is not :invalid {
    result.districts.sum(district => district.population)
      == @region.areas.sum(area => area.population)
  }

  // Sorting keeps the order that the author chose out of the assessment.
  districts = proposal.districts.sorted_by(district => district.name[..])
  proof order_keeps_validity(@region, districts, proposal.districts, @rules.quota.districts)
  plan = Plan.build(@region, districts, @rules.quota.districts) catch InvalidPlan(invalid) {
    defects = invalid.defects.map(defect => "{defect}")
    return Assessment { plan: proposal.name, verdict: :invalid, defects }
  }

  readings = proposal.exceptions.map(stated => interpret(@region, @rules, plan, stated))
  pleas = readings.filter_map(reading => if reading is :understood(plea) { plea } else { none })
  review = Review.new(@region, @rules, plan, Set.of(pleas))
  var violated = List<Requirement>(), weaknesses = List<Finding>(), excused = List<Finding>()
  for requirement in review.requirements() {
    match review.standing(requirement) {
      :meets => {}
      :excused(_) => excused.push(finding(review, requirement))
      :weakness(_) => weaknesses.push(finding(review, requirement))
      :violation(_) => violated.push(requirement)
    }
  }

  Assessment {
    plan: proposal.name,
    verdict: if violated.is_empty() { :complies } else { :violates },
    districts: List.filled_by(districts.size, district => measures(review, district)),
    violations: with_transfers(review, violated),
    weaknesses,
    excused,
    rulings: List.filled_by(
      readings.size,
      at => rule_on(review, proposal.exceptions[at], readings[at]),
    ),
  }
}

fn measures(review: Review, district: Size) -> Measures {
  facts = review.survey.districts[district]
  Measures {
    name: review.plan.names[district],
    areas: facts.area_count,
    population: facts.population,
    deviation: reasons.deviation(review.rules.quota, facts.population),
    compactness: reasons.score(facts),
    pieces_by_land: facts.pieces_by_land,
    pieces_with_ferries: facts.pieces_with_ferries,
  }
}

fn finding(review: Review, requirement: Requirement) -> Finding {
  Finding {
    rank: requirement.rank + 1,
    criterion: review.rules.criteria[requirement.rank].name,
    subject: review.name_of(requirement.subject),
    reason: reasons.explain_miss(review, requirement),
  }
}

fn with_transfers(review: Review, violated: [Requirement]) -> List<Violation> {
  if violated.is_empty() { return [] }

  var suggestions = Map<Requirement, List<Suggestion>>()
  for remedy in find_remedies(review, Forecast.new(review.region, review.plan, review.survey)) {
    for cured in remedy.cures {
      suggestions.get_or_insert(cured, []).push(suggestion(review, remedy, cured))
    }
  }

  violated.map(requirement => Violation {
    finding: finding(review, requirement),
    transfers: suggestions.swap_remove(requirement) else [],
  })
}

fn suggestion(review: Review, remedy: Remedy, cured: Requirement) -> Suggestion {
  transfer = remedy.transfer
  Suggestion {
    area: review.region.areas[transfer.area].id,
    population: review.region.areas[transfer.area].population,
    from: review.plan.names[review.plan.district_of[transfer.area]],
    to: review.plan.names[transfer.to],
    also_cures: remedy.cures.filter(other => other != cured).map(other => mention(review, other)),
    weakens: remedy.weakens.map(weakened => mention(review, weakened)),
  }
}

fn mention(review: Review, requirement: Requirement) -> Mention {
  Mention {
    criterion: review.rules.criteria[requirement.rank].name,
    subject: review.name_of(requirement.subject),
  }
}
