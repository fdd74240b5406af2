// The library's entry point. Make one Commission, and have it assess each proposal.
import json { Json }
import ./criteria { Hundredths }
import ./exceptions { Ruling, StatedException, interpret, rule_on }
import ./plan { DrawnDistrict, InvalidPlan, Plan }
import ./reasons
import ./region { Length, Name, Population, Region }
import ./review { Requirement, Review }
import ./rulebook { Charter, Rulebook }

pub data Proposal {
  name: Name,
  districts: List<DrawnDistrict>,
  exceptions: List<StatedException> = [],
}

pub Proposal is Json

pub fn Proposal.read(source: [u8]) -> Proposal { json.decode_strict<Proposal>(source) }

pub type Verdict = invalid | violates | complies

// An invalid plan has only defects, since its districts can't be measured fairly. Findings are in
// order of rank.
pub data Assessment {
  plan: Text,
  verdict: Verdict,
  defects: List<Text> = [],
  districts: List<Measures> = [],
  violations: List<Finding> = [],
  weaknesses: List<Finding> = [],
  excused: List<Finding> = [],
  rulings: List<Ruling> = [],  // one for each stated exception
}

pub data Measures {
  name: Text,
  areas: Size,
  population: Population,
  deviation: Hundredths,    // percent of the ideal
  compactness: Hundredths,  // percent
  pieces_by_land: Size,
  pieces_with_ferries: Size,
}

// A criterion that a district or a community misses. Ranks count from 1 here.
pub data Finding { rank: Int, criterion: Text, subject: Text, reason: Text }

pub Assessment is Json

pub type Commission { region: Region, rules: Rulebook }

pub fn Commission.new(take region: Region, charter: Charter) -> Commission {
  rules = Rulebook.new(charter, region)
  Commission { region, rules }
}

pub fn Commission.assess(self, proposal: Proposal) -> Assessment {
  // Sorting keeps the order that the author chose out of the assessment.
  districts = proposal.districts.sorted_by(district => district.name[..])
  plan = Plan.build(@region, districts, @rules.quota.districts) catch InvalidPlan(invalid) {
    defects = invalid.defects.map(defect => "{defect}")
    return Assessment { plan: proposal.name, verdict: :invalid, defects }
  }

  readings = proposal.exceptions.map(stated => interpret(@region, @rules, plan, stated))
  pleas = readings.filter_map(reading => if reading is :understood(plea) { plea } else { none })
  review = Review.new(@region, @rules, plan, Set.of(pleas))
  var violations = List<Finding>(), weaknesses = List<Finding>(), excused = List<Finding>()
  for requirement in review.requirements() {
    match review.standing(requirement) {
      :meets => {}
      :excused(_) => excused.push(finding(review, requirement))
      :weakness(_) => weaknesses.push(finding(review, requirement))
      :violation(_) => violations.push(finding(review, requirement))
    }
  }

  Assessment {
    plan: proposal.name,
    verdict: if violations.is_empty() { :complies } else { :violates },
    districts: List.filled_by(districts.size, district => measures(review, district)),
    violations,
    weaknesses,
    excused,
    rulings: List.filled_by(
      readings.size,
      at => rule_on(review, proposal.exceptions[at], readings[at]),
    ),
  }
}

fn measures(review: Review, district: Size) -> Measures {
  facts = review.survey.districts[district]
  Measures {
    name: review.plan.names[district],
    areas: facts.area_count,
    population: facts.population,
    deviation: reasons.deviation(review.rules.quota, facts.population),
    compactness: reasons.score(facts),
    pieces_by_land: facts.pieces_by_land,
    pieces_with_ferries: facts.pieces_with_ferries,
  }
}

fn finding(review: Review, requirement: Requirement) -> Finding {
  Finding {
    rank: requirement.rank + 1,
    criterion: review.rules.criteria[requirement.rank].name,
    subject: review.name_of(requirement.subject),
    reason: reasons.explain_miss(review, requirement),
  }
}
