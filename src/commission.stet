// The library's entry point. Make one Commission, and have it assess or rank the proposals.
import ./assessment { Assessment }
import ./exceptions { interpret }
import ./league { League, Row, are_true_places, has_one_row_each, puts_compliance_first }
import ./merits { Case }
import ./plan {
  Placement, Plan, accounts_for, are_empty_and_unlisted, are_true_placements, defect_count, draws,
  is_valid, list_defects, only_the_empty_are_placed, order_sways_no_placement,
}
import ./proposal { Proposal }
import ./region { Region }
import ./review { Review }
import ./rulebook { Charter, CharterError, Rulebook }
import ./rulings { Plea }
import ./scorecard { Scorecard }
import ./write_up { write_up }

pub type Commission { region: Region, internal readonly rules: Rulebook }
  claim @rules.quota.people == @region.areas.sum(area => area.population)

pub fn Commission.new(take region: Region, charter: Charter) -> Commission fails CharterError {
  claim if succeeds {
    identical(result.region, region) and result.rules == Rulebook.new(charter, region)
  }

  rules = Rulebook.new(charter, region)
  Commission { region, rules }
}

// Whether the case has this commission's region and rules, the districts that the proposal draws
// with the placed areas added, and just the exceptions that it states. `names` are the districts'.
internal spec fn Commission.hears(
  self,
  proposal: Proposal,
  placed: [Placement],
  case: Case,
  names: [Text],
) -> Bool {
  identical(case.layout.region, @region)
    and identical(case.rules, @rules)
    and draws(proposal.districts, placed, case.layout, names)
    and every plea: Plea {
      case.pleas.has(plea)
        == any stated in proposal.exceptions { stated.states(plea, @region, @rules, names) }
    }
}

pub fn Commission.assess(self, proposal: Proposal) -> Assessment {
  // A good plan is never called invalid, and any other always is, with a reason.
  claim (result.verdict is :invalid) == not is_valid(@region, proposal.districts, @rules.plan_rules)
  claim (result.verdict is :invalid) == (result.defects.size > 0)

  // The list of defects is short, and those listed and counted add up to all that the plan has.
  claim accounts_for(result.defects, defect_count(@region, proposal.districts, @rules.plan_rules))

  // The populations that are reported sum to the exact total.
  claim if result.verdict is not :invalid {
    result.districts.sum(district => district.population)
      == @region.areas.sum(area => area.population)
  }

  // The verdict, findings, rulings and suggested transfers are true of the plan that was drawn,
  // as if it had listed the placed areas too.
  claim result.verdict is :invalid or any case: Case {
    any names: List<Text> {
      @hears(proposal, result.placed else [], case, names)
        and result.is_true_of(proposal, case, names)
    }
  }

  // A valid plan has just the areas that it left out placed, each where it has the most border.
  claim result.verdict is :invalid
    or are_true_placements(result.placed else [], @region, proposal.districts)

  // Nothing is placed unasked or for an invalid plan, and no placed area has people or is listed.
  claim if result.placed is some(placed) {
    @rules.plan_rules.place_empty_areas
      and result.verdict is not :invalid
      and placed.size > 0
      and are_empty_and_unlisted(placed, @region, proposal.districts)
  }

  defects = list_defects(@region, proposal.districts, @rules.plan_rules)
  if not defects.is_empty() {
    return Assessment { plan: proposal.name, verdict: :invalid, defects }
  }

  write_up(@review(proposal), proposal)
}

// A row for each proposal, best first. If they're too many to hold at once, use a League.
pub fn Commission.rank(self, proposals: [Proposal]) -> List<Row> {
  // Every proposal has one row, whose verdict and misses are those of its own assessment.
  claim has_one_row_each(result, proposals.size) and every row in result {
    row.card.agrees_with(@assess(proposals[row.proposal]), @rules.criteria)
  }

  // Nothing but the proposal goes into its scorecard, and the scorecards decide the places.
  claim every row in result { row.card == @score(proposals[row.proposal]) }
  claim are_true_places(result, @rules.criteria) and puts_compliance_first(result)

  var league = League.new(self)
  for at, proposal in proposals {
    invariant identical(league.commission, self) and league.cards.size == at
    invariant every done, card in league.cards {
      card == @score(proposals[done])
        and card.agrees_with(@assess(proposals[done]), @rules.criteria)
    }

    league.enter(proposal)
  }

  league.rows()
}

internal fn Commission.score(self, proposal: Proposal) -> Scorecard {
  claim result.agrees_with(@assess(proposal), @rules.criteria) and result.suits(@rules.criteria)

  defects = list_defects(@region, proposal.districts, @rules.plan_rules)
  if not defects.is_empty() { return Scorecard.invalid() }

  review = @review(proposal)
  Scorecard.new(@rules.criteria, write_up(review, proposal), review.survey)
}

// Builds and measures a valid plan. Its assessment and its scorecard are both drawn from this.
fn Commission.review(self, proposal: Proposal) -> Review {
  proved require is_valid(@region, proposal.districts, @rules.plan_rules)

  // Sorting keeps the order that the author chose out of the assessment. It copies every list, so
  // it waits until they're known to be no longer than the region's.
  districts = proposal.districts.sorted_by(district => district.name[..])
  plan = Plan.build(@region, districts)
  proof {
    order_sways_no_placement(plan.placed, @region, districts, proposal.districts)
    only_the_empty_are_placed(plan.placed, @region, proposal.districts, @rules.plan_rules)
  }

  readings = proposal.exceptions.map(stated => interpret(@region, @rules, plan, stated))
  review = Review.new(@region, @rules, plan, readings)
  prove @hears(proposal, review.plan.placed, review.case(), review.plan.names)
  review
}
