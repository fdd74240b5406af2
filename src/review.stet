// A valid plan, with its measures and the exceptions that it states, set against the criteria.
import ./layout { Layout }
import ./merits { Case }
import ./plan { Plan }
import ./region { Region }
import ./rulebook { Rulebook }
import ./rulings { Plea, Standing, standing }
import ./survey { Facts, Subject, Survey }

pub type Review {
  pub readonly region: read Region,
  pub readonly rules: read Rulebook,
  pub readonly plan: Plan,
  pub readonly survey: Survey,
  pub readonly pleas: Set<Plea>,
}
  claim @survey.describes(Layout.of_plan(@region, @plan))

pub spec fn Review.case(self) -> Case {
  Case { layout: Layout.of_plan(@region, @plan), rules: @rules, pleas: @pleas }
}

pub fn Review.new(
  region: Region,
  rules: Rulebook,
  take plan: Plan,
  take pleas: Set<Plea>,
) -> Review {
  survey = Survey.new(region, plan)
  Review { region, rules, plan, survey, pleas }
}

// One criterion, as it applies to one district or community.
pub data Requirement { rank: Size, subject: Subject }

// Every requirement, in order of rank.
pub fn Review.requirements(self) -> List<Requirement> {
  var requirements = List<Requirement>()
  for rank, criterion in @rules.criteria {
    if criterion.test is :communities(_) {
      for number in 0..@survey.communities.size {
        requirements.push(Requirement { rank, subject: :community(number) })
      }
    } else {
      for number in 0..@survey.districts.size {
        requirements.push(Requirement { rank, subject: :district(number) })
      }
    }
  }

  requirements
}

pub fn Review.standing(self, requirement: Requirement) -> Standing {
  claim result.is_right(@case(), requirement)

  subject = requirement.subject
  standing(@rules, @pleas, requirement.rank, subject, @survey.facts(subject))
}

pub fn Review.name_of(self, subject: Subject) -> Str {
  match subject {
    :district(number) => @plan.names[number]
    :community(number) => @region.communities[number].name
  }
}
