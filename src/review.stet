// A valid plan, with its measures and the exceptions that it states, set against the criteria.
import ./exceptions { Reading }
import ./layout { Layout }
import ./merits { Case }
import ./plan { Plan }
import ./region { Region }
import ./rulebook { Rulebook }
import ./rulings { Plea, Standing, standing }
import ./survey { Facts, Subject, Survey }

pub type Review {
  pub readonly region: read Region,
  pub readonly rules: read Rulebook,
  pub readonly plan: Plan,
  pub readonly survey: Survey,
  pub readonly readings: List<Reading>,  // one for each stated exception, in the plan's order
  pub readonly pleas: Set<Plea>,         // those that were understood
}
  claim @survey.describes(Layout.of_plan(@region, @plan))

pub spec fn Review.case(self) -> Case {
  Case { layout: Layout.of_plan(@region, @plan), rules: @rules, pleas: @pleas }
}

pub fn Review.new(
  region: Region,
  rules: Rulebook,
  take plan: Plan,
  take readings: List<Reading>,
) -> Review {
  survey = Survey.new(region, plan)
  pleas = pleas_in(readings)
  Review { region, rules, plan, survey, readings, pleas }
}

fn pleas_in(readings: [Reading]) -> Set<Plea> {
  claim every plea: Plea { result.has(plea) == readings.has(:understood(plea)) }

  Set.of(readings.filter_map(reading => if reading is :understood(plea) { plea } else { none }))
}

// One criterion, as it applies to one district or community.
pub data Requirement { rank: Size, subject: Subject }

// Every requirement, in order of rank.
fn Review.requirements(self) -> List<Requirement> {
  claim every requirement: Requirement {
    if @case().misses(requirement) { result.has(requirement) }
  }

  var requirements = List<Requirement>()
  for rank, criterion in @rules.criteria {
    invariant every requirement: Requirement {
      if @case().misses(requirement) and requirement.rank < rank { requirements.has(requirement) }
    }

    if criterion.test is :communities(_) {
      for number in 0..@survey.communities.size {
        invariant every done in 0..number {
          requirements.has(Requirement { rank, subject: :community(done) })
        }

        requirements.push(Requirement { rank, subject: :community(number) })
      }
    } else {
      for number in 0..@survey.districts.size {
        invariant every done in 0..number {
          requirements.has(Requirement { rank, subject: :district(done) })
        }

        requirements.push(Requirement { rank, subject: :district(number) })
      }
    }
  }

  requirements
}

pub fn Review.standing(self, requirement: Requirement) -> Standing {
  claim result.is_right(@case(), requirement)

  subject = requirement.subject
  standing(@rules, @pleas, requirement.rank, subject, @survey.facts(subject))
}

// The requirements that a plan misses, each in order of rank.
pub data Misses {
  violated: List<Requirement> = [],
  weak: List<Requirement> = [],
  excused: List<Requirement> = [],
}

pub fn Review.sort_misses(self) -> Misses {
  claim every requirement: Requirement {
    result.violated.has(requirement) == @case().violates(requirement)
      and result.weak.has(requirement) == @case().is_weak_on(requirement)
      and result.excused.has(requirement) == @case().excuses(requirement)
  }

  var misses = Misses {}
  requirements = @requirements()
  for at, requirement in requirements {
    invariant every each: Requirement {
      spec is_done = requirements[..at].has(each)
      misses.violated.has(each) == (is_done and @case().violates(each))
        and misses.weak.has(each) == (is_done and @case().is_weak_on(each))
        and misses.excused.has(each) == (is_done and @case().excuses(each))
    }

    match @standing(requirement) {
      :meets => {}
      :excused(_) => misses.excused.push(requirement)
      :weakness(_) => misses.weak.push(requirement)
      :violation(_) => misses.violated.push(requirement)
    }
  }

  misses
}

pub fn Review.name_of(self, subject: Subject) -> Str {
  match subject {
    :district(number) => @plan.names[number]
    :community(number) => @region.communities[number].name
  }
}
