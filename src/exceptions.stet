// Matches the exceptions that a plan states to the criteria, and gives a ruling on each.
import json { Json }
import ./plan { Plan }
import ./reasons
import ./region { Region }
import ./review { Review }
import ./rulebook { Ground, Rulebook }
import ./rulings { Judgment, Plea, judge }
import ./survey { Subject }

// `subject` names a community if the criterion is about communities, and otherwise a district.
// `ground` is any text, so that one the commission has never heard of gets a ruling like the rest.
pub data StatedException { criterion: Text, subject: Text, ground: Text }

pub data Ruling { exception: StatedException, judgment: Judgment, reason: Text }

pub StatedException is Json
pub Ruling is Json

pub type Reading = understood(Plea) | rejected(Judgment, reason: Text)

// Whether the exception names the plea's criterion, subject and ground. `names` are the districts'.
internal spec fn StatedException.states(
  self,
  plea: Plea,
  region: Region,
  rules: Rulebook,
  names: [Text],
) -> Bool {
  rules.is_called(plea.rank, @criterion)
    and @ground == plea.ground.name
    and if rules.criteria[plea.rank].test is :communities(_) {
      plea.subject is :community(number) and region.find_community(@subject) == number
    } else {
      plea.subject is :district(number) and names.get(number) == @subject
    }
}

pub fn interpret(region: Region, rules: Rulebook, plan: Plan, stated: StatedException) -> Reading {
  claim every plea: Plea {
    (result == :understood(plea)) == stated.states(plea, region, rules, plan.names)
  }

  rank = rules.find_criterion(stated.criterion)
    else return :rejected(:unknown_name, "There is no criterion called {stated.criterion}.")

  subject = if rules.criteria[rank].test is :communities(_) {
    Subject.community(
      region.find_community(stated.subject)
        else return :rejected(:unknown_name, "There is no community called {stated.subject}.")
    )
  } else {
    Subject.district(
      plan.names.find(stated.subject)
        else return :rejected(:unknown_name, "There is no district called {stated.subject}.")
    )
  }

  ground = Ground.from_name(stated.ground)
    else return :rejected(:not_allowed, allowed_grounds(rules, rank))
  :understood(Plea { rank, subject, ground })
}

pub fn rule_on(review: Review, exception: StatedException, reading: Reading) -> Ruling {
  proved require reading is not :rejected(:supported, _)

  claim result.exception == exception
  claim (result.judgment is :supported)
    == (reading is :understood(plea) and review.case().supports(plea))

  match reading {
    :rejected(judgment, reason) => Ruling { exception, judgment, reason }
    :understood(plea) => {
      judgment = judge(review.rules, plea.rank, plea.ground, review.survey.facts(plea.subject))
      Ruling { exception, judgment, reason: explain(review, plea, judgment) }
    }
  }
}

fn explain(review: Review, plea: Plea, judgment: Judgment) -> Text {
  title = reasons.title(review, plea.subject)
  match judgment {
    :supported => "{title} {evidence(review, plea, is_true: true)}."
    :contradicted => "{title} {evidence(review, plea, is_true: false)}."
    :beyond_limit => {
      allowances = review.rules.criteria[plea.rank].exceptions
      limit = allowances.first_where(each => each.ground == plea.ground)?.limit
        else panic("only an allowance with a limit can be exceeded")
      "{title} {evidence(review, plea, is_true: true)}, "
        + "but misses even the exception's limit of {reasons.percent(limit)}."
    }
    :not_needed => "{title} meets the criterion without it."
    :not_allowed => allowed_grounds(review.rules, plea.rank)
    :unknown_name => panic("a plea's names have been found")
  }
}

// The fact that makes a ground true or false of its subject.
fn evidence(review: Review, plea: Plea, is_true: Bool) -> Text {
  match (plea.ground, review.survey.facts(plea.subject)) {
    (:ferry, _) if is_true => "is joined into one piece by ferries between its own areas"
    (:ferry, :district(facts)) => "is still in {facts.pieces_with_ferries} pieces with its ferries"
    (:island, _) if is_true => "has no border with another district"
    (:island, _) => "has a border with another district"
    (:whole_community, _) if is_true => "is one whole community and nothing else"
    (:whole_community, _) => "isn't exactly one whole community"
    (:too_large, :community(facts)) => {
      capacity = review.rules.capacity else panic("Rulebook.new checks that there is a capacity")
      fewer = (facts.district_count - 1).with_noun("district", "districts")
      "has {reasons.people(facts.population)}, "
        + "{if is_true { "too many" } else { "few enough" }} for {fewer} of at most {capacity.text().with_commas()}"
    }
    (:ferry, :community(_)) | (:too_large, :district(_)) =>
      panic("an allowed ground suits its subject")
  }
}

fn allowed_grounds(rules: Rulebook, rank: Size) -> Text {
  grounds = rules.criteria[rank].exceptions.map(allowance => allowance.ground.name)
  if grounds.is_empty() { return "The criterion allows no exceptions." }
  "The criterion allows only: {grounds.join(", ")}."
}
