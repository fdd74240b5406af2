// Puts findings into words, with the figures that someone would need to check them.
import ./criteria { Hundredths, Percent, Quota, Test, compactness }
import ./region { Population }
import ./review { Requirement, Review }
import ./survey { DistrictFacts, Subject }

// A percentage of the ideal. It's rounded away from zero, so that a miss never looks like a pass.
pub fn deviation(quota: Quota, population: Population) -> Hundredths {
  claim every limit: Percent {
    (-limit.units <= result.units <= limit.units) == quota.is_within(population, limit)
  }

  people = i128(quota.people)
  gap = (i128(population) * i128(quota.districts) - people) * 10_000
  size = Int((max(gap, -gap) + people - 1) / people)
  Hundredths.units(if gap < 0 { -size } else { size })
}

// A percentage. It's rounded down, for the same reason.
pub fn score(facts: DistrictFacts) -> Hundredths {
  claim every limit: Percent {
    (result.units >= limit.units)
      == (facts.area_count == 1
        or facts.shape.inner * 10_000 >= (facts.shape.inner + facts.shape.outer) * limit.units)
  }

  (part, whole) = compactness(facts.area_count, facts.shape)
  Hundredths.units(Int(part * 10_000 / whole))
}

pub fn title(review: Review, subject: Subject) -> Text {
  name = review.name_of(subject)
  match subject {
    :district(_) => "District {name}"
    :community(_) => "Community {name}"
  }
}

// Says how the subject misses the requirement.
pub fn explain_miss(review: Review, requirement: Requirement) -> Text {
  survey = review.survey
  how = match (review.rules.criteria[requirement.rank].test, requirement.subject) {
    (:population(test), :district(number)) => {
      quota = review.rules.quota
      population = survey.districts[number].population
      off = deviation(quota, population)
      (side, bound) = if off > 0 {
        ("above", "at most {Int(quota.most(test.max_deviation)).with_commas()}")
      } else {
        ("below", "at least {Int(quota.fewest(test.max_deviation)).with_commas()}")
      }

      "has {people(population)}, {percent(off.abs())} {side} the ideal. "
        + "The limit of {percent(test.max_deviation)} means {bound}"
    }
    (:connected(test), :district(number)) => {
      pieces = if test.ferries_connect { survey.with_ferries } else { survey.by_land }
      ids = pieces.in_district[number].map(area => review.region.areas[area].id)
      links = if test.ferries_connect { "border or ferry" } else { "border" }
      "is in {ids.size.with_commas()} pieces that no {links} joins: those with {series(ids)}"
    }
    (:compact(test), :district(number)) => {
      facts = survey.districts[number]
      "scores {percent(score(facts))} for compactness, and needs {percent(test.min_score)}. "
        + "Its inner borders measure {facts.shape.inner.with_commas()}, "
        + "and those with other districts {facts.shape.outer.with_commas()}"
    }
    (:communities(test), :community(number)) => {
      names = survey.spreads[number].keys().sorted().map(district => review.plan.names[district])
      "is in {names.size} districts, and should be in at most {test.max_districts}: {series(names)}"
    }
    else => panic("a requirement's subject suits its test")
  }

  "{title(review, requirement.subject)} {how}."
}

pub fn percent(value: Hundredths) -> Text { "{value.text().without_trailing_zeros()}%" }

pub fn people(count: Population) -> Text { count.with_noun("person", "people") }

// Writes "a, b and c", and cuts a long list short.
fn series(names: [Text]) -> Text {
  require names.size >= 2

  if names.size > 6 {
    return "{names[..5].join(", ")} and {(names.size - 5).with_commas()} more"
  }

  "{names[..names.size - 1].join(", ")} and {names[names.size - 1]}"
}

expect series(["a", "b"]) == "a and b"
expect series(["a", "b", "c", "d", "e", "f", "g"]) == "a, b, c, d, e and 2 more"
expect deviation(Quota { people: 300_000, districts: 3 }, 105_001) == 5.01
expect deviation(Quota { people: 300_000, districts: 3 }, 94_999) == -5.01
