import ./region { Population, Region }
import ./rulebook { Charter, Criterion }
import ./samples {
  advisory, allowing, compact, connected, district_facts, equal_population, grid, undivided,
}
import ./survey { CommunityFacts, DistrictFacts, Shape }

// The ideal population is 1,000.
fn rulebook(criteria: List<Criterion>) -> Rulebook {
  Rulebook.new(Charter { districts: 4, criteria }, Region.new(grid("1000 1000 1000 1000")))
}

fn island(population: Population) -> Facts {
  :district(DistrictFacts { ..district_facts(), population, shape: Shape { inner: 40, outer: 0 } })
}

fn community(population: Population, district_count: Size) -> Facts {
  :community(CommunityFacts { population, district_count })
}

test "an island is excused as far as the exception's limit" {
  rules = rulebook([allowing(equal_population(5), :island, 25)])
  mainland = Facts.district(DistrictFacts { ..district_facts(), population: 750 })
  expect judge(rules, 0, :island, island(950)) == :not_needed
  expect judge(rules, 0, :island, island(750)) == :supported
  expect judge(rules, 0, :island, island(749)) == :beyond_limit
  expect judge(rules, 0, :island, mainland) == :contradicted
  expect judge(rules, 0, :whole_community, island(750)) == :not_allowed
}

test "an island is excused too many people as well, unless a limit bounds it" {
  unbounded = rulebook([allowing(equal_population(5), :island)])
  expect judge(unbounded, 0, :island, island(3999)) == :supported

  bounded = rulebook([allowing(equal_population(5), :island, 25)])
  expect judge(bounded, 0, :island, island(1250)) == :supported
  expect judge(bounded, 0, :island, island(1251)) == :beyond_limit
}

test "a ferry excuses a district only if it joins every piece" {
  rules = rulebook([allowing(connected(), :ferry)])
  (pieces_with_ferries, expected) = each((1, Judgment.supported), (2, Judgment.contradicted))
  facts = DistrictFacts { ..district_facts(), pieces_by_land: 3, pieces_with_ferries }
  expect judge(rules, 0, :ferry, :district(facts)) == expected
}

test "a district that is one community may have a poor shape" {
  rules = rulebook([allowing(compact(60), :whole_community)])
  town = DistrictFacts { ..district_facts(), is_one_community: true }
  expect judge(rules, 0, :whole_community, :district(town)) == :supported
  expect judge(rules, 0, :whole_community, :district(district_facts())) == :contradicted
}

test "a large community may be divided no more than its size forces" {
  rules = rulebook([equal_population(5), allowing(undivided(), :too_large)])
  expect judge(rules, 1, :too_large, community(1050, 2)) == :contradicted
  expect judge(rules, 1, :too_large, community(1051, 2)) == :supported
  expect judge(rules, 1, :too_large, community(2100, 3)) == :contradicted
  expect judge(rules, 1, :too_large, community(2101, 3)) == :supported
}

test "an exception excuses only the subject and the criterion that it's stated for" {
  equal = allowing(equal_population(5), :island)
  rules = rulebook([equal, advisory(equal)])
  pleas = Set.of([Plea { rank: 0, subject: :district(0), ground: :island }])
  expect standing(rules, pleas, 0, :district(0), island(1000)) == :meets
  expect standing(rules, pleas, 0, :district(0), island(10)) == :excused(:too_few(10))
  expect standing(rules, pleas, 0, :district(1), island(10)) == :violation(:too_few(10))
  expect standing(rules, pleas, 1, :district(0), island(10)) == :weakness(:too_few(10))
}
