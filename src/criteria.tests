import ./samples { district_facts }
import ./survey { CommunityFacts, DistrictFacts }

const quota = Quota { people: 3000, districts: 3 }

fn peopled(population: Population) -> Facts {
  :district(DistrictFacts { ..district_facts(), population })
}

fn shaped(area_count: Size, shape: Shape) -> Facts {
  :district(DistrictFacts { ..district_facts(), area_count, shape })
}

test "a population exactly at the limit passes, and one person further doesn't" {
  test = Test.population(PopulationTest { max_deviation: 5 })
  expect test.shortfall(quota, peopled(each(950, 1000, 1050))) is none
  expect test.shortfall(quota, peopled(1051)) == :too_many(1051)
  expect test.shortfall(quota, peopled(949)) == :too_few(949)
}

test "the ideal population isn't rounded" {
  uneven = Quota { people: 1000, districts: 3 }
  expect uneven.fewest(0.2) == 333 and uneven.most(0.2) == 334
  expect uneven.fewest(0.19) == 333 and uneven.most(0.19) == 333
  expect uneven.fewest(0) == 334 and uneven.most(0) == 333
}

test "no limit overflows" (any_quota: Quota, limit: Percent) {
  expect 0 <= any_quota.fewest(limit) <= any_quota.most(limit) + 1
}

test "a ferry connects only if the criterion says so" {
  facts = Facts.district(DistrictFacts { ..district_facts(), pieces_by_land: 2 })
  expect Test.connected(ConnectedTest { ferries_connect: true }).shortfall(quota, facts) is none
  expect Test.connected(ConnectedTest { ferries_connect: false }).shortfall(quota, facts)
    == :in_pieces(2)
}

test "compactness is the share of a district's borders that are inside it" {
  test = Test.compact(CompactTest { min_score: 40 })
  expect test.shortfall(quota, shaped(4, Shape { inner: 40, outer: 60 })) is none
  expect test.shortfall(quota, shaped(4, Shape { inner: 40, outer: 61 })) is some(:sprawling(_))
  expect test.shortfall(quota, shaped(1, Shape { inner: 0, outer: 60 })) is none
  expect test.shortfall(quota, shaped(2, Shape {})) is none
}

test "a community may be in as many districts as the criterion says" {
  facts = Facts.community(CommunityFacts { population: 9, district_count: 2 })
  expect Test.communities(CommunitiesTest {}).shortfall(quota, facts) == :divided(2)
  expect Test.communities(CommunitiesTest { max_districts: 2 }).shortfall(quota, facts) is none
}
