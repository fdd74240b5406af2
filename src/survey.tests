import ./region { Listing }
import ./samples { grid, plan_of, with_community, with_ferry }

fn survey_of(listing: Listing, picture: Str) -> Survey {
  region = Region.new(listing)
  Survey.new(region, plan_of(region, picture))
}

test "a district's people, borders and pieces are measured" {
  survey = survey_of(with_ferry(grid("1 2 4 ~ 64/8 16 32"), "c1", "e1"), "AAB~B/AAB")
  expect survey.districts[1] == DistrictFacts {
    area_count: 3,
    population: 100,
    shape: Shape { inner: 10, outer: 20 },
    pieces_by_land: 2,
    pieces_with_ferries: 1,
    is_one_community: false,
  }

  expect survey.districts[0].shape == Shape { inner: 40, outer: 20 }
}

test "a community's districts are counted, even where nobody lives" {
  listing = with_community(with_community(grid("5 6 0 7"), "Ash", "a1 b1 c1"), "Elm", "c1 d1")
  expect survey_of(listing, "AABB").communities == [
    CommunityFacts { population: 11, district_count: 2 },
    CommunityFacts { population: 7, district_count: 1 },
  ]
}

test "a district is one community only if it has all of it and no more" {
  listing = with_community(grid("1 1 1 1"), "Ash", "a1 b1")
  (picture, expected) = each(("AABB", true), ("AAAB", false), ("ABBB", false), ("ABAB", false))
  expect survey_of(listing, picture).districts[0].is_one_community == expected
}
