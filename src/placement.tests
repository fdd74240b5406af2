import ./assessment { Assessment }
import ./region { Listing }
import ./samples { assess, convened, grid, proposed, with_ferry }

fn placed(listing: Listing, picture: Str) -> List<Text> {
  assessment = assess(listing, [], picture, place_empty_areas: true)
  (assessment.placed else []).map(each => "{each.area} {each.district}")
}

fn invalid(defects: List<Text>) -> Assessment {
  Assessment { plan: "Test", verdict: :invalid, defects }
}

test "an empty area goes to the district with the most border in all" {
  var listing = grid("1 1 1/1 0 1/1 1 1")
  expect placed(listing, "AAA/B~B/BBB") == ["b2 B"]

  // B's three borders are 10 each.
  length = each(29, 31)
  for edit border in listing.borders {
    if border.from == "b1" and border.to == "b2" { border.length = length }
  }

  expect placed(listing, "AAA/B~B/BBB") == [if length > 30 { "b2 A" } else { "b2 B" }]
}

test "on a tie, the region's first area that it borders decides" {
  var listing = grid("1 0 1")
  expect placed(listing, "A~B") == ["b1 A"] and placed(listing, "B~A") == ["b1 B"]

  listing.areas.reverse()
  expect placed(listing, "A~B") == ["b1 B"]
}

test "corners, ferries and other placed areas don't count" {
  expect placed(grid("1 1 1/~ 0 ~"), "BAB") == ["b2 A"]
  expect placed(with_ferry(grid("1 0 1"), "b1", "c1"), "A~B") == ["b1 A"]
  expect placed(grid("1 0 0 1"), "A~~B") == ["b1 A", "c1 B"]
}

test "an empty area that the plan lists stays there, and counts for its neighbors" {
  expect assess(grid("1 0 1 1"), [], "ABAB", place_empty_areas: true).placed is none
  expect placed(grid("1 1 0 0"), "ABA~") == ["d1 A"]
}

test "an empty area that borders no listed area is still a defect" {
  expect assess(with_ferry(grid("1 1 ~ 0"), "b1", "d1"), [], "AB", place_empty_areas: true)
    == invalid(["Area d1 is in no district."])
  expect assess(grid("1 1 ~/~ ~ 0"), [], "AB", place_empty_areas: true)
    == invalid(["Area c2 is in no district."])
  expect assess(grid("1 1 0 0"), [], "AB", place_empty_areas: true)
    == invalid(["Area d1 is in no district."])
  expect assess(grid("1 1 1 0"), [], "AB", place_empty_areas: true)
    == invalid(["Area c1 is in no district.", "Area d1 is in no district."])
}

test "a plan with other defects shows just those, and has nothing placed" {
  expect assess(grid("1 1 0 1"), [], "AB", place_empty_areas: true)
    == invalid(["Area d1 is in no district."])
  expect convened(grid("1 1 0"), [], 2, place_empty_areas: true).assess(proposed("AA"))
    == invalid(["The plan has 1 district, and needs 2."])
}

test "the longest borders that a region may have don't overflow" {
  var listing = grid("1 0 1")
  listing.borders[0].length = Int.max_value() / 2
  listing.borders[1].length = Int.max_value() / 2 + 1
  expect placed(listing, "A~B") == ["b1 B"]
}
