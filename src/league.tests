import ./samples {
  advisory, compact, connected, convened, equal_population, grid, proposed, undivided,
  with_community,
}

// A line for each row, with its plan's picture, its place and what it's behind on.
fn ranked(commission: Commission, pictures: [Str]) -> List<Text> {
  commission.rank(pictures.map(picture => proposed(picture))).map(row => {
    behind = row.behind.map(each => " {each.rank} {each.criterion} {each.on.name}") else ""
    "{pictures[row.proposal]} {row.place.map(place => "{place}") else "-"}{behind}"
  })
}

test "there may be no proposals, or none that's valid" {
  commission = convened(grid("1 1"), [connected()], 2)
  expect ranked(commission, []).is_empty()
  expect ranked(commission, ["A~", "AA"]) == ["A~ -", "AA -"]
}

test "tied plans share a place and stay in the order given, and invalid ones come last" {
  commission = convened(grid("1 1 1 1"), [equal_population(5)], 2)
  expect ranked(commission, ["AAAA", "ABBB", "BBAA", "AAAB", "AABB"])
    == ["BBAA 1", "AABB 1", "ABBB 3 1 Equal misses", "AAAB 3 1 Equal misses", "AAAA -"]
}

test "a mandatory criterion comes before an advisory one of higher rank" {
  listing = with_community(grid("1 1 1 1"), "Ash", "b1 c1")
  commission = convened(listing, [advisory(undivided()), equal_population(5)], 2)
  expect ranked(commission, ["AAAB", "AABB", "ABBA"])
    == ["ABBA 1", "AABB 2 1 Ideally Undivided misses", "AAAB 3 2 Equal misses"]
}

test "any miss comes before any figure, and figures go by rank alone" {
  listing = grid("1 1 1 1 1 1")
  commission = convened(listing, [advisory(compact(0)), equal_population(40)], 2)
  expect ranked(commission, ["ABBBBB", "ABABAB", "AABBBB", "AAABBB"]) == [
    "AAABBB 1",
    "AABBBB 2 1 Ideally Compact figure",
    "ABABAB 3 1 Ideally Compact figure",
    "ABBBBB 4 2 Equal misses",
  ]
}

test "the lower figure is better for population and for pieces" {
  commission = convened(grid("1 1 1 1 1 1"), [equal_population(40), connected()], 2)
  expect ranked(commission, ["AABABA", "ABABAB", "AABBAB"])
    == ["AABBAB 1", "ABABAB 2 2 Connected figure", "AABABA 3 1 Equal figure"]
}
