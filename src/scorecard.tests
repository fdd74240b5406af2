import ./samples {
  advisory, allowing, compact, connected, convened, equal_population, grid, proposed, undivided,
  with_community, with_ferry,
}

test "an invalid plan has no scores and no cure" {
  expect convened(grid("1 1 1"), [connected()], 2).score(proposed("A~B"))
    == Scorecard { verdict: :invalid, scores: [], cure: none }
}

test "percentages are rounded as in reports, and a deviation loses its sign" {
  criteria: List<Criterion> = [equal_population(15), advisory(compact(50))]
  expect convened(grid("200 200 200 200 320"), criteria, 3).score(proposed("AABBC")).scores == [
    Score { misses: 0, figure: :largest_deviation(14.29) },
    Score { misses: 1, figure: :lowest_score(33.33) },
  ]
}

test "an excused district isn't a miss, and is still in the figure" {
  listing = with_ferry(grid("1 1 ~ 1"), "b1", "d1")
  criteria: List<Criterion> = [
    allowing(connected(), :ferry),
    advisory(connected(ferries_connect: true)),
  ]
  expect convened(listing, criteria, 2).score(proposed("AB~B", ["Connected B ferry"])).scores == [
    Score { misses: 0, figure: :extra_pieces(1) },
    Score { misses: 0, figure: :extra_pieces(0) },
  ]
}

test "every split of every community is counted, and a region may have none" {
  listing = with_community(with_community(grid("1 1 1"), "Ash", "a1 b1 c1"), "Bay", "a1 b1")
  expect convened(listing, [undivided()], 3).score(proposed("ABC")).scores
    == [Score { misses: 2, figure: :splits(3) }]
  expect convened(grid("1 1 1"), [undivided()], 3).score(proposed("ABC")).scores
    == [Score { misses: 0, figure: :splits(0) }]
}

test "the cure is the best transfer that leaves no violation" {
  listing = grid("50 13 50/50 10 50/50 11 50")
  expect convened(listing, [equal_population(8)], 2).score(proposed("AAB/AAB/AAB")).cure
    == Cure { area: "b2", from: "A", to: "B" }

  // Each pair of districts has its own cure, and no one transfer serves both.
  expect convened(grid("1 1 1 1 1 1 1 1"), [equal_population(5)], 4)
      .score(proposed("AAABCCCD")).cure
    is none
}
