import ./assessment { Assessment, Mention }
import ./samples {
  advisory, allowing, assess, compact, connected, equal_population, grid, undivided, with_community,
  with_ferry,
}

// The transfers that are offered for the first violation, each as an area and where it goes.
fn moves(assessment: Assessment) -> List<Text> {
  assessment.violations[0].transfers.map(transfer => "{transfer.area} {transfer.to}")
}

test "a transfer cures both districts that it balances" {
  assessment = assess(grid("10 10 10 10"), [equal_population(5)], "AAAB")
  expect moves(assessment) == ["c1 B"]
  expect assessment.violations[0].transfers[0].also_cures
    == [Mention { criterion: "Equal", subject: "B" }]
}

test "a transfer may not cut the giver in two, even if a corner still touches" {
  listing = grid("10 10 10/10 10 10")
  expect moves(assess(listing, [equal_population(5)], "AAA/ABB")) == ["b1 B", "c1 B", "a2 B"]
  expect moves(assess(listing, [equal_population(5), connected()], "AAA/ABB")) == ["c1 B", "a2 B"]
}

test "a transfer that divides a community is refused if that's mandatory, or else comes last" {
  listing = with_community(grid("10 10 10/10 10 10"), "Ash", "b1 c1")
  expect moves(assess(listing, [equal_population(5), undivided()], "AAA/ABB")) == ["a2 B"]

  assessment = assess(listing, [equal_population(5), advisory(undivided())], "AAA/ABB")
  expect moves(assessment) == ["a2 B", "b1 B", "c1 B"]
  expect assessment.violations[0].transfers[1].weakens
    == [Mention { criterion: "Ideally Undivided", subject: "Ash" }]
}

test "a transfer may not take away the port that an exception rests on" {
  listing = with_ferry(grid("10 10 ~ 10/10 10/10 ~"), "b1", "d1")
  equal = equal_population(5)
  expect moves(assess(listing, [equal], "AA~A/AB/B")) == ["b1 B", "a2 B"]
  expect moves(assess(listing, [equal, allowing(connected(), :ferry)], "AA~A/AB/B", [
    "Connected A ferry",
  ])) == ["a2 B"]
}

test "a transfer may ease another violation, but not deepen or reverse it" {
  // Giving d1 to B is the only way to connect A.
  (populations, is_offered) =
    each(("70 10 10 10", true), ("10 40 40 10", false), ("30 10 10 50", false))

  assessment = assess(grid(populations), [connected(), equal_population(5)], "ABBA")
  expect moves(assessment).has("d1 B") == is_offered
}

test "of transfers that do as well, the one that moves fewer people comes first" {
  expect moves(assess(grid("40 12 20/10 11 20"), [equal_population(10)], "AAB/AAB"))
    == ["b2 B", "b1 B"]
}

test "a transfer that cures more comes first, even if it moves more people" {
  listing = with_community(grid("40 12 20/10 11 20"), "Ash", "b1 c1")
  assessment = assess(listing, [equal_population(10), undivided()], "AAB/AAB")
  expect moves(assessment) == ["b1 B", "b2 B"]
}

test "a transfer that cures a criterion of higher rank comes first" {
  // Both balance the districts. Moving b1 also unites Ash, and moving b2 also connects B.
  listing = with_community(grid("40 12 20/10 11 20/~ 0"), "Ash", "b1 c1")
  (equal, plan) = (equal_population(10), "AAB/AAB/~B")
  expect moves(assess(listing, [equal, undivided(), connected()], plan)) == ["b1 B", "b2 B"]
  expect moves(assess(listing, [equal, connected(), undivided()], plan)) == ["b2 B", "b1 B"]
}

test "a transfer that weakens a criterion of higher rank comes last, even if it weakens fewer" {
  // Moving b1 divides both Ash and Bay, and moving b2 cuts A in two.
  var listing = grid("40 12 20/10 11 20/~ 0")
  listing = with_community(with_community(listing, "Ash", "a1 b1"), "Bay", "a2 b1")
  (equal, whole, joined) = (equal_population(10), advisory(undivided()), advisory(connected()))
  expect moves(assess(listing, [equal, whole, joined], "AAB/AAB/~A")) == ["b2 B", "b1 B"]
  expect moves(assess(listing, [equal, joined, whole], "AAB/AAB/~A")) == ["b1 B", "b2 B"]
}

test "a cure counts for more than a weakness, whatever their ranks" {
  // Moving b2 connects B, and divides Ash.
  listing = with_community(grid("40 11 20/10 12 20/~ 0"), "Ash", "a2 b2")
  assessment =
    assess(listing, [advisory(undivided()), equal_population(10), connected()], "AAB/AAB/~B")
  expect moves(assessment) == ["b2 B", "b1 B"]
}

test "a weakness deepens if it ends up further from the ideal, on either side and by any amount" {
  // Giving d1 to B is the only way to connect A. Both districts swap sides of the ideal.
  (moved, is_deeper) = each((3, false), (4, false), (5, true))
  size = 1_000_000_000_000_000_000
  listing = grid("{size + 4 - moved} {size} 0 {moved}")
  assessment = assess(listing, [connected(), advisory(equal_population(0))], "ABBA")
  transfer = assessment.violations[0].transfers.first_where(each => each.area == "d1")
    else panic("d1 can move")
  expect transfer.weakens.is_empty()
  expect transfer.deepens.map(each => each.subject) == if is_deeper { ["A", "B"] } else { [] }
}

test "a weakness deepens if its score falls at all, even by too little to be shown" {
  // A is shown as 33.33%, both before and after c1 moves.
  (length, is_deeper) = each((20_000_000, false), (20_000_001, true))
  var listing = grid("1 1 1 1")
  for at, border in [10_000_000, length, 60_000_000] { listing.borders[at].length = border }
  assessment = assess(listing, [equal_population(0), advisory(compact(90))], "AAAB")
  expect assessment.violations[0].transfers[0].deepens.map(each => each.subject)
    == if is_deeper { ["A"] } else { [] }
}
