import ./samples { connected, equal_population }
import ./scorecard { Scorecard }

test "counts and places have commas, and percentages don't" {
  scores: List<Score> = [
    Score { misses: 1200, figure: :largest_deviation(1900) },
    Score { misses: 1000, figure: :extra_pieces(2500) },
  ]
  card = Scorecard { verdict: :violates, scores, cure: none }
  row = Row { proposal: 0, card, place: 1001, behind: none }
  lines = list_lines([row], ["a"], List<Str>.filled(1000, "b"))
  expect render([equal_population(5), connected()], lines).lines()[..5] == [
    "1,001 plans: 0 complying, 1 violating, 0 invalid, 1,000 unreadable",
    "Each criterion shows its misses (and its figure).",
    "",
    "Place  File  Verdict     Equal             Connected      Behind on  Cure",
    "1,001  a     violates    1,200 (1900.00%)  1,000 (2,500)  -          -",
  ]
}
