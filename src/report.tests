import ./samples { advisory, assess, equal_population, grid, undivided, with_community }

// The lines under the first violation.
fn advice(assessment: Assessment) -> List<Text> {
  report = render(Assessment { ..assessment, violations: [assessment.violations[0]] })
  report.lines().filter(line => line.starts_with("      ")).map(line => "{line.trim()}")
}

test "the best three transfers are shown, and the rest are counted" {
  listing = grid("50 13 50/50 12 50/50 11 50/50 10 50")
  expect advice(assess(listing, [equal_population(8)], "AAB/AAB/AAB/AAB")) == [
    "Move b4 (10 people) from A to B. Also cures Equal (B).",
    "Or move b3 (11 people) from A to B. Also cures Equal (B).",
    "Or move b2 (12 people) from A to B. Also cures Equal (B).",
    "Or one of 1 more, which --json lists.",
  ]

  three = grid("50 13 50/50 12 50/50 11 50")
  expect advice(assess(three, [equal_population(8)], "AAB/AAB/AAB")).size == 3
}

test "a transfer's new weaknesses are shown with it" {
  listing = with_community(grid("1 1 1 1"), "Ash", "b1 c1")
  expect advice(assess(listing, [equal_population(5), advisory(undivided())], "AAAB"))
    == ["Move c1 (1 person) from A to B. Also cures Equal (B). Weakens Ideally Undivided (Ash)."]
}

test "a violation that no transfer cures says so" {
  expect advice(assess(grid("9 1"), [equal_population(5)], "AB"))
    == ["No single transfer cures this without creating or worsening a violation."]
}

test "no exception that failed is shown as supported" {
  expect Judgment.all.filter(judgment => outcome(judgment) == "supported") == [:supported]
  expect Judgment.all.filter(judgment => outcome(judgment) == "not needed") == [:not_needed]
}
