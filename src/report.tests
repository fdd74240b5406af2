import json
import ./commission { Commission }
import ./exceptions { StatedException }
import ./proposal { Proposal }
import ./region { Region }
import ./rulebook { Charter }
import ./samples { advisory, assess, drawn, equal_population, grid, undivided, with_community }

// The lines under the first violation.
fn advice(assessment: Assessment) -> List<Text> {
  report = render("plan", Assessment { ..assessment, violations: [assessment.violations[0]] })
  report.lines().filter(line => line.starts_with("      ")).map(line => "{line.trim()}")
}

test "the best three transfers are shown, and the rest are counted" {
  listing = grid("50 13 50/50 12 50/50 11 50/50 10 50")
  expect advice(assess(listing, [equal_population(8)], "AAB/AAB/AAB/AAB")) == [
    "Move b4 (10 people) from A to B. Also cures Equal (B).",
    "Or move b3 (11 people) from A to B. Also cures Equal (B).",
    "Or move b2 (12 people) from A to B. Also cures Equal (B).",
    "Or one of 1 more, which --json lists.",
  ]

  three = grid("50 13 50/50 12 50/50 11 50")
  expect advice(assess(three, [equal_population(8)], "AAB/AAB/AAB")).size == 3
}

test "a transfer's new weaknesses are shown with it" {
  listing = with_community(grid("1 1 1 1"), "Ash", "b1 c1")
  expect advice(assess(listing, [equal_population(5), advisory(undivided())], "AAAB"))
    == ["Move c1 (1 person) from A to B. Also cures Equal (B). Weakens Ideally Undivided (Ash)."]
}

test "a violation that no transfer cures says so" {
  expect advice(assess(grid("9 1"), [equal_population(5)], "AB"))
    == ["No single transfer cures this without creating or worsening a violation."]
}

test "no exception that failed is shown as supported" {
  expect Judgment.all.filter(judgment => outcome(judgment) == "supported") == [:supported]
  expect Judgment.all.filter(judgment => outcome(judgment) == "not needed") == [:not_needed]
}

// A plan for two rows of 20 areas, in which an assessment has many things to say about A.
fn wordy_plan(kind: Str) -> Proposal {
  var districts = drawn(match kind {
    "many transfers" => "{"A".repeat(20)}/A{"B".repeat(19)}"
    else => "{"A".repeat(20)}/BCDEFGHIJKLMNOPQRSTU"
  })

  if kind == "unknown areas" { districts[0].areas += List.filled_by(20, at => "x{at}") }
  if kind == "repeated areas" { districts[0].areas += copy districts[0].areas }
  exception = StatedException { criterion: "Equal", subject: "B", ground: "island" }
  Proposal { name: "Test", districts, exceptions: [exception] }
}

test "no long text in a plan is repeated for each area, district or transfer" {
  proposal = wordy_plan(each("many transfers", "many districts", "unknown areas", "repeated areas"))
  row = "1 ".repeat(20)
  commission = Commission.new(Region.new(grid("{row}/{row}")), Charter {
    districts: proposal.districts.size,
    criteria: [equal_population(0)],
  })

  // Each kind of text that a plan has is made long in turn. It's harmless if the plan is refused.
  short = each("Test", "A", "a1", "Equal", "island")
  long = "x".repeat(10_000)
  source = json.encode(proposal).replace("\"{short}\"", "\"{long}\"")
  assessment = commission.assess(Proposal.read(source) catch _ { return })
  expect render("plan", assessment).size < 5 * source.size
  expect json.encode(assessment).size < 5 * source.size
}

test "the count of placed areas has commas and follows the plan's name, and all are named" {
  placed = List.filled(1234, Placement { area: "lake", district: "A" })
  expect render("plan", Assessment { ..assess(grid("1"), [], "A"), placed }) == """
    plan: complies (0 weaknesses)
    Plan name: Test
    Empty areas placed: 1,234

      District  Areas  People  Deviation  Compactness  Pieces
      A             1       1      0.00%      100.00%  1

    Placed areas
      In A: {"lake, ".repeat(1233)}lake

    """
}

test "what a transfer deepens is listed last, as its new weaknesses are" {
  var listing = with_community(grid("1 1 1 1 3"), "Ash", "b1 c1")
  listing = with_community(with_community(listing, "Bay", "a1 c1 e1"), "Cove", "b1 c1 e1")
  expect advice(assess(listing, [equal_population(30), advisory(undivided())], "AAABC")) == [
    "Move c1 (1 person) from A to B. Weakens Ideally Undivided (Ash). "
      + "Deepens Ideally Undivided (Bay), Ideally Undivided (Cove).",
  ]
}
