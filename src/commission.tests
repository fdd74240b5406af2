import json
import ./assessment { Finding, Measures }
import ./criteria { Hundredths }
import ./plan { DrawnDistrict }
import ./rulebook { Criterion }
import ./samples {
  advisory, allowing, assess, compact, connected, equal_population, grid, undivided, with_community,
}

fn reasons_of(findings: [Finding]) -> List<Text> { findings.map(finding => finding.reason) }

test "an invalid plan gets its defects and no measures" {
  expect assess(grid("1 1 1"), [connected()], "A~B")
    == Assessment { plan: "Test", verdict: :invalid, defects: ["Area b1 is in no district."] }
}

test "a plan with only weaknesses complies" {
  criteria: List<Criterion> = [equal_population(10), advisory(equal_population(2.5))]
  assessment = assess(grid("500 550/450 500"), criteria, "AA/BB")
  expect assessment.verdict == :complies and assessment.violations.is_empty()
  expect reasons_of(assessment.weaknesses) == [
    "District A has 1,050 people, 5% above the ideal. The limit of 2.5% means at most 1,025.",
    "District B has 950 people, 5% below the ideal. The limit of 2.5% means at least 975.",
  ]
  expect assessment.districts[1] == Measures {
    name: "B",
    areas: 2,
    population: 950,
    deviation: -5,
    compactness: 33.33,
    pieces_by_land: 1,
    pieces_with_ferries: 1,
  }
}

test "violations come in order of rank, each with its reason" {
  listing = with_community(grid("1 1 1/1 1 1"), "Ash", "a1 b1")
  assessment = assess(listing, [undivided(), connected(), compact(20)], "ABB/BAA")
  expect assessment.verdict == :violates

  findings = assessment.violations.map(violation => violation.finding)
  expect findings.map(each => "{each.rank} {each.criterion} {each.subject}")
    == ["1 Undivided Ash", "2 Connected A", "2 Connected B", "3 Compact A", "3 Compact B"]

  reasons_given = reasons_of(findings)
  expect reasons_given[0] == "Community Ash is in 2 districts, and should be in at most 1: A and B."
  expect reasons_given[1] == "District A is in 2 pieces that no border joins: those with a1 and b2."
  expect reasons_given[3]
    == "District A scores 16.66% for compactness, and needs 20%. "
      + "Its inner borders measure 10, and those with other districts 50."
}

test "a tail costs a square little compactness, as README.md says" {
  (tail, compactness) = each<(Size, Hundredths)>((0, 90.47), (19, 86.84))
  rows = List.filled_by(22, row => {
    own = if row == 0 or row == 21 { 0 } else if row == 10 { 20 + tail } else { 20 }
    "B{"A".repeat(own)}{"B".repeat(40 - own)}"
  })

  listing = grid(List<Text>.filled(22, "1 ".repeat(41)).join("/"))
  expect assess(listing, [], rows.join("/")).districts[0].compactness == compactness
}

test "an island with no ferry connects to nothing, even if ferries count" {
  criterion = allowing(connected(ferries_connect: each(false, true)), :ferry)
  expect assess(grid("1 1 ~ 1"), [criterion], "AB~B", ["Connected B ferry"]).verdict == :violates
  expect assess(grid("1 1 ~ 1"), [criterion], "AA~B").verdict == :complies
}

test "the largest totals that a region may have don't overflow" {
  quarter = Int.max_value() / 4
  var listing = grid("{quarter} {quarter} {quarter} {quarter + 3}")
  for edit border in listing.borders { border.length = Int.max_value() / 3 }
  assessment = assess(listing, [equal_population(0.01), compact(100)], "AAAB")
  expect assessment.districts.sum(district => district.population) == Int.max_value()
  expect assessment.districts.map(district => district.deviation) == [50, -50]
  expect assessment.districts.map(district => district.compactness) == [66.66, 100]
  expect assessment.violations.map(violation => violation.transfers.size) == [0, 0, 0]
  expect assess(listing, [equal_population(0.01)], "AAAB").violations[0].transfers[0].area == "c1"
}

test "a plan with a misspelled field is refused, and doesn't just lose its exceptions" {
  expect Proposal.read(`{"name": "A", "districts": [], "exceptions": []}`) succeeds
  expect Proposal.read(`{"name": "A", "districts": [], "exeptions": []}`) fails json.Error { .. }
}

test "two districts with one name get the same defects in either order" {
  commission = Commission.new(Region.new(grid("1 1")), Charter { districts: 2, criteria: [] })
  districts: List<DrawnDistrict> = [
    DrawnDistrict { name: "A", areas: ["a1", "x"] },
    DrawnDistrict { name: "A", areas: [] },
  ]
  expect commission.assess(Proposal { name: "Test", districts }).defects
    == commission.assess(Proposal { name: "Test", districts: districts.reversed() }).defects
}

test "a stray space doesn't hide that a town is divided" {
  spelling = each("St  Ives", "St\u{a0}Ives", "St \u{200b}Ives")
  listing = with_community(with_community(grid("1 1"), "St Ives", "a1"), spelling, "b1")
  expect reasons_of(assess(listing, [undivided()], "AB").violations.map(each => each.finding))
    == ["Community St Ives is in 2 districts, and should be in at most 1: A and B."]
}
