import ./assessment { Assessment }
import ./samples {
  allowing, assess, compact, connected, equal_population, grid, undivided, with_community,
  with_ferry,
}

// A is a town, B reaches an islet by ferry and another with none, and C is a far island.
fn coast(stated: [Str]) -> Assessment {
  var listing = with_ferry(grid("60 60 100 ~ 5 ~ 5 ~ 70"), "c1", "e1")
  listing = with_community(with_community(listing, "Ash", "a1 b1"), "Bay", "b1 c1")
  assess(
    listing,
    [
      allowing(allowing(equal_population(5), :island, 25), :whole_community),
      allowing(connected(), :ferry),
      allowing(undivided(), :too_large),
      compact(0),
    ],
    "AAB~B~B~C",
    stated,
  )
}

test "each exception gets a judgment and its reason" {
  (stated, judgment, reason) = each(
    (
      "Equal A whole_community",
      Judgment.supported,
      "District A is one whole community and nothing else.",
    ),
    (
      "Equal B whole_community",
      Judgment.contradicted,
      "District B isn't exactly one whole community.",
    ),
    ("Equal B island", Judgment.contradicted, "District B has a border with another district."),
    (
      "Equal C island",
      Judgment.beyond_limit,
      "District C has no border with another district, but misses even the exception's limit of 25%.",
    ),
    (
      "Connected B ferry",
      Judgment.contradicted,
      "District B is still in 2 pieces with its ferries.",
    ),
    ("Connected A ferry", Judgment.not_needed, "District A meets the criterion without it."),
    (
      "undivided bay too_large",
      Judgment.supported,
      "Community Bay has 160 people, too many for 1 district of at most 105.",
    ),
    ("Equal A ferry", Judgment.not_allowed, "The criterion allows only: island, whole_community."),
    ("Compact A tradition", Judgment.not_allowed, "The criterion allows no exceptions."),
    ("Fair A island", Judgment.unknown_name, "There is no criterion called Fair."),
    ("Equal Ash island", Judgment.unknown_name, "There is no district called Ash."),
    ("Undivided A too_large", Judgment.unknown_name, "There is no community called A."),
  )

  expect coast([stated]).rulings.map(ruling => (ruling.judgment, ruling.reason))
    == [(judgment, "{reason}")]
}

test "only a supported exception excuses a violation" {
  expect coast([]).violations.map(each => each.finding.subject) == ["A", "B", "C", "B", "Bay"]

  assessment = coast(["Equal A island", "Equal A whole_community", "Equal C island"])
  expect assessment.violations.map(each => each.finding.subject) == ["B", "C", "B", "Bay"]
  expect assessment.excused.map(finding => finding.subject) == ["A"]
}

test "an exception excuses nothing if a name in it is only like the right one" {
  (stated, judgment) = each(
    ("Equ A whole_community", Judgment.unknown_name),
    ("qual A whole_community", Judgment.unknown_name),
    ("Equality A whole_community", Judgment.unknown_name),
    ("Equal a whole_community", Judgment.unknown_name),
    ("Equal AB whole_community", Judgment.unknown_name),
    ("Undivided Ba too_large", Judgment.unknown_name),
    ("Equal A\u{200b} whole_community", Judgment.unknown_name),
    ("Equal A whole_\u{ad}community", Judgment.not_allowed),
    ("Equal A whole", Judgment.not_allowed),
  )

  assessment = coast([stated])
  expect assessment.rulings.map(ruling => ruling.judgment) == [judgment]
  expect assessment.excused.is_empty() and assessment.violations == coast([]).violations
}
