import ./samples { advisory, allowing, compact, connected, equal_population, grid, undivided }

fn region() -> Region { Region.new(grid("100 100 100 100")) }

fn rulebook(criteria: List<Criterion>, districts: DistrictCount = 2) -> Rulebook {
  Rulebook.new(Charter { districts, criteria }, region())
}

test "criteria are read from JSON in the order of their rank" {
  charter = Charter.read("""
    \{"districts": 2, "criteria": [
      \{"name": "Equal", "mandatory": true, "test": \{"type": "population", "max_deviation": 2.5},
       "exceptions": [\{"ground": "island", "limit": 25}]},
      \{"name": "Ideally Undivided", "mandatory": false, "test": \{"type": "communities"}}]}
    """)

  rules = Rulebook.new(charter, region())
  expect rules.criteria == [allowing(equal_population(2.5), :island, 25), advisory(undivided())]
  expect rules.quota == Quota { people: 400, districts: 2 }
  expect rules.find_criterion("ideally undivided") == 1 and rules.find_criterion("Fair") is none
}

test "a criterion has to say whether it's mandatory, and has no unknown fields" {
  criterion = each(
    `{"name": "A", "test": {"type": "communities"}}`,
    `{"name": "A", "mandatory": true, "test": {"type": "communities", "max_district": 2}}`,
    `{"name": "A", "mandatory": true, "test": {"type": "compact", "min_score": 100.01}}`,
    `{"name": "A", "mandatory": true, "test": {"type": "compact", "min_score": 33.333}}`,
  )

  expect Charter.read(`{"districts": 2, "criteria": [` + criterion + "]}") fails json.Error { .. }
}

test "the commission has to say whether ferries connect" {
  source = `{"districts": 2, "criteria": [{"name": "A", "mandatory": true, "test": TEST}]}`
  expect Charter.read(
    source.replace("TEST", `{"type": "connected", "ferries_connect": true}`)
  ) succeeds
  expect Charter.read(source.replace("TEST", `{"type": "connected"}`)) fails json.Error { .. }
}

test "a district's capacity comes from the tightest mandatory limit" {
  tighter = Criterion { ..equal_population(5), name: "Tighter" }
  expect rulebook([equal_population(10), tighter, advisory(equal_population(1))]).capacity == 210
  expect rulebook([advisory(equal_population(1))]).capacity is none
}

test "criteria that can't be applied are refused" {
  expect rulebook([], 5) fails :too_few_areas(5, 4)
  expect rulebook([compact(10), compact(20)]) fails :repeated_criterion("Compact")
  expect rulebook([allowing(allowing(connected(), :ferry), :ferry)]) fails :repeated_ground(
    "Connected",
    :ferry,
  )
  expect rulebook([allowing(connected(), :island)]) fails :unsuitable_ground("Connected", :island)
  expect rulebook([allowing(undivided(), :too_large)]) fails :no_population_limit("Undivided")
}

test "an exception's limit has to be looser than its test's" {
  criterion = each(
    allowing(equal_population(5), :island, 5),
    allowing(compact(40), :whole_community, 50),
    allowing(connected(), :ferry, 10),
  )

  expect rulebook([criterion]) fails :unusable_limit(_, _)
}

test "a criterion is found by its whole name, even if an earlier one's begins with that" {
  rules =
    rulebook([Criterion { ..equal_population(10), name: "Equal at most" }, equal_population(5)])
  expect rules.find_criterion(" EQUAL ") == 1 and rules.find_criterion("Equal at most") == 0
  expect rules.find_criterion(each("", " ", "Equal at", "most")) is none
}

test "criteria are refused if stray characters are all of a name, or all that tells two apart" {
  towns = Criterion { ..undivided(), name: "Whole towns" }
  expect rulebook([
    towns,
    Criterion { ..towns, name: "Whole\u{a0} towns" },
  ]) fails :repeated_criterion(_)
  expect rulebook([towns, Criterion { ..towns, name: "\u{ad} " }]) fails :blank_criterion(2)
}

test "place_empty_areas is true or false, and false if it's missing" {
  source = `{"districts": 2, "place_empty_areas": true, "criteria": []}`
  expect Charter.read(source).place_empty_areas
  expect not Charter.read(source.replace("true", "false")).place_empty_areas
  expect not Charter.read(`{"districts": 2, "criteria": []}`).place_empty_areas
  expect Charter.read(source.replace("true", each("null", "1", `"true"`))) fails json.Error { .. }
}
