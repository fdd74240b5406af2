// How the command words what a plan misses, and its rulings on the stated exceptions.
import server/scenarios { CommandResult, run_command }
import ../main { with_tool }
import ../rulebook { Criterion }
import ../samples {
  advisory, allowing, connected, equal_population, stating, with_community, with_ferry,
}
import ./inputs { joined, region_of, shape, towns, write_criteria, write_plan, write_region }

fn equal_with_exceptions() -> Criterion {
  allowing(allowing(equal_population(10), :island, 25), :whole_community)
}

test "a district's pieces are named by an area each, and more than six are cut short"
    with scenarios {
  listing = region_of(
    "a 1, b 1, c 1, d 1, e 1, f 1, g 1, h 1, i 1, j 1, k 1, l 1, m 1",
    "a b 1, b c 1, c d 1, d e 1, e f 1, f g 1, g h 1, h i 1, i j 1, j k 1, k l 1, l m 1",
  )
  with_tool(() => {
    write_region(listing)
    write_criteria(2, [Criterion { ..advisory(connected(ferries_connect: true)), name: "Joined" }])
    write_plan("plan.json", ["A: a c e g i k m", "B: b d f h j l"], "Stripes")
    stdout = """
      plan.json: complies (2 weaknesses)
      Plan name: Stripes

        District  Areas  People  Deviation  Compactness  Pieces
        A             7       7     +7.70%        0.00%  7
        B             6       6     -7.70%        0.00%  6

      Weaknesses
        [1] Joined: District A is in 7 pieces that no border or ferry joins: those with a, c, e, g, i and 2 more.
        [1] Joined: District B is in 6 pieces that no border or ferry joins: those with b, d, f, h, j and l.

      """
    expect run_command("region criteria plan.json") == CommandResult { exit_code: 0, stdout }
  })
}

test "each stated exception gets a ruling, with its reason" with scenarios {
  listing = region_of("a 60, b 60, c 100, d 5, e 5, f 70", "a b 1, b c 4")
  stated = stating([
    "Equal A whole_community",
    "Equal C island",
    "Equal C whole_community",
    "Equal A custom",
    "Joined B ferry",
    "Fair A island",
    "Equal D island",
    "Towns Bay too_large",
  ])
  with_tool(() => {
    write_region(with_ferry(with_community(listing, "Ash", "a b"), "c", "d"))
    write_criteria(3, [equal_with_exceptions(), joined(), shape(25), towns()])
    write_plan("plan.json", ["A: a b", "B: c d e", "C: f"], "Every ruling", stated)
    stdout = """
      plan.json: doesn't comply (2 violations, 2 weaknesses)
      Plan name: Every ruling

        District  Areas  People  Deviation  Compactness  Pieces
        A             2     120    +20.00%       20.00%  1
        B             3     110    +10.00%        0.00%  3 (2 with ferries)
        C             1      70    -30.00%      100.00%  1

      Violations
        [1] Equal: District C has 70 people, 30% below the ideal. The limit of 10% means at least 90.
            No single transfer cures this without creating or worsening a violation.
        [2] Joined: District B is in 3 pieces that no border joins: those with c, d and e.
            No single transfer cures this without creating or worsening a violation.

      Weaknesses
        [3] Shape: District A scores 20% for compactness, and needs 25%. Its inner borders measure 1, and those with other districts 4.
        [3] Shape: District B scores 0% for compactness, and needs 25%. Its inner borders measure 0, and those with other districts 4.

      Excused
        [1] Equal: District A has 120 people, 20% above the ideal. The limit of 10% means at most 110.

      Stated exceptions
        Equal, A, whole_community: supported. District A is one whole community and nothing else.
        Equal, C, island: not supported. District C has no border with another district, but misses even the exception's limit of 25%.
        Equal, C, whole_community: not supported. District C isn't exactly one whole community.
        Equal, A, custom: not supported. The criterion allows only: island, whole_community.
        Joined, B, ferry: not supported. District B is still in 2 pieces with its ferries.
        Fair, A, island: not supported. There is no criterion called Fair.
        Equal, D, island: not supported. There is no district called D.
        Towns, Bay, too_large: not supported. There is no community called Bay.

      """
    expect run_command("region criteria plan.json") == CommandResult { exit_code: 1, stdout }
  })
}

test "--json gives each finding and each ruling" with scenarios {
  stated =
    stating(["Joined B ferry", "Joined A ferry", "Shape A whole_community", "Equal Z island"])
  with_tool(() => {
    write_region(with_ferry(region_of("a 50, b 50, c 90, d 10", "a b 1, b c 4"), "c", "d"))
    write_criteria(2, [equal_with_exceptions(), joined(), shape(25)])
    write_plan("plan.json", ["A: a b", "B: c d"], "By ferry", stated)
    stdout = `{"file":"plan.json","plan":"By ferry","verdict":"complies","defects":[],`
      + `"districts":[{"name":"A","areas":2,"population":100,"deviation":0.00,"compactness":20.00,`
      + `"pieces_by_land":1,"pieces_with_ferries":1},`
      + `{"name":"B","areas":2,"population":100,"deviation":0.00,"compactness":0.00,`
      + `"pieces_by_land":2,"pieces_with_ferries":1}],`
      + `"violations":[],"weaknesses":[{"rank":3,"criterion":"Shape","subject":"A",`
      + `"reason":"District A scores 20% for compactness, and needs 25%. `
      + `Its inner borders measure 1, and those with other districts 4."},`
      + `{"rank":3,"criterion":"Shape","subject":"B",`
      + `"reason":"District B scores 0% for compactness, and needs 25%. `
      + `Its inner borders measure 0, and those with other districts 4."}],`
      + `"excused":[{"rank":2,"criterion":"Joined","subject":"B",`
      + `"reason":"District B is in 2 pieces that no border joins: those with c and d."}],`
      + `"rulings":[{"exception":{"criterion":"Joined","subject":"B","ground":"ferry"},`
      + `"judgment":"supported",`
      + `"reason":"District B is joined into one piece by ferries between its own areas."},`
      + `{"exception":{"criterion":"Joined","subject":"A","ground":"ferry"},`
      + `"judgment":"not_needed",`
      + `"reason":"District A meets the criterion without it."},`
      + `{"exception":{"criterion":"Shape","subject":"A","ground":"whole_community"},`
      + `"judgment":"not_allowed",`
      + `"reason":"The criterion allows no exceptions."},`
      + `{"exception":{"criterion":"Equal","subject":"Z","ground":"island"},`
      + `"judgment":"unknown_name",`
      + `"reason":"There is no district called Z."}]}`
      + "\n"
    expect run_command("--json region criteria plan.json") == CommandResult { exit_code: 0, stdout }
  })
}

test "districts that touch only at a corner are islands, and score 100% however they're spread"
    with scenarios {
  stated = stating(["Equal A island", "Equal B island"])
  with_tool(() => {
    write_region(region_of("a 100, b 100, isle 10, c 30", "a b 1, b c 0"))
    write_criteria(2, [
      allowing(equal_population(5), :island),
      Criterion { ..shape(100), mandatory: true },
    ])
    write_plan("plan.json", ["A: a b isle", "B: c"], "Only a corner", stated)
    stdout = """
      plan.json: complies (0 weaknesses)
      Plan name: Only a corner

        District  Areas  People  Deviation  Compactness  Pieces
        A             3     210    +75.00%      100.00%  2
        B             1      30    -75.00%      100.00%  1

      Excused
        [1] Equal: District A has 210 people, 75% above the ideal. The limit of 5% means at most 126.
        [1] Equal: District B has 30 people, 75% below the ideal. The limit of 5% means at least 114.

      Stated exceptions
        Equal, A, island: supported. District A has no border with another district.
        Equal, B, island: supported. District B has no border with another district.

      """
    expect run_command("region criteria plan.json") == CommandResult { exit_code: 0, stdout }
  })
}
