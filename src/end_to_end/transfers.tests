// How the command shows the transfers that it suggests.
import json
import server/scenarios { CommandResult, run_command }
import ../main { with_tool }
import ../rulebook { Criterion }
import ../samples { advisory, equal_population, with_community }
import ./inputs { region_of, towns, write_criteria, write_plan, write_region }

test "a report shows the best three transfers, and counts the others" with scenarios {
  var listing = region_of(
    "a 109, p 1, q 2, r 3, s 4, t 5, b 100",
    "a p 1, a q 1, a r 1, a s 1, a t 1, b p 1, b q 1, b r 1, b s 1, b t 1",
  )
  listing = with_community(with_community(listing, "Ash", "a r s t"), "Bay", "a p")
  with_tool(() => {
    write_region(listing)
    write_criteria(2, [equal_population(10), towns()])
    write_plan("plan.json", ["A: a p q r s t", "B: b"], "Five ways")
    stdout = """
      plan.json: doesn't comply (2 violations, 0 weaknesses)
      Plan name: Five ways

        District  Areas  People  Deviation  Compactness  Pieces
        A             6     124    +10.72%       50.00%  1
        B             1     100    -10.72%      100.00%  1

      Violations
        [1] Equal: District A has 124 people, 10.72% above the ideal. The limit of 10% means at most 123.
            Move q (2 people) from A to B. Also cures Equal (B).
            Or move p (1 person) from A to B. Also cures Equal (B). Weakens Towns (Bay).
            Or move r (3 people) from A to B. Also cures Equal (B). Weakens Towns (Ash).
            Or one of 2 more, which --json lists.
        [1] Equal: District B has 100 people, 10.72% below the ideal. The limit of 10% means at least 101.
            Move q (2 people) from A to B. Also cures Equal (A).
            Or move p (1 person) from A to B. Also cures Equal (A). Weakens Towns (Bay).
            Or move r (3 people) from A to B. Also cures Equal (A). Weakens Towns (Ash).
            Or one of 2 more, which --json lists.

      """
    expect run_command("region criteria plan.json") == CommandResult { exit_code: 1, stdout }
  })
}

test "a transfer that deepens a weakness says so, and comes after one that doesn't" with scenarios {
  var listing = region_of("a 80, x 20, b 100, y 21, c 79", "a x 1, a y 1, a b 1, x c 1, y c 1")
  listing = with_community(listing, "Ash", "a x b")
  with_tool(() => {
    write_region(listing)
    write_criteria(3, [equal_population(5), towns()])
    write_plan("plan.json", ["A: a x y", "B: b", "C: c"], "Ash in two")
    stdout = """
      plan.json: doesn't comply (2 violations, 1 weakness)
      Plan name: Ash in two

        District  Areas  People  Deviation  Compactness  Pieces
        A             3     121    +21.00%       40.00%  1
        B             1     100      0.00%      100.00%  1
        C             1      79    -21.00%      100.00%  1

      Violations
        [1] Equal: District A has 121 people, 21% above the ideal. The limit of 5% means at most 105.
            Move y (21 people) from A to C. Also cures Equal (C).
            Or move x (20 people) from A to C. Also cures Equal (C). Deepens Towns (Ash).
        [1] Equal: District C has 79 people, 21% below the ideal. The limit of 5% means at least 95.
            Move y (21 people) from A to C. Also cures Equal (A).
            Or move x (20 people) from A to C. Also cures Equal (A). Deepens Towns (Ash).

      Weaknesses
        [2] Towns: Community Ash is in 2 districts, and should be in at most 1: A and B.

      """
    expect run_command("region criteria plan.json") == CommandResult { exit_code: 1, stdout }
    expect run_command("--rank region criteria plan.json").stdout.ends_with("  y from A to C\n")
  })
}

test "--json ends each transfer with what it deepens, which counts after what it weakens"
    with scenarios {
  var listing = region_of(
    "a 90, p 5, q 7, r 6, u 5, b 97, c 90",
    "p a 1, p b 1, q a 1, q b 1, r a 1, r b 1, u a 1, u b 1, a c 1",
  )
  listing = with_community(with_community(listing, "Ash", "a p"), "Bay", "a u c")
  aim = Criterion { ..advisory(equal_population(2)), name: "Aim" }
  with_tool(() => {
    write_region(listing)
    write_criteria(3, [equal_population(10), aim, towns()])
    write_plan("plan.json", ["A: a p q r u", "B: b", "C: c"], "Four ways")
    result = run_command("--json region criteria plan.json")
    expect result.exit_code == 1
    expect json.parse(result.stdout).at("violations").item(0).at("transfers").json()
      == `[{"area":"r","population":6,"from":"A","to":"B","also_cures":[],`
        + `"weakens":[],"deepens":[]},`
        + `{"area":"u","population":5,"from":"A","to":"B","also_cures":[],`
        + `"weakens":[],"deepens":[{"criterion":"Towns","subject":"Bay"}]},`
        + `{"area":"q","population":7,"from":"A","to":"B","also_cures":[],`
        + `"weakens":[],"deepens":[{"criterion":"Aim","subject":"B"}]},`
        + `{"area":"p","population":5,"from":"A","to":"B","also_cures":[],`
        + `"weakens":[{"criterion":"Towns","subject":"Ash"}],"deepens":[]}]`
  })
}
