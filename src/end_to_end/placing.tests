// What the command says of the empty areas that it places for a plan.
import server/scenarios { CommandResult, run_command }
import ../main { with_tool }
import ../region { Listing }
import ../rulebook { Criterion }
import ../samples { equal_population, stating, undivided, with_community, with_ferry }
import ./inputs { joined, region_of, shape, write_criteria, write_plan, write_region }

fn lakeside() -> Listing {
  region_of("c 100, a 50, b 50, lake 0", "a b 4, b c 2, a lake 3, lake b 3, lake c 5")
}

// A park is all that joins a1, a2 and x. If it's left out, it goes wherever x is.
fn write_park_files() {
  write_region(
    region_of("a1 50, a2 50, x 20, b 80, park 0", "a1 park 1, a2 park 1, x park 3, x b 1")
  )
  write_criteria(2, [equal_population(5), joined()], place_empty_areas: true)
  write_plan("left.json", ["A: a1 a2 x", "B: b"], "No park")
  write_plan("listed.json", ["A: a1 a2 x park", "B: b"], "Park listed")
  write_plan("done.json", ["A: a1 a2 park", "B: b x"], "Park listed, x moved")
  write_plan("moved.json", ["A: a1 a2", "B: b x"], "No park, x moved")
}

// A district of 100 people in one piece.
fn district_json(name: Str, areas: Int, compactness: Str) -> Text {
  `{"name":`
    + "\"{name}\",\"areas\":{areas},\"population\":100,\"deviation\":0.00,"
    + "\"compactness\":{compactness},"
    + `"pieces_by_land":1,"pieces_with_ferries":1}`
}

// The line of a plan with no findings, up to where its placed areas would be.
fn compliant_json(file: Str, name: Str, districts: [Text]) -> Text {
  `{"file":`
    + "\"{file}\",\"plan\":\"{name}\","
    + `"verdict":"complies","defects":[],"districts":[`
    + districts.join(",")
    + `],"violations":[],"weaknesses":[],"excused":[],"rulings":[]`
}

test "the report counts the empty areas that were placed, if any were" with scenarios {
  with_tool(() => {
    write_region(lakeside())
    write_criteria(2, [equal_population(5), joined()], place_empty_areas: true)
    write_plan("left.json", ["A: a b", "B: c"], "Forgot the lake")
    write_plan("listed.json", ["A: a b", "B: c lake"], "Lake in B")
    stdout = """
      left.json: complies (0 weaknesses)
      Plan name: Forgot the lake
      Empty areas placed: 1

        District  Areas  People  Deviation  Compactness  Pieces
        A             3     100      0.00%       58.82%  1
        B             1     100      0.00%      100.00%  1

      Placed areas
        In A: lake

      listed.json: complies (0 weaknesses)
      Plan name: Lake in B

        District  Areas  People  Deviation  Compactness  Pieces
        A             2     100      0.00%       33.33%  1
        B             2     100      0.00%       38.46%  1

      """
    expect run_command("region criteria left.json listed.json")
      == CommandResult { exit_code: 0, stdout }
  })
}

test "the report ends by naming the placed areas, under their districts" with scenarios {
  listing = region_of(
    "yard 0, w 50, e 50, m 100, s 100, pond 0, lake 0",
    "w m 1, e m 1, m s 1, lake w 2, lake e 2, lake m 3, yard s 1, pond w 1",
  )
  with_tool(() => {
    write_region(listing)
    write_criteria(3, [equal_population(5), joined()], place_empty_areas: true)
    write_plan("plan.json", ["C: s", "B: m", "A: w e"], "Across the lake", stating([
      "Joined A ferry",
    ]))
    stdout = """
      plan.json: complies (0 weaknesses)
      Plan name: Across the lake
      Empty areas placed: 3

        District  Areas  People  Deviation  Compactness  Pieces
        A             4     100      0.00%       50.00%  1
        B             1     100      0.00%      100.00%  1
        C             2     100      0.00%       50.00%  1

      Stated exceptions
        Joined, A, ferry: not needed. District A meets the criterion without it.

      Placed areas
        In A: pond, lake
        In C: yard

      """
    expect run_command("region criteria plan.json") == CommandResult { exit_code: 0, stdout }
  })
}

test "nothing is placed if the setting is false" with scenarios {
  with_tool(() => {
    write_region(lakeside())
    write_criteria(2, [equal_population(5), joined()])
    write_plan("left.json", ["A: a b", "B: c"], "Forgot the lake")
    expect run_command("region criteria left.json") == CommandResult {
      exit_code: 1,
      stdout: "left.json: isn't a valid plan\nPlan name: Forgot the lake\n"
        + "  Area lake is in no district.\n",
    }
  })
}

test "--json ends with the placed areas in the region's order, if there are any" with scenarios {
  listing = region_of(
    "a 100, yard 0, b 100, lake 0",
    "a b 1, lake a 3, lake b 2, yard b 2, yard a 1, lake yard 50",
  )
  with_tool(() => {
    write_region(with_ferry(listing, "lake", "b"))
    write_criteria(2, [equal_population(5), joined()], place_empty_areas: true)
    write_plan("plan.json", ["A: a", "B: b"], "Two left out")
    write_plan("listed.json", ["A: a lake", "B: b yard"], "None left out")
    districts = [district_json("A", 2, "5.26"), district_json("B", 2, "3.57")]
    expect run_command("--json region criteria plan.json listed.json") == CommandResult {
      exit_code: 0,
      stdout: compliant_json("plan.json", "Two left out", districts)
        + `,"placed":[{"area":"yard","district":"B"},{"area":"lake","district":"A"}]}`
        + "\n"
        + compliant_json("listed.json", "None left out", districts)
        + "}\n",
    }
  })
}

test "a tie isn't decided by a corner, or by a district that isn't in it" with scenarios {
  listing = region_of(
    "w 100, x 50, y 50, z 50, v 50, park 0",
    "w park 1, x park 0, z park 4, y park 4, x z 2, y v 2, w x 1, w v 1",
  )
  with_tool(() => {
    write_region(listing)
    write_criteria(3, [equal_population(5), joined()], place_empty_areas: true)
    write_plan("plan.json", ["A: x z", "B: y v", "C: w"], "A tie")
    districts = [
      district_json("A", 2, "28.57"),
      district_json("B", 3, "50.00"),
      district_json("C", 1, "100.00"),
    ]
    expect run_command("--json region criteria plan.json") == CommandResult {
      exit_code: 0,
      stdout: compliant_json("plan.json", "A tie", districts)
        + `,"placed":[{"area":"park","district":"B"}]}`
        + "\n",
    }
  })
}

test "a placed area can divide a community, and be transferred" with scenarios {
  listing = region_of("a 100, b 100, lake 0", "a b 1, a lake 5, b lake 2")
  criterion = Criterion { ..undivided(), name: "Towns" }
  with_tool(() => {
    write_region(with_community(listing, "Bay", "b lake"))
    write_criteria(2, [equal_population(5), joined(), criterion], place_empty_areas: true)
    write_plan("plan.json", ["A: a", "B: b"], "The lake is in Bay")
    stdout = """
      plan.json: doesn't comply (1 violation, 0 weaknesses)
      Plan name: The lake is in Bay
      Empty areas placed: 1

        District  Areas  People  Deviation  Compactness  Pieces
        A             2     100      0.00%       62.50%  1
        B             1     100      0.00%      100.00%  1

      Violations
        [3] Towns: Community Bay is in 2 districts, and should be in at most 1: A and B.
            Move lake (0 people) from A to B, after listing placed areas.

      Placed areas
        In A: lake

      """
    expect run_command("region criteria plan.json") == CommandResult { exit_code: 1, stdout }
  })
}

test "an invalid plan's report and JSON say nothing of placing" with scenarios {
  listing = region_of("a 100, b 100, farm 1, lake 0", "a b 1, farm a 2, lake a 3, lake b 1")
  with_tool(() => {
    write_region(listing)
    write_criteria(2, [equal_population(5), joined()], place_empty_areas: true)
    write_plan("farm.json", ["A: a", "B: b"], "No farm")
    write_plan("twice.json", ["A: a farm lake", "B: b lake"], "Lake twice")
    stdout = """
      farm.json: isn't a valid plan
      Plan name: No farm
        Area farm is in no district.

      twice.json: isn't a valid plan
      Plan name: Lake twice
        Area lake is listed more than once: in A and in B.

      """
    expect run_command("region criteria farm.json twice.json")
      == CommandResult { exit_code: 1, stdout }
    expect run_command("--json region criteria farm.json").stdout.ends_with("\"rulings\":[]}\n")
  })
}

test "an empty area is placed only if it borders one that the plan lists" with scenarios {
  listing = region_of("a 100, b 100, park 0, pond 0, rock 0", "a b 1, a park 2, park pond 3")
  with_tool(() => {
    write_region(with_ferry(listing, "b", "rock"))
    write_criteria(2, [equal_population(5)], place_empty_areas: true)
    write_plan("left.json", ["A: a", "B: b"], "No park, pond or rock")
    write_plan("twins.json", ["A: a park pond", "A: b rock", "B:"], "Two called A")
    write_plan("park.json", ["A: a park", "B: b rock"], "No pond")
    stdout = """
      left.json: isn't a valid plan
      Plan name: No park, pond or rock
        Area pond is in no district.
        Area rock is in no district.

      twins.json: isn't a valid plan
      Plan name: Two called A
        The plan has 3 districts, and needs 2.
        District B has no areas.
        More than one district is called A.

      park.json: complies (0 weaknesses)
      Plan name: No pond
      Empty areas placed: 1

        District  Areas  People  Deviation  Compactness  Pieces
        A             3     100      0.00%       83.33%  1
        B             2     100      0.00%        0.00%  2 (1 with ferries)

      Placed areas
        In A: pond

      """
    expect run_command("region criteria left.json twins.json park.json")
      == CommandResult { exit_code: 1, stdout }
  })
}

test "a plan ties with one that lists its placed areas in the same districts" with scenarios {
  listing = region_of("a 50, river 0, b 50, c 100", "a river 3, river b 3, river c 4, a c 1, b c 1")
  with_tool(() => {
    write_region(listing)
    write_criteria(2, [equal_population(5), joined(), shape(0)], place_empty_areas: true)
    write_plan("left.json", ["A: a b", "B: c"], "No river")
    write_plan("in-a.json", ["A: a b river", "B: c"], "River in A")
    write_plan("in-b.json", ["A: a b", "B: c river"], "River in B")
    stdout = """
      3 plans: 2 complying, 1 violating, 0 invalid, 0 unreadable
      Each criterion shows its misses (and its figure).

      Place  File       Verdict   Equal      Joined  Shape       Behind on        Cure
      1      in-a.json  complies  0 (0.00%)  0 (0)   0 (50.00%)  -                -
      1      left.json  complies  0 (0.00%)  0 (0)   0 (50.00%)  -                -
      3      in-b.json  violates  0 (0.00%)  1 (1)   0 (0.00%)   Joined (misses)  river from B to A

      """
    expect run_command("--rank region criteria left.json in-a.json in-b.json")
      == CommandResult { exit_code: 1, stdout }
    expect run_command("--rank --json region criteria left.json").stdout.replace("left", "in-a")
      == run_command("--rank --json region criteria in-a.json").stdout
  })
}

test "a transfer says to list the placed areas first, if there are any" with scenarios {
  with_tool(() => {
    write_park_files()
    stdout = """
      left.json: doesn't comply (2 violations, 0 weaknesses)
      Plan name: No park
      Empty areas placed: 1

        District  Areas  People  Deviation  Compactness  Pieces
        A             4     120    +20.00%       83.33%  1
        B             1      80    -20.00%      100.00%  1

      Violations
        [1] Equal: District A has 120 people, 20% above the ideal. The limit of 5% means at most 105.
            Move x (20 people) from A to B, after listing placed areas. Also cures Equal (B).
        [1] Equal: District B has 80 people, 20% below the ideal. The limit of 5% means at least 95.
            Move x (20 people) from A to B, after listing placed areas. Also cures Equal (A).

      Placed areas
        In A: park

      listed.json: doesn't comply (2 violations, 0 weaknesses)
      Plan name: Park listed

        District  Areas  People  Deviation  Compactness  Pieces
        A             4     120    +20.00%       83.33%  1
        B             1      80    -20.00%      100.00%  1

      Violations
        [1] Equal: District A has 120 people, 20% above the ideal. The limit of 5% means at most 105.
            Move x (20 people) from A to B. Also cures Equal (B).
        [1] Equal: District B has 80 people, 20% below the ideal. The limit of 5% means at least 95.
            Move x (20 people) from A to B. Also cures Equal (A).

      done.json: complies (0 weaknesses)
      Plan name: Park listed, x moved

        District  Areas  People  Deviation  Compactness  Pieces
        A             3     100      0.00%       40.00%  1
        B             2     100      0.00%       25.00%  1

      """
    expect run_command("region criteria left.json listed.json done.json")
      == CommandResult { exit_code: 1, stdout }
  })
}

test "the league's cure says to list the placed areas first, if there are any" with scenarios {
  with_tool(() => {
    write_park_files()
    stdout = """
      3 plans: 1 complying, 2 violating, 0 invalid, 0 unreadable
      Each criterion shows its misses (and its figure).

      Place  File         Verdict   Equal       Joined  Behind on       Cure
      1      done.json    complies  0 (0.00%)   0 (0)   -               -
      2      left.json    violates  2 (20.00%)  0 (0)   Equal (misses)  x from A to B, after listing placed areas
      2      listed.json  violates  2 (20.00%)  0 (0)   Equal (misses)  x from A to B

      """
    expect run_command("--rank region criteria left.json listed.json done.json")
      == CommandResult { exit_code: 1, stdout }
  })
}

test "a cure in JSON ends with after_listing, if there are placed areas" with scenarios {
  with_tool(() => {
    write_park_files()
    unequal = `"place":2,"verdict":"violates","criteria":[`
      + `{"criterion":"Equal","misses":2,"figure":20.00},`
      + `{"criterion":"Joined","misses":0,"figure":0}],`
      + `"behind":{"criterion":"Equal","on":"misses"},`
    lines = [
      `{"file":"moved.json","place":1,"verdict":"violates","criteria":[`
        + `{"criterion":"Equal","misses":0,"figure":0.00},`
        + `{"criterion":"Joined","misses":1,"figure":1}],"behind":null,`
        + `"cure":{"area":"park","from":"B","to":"A","after_listing":true}}`,
      `{"file":"left.json",`
        + unequal
        + `"cure":{"area":"x","from":"A","to":"B","after_listing":true}}`,
      `{"file":"listed.json",` + unequal + `"cure":{"area":"x","from":"A","to":"B"}}`,
    ]
    expect run_command("--rank --json region criteria left.json listed.json moved.json")
      == CommandResult { exit_code: 1, stdout: "{lines.join("\n")}\n" }
  })
}
