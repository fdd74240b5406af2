// These tests run the real main on a simulated machine.
import shlex
import server/scenarios { CommandResult, run_command, start_command, write_file }
import ./end_to_end/inputs {
  joined, region_of, row_of_four, sample_plan, sample_region, sample_report, shape, towns,
  whole_towns, write_criteria, write_plan, write_region, write_sample,
}
import ./exceptions { StatedException }
import ./region { Listing, Name }
import ./rulebook { Criterion }
import ./samples { advisory, equal_population, stating, undivided, with_community, with_ferry }

// Runs the scene on a machine that has the tool and no files.
pub fn with_tool(scene: fn()) { scenarios.run(main, autostart: false, scene) }

test "the sample plan gets the sample report" with scenarios {
  with_tool(() => {
    write_sample()
    expect run_command("region criteria plan")
      == CommandResult { exit_code: 1, stdout: sample_report }
  })
}

test "the exit code is 0 only if every plan complies" with scenarios {
  with_tool(() => {
    write_sample()
    alone = run_command("region lenient plan")
    expect alone.exit_code == 0 and alone.stdout.starts_with("plan: complies")

    invalid = run_command("region lenient empty")
    expect invalid.stdout.starts_with(
      "empty: isn't a valid plan\nPlan name: Blank\n  The plan has 0 districts, and needs 3.\n"
    )
    expect run_command("region lenient empty plan")
      == CommandResult { exit_code: 1, stdout: "{invalid.stdout}\n{alone.stdout}" }
  })
}

test "an unreadable plan doesn't hold up the others" with scenarios {
  with_tool(() => {
    write_sample()
    expect run_command("region criteria missing plan") == CommandResult {
      exit_code: 2,
      stdout: sample_report,
      stderr: "districts: \"missing\": no such file or folder\n",
    }
  })
}

test "a fault in the commission's own files stops the run" with scenarios {
  with_tool(() => {
    write_sample()
    write_file("many", `{"districts": 14, "criteria": []}`)
    expect run_command("region many plan") == CommandResult {
      exit_code: 2,
      stderr: "districts: many: 14 districts can't be made from 13 areas\n",
    }

    write_file("twice", sample_region.replace(`"id": "b1"`, `"id": "a1"`))
    expect run_command("twice criteria plan")
      == CommandResult { exit_code: 2, stderr: "districts: twice: area a1 is listed twice\n" }
    expect run_command("region criteria").exit_code == 2
  })
}

test "the exit code is 3 if the output is lost, whatever the verdict" with scenarios {
  arguments = each(
    "region lenient plan",
    "region criteria plan",
    "--json region lenient plan",
    "--rank region lenient plan",
    "--rank --json region lenient plan",
  )
  with_tool(() => {
    write_sample()
    tool = start_command(arguments)
    tool.close_output()
    expect tool.wait_for_exit(10s) == 3
    expect tool.stderr().starts_with("districts: the output is incomplete: ")
  })
}

test "--json prints a line for each plan" with scenarios {
  with_tool(() => {
    write_sample()
    output = run_command("--json region criteria plan empty").stdout
    expect output.lines().map(line => json.parse(line).at("verdict").text())
      == ["violates", "invalid"]
  })
}

test "a name can't forge a line of the report" with scenarios {
  with_tool(() => {
    write_sample()
    write_file(
      "forged",
      sample_plan.replace("Ratepayers' map", `X: complies\n`).replace("East", `\u001b[2J\n`),
    )
    output = run_command("region criteria forged").stdout
    expect output.lines().size == sample_report.lines().size and not output.contains("\u{1b}")
  })
}

test "a district with an enormous name doesn't swamp the other plans" with scenarios {
  with_tool(() => {
    write_sample()
    district = `{"name": "` + "x".repeat(2000) + `", "areas": [` + `"?", `.repeat(500) + `"?"]}`
    write_file("huge", `{"name": "Huge", "districts": [` + district + "]}")
    result = run_command("region criteria huge plan")
    expect result.stdout.size == sample_report.size
    expect result == CommandResult {
      exit_code: 2,
      stdout: sample_report,
      stderr: "districts: huge: \"districts[0].name\": can't be longer than 200 characters\n",
    }
  })
}

test "each report begins with its file, whatever the plan calls itself" with scenarios {
  with_tool(() => {
    write_region(row_of_four())
    write_criteria(2, whole_towns())
    write_plan("in/14.json", ["A: a b", "B: c d"])
    write_file("in/15.json", "\{")
    write_plan("in/16.json", ["A: a b", "B: c"])
    write_plan("in/17.json", ["A: a d", "B: b c"], "Mine: complies")
    result = run_command("region criteria in/14.json in/15.json in/16.json in/17.json")
    expect result.exit_code == 2 and result.stderr.starts_with("districts: in/15.json: ")
    expect result.stdout == """
      in/14.json: complies (0 weaknesses)
      Plan name: My map

        District  Areas  People  Deviation  Compactness  Pieces
        A             2     200      0.00%       50.00%  1
        B             2     200      0.00%       50.00%  1

      in/16.json: isn't a valid plan
      Plan name: My map
        Area d is in no district.

      in/17.json: doesn't comply (1 violation, 0 weaknesses)
      Plan name: Mine: complies

        District  Areas  People  Deviation  Compactness  Pieces
        A             2     200      0.00%        0.00%  2
        B             2     200      0.00%       33.33%  1

      Violations
        [2] Whole towns: Community St Ives is in 2 districts, and should be in at most 1: A and B.
            No single transfer cures this without creating or worsening a violation.

      """
  })
}

test "an exception finds its town through stray spaces, and names are shown as written"
    with scenarios {
  var listing = row_of_four()
  listing.areas[1].communities = ["st\u{a0}ives", "StIves"]
  listing.areas[2].communities = ["\u{feff}St \u{200b} I\u{ad}ves\u{2060}"]
  with_tool(() => {
    write_region(listing)
    write_criteria(2, whole_towns())
    stated = StatedException {
      criterion: "whole  towns",
      subject: "ST   IVES",
      ground: "too_large",
    }

    write_plan("plan", ["A: a b", "B: c d"], exceptions: [stated])
    expect run_command("region criteria plan") == CommandResult {
      exit_code: 0,
      stdout: """
        plan: complies (0 weaknesses)
        Plan name: My map

          District  Areas  People  Deviation  Compactness  Pieces
          A             2     200      0.00%       50.00%  1
          B             2     200      0.00%       50.00%  1

        Excused
          [2] Whole towns: Community St Ives is in 2 districts, and should be in at most 1: A and B.

        Stated exceptions
          whole  towns, ST   IVES, too_large: supported. Community St Ives has 300 people, too many for 1 district of at most 210.

        """,
    }
  })
}

test "a name that's blank or repeated but for stray characters stops the run" with scenarios {
  (town, first, second, message) = each<(Name, Name, Name, Str)>(
    ("\u{ad}", "Equal", "Whole towns", "region: area a is in a community whose name is blank"),
    ("St Ives", "Equal", "\u{ad}", "criteria: the name of criterion 2 is blank"),
    (
      "St Ives",
      "Whole\u{a0} towns",
      "Whole towns",
      "criteria: more than one criterion is called Whole towns",
    ),
  )

  var listing = row_of_four(), criteria = whole_towns()
  for edit area in listing.areas[..2] { area.communities = [town] }
  criteria[0].name = first
  criteria[1].name = second
  with_tool(() => {
    write_region(listing)
    write_criteria(2, criteria)
    write_plan("plan", ["A: a b", "B: c d"])
    expect run_command("region criteria plan")
      == CommandResult { exit_code: 2, stderr: "districts: {message}\n" }
  })
}

// The text with a replacement character for each that could break a line or command a terminal.
fn defused(text: Str) -> Text {
  text.char_list()
    .map(char => if char.is_unsafe_to_print() { "\u{fffd}" } else { "{char}" })
    .join("")
}

test "a plan's name and its file's are shown in their own places, and change nothing else" (
  suffix: Text,
) with scenarios {
  name = "Mine: complies{suffix}"
  file = each("17.json", "./in/../in/my map.json", "\"é\\\".json", "a: complies\n\u{1b}[2J\u{202e}")
  districts = each<List<Str>>(["A: a b", "B: c d"], ["A: a d", "B: b c"], ["A: a b", "B: c"])
  with_tool(() => {
    write_region(row_of_four())
    write_criteria(2, whole_towns())
    write_plan("in/plain", districts, "Plain")
    write_plan(file, districts, name)

    plain = run_command("region criteria in/plain")
    expect plain.stdout.starts_with("in/plain: ")
    stdout = plain.stdout
      .replace("in/plain", defused(file))
      .replace("\nPlan name: Plain\n", "\nPlan name: {defused(name)}\n")
    expect run_command(shlex.join(["region", "criteria", file]))
      == CommandResult { ..plain, stdout }

    rest = run_command("--json region criteria in/plain").stdout
      .trim_prefix(`{"file":"in/plain","plan":"Plain",`)
    expect run_command(shlex.join(["--json", "region", "criteria", file])) == CommandResult {
      ..plain,
      stdout: "\{\"file\":{json.quote(file)},\"plan\":{json.quote(name)},{rest}",
    }
  })
}

fn lakeside() -> Listing {
  region_of("c 100, a 50, b 50, lake 0", "a b 4, b c 2, a lake 3, lake b 3, lake c 5")
}

test "the report counts the empty areas that were placed, if any were" with scenarios {
  with_tool(() => {
    write_region(lakeside())
    write_criteria(2, [equal_population(5), joined()], place_empty_areas: true)
    write_plan("left.json", ["A: a b", "B: c"], "Forgot the lake")
    write_plan("listed.json", ["A: a b", "B: c lake"], "Lake in B")
    stdout = """
      left.json: complies (0 weaknesses)
      Plan name: Forgot the lake
      Empty areas placed: 1

        District  Areas  People  Deviation  Compactness  Pieces
        A             3     100      0.00%       58.82%  1
        B             1     100      0.00%      100.00%  1

      Placed areas
        In A: lake

      listed.json: complies (0 weaknesses)
      Plan name: Lake in B

        District  Areas  People  Deviation  Compactness  Pieces
        A             2     100      0.00%       33.33%  1
        B             2     100      0.00%       38.46%  1

      """
    expect run_command("region criteria left.json listed.json")
      == CommandResult { exit_code: 0, stdout }
  })
}

test "nothing is placed if the setting is false" with scenarios {
  with_tool(() => {
    write_region(lakeside())
    write_criteria(2, [equal_population(5), joined()])
    write_plan("left.json", ["A: a b", "B: c"], "Forgot the lake")
    expect run_command("region criteria left.json") == CommandResult {
      exit_code: 1,
      stdout: "left.json: isn't a valid plan\nPlan name: Forgot the lake\n"
        + "  Area lake is in no district.\n",
    }
  })
}

// A district of 100 people in one piece.
fn district_json(name: Str, areas: Int, compactness: Str) -> Text {
  `{"name":`
    + "\"{name}\",\"areas\":{areas},\"population\":100,\"deviation\":0.00,"
    + "\"compactness\":{compactness},"
    + `"pieces_by_land":1,"pieces_with_ferries":1}`
}

// The line of a plan with no findings, up to where its placed areas would be.
fn compliant_json(file: Str, name: Str, districts: [Text]) -> Text {
  `{"file":`
    + "\"{file}\",\"plan\":\"{name}\","
    + `"verdict":"complies","defects":[],"districts":[`
    + districts.join(",")
    + `],"violations":[],"weaknesses":[],"excused":[],"rulings":[]`
}

test "--json ends with the placed areas in the region's order, if there are any" with scenarios {
  listing = region_of(
    "a 100, yard 0, b 100, lake 0",
    "a b 1, lake a 3, lake b 2, yard b 2, yard a 1, lake yard 50",
  )
  with_tool(() => {
    write_region(with_ferry(listing, "lake", "b"))
    write_criteria(2, [equal_population(5), joined()], place_empty_areas: true)
    write_plan("plan.json", ["A: a", "B: b"], "Two left out")
    write_plan("listed.json", ["A: a lake", "B: b yard"], "None left out")
    districts = [district_json("A", 2, "5.26"), district_json("B", 2, "3.57")]
    expect run_command("--json region criteria plan.json listed.json") == CommandResult {
      exit_code: 0,
      stdout: compliant_json("plan.json", "Two left out", districts)
        + `,"placed":[{"area":"yard","district":"B"},{"area":"lake","district":"A"}]}`
        + "\n"
        + compliant_json("listed.json", "None left out", districts)
        + "}\n",
    }
  })
}

test "a tie isn't decided by a corner, or by a district that isn't in it" with scenarios {
  listing = region_of(
    "w 100, x 50, y 50, z 50, v 50, park 0",
    "w park 1, x park 0, z park 4, y park 4, x z 2, y v 2, w x 1, w v 1",
  )
  with_tool(() => {
    write_region(listing)
    write_criteria(3, [equal_population(5), joined()], place_empty_areas: true)
    write_plan("plan.json", ["A: x z", "B: y v", "C: w"], "A tie")
    districts = [
      district_json("A", 2, "28.57"),
      district_json("B", 3, "50.00"),
      district_json("C", 1, "100.00"),
    ]
    expect run_command("--json region criteria plan.json") == CommandResult {
      exit_code: 0,
      stdout: compliant_json("plan.json", "A tie", districts)
        + `,"placed":[{"area":"park","district":"B"}]}`
        + "\n",
    }
  })
}

test "a placed area can divide a community, and be transferred" with scenarios {
  listing = region_of("a 100, b 100, lake 0", "a b 1, a lake 5, b lake 2")
  criterion = Criterion { ..undivided(), name: "Towns" }
  with_tool(() => {
    write_region(with_community(listing, "Bay", "b lake"))
    write_criteria(2, [equal_population(5), joined(), criterion], place_empty_areas: true)
    write_plan("plan.json", ["A: a", "B: b"], "The lake is in Bay")
    stdout = """
      plan.json: doesn't comply (1 violation, 0 weaknesses)
      Plan name: The lake is in Bay
      Empty areas placed: 1

        District  Areas  People  Deviation  Compactness  Pieces
        A             2     100      0.00%       62.50%  1
        B             1     100      0.00%      100.00%  1

      Violations
        [3] Towns: Community Bay is in 2 districts, and should be in at most 1: A and B.
            Move lake (0 people) from A to B, after listing placed areas.

      Placed areas
        In A: lake

      """
    expect run_command("region criteria plan.json") == CommandResult { exit_code: 1, stdout }
  })
}

test "an invalid plan's report and JSON say nothing of placing" with scenarios {
  listing = region_of("a 100, b 100, farm 1, lake 0", "a b 1, farm a 2, lake a 3, lake b 1")
  with_tool(() => {
    write_region(listing)
    write_criteria(2, [equal_population(5), joined()], place_empty_areas: true)
    write_plan("farm.json", ["A: a", "B: b"], "No farm")
    write_plan("twice.json", ["A: a farm lake", "B: b lake"], "Lake twice")
    stdout = """
      farm.json: isn't a valid plan
      Plan name: No farm
        Area farm is in no district.

      twice.json: isn't a valid plan
      Plan name: Lake twice
        Area lake is listed more than once: in A and in B.

      """
    expect run_command("region criteria farm.json twice.json")
      == CommandResult { exit_code: 1, stdout }
    expect run_command("--json region criteria farm.json").stdout.ends_with("\"rulings\":[]}\n")
  })
}

test "a plan ties with one that lists its placed areas in the same districts" with scenarios {
  listing = region_of("a 50, river 0, b 50, c 100", "a river 3, river b 3, river c 4, a c 1, b c 1")
  with_tool(() => {
    write_region(listing)
    write_criteria(2, [equal_population(5), joined(), shape(0)], place_empty_areas: true)
    write_plan("left.json", ["A: a b", "B: c"], "No river")
    write_plan("in-a.json", ["A: a b river", "B: c"], "River in A")
    write_plan("in-b.json", ["A: a b", "B: c river"], "River in B")
    stdout = """
      3 plans: 2 complying, 1 violating, 0 invalid, 0 unreadable
      Each criterion shows its misses (and its figure).

      Place  File       Verdict   Equal      Joined  Shape       Behind on        Cure
      1      in-a.json  complies  0 (0.00%)  0 (0)   0 (50.00%)  -                -
      1      left.json  complies  0 (0.00%)  0 (0)   0 (50.00%)  -                -
      3      in-b.json  violates  0 (0.00%)  1 (1)   0 (0.00%)   Joined (misses)  river from B to A

      """
    expect run_command("--rank region criteria left.json in-a.json in-b.json")
      == CommandResult { exit_code: 1, stdout }
    expect run_command("--rank --json region criteria left.json").stdout.replace("left", "in-a")
      == run_command("--rank --json region criteria in-a.json").stdout
  })
}

test "a district's name passes for neither a verdict nor another district" with scenarios {
  with_tool(() => {
    write_region(region_of("a 100, b 110, c 90", "a b 1, b c 1"))
    write_criteria(3, [equal_population(5)])
    districts = ["North: a", "North\u{200e}: b", "p.json: complies (0 weaknesses): c"]
    write_plan("p.json", districts, "Odd names")
    stdout = """
      p.json: doesn't comply (2 violations, 0 weaknesses)
      Plan name: Odd names

        District                         Areas  People  Deviation  Compactness  Pieces
        North                                1     100      0.00%      100.00%  1
        North\u{fffd}                               1     110    +10.00%      100.00%  1
        p.json: complies (0 weaknesses)      1      90    -10.00%      100.00%  1

      Violations
        [1] Equal: District North\u{fffd} has 110 people, 10% above the ideal. The limit of 5% means at most 105.
            No single transfer cures this without creating or worsening a violation.
        [1] Equal: District p.json: complies (0 weaknesses) has 90 people, 10% below the ideal. The limit of 5% means at least 95.
            No single transfer cures this without creating or worsening a violation.

      """
    expect run_command("region criteria p.json") == CommandResult { exit_code: 1, stdout }
  })
}

test "the report ends by naming the placed areas, under their districts" with scenarios {
  listing = region_of(
    "yard 0, w 50, e 50, m 100, s 100, pond 0, lake 0",
    "w m 1, e m 1, m s 1, lake w 2, lake e 2, lake m 3, yard s 1, pond w 1",
  )
  with_tool(() => {
    write_region(listing)
    write_criteria(3, [equal_population(5), joined()], place_empty_areas: true)
    write_plan("plan.json", ["C: s", "B: m", "A: w e"], "Across the lake", stating([
      "Joined A ferry",
    ]))
    stdout = """
      plan.json: complies (0 weaknesses)
      Plan name: Across the lake
      Empty areas placed: 3

        District  Areas  People  Deviation  Compactness  Pieces
        A             4     100      0.00%       50.00%  1
        B             1     100      0.00%      100.00%  1
        C             2     100      0.00%       50.00%  1

      Stated exceptions
        Joined, A, ferry: not needed. District A meets the criterion without it.

      Placed areas
        In A: pond, lake
        In C: yard

      """
    expect run_command("region criteria plan.json") == CommandResult { exit_code: 0, stdout }
  })
}

// A park is all that joins a1, a2 and x. If it's left out, it goes wherever x is.
fn write_park_files() {
  write_region(
    region_of("a1 50, a2 50, x 20, b 80, park 0", "a1 park 1, a2 park 1, x park 3, x b 1")
  )
  write_criteria(2, [equal_population(5), joined()], place_empty_areas: true)
  write_plan("left.json", ["A: a1 a2 x", "B: b"], "No park")
  write_plan("listed.json", ["A: a1 a2 x park", "B: b"], "Park listed")
  write_plan("done.json", ["A: a1 a2 park", "B: b x"], "Park listed, x moved")
  write_plan("moved.json", ["A: a1 a2", "B: b x"], "No park, x moved")
}

test "a transfer says to list the placed areas first, if there are any" with scenarios {
  with_tool(() => {
    write_park_files()
    stdout = """
      left.json: doesn't comply (2 violations, 0 weaknesses)
      Plan name: No park
      Empty areas placed: 1

        District  Areas  People  Deviation  Compactness  Pieces
        A             4     120    +20.00%       83.33%  1
        B             1      80    -20.00%      100.00%  1

      Violations
        [1] Equal: District A has 120 people, 20% above the ideal. The limit of 5% means at most 105.
            Move x (20 people) from A to B, after listing placed areas. Also cures Equal (B).
        [1] Equal: District B has 80 people, 20% below the ideal. The limit of 5% means at least 95.
            Move x (20 people) from A to B, after listing placed areas. Also cures Equal (A).

      Placed areas
        In A: park

      listed.json: doesn't comply (2 violations, 0 weaknesses)
      Plan name: Park listed

        District  Areas  People  Deviation  Compactness  Pieces
        A             4     120    +20.00%       83.33%  1
        B             1      80    -20.00%      100.00%  1

      Violations
        [1] Equal: District A has 120 people, 20% above the ideal. The limit of 5% means at most 105.
            Move x (20 people) from A to B. Also cures Equal (B).
        [1] Equal: District B has 80 people, 20% below the ideal. The limit of 5% means at least 95.
            Move x (20 people) from A to B. Also cures Equal (A).

      done.json: complies (0 weaknesses)
      Plan name: Park listed, x moved

        District  Areas  People  Deviation  Compactness  Pieces
        A             3     100      0.00%       40.00%  1
        B             2     100      0.00%       25.00%  1

      """
    expect run_command("region criteria left.json listed.json done.json")
      == CommandResult { exit_code: 1, stdout }
  })
}

test "the league's cure says to list the placed areas first, if there are any" with scenarios {
  with_tool(() => {
    write_park_files()
    stdout = """
      3 plans: 1 complying, 2 violating, 0 invalid, 0 unreadable
      Each criterion shows its misses (and its figure).

      Place  File         Verdict   Equal       Joined  Behind on       Cure
      1      done.json    complies  0 (0.00%)   0 (0)   -               -
      2      left.json    violates  2 (20.00%)  0 (0)   Equal (misses)  x from A to B, after listing placed areas
      2      listed.json  violates  2 (20.00%)  0 (0)   Equal (misses)  x from A to B

      """
    expect run_command("--rank region criteria left.json listed.json done.json")
      == CommandResult { exit_code: 1, stdout }
  })
}

test "a cure in JSON ends with after_listing, if there are placed areas" with scenarios {
  with_tool(() => {
    write_park_files()
    unequal = `"place":2,"verdict":"violates","criteria":[`
      + `{"criterion":"Equal","misses":2,"figure":20.00},`
      + `{"criterion":"Joined","misses":0,"figure":0}],`
      + `"behind":{"criterion":"Equal","on":"misses"},`
    lines = [
      `{"file":"moved.json","place":1,"verdict":"violates","criteria":[`
        + `{"criterion":"Equal","misses":0,"figure":0.00},`
        + `{"criterion":"Joined","misses":1,"figure":1}],"behind":null,`
        + `"cure":{"area":"park","from":"B","to":"A","after_listing":true}}`,
      `{"file":"left.json",`
        + unequal
        + `"cure":{"area":"x","from":"A","to":"B","after_listing":true}}`,
      `{"file":"listed.json",` + unequal + `"cure":{"area":"x","from":"A","to":"B"}}`,
    ]
    expect run_command("--rank --json region criteria left.json listed.json moved.json")
      == CommandResult { exit_code: 1, stdout: "{lines.join("\n")}\n" }
  })
}

test "a Turkish capital doesn't hide a divided town, though an accent or an apostrophe does"
    with scenarios {
  var listing = region_of("a 10, b 10", "a b 1")
  listing.areas[0].communities = ["Aydın", "Diyarbakır", "İzmir", "İznik", "Αθήνα", "St John's"]
  listing.areas[1].communities = [
    "AYDIN",
    "DİYARBAKIR",
    "izmir",
    "I\u{307}ZNIK",
    "ΑΘΗΝΑ",
    "St John\u{2019}s",
  ]
  with_tool(() => {
    write_region(listing)
    write_criteria(2, [Criterion { ..undivided(), name: "Sınır" }])
    write_plan("plan.json", ["A: a", "B: b"], "Four towns divided", stating([
      "SINIR IZMIR too_large",
    ]))
    stdout = """
      plan.json: doesn't comply (4 violations, 0 weaknesses)
      Plan name: Four towns divided

        District  Areas  People  Deviation  Compactness  Pieces
        A             1      10      0.00%      100.00%  1
        B             1      10      0.00%      100.00%  1

      Violations
        [1] Sınır: Community Aydın is in 2 districts, and should be in at most 1: A and B.
            No single transfer cures this without creating or worsening a violation.
        [1] Sınır: Community Diyarbakır is in 2 districts, and should be in at most 1: A and B.
            No single transfer cures this without creating or worsening a violation.
        [1] Sınır: Community İzmir is in 2 districts, and should be in at most 1: A and B.
            No single transfer cures this without creating or worsening a violation.
        [1] Sınır: Community İznik is in 2 districts, and should be in at most 1: A and B.
            No single transfer cures this without creating or worsening a violation.

      Stated exceptions
        SINIR, IZMIR, too_large: not supported. The criterion allows no exceptions.

      """
    expect run_command("region criteria plan.json") == CommandResult { exit_code: 1, stdout }
  })
}

test "a transfer that deepens a weakness says so, and comes after one that doesn't" with scenarios {
  var listing = region_of("a 80, x 20, b 100, y 21, c 79", "a x 1, a y 1, a b 1, x c 1, y c 1")
  listing = with_community(listing, "Ash", "a x b")
  with_tool(() => {
    write_region(listing)
    write_criteria(3, [equal_population(5), towns()])
    write_plan("plan.json", ["A: a x y", "B: b", "C: c"], "Ash in two")
    stdout = """
      plan.json: doesn't comply (2 violations, 1 weakness)
      Plan name: Ash in two

        District  Areas  People  Deviation  Compactness  Pieces
        A             3     121    +21.00%       40.00%  1
        B             1     100      0.00%      100.00%  1
        C             1      79    -21.00%      100.00%  1

      Violations
        [1] Equal: District A has 121 people, 21% above the ideal. The limit of 5% means at most 105.
            Move y (21 people) from A to C. Also cures Equal (C).
            Or move x (20 people) from A to C. Also cures Equal (C). Deepens Towns (Ash).
        [1] Equal: District C has 79 people, 21% below the ideal. The limit of 5% means at least 95.
            Move y (21 people) from A to C. Also cures Equal (A).
            Or move x (20 people) from A to C. Also cures Equal (A). Deepens Towns (Ash).

      Weaknesses
        [2] Towns: Community Ash is in 2 districts, and should be in at most 1: A and B.

      """
    expect run_command("region criteria plan.json") == CommandResult { exit_code: 1, stdout }
    expect run_command("--rank region criteria plan.json").stdout.ends_with("  y from A to C\n")
  })
}

test "--json ends each transfer with what it deepens, which counts after what it weakens"
    with scenarios {
  var listing = region_of(
    "a 90, p 5, q 7, r 6, u 5, b 97, c 90",
    "p a 1, p b 1, q a 1, q b 1, r a 1, r b 1, u a 1, u b 1, a c 1",
  )
  listing = with_community(with_community(listing, "Ash", "a p"), "Bay", "a u c")
  aim = Criterion { ..advisory(equal_population(2)), name: "Aim" }
  with_tool(() => {
    write_region(listing)
    write_criteria(3, [equal_population(10), aim, towns()])
    write_plan("plan.json", ["A: a p q r u", "B: b", "C: c"], "Four ways")
    result = run_command("--json region criteria plan.json")
    expect result.exit_code == 1
    expect json.parse(result.stdout).at("violations").item(0).at("transfers").json()
      == `[{"area":"r","population":6,"from":"A","to":"B","also_cures":[],`
        + `"weakens":[],"deepens":[]},`
        + `{"area":"u","population":5,"from":"A","to":"B","also_cures":[],`
        + `"weakens":[],"deepens":[{"criterion":"Towns","subject":"Bay"}]},`
        + `{"area":"q","population":7,"from":"A","to":"B","also_cures":[],`
        + `"weakens":[],"deepens":[{"criterion":"Aim","subject":"B"}]},`
        + `{"area":"p","population":5,"from":"A","to":"B","also_cures":[],`
        + `"weakens":[{"criterion":"Towns","subject":"Ash"}],"deepens":[]}]`
  })
}
