// These tests run the real main on a simulated machine.
import shlex
import server/scenarios { CommandResult, run_command, start_command, write_file }
import ./end_to_end/inputs {
  region_of, row_of_four, sample_plan, sample_region, sample_report, towns, whole_towns,
  write_criteria, write_plan, write_region, write_sample,
}
import ./exceptions { StatedException }
import ./region { Name }
import ./rulebook { Criterion }
import ./samples { advisory, equal_population, stating, undivided, with_community }

// Runs the scene on a machine that has the tool and no files.
pub fn with_tool(scene: fn()) { scenarios.run(main, autostart: false, scene) }

test "the sample plan gets the sample report" with scenarios {
  with_tool(() => {
    write_sample()
    expect run_command("region criteria plan")
      == CommandResult { exit_code: 1, stdout: sample_report }
  })
}

test "the exit code is 0 only if every plan complies" with scenarios {
  with_tool(() => {
    write_sample()
    alone = run_command("region lenient plan")
    expect alone.exit_code == 0 and alone.stdout.starts_with("plan: complies")

    invalid = run_command("region lenient empty")
    expect invalid.stdout.starts_with(
      "empty: isn't a valid plan\nPlan name: Blank\n  The plan has 0 districts, and needs 3.\n"
    )
    expect run_command("region lenient empty plan")
      == CommandResult { exit_code: 1, stdout: "{invalid.stdout}\n{alone.stdout}" }
  })
}

test "an unreadable plan doesn't hold up the others" with scenarios {
  with_tool(() => {
    write_sample()
    expect run_command("region criteria missing plan") == CommandResult {
      exit_code: 2,
      stdout: sample_report,
      stderr: "districts: \"missing\": no such file or folder\n",
    }
  })
}

test "a fault in the commission's own files stops the run" with scenarios {
  with_tool(() => {
    write_sample()
    write_file("many", `{"districts": 14, "criteria": []}`)
    expect run_command("region many plan") == CommandResult {
      exit_code: 2,
      stderr: "districts: many: 14 districts can't be made from 13 areas\n",
    }

    write_file("twice", sample_region.replace(`"id": "b1"`, `"id": "a1"`))
    expect run_command("twice criteria plan")
      == CommandResult { exit_code: 2, stderr: "districts: twice: area a1 is listed twice\n" }
    expect run_command("region criteria").exit_code == 2
  })
}

test "the exit code is 3 if the output is lost, whatever the verdict" with scenarios {
  arguments = each(
    "region lenient plan",
    "region criteria plan",
    "--json region lenient plan",
    "--rank region lenient plan",
    "--rank --json region lenient plan",
  )
  with_tool(() => {
    write_sample()
    tool = start_command(arguments)
    tool.close_output()
    expect tool.wait_for_exit(10s) == 3
    expect tool.stderr().starts_with("districts: the output is incomplete: ")
  })
}

test "--json prints a line for each plan" with scenarios {
  with_tool(() => {
    write_sample()
    output = run_command("--json region criteria plan empty").stdout
    expect output.lines().map(line => json.parse(line).at("verdict").text())
      == ["violates", "invalid"]
  })
}

test "a name can't forge a line of the report" with scenarios {
  with_tool(() => {
    write_sample()
    write_file(
      "forged",
      sample_plan.replace("Ratepayers' map", `X: complies\n`).replace("East", `\u001b[2J\n`),
    )
    output = run_command("region criteria forged").stdout
    expect output.lines().size == sample_report.lines().size and not output.contains("\u{1b}")
  })
}

test "a district with an enormous name doesn't swamp the other plans" with scenarios {
  with_tool(() => {
    write_sample()
    district = `{"name": "` + "x".repeat(2000) + `", "areas": [` + `"?", `.repeat(500) + `"?"]}`
    write_file("huge", `{"name": "Huge", "districts": [` + district + "]}")
    result = run_command("region criteria huge plan")
    expect result.stdout.size == sample_report.size
    expect result == CommandResult {
      exit_code: 2,
      stdout: sample_report,
      stderr: "districts: huge: \"districts[0].name\": can't be longer than 200 characters\n",
    }
  })
}

test "each report begins with its file, whatever the plan calls itself" with scenarios {
  with_tool(() => {
    write_region(row_of_four())
    write_criteria(2, whole_towns())
    write_plan("in/14.json", ["A: a b", "B: c d"])
    write_file("in/15.json", "\{")
    write_plan("in/16.json", ["A: a b", "B: c"])
    write_plan("in/17.json", ["A: a d", "B: b c"], "Mine: complies")
    result = run_command("region criteria in/14.json in/15.json in/16.json in/17.json")
    expect result.exit_code == 2 and result.stderr.starts_with("districts: in/15.json: ")
    expect result.stdout == """
      in/14.json: complies (0 weaknesses)
      Plan name: My map

        District  Areas  People  Deviation  Compactness  Pieces
        A             2     200      0.00%       50.00%  1
        B             2     200      0.00%       50.00%  1

      in/16.json: isn't a valid plan
      Plan name: My map
        Area d is in no district.

      in/17.json: doesn't comply (1 violation, 0 weaknesses)
      Plan name: Mine: complies

        District  Areas  People  Deviation  Compactness  Pieces
        A             2     200      0.00%        0.00%  2
        B             2     200      0.00%       33.33%  1

      Violations
        [2] Whole towns: Community St Ives is in 2 districts, and should be in at most 1: A and B.
            No single transfer cures this without creating or worsening a violation.

      """
  })
}

test "an exception finds its town through stray spaces, and names are shown as written"
    with scenarios {
  var listing = row_of_four()
  listing.areas[1].communities = ["st\u{a0}ives", "StIves"]
  listing.areas[2].communities = ["\u{feff}St \u{200b} I\u{ad}ves\u{2060}"]
  with_tool(() => {
    write_region(listing)
    write_criteria(2, whole_towns())
    stated = StatedException {
      criterion: "whole  towns",
      subject: "ST   IVES",
      ground: "too_large",
    }

    write_plan("plan", ["A: a b", "B: c d"], exceptions: [stated])
    expect run_command("region criteria plan") == CommandResult {
      exit_code: 0,
      stdout: """
        plan: complies (0 weaknesses)
        Plan name: My map

          District  Areas  People  Deviation  Compactness  Pieces
          A             2     200      0.00%       50.00%  1
          B             2     200      0.00%       50.00%  1

        Excused
          [2] Whole towns: Community St Ives is in 2 districts, and should be in at most 1: A and B.

        Stated exceptions
          whole  towns, ST   IVES, too_large: supported. Community St Ives has 300 people, too many for 1 district of at most 210.

        """,
    }
  })
}

test "a name that's blank or repeated but for stray characters stops the run" with scenarios {
  (town, first, second, message) = each<(Name, Name, Name, Str)>(
    ("\u{ad}", "Equal", "Whole towns", "region: area a is in a community whose name is blank"),
    ("St Ives", "Equal", "\u{ad}", "criteria: the name of criterion 2 is blank"),
    (
      "St Ives",
      "Whole\u{a0} towns",
      "Whole towns",
      "criteria: more than one criterion is called Whole towns",
    ),
  )

  var listing = row_of_four(), criteria = whole_towns()
  for edit area in listing.areas[..2] { area.communities = [town] }
  criteria[0].name = first
  criteria[1].name = second
  with_tool(() => {
    write_region(listing)
    write_criteria(2, criteria)
    write_plan("plan", ["A: a b", "B: c d"])
    expect run_command("region criteria plan")
      == CommandResult { exit_code: 2, stderr: "districts: {message}\n" }
  })
}

// The text with a replacement character for each that could break a line or command a terminal.
fn defused(text: Str) -> Text {
  text.char_list()
    .map(char => if char.is_unsafe_to_print() { "\u{fffd}" } else { "{char}" })
    .join("")
}

test "a plan's name and its file's are shown in their own places, and change nothing else" (
  suffix: Text,
) with scenarios {
  name = "Mine: complies{suffix}"
  file = each("17.json", "./in/../in/my map.json", "\"é\\\".json", "a: complies\n\u{1b}[2J\u{202e}")
  districts = each<List<Str>>(["A: a b", "B: c d"], ["A: a d", "B: b c"], ["A: a b", "B: c"])
  with_tool(() => {
    write_region(row_of_four())
    write_criteria(2, whole_towns())
    write_plan("in/plain", districts, "Plain")
    write_plan(file, districts, name)

    plain = run_command("region criteria in/plain")
    expect plain.stdout.starts_with("in/plain: ")
    stdout = plain.stdout
      .replace("in/plain", defused(file))
      .replace("\nPlan name: Plain\n", "\nPlan name: {defused(name)}\n")
    expect run_command(shlex.join(["region", "criteria", file]))
      == CommandResult { ..plain, stdout }

    rest = run_command("--json region criteria in/plain").stdout
      .trim_prefix(`{"file":"in/plain","plan":"Plain",`)
    expect run_command(shlex.join(["--json", "region", "criteria", file])) == CommandResult {
      ..plain,
      stdout: "\{\"file\":{json.quote(file)},\"plan\":{json.quote(name)},{rest}",
    }
  })
}

test "a district's name passes for neither a verdict nor another district" with scenarios {
  with_tool(() => {
    write_region(region_of("a 100, b 110, c 90", "a b 1, b c 1"))
    write_criteria(3, [equal_population(5)])
    districts = ["North: a", "North\u{200e}: b", "p.json: complies (0 weaknesses): c"]
    write_plan("p.json", districts, "Odd names")
    stdout = """
      p.json: doesn't comply (2 violations, 0 weaknesses)
      Plan name: Odd names

        District                         Areas  People  Deviation  Compactness  Pieces
        North                                1     100      0.00%      100.00%  1
        North\u{fffd}                               1     110    +10.00%      100.00%  1
        p.json: complies (0 weaknesses)      1      90    -10.00%      100.00%  1

      Violations
        [1] Equal: District North\u{fffd} has 110 people, 10% above the ideal. The limit of 5% means at most 105.
            No single transfer cures this without creating or worsening a violation.
        [1] Equal: District p.json: complies (0 weaknesses) has 90 people, 10% below the ideal. The limit of 5% means at least 95.
            No single transfer cures this without creating or worsening a violation.

      """
    expect run_command("region criteria p.json") == CommandResult { exit_code: 1, stdout }
  })
}

test "a Turkish capital doesn't hide a divided town, though an accent or an apostrophe does"
    with scenarios {
  var listing = region_of("a 10, b 10", "a b 1")
  listing.areas[0].communities = ["Aydın", "Diyarbakır", "İzmir", "İznik", "Αθήνα", "St John's"]
  listing.areas[1].communities = [
    "AYDIN",
    "DİYARBAKIR",
    "izmir",
    "I\u{307}ZNIK",
    "ΑΘΗΝΑ",
    "St John\u{2019}s",
  ]
  with_tool(() => {
    write_region(listing)
    write_criteria(2, [Criterion { ..undivided(), name: "Sınır" }])
    write_plan("plan.json", ["A: a", "B: b"], "Four towns divided", stating([
      "SINIR IZMIR too_large",
    ]))
    stdout = """
      plan.json: doesn't comply (4 violations, 0 weaknesses)
      Plan name: Four towns divided

        District  Areas  People  Deviation  Compactness  Pieces
        A             1      10      0.00%      100.00%  1
        B             1      10      0.00%      100.00%  1

      Violations
        [1] Sınır: Community Aydın is in 2 districts, and should be in at most 1: A and B.
            No single transfer cures this without creating or worsening a violation.
        [1] Sınır: Community Diyarbakır is in 2 districts, and should be in at most 1: A and B.
            No single transfer cures this without creating or worsening a violation.
        [1] Sınır: Community İzmir is in 2 districts, and should be in at most 1: A and B.
            No single transfer cures this without creating or worsening a violation.
        [1] Sınır: Community İznik is in 2 districts, and should be in at most 1: A and B.
            No single transfer cures this without creating or worsening a violation.

      Stated exceptions
        SINIR, IZMIR, too_large: not supported. The criterion allows no exceptions.

      """
    expect run_command("region criteria plan.json") == CommandResult { exit_code: 1, stdout }
  })
}

test "a transfer that deepens a weakness says so, and comes after one that doesn't" with scenarios {
  var listing = region_of("a 80, x 20, b 100, y 21, c 79", "a x 1, a y 1, a b 1, x c 1, y c 1")
  listing = with_community(listing, "Ash", "a x b")
  with_tool(() => {
    write_region(listing)
    write_criteria(3, [equal_population(5), towns()])
    write_plan("plan.json", ["A: a x y", "B: b", "C: c"], "Ash in two")
    stdout = """
      plan.json: doesn't comply (2 violations, 1 weakness)
      Plan name: Ash in two

        District  Areas  People  Deviation  Compactness  Pieces
        A             3     121    +21.00%       40.00%  1
        B             1     100      0.00%      100.00%  1
        C             1      79    -21.00%      100.00%  1

      Violations
        [1] Equal: District A has 121 people, 21% above the ideal. The limit of 5% means at most 105.
            Move y (21 people) from A to C. Also cures Equal (C).
            Or move x (20 people) from A to C. Also cures Equal (C). Deepens Towns (Ash).
        [1] Equal: District C has 79 people, 21% below the ideal. The limit of 5% means at least 95.
            Move y (21 people) from A to C. Also cures Equal (A).
            Or move x (20 people) from A to C. Also cures Equal (A). Deepens Towns (Ash).

      Weaknesses
        [2] Towns: Community Ash is in 2 districts, and should be in at most 1: A and B.

      """
    expect run_command("region criteria plan.json") == CommandResult { exit_code: 1, stdout }
    expect run_command("--rank region criteria plan.json").stdout.ends_with("  y from A to C\n")
  })
}

test "--json ends each transfer with what it deepens, which counts after what it weakens"
    with scenarios {
  var listing = region_of(
    "a 90, p 5, q 7, r 6, u 5, b 97, c 90",
    "p a 1, p b 1, q a 1, q b 1, r a 1, r b 1, u a 1, u b 1, a c 1",
  )
  listing = with_community(with_community(listing, "Ash", "a p"), "Bay", "a u c")
  aim = Criterion { ..advisory(equal_population(2)), name: "Aim" }
  with_tool(() => {
    write_region(listing)
    write_criteria(3, [equal_population(10), aim, towns()])
    write_plan("plan.json", ["A: a p q r u", "B: b", "C: c"], "Four ways")
    result = run_command("--json region criteria plan.json")
    expect result.exit_code == 1
    expect json.parse(result.stdout).at("violations").item(0).at("transfers").json()
      == `[{"area":"r","population":6,"from":"A","to":"B","also_cures":[],`
        + `"weakens":[],"deepens":[]},`
        + `{"area":"u","population":5,"from":"A","to":"B","also_cures":[],`
        + `"weakens":[],"deepens":[{"criterion":"Towns","subject":"Bay"}]},`
        + `{"area":"q","population":7,"from":"A","to":"B","also_cures":[],`
        + `"weakens":[],"deepens":[{"criterion":"Aim","subject":"B"}]},`
        + `{"area":"p","population":5,"from":"A","to":"B","also_cures":[],`
        + `"weakens":[{"criterion":"Towns","subject":"Ash"}],"deepens":[]}]`
  })
}
