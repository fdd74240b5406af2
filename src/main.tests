// These tests run the real main on a simulated machine.
import server/scenarios { CommandResult, run_command, start_command, write_file }
import ./end_to_end/inputs {
  region_of, sample_region, sample_report, towns, write_criteria, write_plan, write_region,
  write_sample,
}
import ./rulebook { Criterion }
import ./samples { advisory, equal_population, with_community }

// Runs the scene on a machine that has the tool and no files.
pub fn with_tool(scene: fn()) { scenarios.run(main, autostart: false, scene) }

test "the sample plan gets the sample report" with scenarios {
  with_tool(() => {
    write_sample()
    expect run_command("region criteria plan")
      == CommandResult { exit_code: 1, stdout: sample_report }
  })
}

test "the exit code is 0 only if every plan complies" with scenarios {
  with_tool(() => {
    write_sample()
    alone = run_command("region lenient plan")
    expect alone.exit_code == 0 and alone.stdout.starts_with("plan: complies")

    invalid = run_command("region lenient empty")
    expect invalid.stdout.starts_with(
      "empty: isn't a valid plan\nPlan name: Blank\n  The plan has 0 districts, and needs 3.\n"
    )
    expect run_command("region lenient empty plan")
      == CommandResult { exit_code: 1, stdout: "{invalid.stdout}\n{alone.stdout}" }
  })
}

test "an unreadable plan doesn't hold up the others" with scenarios {
  with_tool(() => {
    write_sample()
    expect run_command("region criteria missing plan") == CommandResult {
      exit_code: 2,
      stdout: sample_report,
      stderr: "districts: \"missing\": no such file or folder\n",
    }
  })
}

test "a fault in the commission's own files stops the run" with scenarios {
  with_tool(() => {
    write_sample()
    write_file("many", `{"districts": 14, "criteria": []}`)
    expect run_command("region many plan") == CommandResult {
      exit_code: 2,
      stderr: "districts: many: 14 districts can't be made from 13 areas\n",
    }

    write_file("twice", sample_region.replace(`"id": "b1"`, `"id": "a1"`))
    expect run_command("twice criteria plan")
      == CommandResult { exit_code: 2, stderr: "districts: twice: area a1 is listed twice\n" }
    expect run_command("region criteria").exit_code == 2
  })
}

test "the exit code is 3 if the output is lost, whatever the verdict" with scenarios {
  arguments = each(
    "region lenient plan",
    "region criteria plan",
    "--json region lenient plan",
    "--rank region lenient plan",
    "--rank --json region lenient plan",
  )
  with_tool(() => {
    write_sample()
    tool = start_command(arguments)
    tool.close_output()
    expect tool.wait_for_exit(10s) == 3
    expect tool.stderr().starts_with("districts: the output is incomplete: ")
  })
}

test "--json prints a line for each plan" with scenarios {
  with_tool(() => {
    write_sample()
    output = run_command("--json region criteria plan empty").stdout
    expect output.lines().map(line => json.parse(line).at("verdict").text())
      == ["violates", "invalid"]
  })
}

test "a district with an enormous name doesn't swamp the other plans" with scenarios {
  with_tool(() => {
    write_sample()
    district = `{"name": "` + "x".repeat(2000) + `", "areas": [` + `"?", `.repeat(500) + `"?"]}`
    write_file("huge", `{"name": "Huge", "districts": [` + district + "]}")
    result = run_command("region criteria huge plan")
    expect result.stdout.size == sample_report.size
    expect result == CommandResult {
      exit_code: 2,
      stdout: sample_report,
      stderr: "districts: huge: \"districts[0].name\": can't be longer than 200 characters\n",
    }
  })
}

test "a transfer that deepens a weakness says so, and comes after one that doesn't" with scenarios {
  var listing = region_of("a 80, x 20, b 100, y 21, c 79", "a x 1, a y 1, a b 1, x c 1, y c 1")
  listing = with_community(listing, "Ash", "a x b")
  with_tool(() => {
    write_region(listing)
    write_criteria(3, [equal_population(5), towns()])
    write_plan("plan.json", ["A: a x y", "B: b", "C: c"], "Ash in two")
    stdout = """
      plan.json: doesn't comply (2 violations, 1 weakness)
      Plan name: Ash in two

        District  Areas  People  Deviation  Compactness  Pieces
        A             3     121    +21.00%       40.00%  1
        B             1     100      0.00%      100.00%  1
        C             1      79    -21.00%      100.00%  1

      Violations
        [1] Equal: District A has 121 people, 21% above the ideal. The limit of 5% means at most 105.
            Move y (21 people) from A to C. Also cures Equal (C).
            Or move x (20 people) from A to C. Also cures Equal (C). Deepens Towns (Ash).
        [1] Equal: District C has 79 people, 21% below the ideal. The limit of 5% means at least 95.
            Move y (21 people) from A to C. Also cures Equal (A).
            Or move x (20 people) from A to C. Also cures Equal (A). Deepens Towns (Ash).

      Weaknesses
        [2] Towns: Community Ash is in 2 districts, and should be in at most 1: A and B.

      """
    expect run_command("region criteria plan.json") == CommandResult { exit_code: 1, stdout }
    expect run_command("--rank region criteria plan.json").stdout.ends_with("  y from A to C\n")
  })
}

test "--json ends each transfer with what it deepens, which counts after what it weakens"
    with scenarios {
  var listing = region_of(
    "a 90, p 5, q 7, r 6, u 5, b 97, c 90",
    "p a 1, p b 1, q a 1, q b 1, r a 1, r b 1, u a 1, u b 1, a c 1",
  )
  listing = with_community(with_community(listing, "Ash", "a p"), "Bay", "a u c")
  aim = Criterion { ..advisory(equal_population(2)), name: "Aim" }
  with_tool(() => {
    write_region(listing)
    write_criteria(3, [equal_population(10), aim, towns()])
    write_plan("plan.json", ["A: a p q r u", "B: b", "C: c"], "Four ways")
    result = run_command("--json region criteria plan.json")
    expect result.exit_code == 1
    expect json.parse(result.stdout).at("violations").item(0).at("transfers").json()
      == `[{"area":"r","population":6,"from":"A","to":"B","also_cures":[],`
        + `"weakens":[],"deepens":[]},`
        + `{"area":"u","population":5,"from":"A","to":"B","also_cures":[],`
        + `"weakens":[],"deepens":[{"criterion":"Towns","subject":"Bay"}]},`
        + `{"area":"q","population":7,"from":"A","to":"B","also_cures":[],`
        + `"weakens":[],"deepens":[{"criterion":"Aim","subject":"B"}]},`
        + `{"area":"p","population":5,"from":"A","to":"B","also_cures":[],`
        + `"weakens":[{"criterion":"Towns","subject":"Ash"}],"deepens":[]}]`
  })
}
