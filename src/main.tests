// These tests run the real main on a simulated machine. They cover reading its files and its exit
// codes, and those in end_to_end/ cover what it prints, with a file for each subject.
import server/scenarios { CommandResult, run_command, start_command, write_file }
import ./end_to_end/inputs { sample_region, sample_report, write_sample }

// Runs the scene on a machine that has the tool and no files.
pub fn with_tool(scene: fn()) { scenarios.run(main, autostart: false, scene) }

test "the sample plan gets the sample report" with scenarios {
  with_tool(() => {
    write_sample()
    expect run_command("region criteria plan")
      == CommandResult { exit_code: 1, stdout: sample_report }
  })
}

test "the exit code is 0 only if every plan complies" with scenarios {
  with_tool(() => {
    write_sample()
    alone = run_command("region lenient plan")
    expect alone.exit_code == 0 and alone.stdout.starts_with("plan: complies")

    invalid = run_command("region lenient empty")
    expect invalid.stdout.starts_with(
      "empty: isn't a valid plan\nPlan name: Blank\n  The plan has 0 districts, and needs 3.\n"
    )
    expect run_command("region lenient empty plan")
      == CommandResult { exit_code: 1, stdout: "{invalid.stdout}\n{alone.stdout}" }
  })
}

test "an unreadable plan doesn't hold up the others" with scenarios {
  with_tool(() => {
    write_sample()
    expect run_command("region criteria missing plan") == CommandResult {
      exit_code: 2,
      stdout: sample_report,
      stderr: "districts: \"missing\": no such file or folder\n",
    }
  })
}

test "a fault in the commission's own files stops the run" with scenarios {
  with_tool(() => {
    write_sample()
    write_file("many", `{"districts": 14, "criteria": []}`)
    expect run_command("region many plan") == CommandResult {
      exit_code: 2,
      stderr: "districts: many: 14 districts can't be made from 13 areas\n",
    }

    write_file("twice", sample_region.replace(`"id": "b1"`, `"id": "a1"`))
    expect run_command("twice criteria plan")
      == CommandResult { exit_code: 2, stderr: "districts: twice: area a1 is listed twice\n" }
    expect run_command("region criteria").exit_code == 2
  })
}

test "the exit code is 3 if the output is lost, whatever the verdict" with scenarios {
  arguments = each(
    "region lenient plan",
    "region criteria plan",
    "--json region lenient plan",
    "--rank region lenient plan",
    "--rank --json region lenient plan",
  )
  with_tool(() => {
    write_sample()
    tool = start_command(arguments)
    tool.close_output()
    expect tool.wait_for_exit(10s) == 3
    expect tool.stderr().starts_with("districts: the output is incomplete: ")
  })
}

test "--json prints a line for each plan" with scenarios {
  with_tool(() => {
    write_sample()
    output = run_command("--json region criteria plan empty").stdout
    expect output.lines().map(line => json.parse(line).at("verdict").text())
      == ["violates", "invalid"]
  })
}

test "a district with an enormous name doesn't swamp the other plans" with scenarios {
  with_tool(() => {
    write_sample()
    district = `{"name": "` + "x".repeat(2000) + `", "areas": [` + `"?", `.repeat(500) + `"?"]}`
    write_file("huge", `{"name": "Huge", "districts": [` + district + "]}")
    result = run_command("region criteria huge plan")
    expect result.stdout.size == sample_report.size
    expect result == CommandResult {
      exit_code: 2,
      stdout: sample_report,
      stderr: "districts: huge: \"districts[0].name\": can't be longer than 200 characters\n",
    }
  })
}
