// What the command says of an invalid plan.
import json
import server/scenarios { CommandResult, run_command }
import ../assessment { Assessment }
import ../main { with_tool }
import ./inputs { row_of_four, whole_towns, write_criteria, write_plan, write_region }

// The ids from x001 up, last first.
fn unknown_ids(count: Size) -> Text {
  List.filled_by(count, at => "x{(count - at).zero_pad(3)}").join(" ")
}

// The defects for the first of those ids.
fn unknown_areas(district: Str, count: Size) -> List<Text> {
  List.filled_by(
    count,
    at => "District {district} lists x{(at + 1).zero_pad(3)}, which isn't an area.",
  )
}

test "a repeated area's first five listings are named, and the others are counted" with scenarios {
  with_tool(() => {
    write_region(row_of_four())
    write_criteria(2, whole_towns())
    write_plan("two.json", ["B: b b b d c c c c", "A: a a a a a b b b c c b"])
    expect run_command("--json region criteria two.json") == CommandResult {
      exit_code: 1,
      stdout: `{"file":"two.json","plan":"My map","verdict":"invalid","defects":[`
        + `"Area a is listed more than once: in A and in A and in A and in A and in A.",`
        + `"Area b is listed more than once: in A and in A and in A and in A and in B, and 2 more times.",`
        + `"Area c is listed more than once: in A and in A and in B and in B and in B, and 1 more time."`
        + `],"districts":[],"violations":[],"weaknesses":[],"excused":[],"rulings":[]}`
        + "\n",
    }
  })
}

test "the first 100 defects are listed, and the others are counted" with scenarios {
  (count, last) = each((99, "Area d is in no district."), (100, "And 1 more defect."))
  with_tool(() => {
    write_region(row_of_four())
    write_criteria(2, whole_towns())
    write_plan("plan", ["A: a b {unknown_ids(count)}", "B: c"])
    defects = (unknown_areas("A", count) + ["{last}"]).join("\n  ")
    expect run_command("region criteria plan") == CommandResult {
      exit_code: 1,
      stdout: "plan: isn't a valid plan\nPlan name: My map\n  {defects}\n",
    }
  })
}

test "--json lists only the first 100 defects too" with scenarios {
  with_tool(() => {
    write_region(row_of_four())
    write_criteria(2, whole_towns())
    write_plan("many", ["C: {unknown_ids(1100)}", "B: c d", "A: a"])
    expect json.decode<Assessment>(run_command("--json region criteria many").stdout).defects
      == ["The plan has 3 districts, and needs 2."]
        + unknown_areas("C", 99)
        + ["And 1,002 more defects."]
  })
}
