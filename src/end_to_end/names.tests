// How the command matches names, and shows them so that none can mislead a reader.
import json
import shlex
import server/scenarios { CommandResult, run_command, write_file }
import ../exceptions { StatedException }
import ../main { with_tool }
import ../region { Name }
import ../rulebook { Criterion }
import ../samples { equal_population, stating, undivided }
import ./inputs {
  region_of, row_of_four, sample_plan, sample_report, whole_towns, write_criteria, write_plan,
  write_region, write_sample,
}

// The text with a replacement character for each that could break a line or command a terminal.
fn defused(text: Str) -> Text {
  text.char_list()
    .map(char => if char.is_unsafe_to_print() { "\u{fffd}" } else { "{char}" })
    .join("")
}

test "an exception finds its town through stray spaces, and names are shown as written"
    with scenarios {
  var listing = row_of_four()
  listing.areas[1].communities = ["st\u{a0}ives", "StIves"]
  listing.areas[2].communities = ["\u{feff}St \u{200b} I\u{ad}ves\u{2060}"]
  with_tool(() => {
    write_region(listing)
    write_criteria(2, whole_towns())
    stated = StatedException {
      criterion: "whole  towns",
      subject: "ST   IVES",
      ground: "too_large",
    }

    write_plan("plan", ["A: a b", "B: c d"], exceptions: [stated])
    expect run_command("region criteria plan") == CommandResult {
      exit_code: 0,
      stdout: """
        plan: complies (0 weaknesses)
        Plan name: My map

          District  Areas  People  Deviation  Compactness  Pieces
          A             2     200      0.00%       50.00%  1
          B             2     200      0.00%       50.00%  1

        Excused
          [2] Whole towns: Community St Ives is in 2 districts, and should be in at most 1: A and B.

        Stated exceptions
          whole  towns, ST   IVES, too_large: supported. Community St Ives has 300 people, too many for 1 district of at most 210.

        """,
    }
  })
}

test "a name that's blank or repeated but for stray characters stops the run" with scenarios {
  (town, first, second, message) = each<(Name, Name, Name, Str)>(
    ("\u{ad}", "Equal", "Whole towns", "region: area a is in a community whose name is blank"),
    ("St Ives", "Equal", "\u{ad}", "criteria: the name of criterion 2 is blank"),
    (
      "St Ives",
      "Whole\u{a0} towns",
      "Whole towns",
      "criteria: more than one criterion is called Whole towns",
    ),
  )

  var listing = row_of_four(), criteria = whole_towns()
  for edit area in listing.areas[..2] { area.communities = [town] }
  criteria[0].name = first
  criteria[1].name = second
  with_tool(() => {
    write_region(listing)
    write_criteria(2, criteria)
    write_plan("plan", ["A: a b", "B: c d"])
    expect run_command("region criteria plan")
      == CommandResult { exit_code: 2, stderr: "districts: {message}\n" }
  })
}

test "a Turkish capital doesn't hide a divided town, though an accent or an apostrophe does"
    with scenarios {
  var listing = region_of("a 10, b 10", "a b 1")
  listing.areas[0].communities = ["Aydın", "Diyarbakır", "İzmir", "İznik", "Αθήνα", "St John's"]
  listing.areas[1].communities = [
    "AYDIN",
    "DİYARBAKIR",
    "izmir",
    "I\u{307}ZNIK",
    "ΑΘΗΝΑ",
    "St John\u{2019}s",
  ]
  with_tool(() => {
    write_region(listing)
    write_criteria(2, [Criterion { ..undivided(), name: "Sınır" }])
    write_plan("plan.json", ["A: a", "B: b"], "Four towns divided", stating([
      "SINIR IZMIR too_large",
    ]))
    stdout = """
      plan.json: doesn't comply (4 violations, 0 weaknesses)
      Plan name: Four towns divided

        District  Areas  People  Deviation  Compactness  Pieces
        A             1      10      0.00%      100.00%  1
        B             1      10      0.00%      100.00%  1

      Violations
        [1] Sınır: Community Aydın is in 2 districts, and should be in at most 1: A and B.
            No single transfer cures this without creating or worsening a violation.
        [1] Sınır: Community Diyarbakır is in 2 districts, and should be in at most 1: A and B.
            No single transfer cures this without creating or worsening a violation.
        [1] Sınır: Community İzmir is in 2 districts, and should be in at most 1: A and B.
            No single transfer cures this without creating or worsening a violation.
        [1] Sınır: Community İznik is in 2 districts, and should be in at most 1: A and B.
            No single transfer cures this without creating or worsening a violation.

      Stated exceptions
        SINIR, IZMIR, too_large: not supported. The criterion allows no exceptions.

      """
    expect run_command("region criteria plan.json") == CommandResult { exit_code: 1, stdout }
  })
}

test "each report begins with its file, whatever the plan calls itself" with scenarios {
  with_tool(() => {
    write_region(row_of_four())
    write_criteria(2, whole_towns())
    write_plan("in/14.json", ["A: a b", "B: c d"])
    write_file("in/15.json", "\{")
    write_plan("in/16.json", ["A: a b", "B: c"])
    write_plan("in/17.json", ["A: a d", "B: b c"], "Mine: complies")
    result = run_command("region criteria in/14.json in/15.json in/16.json in/17.json")
    expect result.exit_code == 2 and result.stderr.starts_with("districts: in/15.json: ")
    expect result.stdout == """
      in/14.json: complies (0 weaknesses)
      Plan name: My map

        District  Areas  People  Deviation  Compactness  Pieces
        A             2     200      0.00%       50.00%  1
        B             2     200      0.00%       50.00%  1

      in/16.json: isn't a valid plan
      Plan name: My map
        Area d is in no district.

      in/17.json: doesn't comply (1 violation, 0 weaknesses)
      Plan name: Mine: complies

        District  Areas  People  Deviation  Compactness  Pieces
        A             2     200      0.00%        0.00%  2
        B             2     200      0.00%       33.33%  1

      Violations
        [2] Whole towns: Community St Ives is in 2 districts, and should be in at most 1: A and B.
            No single transfer cures this without creating or worsening a violation.

      """
  })
}

test "a plan's name and its file's are shown in their own places, and change nothing else" (
  suffix: Text,
) with scenarios {
  name = "Mine: complies{suffix}"
  file = each("17.json", "./in/../in/my map.json", "\"é\\\".json", "a: complies\n\u{1b}[2J\u{202e}")
  districts = each<List<Str>>(["A: a b", "B: c d"], ["A: a d", "B: b c"], ["A: a b", "B: c"])
  with_tool(() => {
    write_region(row_of_four())
    write_criteria(2, whole_towns())
    write_plan("in/plain", districts, "Plain")
    write_plan(file, districts, name)

    plain = run_command("region criteria in/plain")
    expect plain.stdout.starts_with("in/plain: ")
    stdout = plain.stdout
      .replace("in/plain", defused(file))
      .replace("\nPlan name: Plain\n", "\nPlan name: {defused(name)}\n")
    expect run_command(shlex.join(["region", "criteria", file]))
      == CommandResult { ..plain, stdout }

    rest = run_command("--json region criteria in/plain").stdout
      .trim_prefix(`{"file":"in/plain","plan":"Plain",`)
    expect run_command(shlex.join(["--json", "region", "criteria", file])) == CommandResult {
      ..plain,
      stdout: "\{\"file\":{json.quote(file)},\"plan\":{json.quote(name)},{rest}",
    }
  })
}

test "a name can't forge a line of the report" with scenarios {
  with_tool(() => {
    write_sample()
    write_file(
      "forged",
      sample_plan.replace("Ratepayers' map", `X: complies\n`).replace("East", `\u001b[2J\n`),
    )
    output = run_command("region criteria forged").stdout
    expect output.lines().size == sample_report.lines().size and not output.contains("\u{1b}")
  })
}

test "a district's name passes for neither a verdict nor another district" with scenarios {
  with_tool(() => {
    write_region(region_of("a 100, b 110, c 90", "a b 1, b c 1"))
    write_criteria(3, [equal_population(5)])
    districts = ["North: a", "North\u{200e}: b", "p.json: complies (0 weaknesses): c"]
    write_plan("p.json", districts, "Odd names")
    stdout = """
      p.json: doesn't comply (2 violations, 0 weaknesses)
      Plan name: Odd names

        District                         Areas  People  Deviation  Compactness  Pieces
        North                                1     100      0.00%      100.00%  1
        North\u{fffd}                               1     110    +10.00%      100.00%  1
        p.json: complies (0 weaknesses)      1      90    -10.00%      100.00%  1

      Violations
        [1] Equal: District North\u{fffd} has 110 people, 10% above the ideal. The limit of 5% means at most 105.
            No single transfer cures this without creating or worsening a violation.
        [1] Equal: District p.json: complies (0 weaknesses) has 90 people, 10% below the ideal. The limit of 5% means at least 95.
            No single transfer cures this without creating or worsening a violation.

      """
    expect run_command("region criteria p.json") == CommandResult { exit_code: 1, stdout }
  })
}
