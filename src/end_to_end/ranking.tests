// What the command prints for --rank, as a table and as JSON.
import json
import shlex
import server/scenarios { CommandResult, run_command, write_file }
import ../criteria { CommunitiesTest, Test }
import ../main { with_tool }
import ../region { ListedArea, Listing }
import ../rulebook { Criterion }
import ../samples { allowing, equal_population, stating, with_community, with_ferry }
import ./inputs {
  joined, region_of, shape, towns, write_criteria, write_plan, write_region, write_sample,
}

// Areas a to d lie above e to h. Areas b and g touch at a corner.
fn two_rows() -> Listing {
  region_of(
    "a 100, b 100, c 100, d 100, e 100, f 100, g 100, h 100",
    "a b 1, b c 1, c d 1, e f 1, f g 1, g h 1, a e 1, b f 1, c g 1, d h 1, b g 0",
  )
}

test "--rank prints one table, with invalid and unreadable plans last" with scenarios {
  listing = with_community(two_rows(), "Ash", "a e")
  with_tool(() => {
    write_region(listing)
    write_criteria(2, [equal_population(5), joined(), towns(), shape(40)])
    write_plan("in/1.json", ["A: a b c d", "B: e f g"])
    write_plan("in/2.json", ["A: a b c e f", "B: d g h"])
    write_file("in/3.json", "\{")
    write_plan("in/4.json", ["A: a b c d", "B: e f g h"])
    write_plan("in/5.json", ["A: a b g h", "B: c d e f"])
    write_plan("in/6.json", ["A: a b e f", "B: c d g h"])
    result = run_command(
      "--rank region criteria in/1.json in/2.json in/3.json in/4.json in/5.json in/6.json"
    )
    expect result.exit_code == 2
      and result.stderr == run_command("region criteria in/3.json").stderr
    expect result.stdout == """
      6 plans: 2 complying, 2 violating, 1 invalid, 1 unreadable
      Each criterion shows its misses (and its figure).

      Place  File       Verdict     Equal       Joined  Towns  Shape       Behind on        Cure
      1      in/6.json  complies    0 (0.00%)   0 (0)   0 (0)  0 (66.66%)  -                -
      2      in/4.json  complies    0 (0.00%)   0 (0)   1 (1)  0 (42.85%)  Towns (misses)   -
      3      in/5.json  violates    0 (0.00%)   2 (2)   1 (1)  2 (25.00%)  Joined (misses)  -
      4      in/2.json  violates    2 (25.00%)  0 (0)   0 (0)  0 (40.00%)  Equal (misses)   c from A to B
      -      in/1.json  invalid     -           -       -      -           -                -
      -      in/3.json  unreadable  -           -       -      -           -                -

      """
  })
}

test "a plan that complies is ahead, even if an advisory criterion is ranked first" with scenarios {
  listing = with_community(two_rows(), "Ash", "a b c e f")
  with_tool(() => {
    write_region(listing)
    write_criteria(2, [towns(), equal_population(5), joined()])
    write_plan("keeps.json", ["A: a b c e f", "B: d g h"])
    write_plan("splits.json", ["A: a b e f", "B: c d g h"])
    write_plan("corner.json", ["A: a b g h", "B: c d e f"])
    write_plan("rows.json", ["A: a b c d", "B: e f g h"])
    expect run_command("--rank region criteria keeps.json splits.json corner.json rows.json")
      == CommandResult {
        exit_code: 1,
        stdout: """
          4 plans: 2 complying, 2 violating, 0 invalid, 0 unreadable
          Each criterion shows its misses (and its figure).

          Place  File         Verdict   Towns  Equal       Joined  Behind on        Cure
          1      rows.json    complies  1 (1)  0 (0.00%)   0 (0)   -                -
          1      splits.json  complies  1 (1)  0 (0.00%)   0 (0)   -                -
          3      corner.json  violates  1 (1)  0 (0.00%)   2 (2)   Joined (misses)  -
          4      keeps.json   violates  0 (0)  2 (25.00%)  0 (0)   Equal (misses)   c from A to B

          """,
      }
  })
}

test "tied plans are listed by file, and a file named twice gets two rows" with scenarios {
  with_tool(() => {
    write_region(two_rows())
    write_criteria(2, [equal_population(5), shape(40)])
    write_plan("9.json", ["A: a b e f", "B: c d g h"], "A")
    write_plan("z.json", ["A: a b c d", "B: e f g h"])
    write_plan("10.json", ["X: h g d c", "Y: f e b a"], "Z")
    write_plan("Z.json", ["A: e f g h", "B: a b c d"])
    expect run_command("--rank region criteria 9.json z.json 10.json Z.json 9.json")
      == CommandResult {
        exit_code: 0,
        stdout: """
          5 plans: 5 complying, 0 violating, 0 invalid, 0 unreadable
          Each criterion shows its misses (and its figure).

          Place  File     Verdict   Equal      Shape       Behind on       Cure
          1      10.json  complies  0 (0.00%)  0 (66.66%)  -               -
          1      9.json   complies  0 (0.00%)  0 (66.66%)  -               -
          1      9.json   complies  0 (0.00%)  0 (66.66%)  -               -
          4      Z.json   complies  0 (0.00%)  0 (42.85%)  Shape (figure)  -
          4      z.json   complies  0 (0.00%)  0 (42.85%)  Shape (figure)  -

          """,
      }
  })
}

test "percentages are compared as they're shown" with scenarios {
  var listing = two_rows()
  for at, people in [100_002, 100_000, 100_000, 100_000, 100_001, 100_000, 100_060, 100_000] {
    listing.areas[at].population = people
  }

  with_tool(() => {
    write_region(listing)
    write_criteria(2, [equal_population(5), shape(25)])
    write_plan("rows.json", ["A: a b c d", "B: e f g h"])
    write_plan("blocks.json", ["A: a b e f", "B: c d g h"])
    write_plan("hooks.json", ["A: a b c e", "B: d f g h"])
    expect run_command("--rank region criteria rows.json blocks.json hooks.json") == CommandResult {
      exit_code: 0,
      stdout: """
        3 plans: 3 complying, 0 violating, 0 invalid, 0 unreadable
        Each criterion shows its misses (and its figure).

        Place  File         Verdict   Equal      Shape       Behind on       Cure
        1      blocks.json  complies  0 (0.01%)  0 (66.66%)  -               -
        2      hooks.json   complies  0 (0.01%)  0 (42.85%)  Shape (figure)  -
        2      rows.json    complies  0 (0.01%)  0 (42.85%)  Shape (figure)  -

        """,
    }
  })
}

test "an excused district isn't a miss in the table, and is still in its figure" with scenarios {
  var listing = with_ferry(two_rows(), "h", "i")
  listing.areas.push(ListedArea { id: "i", population: 320 })
  with_tool(() => {
    write_region(listing)
    write_criteria(3, [allowing(equal_population(10), :island, 25), joined()])
    write_plan("stated.json", ["A: a b e f", "B: c d g h", "C: i"], exceptions: stating([
      "Equal C island",
    ]))
    write_plan("silent.json", ["A: a b e f", "B: c d g h", "C: i"])
    write_plan("wrong.json", ["A: a b e f", "B: c d g h", "C: i"], exceptions: stating([
      "Equal A island",
    ]))
    write_plan("ferry.json", ["A: a b e f", "B: c d g", "C: h i"], exceptions: stating([
      "Joined C ferry",
    ]))
    expect run_command("--rank region criteria stated.json silent.json wrong.json ferry.json")
      == CommandResult {
        exit_code: 1,
        stdout: """
          4 plans: 1 complying, 3 violating, 0 invalid, 0 unreadable
          Each criterion shows its misses (and its figure).

          Place  File         Verdict   Equal       Joined  Behind on       Cure
          1      stated.json  complies  0 (14.29%)  0 (0)   -               -
          2      silent.json  violates  1 (14.29%)  0 (0)   Equal (misses)  -
          2      wrong.json   violates  1 (14.29%)  0 (0)   Equal (misses)  -
          4      ferry.json   violates  2 (19.65%)  0 (1)   Equal (misses)  -

          """,
      }
  })
}

test "a town's figure counts every split, and a cure has to leave no violation" with scenarios {
  listing = with_community(with_community(two_rows(), "Ash", "a b c d"), "Bay", "e f")
  test = Test.communities(CommunitiesTest { max_districts: 2 })
  halves = Criterion { name: "Towns", mandatory: true, test }
  with_tool(() => {
    write_region(listing)
    write_criteria(4, [equal_population(5), halves])
    write_plan("pairs.json", ["A: a b", "B: c d", "C: e f", "D: g h"])
    write_plan("posts.json", ["A: a e", "B: b f", "C: c g", "D: d h"])
    write_plan("mixed.json", ["A: a e", "B: b f", "C: c d", "D: g h"])
    write_plan("near.json", ["A: a b c", "B: d", "C: e f", "D: g h"])
    write_plan("far.json", ["A: a b c", "B: d", "C: e f g", "D: h"])
    expect run_command("--rank region criteria pairs.json posts.json mixed.json near.json far.json")
      == CommandResult {
        exit_code: 1,
        stdout: """
          5 plans: 1 complying, 4 violating, 0 invalid, 0 unreadable
          Each criterion shows its misses (and its figure).

          Place  File        Verdict   Equal       Towns  Behind on       Cure
          1      pairs.json  complies  0 (0.00%)   0 (1)  -               -
          2      mixed.json  violates  0 (0.00%)   1 (3)  Towns (misses)  -
          3      posts.json  violates  0 (0.00%)   1 (4)  Towns (figure)  -
          4      near.json   violates  2 (50.00%)  0 (1)  Equal (misses)  c from A to B
          5      far.json    violates  4 (50.00%)  0 (1)  Equal (misses)  -

          """,
      }
  })
}

test "one plan can be ranked, and by no criteria" with scenarios {
  with_tool(() => {
    write_region(two_rows())
    write_criteria(2, [])
    write_plan("only.json", ["A: a b g h", "B: c d e f"])
    expect run_command("--rank region criteria only.json") == CommandResult {
      exit_code: 0,
      stdout: """
        1 plan: 1 complying, 0 violating, 0 invalid, 0 unreadable
        Each criterion shows its misses (and its figure).

        Place  File       Verdict   Behind on  Cure
        1      only.json  complies  -          -

        """,
    }
  })
}

test "plans with no place are listed together, by file" with scenarios {
  with_tool(() => {
    write_sample()
    write_plan("\u{ff5e}", [])
    result = run_command("--rank region lenient \u{1f5fa} \u{ff5e} missing empty absent")
    expect result.exit_code == 2
    expect result.stdout.lines()[4..].map(line => line.words().list()[..3].join(" ")) == [
      "- absent unreadable",
      "- empty invalid",
      "- missing unreadable",
      "- \u{ff5e} invalid",
      "- \u{1f5fa} unreadable",
    ]
    expect run_command("--rank region lenient empty plan").exit_code == 1
  })
}

test "a plan with an unknown field, or a name of over 200 characters, is unreadable"
    with scenarios {
  // No Proposal has either fault, so these two are written as JSON.
  districts = `[{"name": "A", "areas": ["a"]}, {"name": "B", "areas": ["b"]}]`
  too_long = districts.replace("A", "A".repeat(201))
  with_tool(() => {
    write_region(region_of("a 100, b 100", "a b 1"))
    write_criteria(2, [equal_population(5)])
    write_file("typo.json", `{"name": "A typo", "districts": ` + districts + `, "exeptions": []}`)
    write_file("long.json", `{"name": "A long name", "districts": ` + too_long + "}")
    write_plan("fits.json", ["{"A".repeat(200)}: a", "B: b"], "Just fits")
    stdout = """
      3 plans: 1 complying, 0 violating, 0 invalid, 2 unreadable
      Each criterion shows its misses (and its figure).

      Place  File       Verdict     Equal      Behind on  Cure
      1      fits.json  complies    0 (0.00%)  -          -
      -      long.json  unreadable  -          -          -
      -      typo.json  unreadable  -          -          -

      """
    result = run_command("--rank region criteria typo.json long.json fits.json")
    expect result.exit_code == 2 and result.stdout == stdout
    expect result.stderr.lines().map(line => line.words().list()[1]) == ["typo.json:", "long.json:"]
  })
}

test "no name can forge a row of the table, or leave a space at its end" with scenarios {
  equal = Criterion { ..equal_population(5), name: "E\t\u{200e}" }
  file = "x\n1\u{200e}"
  with_tool(() => {
    write_region(two_rows())
    write_criteria(2, [equal])
    write_plan("good", ["A: a b c d", "B: e f g h"])
    write_plan(file, ["A: a b c d e", "B\n\u{200e}  : f g h"])
    table = run_command(shlex.join(["--rank", "region", "criteria", file, "good"])).stdout
    expect table.replace("\u{fffd}", "?").lines()[3..] == [
      "Place  File  Verdict   E??         Behind on     Cure",
      "1      good  complies  0 (0.00%)   -             -",
      "2      x?1?  violates  2 (25.00%)  E?? (misses)  b from A to B??",
    ]
  })
}

test "--rank --json prints only the rows" with scenarios {
  listing = with_community(two_rows(), "Ash", "a e")
  with_tool(() => {
    write_region(listing)
    write_criteria(2, [equal_population(5), joined(), towns()])
    write_plan("in/1.json", ["A: a b c d", "B: e f g"])
    write_plan("in/2.json", ["A: a b c e f", "B: d g h"])
    write_file("in/3.json", "\{")
    write_plan("in/4.json", ["A: a b c d", "B: e f g h"])
    result = run_command("--rank --json region criteria in/1.json in/2.json in/3.json in/4.json")
    expect result.exit_code == 2 and result.stderr.starts_with("districts: in/3.json: ")
    expect result.stdout.split('\n').list() == [
      `{"file":"in/4.json","place":1,"verdict":"complies","criteria":[`
        + `{"criterion":"Equal","misses":0,"figure":0.00},`
        + `{"criterion":"Joined","misses":0,"figure":0},`
        + `{"criterion":"Towns","misses":1,"figure":1}],"behind":null,"cure":null}`,
      `{"file":"in/2.json","place":2,"verdict":"violates","criteria":[`
        + `{"criterion":"Equal","misses":2,"figure":25.00},`
        + `{"criterion":"Joined","misses":0,"figure":0},`
        + `{"criterion":"Towns","misses":0,"figure":0}],`
        + `"behind":{"criterion":"Equal","on":"misses"},"cure":{"area":"c","from":"A","to":"B"}}`,
      `{"file":"in/1.json","place":null,"verdict":"invalid","criteria":[],"behind":null,"cure":null}`,
      `{"file":"in/3.json","place":null,"verdict":"unreadable","criteria":[],"behind":null,"cure":null}`,
      "",
    ]
  })
}

test "--rank --json keeps names as they're written" with scenarios {
  file = "\"x\"\n\u{200e}"
  with_tool(() => {
    write_region(two_rows())
    write_criteria(2, [equal_population(5)])
    write_plan(file, ["A: a b c d e", "B\n : f g h"])
    output = run_command(shlex.join(["--rank", "--json", "region", "criteria", file])).stdout
    row = json.parse(output)
    expect output.lines().size == 1
    expect row.at("file").text() == file and row.at("cure").at("to").text() == "B\n "
  })
}
