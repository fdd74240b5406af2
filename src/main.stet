// The command that drives the library. It exits with 0 if every plan complies, 1 if one doesn't,
// 2 if a file can't be read or understood, and 3 if output was lost.
import cli
import format
import io
import json { Json }
import system
import ./assessment { Assessment }
import ./commission { Commission }
import ./league { League }
import ./league_table
import ./proposal { Proposal }
import ./region { Region }
import ./report
import ./rulebook { Charter }

// Assesses proposed electoral districts against a commission's criteria.
data Options {
  region: cli.File,    // the areas, borders and ferries
  criteria: cli.File,  // the ranked criteria and allowed exceptions
  plans: PlanFiles,    // the proposals
  as_json: Bool,       // print each assessment, or each row, as one line of JSON
  rank: Bool,          // print one league table in place of the reports
}

type PlanFiles = List<cli.File> where it.size > 0

Options is cli.Cli {
  region as "REGION", criteria as "CRITERIA", plans as "PLAN", as_json as "--json"
}

// What --json prints for a plan: its file, and then the fields of its assessment.
data JsonLine is Json { file: Text, assessment: format.Flat<Assessment> }

data BadFile { message: Text }

fn load<T: Owned, E: Shown>(file: cli.File, parse: fn([u8]) -> T fails E) -> T {
  source = io.read(file.path()) catch e { fail BadFile { message: "{e}" } }
  parse(source) catch e { fail BadFile { message: "{file}: {e}" } }
}

fn convene(options: Options) -> Commission {
  region = load(options.region, source => Region.read(source))
  load(options.criteria, source => Commission.new(region, Charter.read(source)))
}

fn complain(exit_code: u8, message: Str) -> u8 {
  io.report(exit_code, "districts: {system.unquoted_line(message)}")
}

fn main() -> u8 {
  options = cli.read<Options>("districts") catch e { return cli.report(e) }
  commission = convene(options) catch e { return complain(2, e.message) }
  if options.rank { rank_plans(commission, options) } else { report_on_plans(commission, options) }
}

fn report_on_plans(commission: Commission, options: Options) -> u8 {
  var exit_code: u8 = 0, separator = ""
  for file in options.plans {
    // One unreadable submission doesn't hold up the others.
    proposal = load(file, source => Proposal.read(source)) catch e {
      exit_code = complain(2, e.message)
      continue
    }

    assessment = commission.assess(proposal)
    if assessment.verdict is not :complies { exit_code = max(exit_code, 1) }
    output = if options.as_json {
      line = JsonLine { file: file.text(), assessment: format.Flat(assessment) }
      "{json.encode(line)}\n"
    } else {
      separator + report.render(file.text(), assessment)
    }

    io.write_stdout(output) catch e { return complain(3, "the output is incomplete: {e}") }

    separator = "\n"
  }

  exit_code
}

fn rank_plans(commission: Commission, options: Options) -> u8 {
  var league = League.new(commission), entered = List<Str>(), unreadable = List<Str>()
  var exit_code: u8 = 0
  for file in options.plans {
    proposal = load(file, source => Proposal.read(source)) catch e {
      exit_code = complain(2, e.message)
      unreadable.push(file.text())
      continue
    }

    league.enter(proposal)
    entered.push(file.text())
  }

  rows = league.rows()
  if rows.any(row => row.card.verdict is not :complies) { exit_code = max(exit_code, 1) }
  lines = league_table.list_lines(rows, entered, unreadable)
  criteria = commission.rules.criteria
  output = if options.as_json {
    lines.map(line => "{line.to_json(criteria)}\n").join("")
  } else {
    league_table.render(criteria, lines)
  }

  io.write_stdout(output) catch e { return complain(3, "the output is incomplete: {e}") }

  exit_code
}
