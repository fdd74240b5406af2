// The command that drives the library.
import cli
import format
import io
import json { Json }
import system
import ./assessment { Assessment, Verdict }
import ./commission { Commission }
import ./league { League }
import ./league_table
import ./proposal { Proposal }
import ./region { Region }
import ./report
import ./rulebook { Charter }

// Assesses proposed electoral districts against a commission's criteria.
data Options {
  region: cli.File,    // the areas, borders and ferries
  criteria: cli.File,  // the ranked criteria and allowed exceptions
  plans: PlanFiles,    // the proposals
  as_json: Bool,       // print each assessment, or each row, as one line of JSON
  rank: Bool,          // print one league table in place of the reports
}

type PlanFiles = List<cli.File> where it.size > 0

Options is cli.Cli {
  region as "REGION", criteria as "CRITERIA", plans as "PLAN", as_json as "--json"
}

// What --json prints for a plan: its file, and then the fields of its assessment.
data JsonLine is Json { file: Text, assessment: format.Flat<Assessment> }

table Outcome | exit_code: u8 {
  all_comply  | 0
  some_fail   | 1
  bad_file    | 2  // A file can't be read or understood.
  lost_output | 3
}

data Trouble { outcome: Outcome, message: Text }

fn Trouble.report(self) -> u8 {
  io.report(@outcome.exit_code, "districts: {system.unquoted_line(@message)}")
}

fn main() -> u8 {
  options = cli.read<Options>("districts") catch e { return cli.report(e) }
  commission = convene(options) catch trouble { return trouble.report() }
  outcome = judge_plans(commission, options) catch trouble { return trouble.report() }
  outcome.exit_code
}

fn convene(options: Options) -> Commission {
  region = load(options.region, source => Region.read(source))
  load(options.criteria, source => Commission.new(region, Charter.read(source)))
}

fn judge_plans(commission: Commission, options: Options) -> Outcome {
  if options.rank { rank_plans(commission, options) } else { report_on_plans(commission, options) }
}

fn report_on_plans(commission: Commission, options: Options) -> Outcome {
  var verdicts = List<Verdict>(), separator = ""
  unreadable = for_each_plan(options.plans, (file, proposal) => {
    assessment = commission.assess(proposal)
    verdicts.push(assessment.verdict)
    output = if options.as_json {
      line = JsonLine { file, assessment: format.Flat(assessment) }
      "{json.encode(line)}\n"
    } else {
      separator + report.render(file, assessment)
    }

    print(output)
    separator = "\n"
  })

  outcome_of(verdicts, unreadable)
}

fn rank_plans(commission: Commission, options: Options) -> Outcome {
  var league = League.new(commission), entered = List<Text>()
  unreadable = for_each_plan(options.plans, (file, proposal) => {
    league.enter(proposal)
    entered.push(file)
  })

  rows = league.rows()
  lines = league_table.list_lines(rows, entered, unreadable)
  criteria = commission.rules.criteria
  output = if options.as_json {
    lines.map(line => "{line.to_json(criteria)}\n").join("")
  } else {
    league_table.render(criteria, lines)
  }

  print(output)
  outcome_of(rows.map(row => row.card.verdict), unreadable)
}

fn outcome_of(verdicts: [Verdict], unreadable: [Str]) -> Outcome {
  if not unreadable.is_empty() { return :bad_file }
  if verdicts.all(verdict => verdict is :complies) { :all_comply } else { :some_fail }
}

// Reads the plans one at a time, and passes each to `handle` with its file's name. One that's
// unreadable doesn't hold up the others. It's reported at once, and its name is returned.
fn for_each_plan<E>(files: [cli.File], handle: fn(Str, Proposal) fails E) -> List<Str> {
  var unreadable = List<Str>()
  for file in files {
    proposal = load(file, source => Proposal.read(source)) catch trouble {
      _ = trouble.report()
      unreadable.push(file.text())
      continue
    }

    handle(file.text(), proposal)
  }

  unreadable
}

fn load<T: Owned, E: Shown>(file: cli.File, parse: fn([u8]) -> T fails E) -> T {
  source = io.read(file.path()) catch e { fail Trouble { outcome: :bad_file, message: "{e}" } }
  parse(source) catch e { fail Trouble { outcome: :bad_file, message: "{file}: {e}" } }
}

fn print(output: Str) {
  io.write_stdout(output) catch e {
    fail Trouble { outcome: :lost_output, message: "the output is incomplete: {e}" }
  }
}
