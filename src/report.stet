// Lays an assessment out for people to read.
import printf
import ./assessment { Assessment, Finding, Measures, Mention, Suggestion, Violation }
import ./columns { line_up }
import ./exceptions { Ruling }
import ./plan { Placement }
import ./rulings { Judgment }

// A long border can offer hundreds of transfers. The assessment has them all.
const transfers_shown = 3

// The submitter chooses the plan's name, so it's kept off the line that has the verdict.
pub fn render(file: Str, assessment: Assessment) -> Text {
  var out = ""
  add_line(edit out, "{file}: {summary(assessment)}")
  add_line(edit out, "Plan name: {assessment.plan}")
  if assessment.placed is some(placed) {
    add_line(edit out, "Empty areas placed: {placed.size.with_commas()}")
  }

  for defect in assessment.defects { add_line(edit out, "  {defect}") }
  add_measures(edit out, assessment.districts)
  add_violations(edit out, assessment.violations, after_listing: assessment.placed is not none)
  add_findings(edit out, "Weaknesses", assessment.weaknesses)
  add_findings(edit out, "Excused", assessment.excused)
  add_rulings(edit out, assessment.rulings)
  if assessment.placed is some(placed) { add_placed(edit out, placed, assessment.districts) }
  out
}

// Names come from the public, who mustn't be able to forge a line or send the terminal commands. So
// every line begins with the file, with our own words or with an indent.
fn add_line(edit out: Text, line: Str) { out.add("{printf.replace_control_chars(line)}\n") }

fn summary(assessment: Assessment) -> Text {
  violations = assessment.violations.size.with_noun("violation", "violations")
  weaknesses = assessment.weaknesses.size.with_noun("weakness", "weaknesses")
  match assessment.verdict {
    :invalid => "isn't a valid plan"
    :violates => "doesn't comply ({violations}, {weaknesses})"
    :complies => "complies ({weaknesses})"
  }
}

fn add_measures(edit out: Text, districts: [Measures]) {
  if districts.is_empty() { return }

  var rows: List<List<Text>> = [
    ["District", "Areas", "People", "Deviation", "Compactness", "Pieces"],
  ]
  for district in districts {
    var pieces = "{district.pieces_by_land}"
    if district.pieces_with_ferries != district.pieces_by_land {
      pieces.add(" ({district.pieces_with_ferries} with ferries)")
    }

    rows.push([
      district.name,
      district.areas.with_commas(),
      district.population.with_commas(),
      "{if district.deviation > 0 { "+" } else { "" }}{district.deviation}%",
      "{district.compactness}%",
      pieces,
    ])
  }

  out.add("\n")
  for line in line_up(rows, [:left, :right, :right, :right, :right]).lines() {
    out.add("  {line}\n")
  }
}

fn add_findings(edit out: Text, heading: Str, findings: [Finding]) {
  if not findings.is_empty() { out.add("\n{heading}\n") }
  for finding in findings { add_finding(edit out, finding) }
}

fn add_finding(edit out: Text, finding: Finding) {
  add_line(edit out, "  [{finding.rank}] {finding.criterion}: {finding.reason}")
}

fn add_violations(edit out: Text, violations: [Violation], after_listing: Bool) {
  if not violations.is_empty() { out.add("\nViolations\n") }
  for violation in violations {
    add_finding(edit out, violation.finding)
    transfers = violation.transfers
    if transfers.is_empty() {
      out.add("      No single transfer cures this without creating or worsening a violation.\n")
    }

    for at, transfer in transfers.first_items(transfers_shown) {
      verb = if at == 0 { "Move" } else { "Or move" }
      add_line(edit out, "      {verb} {describe(transfer, after_listing)}")
    }

    if transfers.size > transfers_shown {
      out.add(
        "      Or one of {(transfers.size - transfers_shown).with_commas()} more, which --json lists.\n"
      )
    }
  }
}

// A transfer is only safe if the placed areas stay where they are, so its reader has to list them.
pub fn route(from: Str, to: Str, after_listing: Bool) -> Text {
  "from {from} to {to}{if after_listing { ", after listing placed areas" } else { "" }}"
}

fn describe(transfer: Suggestion, after_listing: Bool) -> Text {
  people = transfer.population.with_noun("person", "people")
  var text = "{transfer.area} ({people}) {route(transfer.from, transfer.to, after_listing)}."
  if not transfer.also_cures.is_empty() { text.add(" Also cures {mentions(transfer.also_cures)}.") }
  if not transfer.weakens.is_empty() { text.add(" Weakens {mentions(transfer.weakens)}.") }
  if not transfer.deepens.is_empty() { text.add(" Deepens {mentions(transfer.deepens)}.") }
  text
}

fn mentions(items: [Mention]) -> Text {
  items.map(item => "{item.criterion} ({item.subject})").join(", ")
}

fn add_rulings(edit out: Text, rulings: [Ruling]) {
  if not rulings.is_empty() { out.add("\nStated exceptions\n") }
  for ruling in rulings {
    stated = ruling.exception
    heading = "{stated.criterion}, {stated.subject}, {stated.ground}"
    add_line(edit out, "  {heading}: {outcome(ruling.judgment)}. {ruling.reason}")
  }
}

table outcome(judgment: Judgment) -> Str {
  :supported  => "supported"
  :not_needed => "not needed"
  :not_allowed or :contradicted or :beyond_limit or :unknown_name => "not supported"
}

fn add_placed(edit out: Text, placed: [Placement], districts: [Measures]) {
  out.add("\nPlaced areas\n")
  by_district = placed.group_by(each => each.district)
  for district in districts {
    own = by_district.get(district.name) else continue
    add_line(edit out, "  In {district.name}: {own.map(each => each.area).join(", ")}")
  }
}
