// Reads the printed reports of random plans as a submitter would, and does what they say.
import json
import ../assessment { Assessment }
import ../commission { Commission }
import ../league_table
import ../model { placements }
import ../proposal { Proposal }
import ../report as printed
import ./against_model { keys }
import ./generators { Trial, forgetful_trial }

// The plan as a reader would complete it, from the last section of its report.
fn with_placed_listed(take proposal: Proposal, report: Str) -> Proposal {
  (_, some(section)) = report.cut_text("\n\nPlaced areas\n") else return proposal
  for line in section.lines() {
    (name, some(areas)) = line.trim_prefix("  In ").cut_text(": ") else panic("a line has a colon")
    for edit district in proposal.districts {
      if district.name == name { district.areas += areas.split_text(", ").map(id => "{id}") }
    }
  }

  proposal
}

// A transfer, as its reader understands it.
data Advice { area: Text, to: Text, after_listing: Bool }

// The text begins with the area, as in "b1 (5 people) from A to B." or "b1 from A to B".
fn read_advice(text: Str) -> Advice {
  (_, some(rest)) = text.cut_text(" to ") else panic("a transfer has a destination")
  after_listing = rest[1..].starts_with(", after listing placed areas")
  Advice { area: text.cut(' ').0, to: rest[..1], after_listing }
}

// Each transfer in the plan's report, and its cure in the league's table and JSON.
fn printed_advice(commission: Commission, proposal: Proposal) -> List<Advice> {
  var advice = printed.render("plan", commission.assess(proposal))
    .lines()
    .filter_map(
      line => read_advice(
        try (line.strip_prefix("      Move ") else line.strip_prefix("      Or move "))
      )
    )

  (rows, criteria) = (commission.rank([proposal]), commission.rules.criteria)
  if rows[0].card.cure is none { return advice }
  lines = league_table.list_lines(rows, ["plan"], [])
  advice.push(read_advice(league_table.render(criteria, lines).split_text("  ").last() else ""))

  row = json.parse(lines[0].to_json(criteria))
  cure = row.at("cure")
  after_listing = cure.at("after_listing").opt_bool() == true
  advice + [Advice { area: cure.at("area").text(), to: cure.at("to").text(), after_listing }]
}

// Whether doing just as advised, in the plan as it was submitted, makes it invalid or gives it a
// new violation.
fn does_harm(commission: Commission, proposal: Proposal, advice: Advice) -> Bool {
  before = commission.assess(proposal)
  var changed = copy proposal
  if advice.after_listing {
    changed = with_placed_listed(changed, printed.render("plan", before))
  }

  for edit district in changed.districts {
    district.areas.retain(id => id != advice.area)
    if district.name == advice.to { district.areas.push(advice.area) }
  }

  after = commission.assess(changed)
  violated = keys(before.violations.map(each => each.finding))
  after.verdict is :invalid
    or keys(after.violations.map(each => each.finding)).any(key => not violated.has(key))
}

test "a report tells its reader the whole plan that was judged, in the table's and region's order" {
  set_time_limit(120s)
  var sections = 0
  for seed in 0..200 {
    Trial { model, commission, proposal, .. } = forgetful_trial(seed)
    assessment = commission.assess(proposal)
    if assessment.verdict is :invalid { continue }
    report = printed.render("plan", assessment)
    expect commission.assess(with_placed_listed(proposal, report))
      == Assessment { ..assessment, placed: none }

    placed = placements(model.listing, proposal.districts)
    lines = assessment.districts.filter_map(district => {
      areas = placed.filter(each => each.1 == district.name).map(each => each.0)
      if areas.is_empty() { none } else { "  In {district.name}: {areas.join(", ")}\n" }
    })

    expect report.cut_text("\n\nPlaced areas\n").1.map(section => "{section}")
      == if placed.is_empty() { none } else { lines.join("") }
    if lines.size > 1 { sections += 1 }
  }

  expect sections >= 20
}

test "following a transfer as it's printed never creates a violation or makes the plan invalid" {
  set_time_limit(120s)
  var saved_by_listing = 0
  for seed in 0..3000 {
    Trial { commission, proposal, .. } = forgetful_trial(seed)
    for advice in printed_advice(commission, proposal) {
      expect not does_harm(commission, proposal, advice)
      if does_harm(commission, proposal, Advice { ..advice, after_listing: false }) {
        saved_by_listing += 1
      }
    }
  }

  expect saved_by_listing >= 20
}
