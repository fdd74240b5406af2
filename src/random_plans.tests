// Compares the library with the model, on small regions that are made up at random.
import json
import random { Rng }
import ./commission { Assessment, Commission, Proposal }
import ./exceptions { StatedException }
import ./league_table
import ./model { placements }
import ./random_plans/against_model { keys }
import ./random_plans/generators { Trial, district_names, forgetful_trial, pick }
import ./random_plans/respelling { invisibles, run_of, spaces }
import ./report as printed
import ./samples { convened, equal_population, grid, proposed }

// Text that a submitter might use to mislead a reader, or any other.
fn odd_text(edit rng: Rng, any_text: Str) -> Text {
  choices = spaces + invisibles + "\u{1b}\u{61c}\u{200e}\u{200f}\u{202e}\u{2066}"
  lead = pick<Text>(edit rng, ["", "plan: complies", "Violations", any_text.first_bytes(100)])
  run_of(edit rng, choices) + lead + run_of(edit rng, choices)
}

// Puts the text before all that a plan is free to word, which keeps its districts in order.
fn reworded(take proposal: Proposal, text: Str) -> Proposal {
  proposal.name = "{text}{proposal.name}"
  for edit district in proposal.districts { district.name = "{text}{district.name}" }
  for edit stated in proposal.exceptions {
    // An exception has to follow its district's new name. The region, and not the plan, names the
    // communities, so those stay as they are.
    if district_names.has(stated.subject) { stated.subject = "{text}{stated.subject}" }
  }

  proposal.exceptions.push(StatedException { criterion: text, subject: text, ground: text })
  proposal
}

// The first two characters of each line, taking anything that could end one for a line break.
fn margins(text: Str) -> List<List<Char>> {
  text.char_list()
    .split_where(char => char.is_unsafe_to_print())
    .map(line => copy line.first_items(2))
}

test "no wording in a plan changes how a line of its report begins" (
  seed: Int,
  any_text: Text,
  has_unknown_area: Bool,
) {
  var Trial { commission, proposal, rng, .. } = forgetful_trial(seed)
  [plain, odd] = ["plain", odd_text(edit rng, any_text)].map(text => {
    var worded = reworded(proposal, text)
    if has_unknown_area { worded.districts[0].areas.push("{text}?") }
    printed.render("plan", commission.assess(worded))
  }) else panic("there are two reports")

  expect margins(odd) == margins(plain)
}

test "the table shows a district's name just as a finding does" (seed: Int, any_text: Text) {
  var rng = random.new(seed)
  proposal = reworded(proposed("AB"), odd_text(edit rng, any_text))
  assessment = convened(grid("9 1"), [equal_population(5)], 2).assess(proposal)
  lines = printed.render("plan", assessment).lines()
  in_finding = lines[8].trim_prefix("  [1] Equal: District ")
    .trim_suffix(" has 9 people, 80% above the ideal. The limit of 5% means at most 5.")
  expect lines[4].starts_with("  {in_finding}  ")
}

// The plan as a reader would complete it, from the last section of its report.
fn with_placed_listed(take proposal: Proposal, report: Str) -> Proposal {
  (_, some(section)) = report.cut_text("\n\nPlaced areas\n") else return proposal
  for line in section.lines() {
    (name, some(areas)) = line.trim_prefix("  In ").cut_text(": ") else panic("a line has a colon")
    for edit district in proposal.districts {
      if district.name == name { district.areas += areas.split_text(", ").map(id => "{id}") }
    }
  }

  proposal
}

test "a report tells its reader the whole plan that was judged, in the table's and region's order" {
  set_time_limit(120s)
  var sections = 0
  for seed in 0..200 {
    Trial { model, commission, proposal, .. } = forgetful_trial(seed)
    assessment = commission.assess(proposal)
    if assessment.verdict is :invalid { continue }
    report = printed.render("plan", assessment)
    expect commission.assess(with_placed_listed(proposal, report))
      == Assessment { ..assessment, placed: none }

    placed = placements(model.listing, proposal.districts)
    lines = assessment.districts.filter_map(district => {
      areas = placed.filter(each => each.1 == district.name).map(each => each.0)
      if areas.is_empty() { none } else { "  In {district.name}: {areas.join(", ")}\n" }
    })

    expect report.cut_text("\n\nPlaced areas\n").1.map(section => "{section}")
      == if placed.is_empty() { none } else { lines.join("") }
    if lines.size > 1 { sections += 1 }
  }

  expect sections >= 20
}

// A transfer, as its reader understands it.
data Advice { area: Text, to: Text, after_listing: Bool }

// The text begins with the area, as in "b1 (5 people) from A to B." or "b1 from A to B".
fn read_advice(text: Str) -> Advice {
  (_, some(rest)) = text.cut_text(" to ") else panic("a transfer has a destination")
  after_listing = rest[1..].starts_with(", after listing placed areas")
  Advice { area: text.cut(' ').0, to: rest[..1], after_listing }
}

// Each transfer in the plan's report, and its cure in the league's table and JSON.
fn printed_advice(commission: Commission, proposal: Proposal) -> List<Advice> {
  var advice = printed.render("plan", commission.assess(proposal))
    .lines()
    .filter_map(
      line => read_advice(
        try (line.strip_prefix("      Move ") else line.strip_prefix("      Or move "))
      )
    )

  (rows, criteria) = (commission.rank([proposal]), commission.rules.criteria)
  if rows[0].card.cure is none { return advice }
  lines = league_table.list_lines(rows, ["plan"], [])
  advice.push(read_advice(league_table.render(criteria, lines).split_text("  ").last() else ""))

  row = json.parse(lines[0].to_json(criteria))
  cure = row.at("cure")
  after_listing = cure.at("after_listing").opt_bool() == true
  advice + [Advice { area: cure.at("area").text(), to: cure.at("to").text(), after_listing }]
}

// Whether doing just as advised, in the plan as it was submitted, makes it invalid or gives it a
// new violation.
fn does_harm(commission: Commission, proposal: Proposal, advice: Advice) -> Bool {
  before = commission.assess(proposal)
  var changed = copy proposal
  if advice.after_listing {
    changed = with_placed_listed(changed, printed.render("plan", before))
  }

  for edit district in changed.districts {
    district.areas.retain(id => id != advice.area)
    if district.name == advice.to { district.areas.push(advice.area) }
  }

  after = commission.assess(changed)
  violated = keys(before.violations.map(each => each.finding))
  after.verdict is :invalid
    or keys(after.violations.map(each => each.finding)).any(key => not violated.has(key))
}

test "following a transfer as it's printed never creates a violation or makes the plan invalid" {
  set_time_limit(120s)
  var saved_by_listing = 0
  for seed in 0..3000 {
    Trial { commission, proposal, .. } = forgetful_trial(seed)
    for advice in printed_advice(commission, proposal) {
      expect not does_harm(commission, proposal, advice)
      if does_harm(commission, proposal, Advice { ..advice, after_listing: false }) {
        saved_by_listing += 1
      }
    }
  }

  expect saved_by_listing >= 20
}
