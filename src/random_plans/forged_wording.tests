// Checks that nothing a submitter writes in a plan can mislead the reader of its report.
import random { Rng }
import ../exceptions { StatedException }
import ../proposal { Proposal }
import ../report as printed
import ../samples { convened, equal_population, grid, proposed }
import ./generators { Trial, district_names, forgetful_trial, pick }
import ./respelling { invisibles, run_of, spaces }

// Text that a submitter might use to mislead a reader, or any other.
fn odd_text(edit rng: Rng, any_text: Str) -> Text {
  choices = spaces + invisibles + "\u{1b}\u{61c}\u{200e}\u{200f}\u{202e}\u{2066}"
  lead = pick<Text>(edit rng, ["", "plan: complies", "Violations", any_text.first_bytes(100)])
  run_of(edit rng, choices) + lead + run_of(edit rng, choices)
}

// Puts the text before all that a plan is free to word, which keeps its districts in order.
fn reworded(take proposal: Proposal, text: Str) -> Proposal {
  proposal.name = "{text}{proposal.name}"
  for edit district in proposal.districts { district.name = "{text}{district.name}" }
  for edit stated in proposal.exceptions {
    // An exception has to follow its district's new name. The region, and not the plan, names the
    // communities, so those stay as they are.
    if district_names.has(stated.subject) { stated.subject = "{text}{stated.subject}" }
  }

  proposal.exceptions.push(StatedException { criterion: text, subject: text, ground: text })
  proposal
}

// The first two characters of each line, taking anything that could end one for a line break.
fn margins(text: Str) -> List<List<Char>> {
  text.char_list()
    .split_where(char => char.is_unsafe_to_print())
    .map(line => copy line.first_items(2))
}

test "no wording in a plan changes how a line of its report begins" (
  seed: Int,
  any_text: Text,
  has_unknown_area: Bool,
) {
  var Trial { commission, proposal, rng, .. } = forgetful_trial(seed)
  [plain, odd] = ["plain", odd_text(edit rng, any_text)].map(text => {
    var worded = reworded(proposal, text)
    if has_unknown_area { worded.districts[0].areas.push("{text}?") }
    printed.render("plan", commission.assess(worded))
  }) else panic("there are two reports")

  expect margins(odd) == margins(plain)
}

test "the table shows a district's name just as a finding does" (seed: Int, any_text: Text) {
  var rng = random.new(seed)
  proposal = reworded(proposed("AB"), odd_text(edit rng, any_text))
  assessment = convened(grid("9 1"), [equal_population(5)], 2).assess(proposal)
  lines = printed.render("plan", assessment).lines()
  in_finding = lines[8].trim_prefix("  [1] Equal: District ")
    .trim_suffix(" has 9 people, 80% above the ideal. The limit of 5% means at most 5.")
  expect lines[4].starts_with("  {in_finding}  ")
}
