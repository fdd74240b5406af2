// Checks that another spelling of the same name changes nothing that's found in a random plan.
import random { Rng }
import ../assessment { Assessment }
import ./against_model { expect_agreement }
import ./generators { commission_of, community_names, pick, proposal_of, random_model }

// All of Unicode's white space.
pub const spaces = "\t\n\u{b}\u{c}\r \u{85}\u{a0}\u{1680}\u{2000}\u{2001}\u{2002}\u{2003}\u{2004}"
  + "\u{2005}\u{2006}\u{2007}\u{2008}\u{2009}\u{200a}\u{2028}\u{2029}\u{202f}\u{205f}\u{3000}"

pub const invisibles = "\u{ad}\u{200b}\u{2060}\u{feff}"

// From `least` to two of the characters.
pub fn run_of(edit rng: Rng, chars: Str, least: Int = 0) -> Text {
  var run = ""
  for _ in 0..rng.between(least, 2) { run.push_char(pick(edit rng, chars.char_list())) }
  run
}

// Another spelling that counts as the same name.
fn respelled(edit rng: Rng, name: Str) -> Text {
  var spelling = run_of(edit rng, spaces + invisibles)
  for char in name.chars {
    if char == ' ' {
      spelling += run_of(edit rng, spaces, 1)
      spelling += run_of(edit rng, spaces + invisibles)
    } else {
      spelling.push_char(if rng.chance(0.3) { char.lower_ascii() } else { char })
      spelling += run_of(edit rng, invisibles)
    }
  }

  spelling + run_of(edit rng, spaces + invisibles)
}

// What's found, without the names of criteria and communities, which are shown as they're spelled.
fn outline(assessment: Assessment) -> List<Text> {
  violations = assessment.violations.map(
    each => "{each.finding.rank} {each.transfers.map(move => "{move.area} {move.to}")}"
  )
  violations + [
    "{assessment.verdict}",
    "{assessment.weaknesses.map(each => each.rank)}",
    "{assessment.excused.map(each => each.rank)}",
    "{assessment.rulings.map(each => each.judgment)}",
  ]
}

test "spellings that count as the same change nothing that's found, wherever they are" (seed: Int) {
  var model = random_model(seed), rng = random.new(seed)
  original = expect_agreement(model)

  for edit area in model.listing.areas {
    for edit name in area.communities { name = respelled(edit rng, name) }
  }

  for edit criterion in model.charter.criteria {
    criterion.name = respelled(edit rng, "The {criterion.name}")
  }

  for edit stated in model.stated {
    stated.criterion = respelled(edit rng, "The {stated.criterion}")

    // A district's name has to match exactly, so only a community's can be respelled.
    if community_names.has(stated.subject) { stated.subject = respelled(edit rng, stated.subject) }
  }

  expect outline(commission_of(model).assess(proposal_of(model))) == outline(original)
}
