// Compares the library with the slow model, on random plans.
import random
import ../assessment { Assessment, Finding, Mention }
import ../commission { Commission }
import ../model { Model, listed_defects, placements, standings }
import ../proposal { Proposal }
import ../region { Region }
import ../rulebook { Charter }
import ../samples { grid }
import ../scorecard { Cure, Scorecard }
import ./generators {
  Damage, Trial, commission_of, damage, forgetful_trial, jumbled_districts, pick, proposal_of,
  random_model, rivals,
}

// Each finding's criterion and subject.
pub fn keys(findings: [Finding]) -> List<Text> {
  findings.map(each => "{each.criterion} {each.subject}")
}

fn mentioned(mentions: [Mention]) -> List<Text> {
  mentions.map(each => "{each.criterion} {each.subject}").sorted()
}

fn cures(assessment: Assessment) -> List<Text> {
  var lines = List<Text>()
  for violation in assessment.violations {
    for move in violation.transfers {
      effects = "{mentioned(move.also_cures)} {mentioned(move.weakens)} {mentioned(move.deepens)}"
      lines.push("{keys([violation.finding])[0]}: {move.area} {move.from} {move.to} {effects}")
    }
  }

  lines.sorted()
}

// Expects the library to find just what the model does, and returns the library's assessment.
pub fn expect_agreement(model: Model) -> Assessment {
  assessment = commission_of(model).assess(proposal_of(model))
  violations = model.outcomes("violation").map(each => each.key)
  expect assessment.verdict == if violations.is_empty() { :complies } else { :violates }
  expect keys(assessment.violations.map(each => each.finding)) == violations
  expect keys(assessment.weaknesses) == model.outcomes("weakness").map(each => each.key)
  expect keys(assessment.excused) == model.outcomes("excused").map(each => each.key)
  expect assessment.rulings.map(ruling => ruling.judgment is :supported)
    == model.stated.map(stated => model.supports(stated))
  expect cures(assessment) == model.cures()
  expect assessment.districts.sum(each => each.population)
    == model.listing.areas.sum(area => area.population)
  for district in assessment.districts {
    expect district.pieces_by_land == model.pieces(district.name, with_ferries: false)
    expect district.pieces_with_ferries == model.pieces(district.name, with_ferries: true)
  }

  for violation in assessment.violations.filter(each => each.transfers.size > 1) {
    expect violation.transfers.map(move => model.demerits(move.area, move.to)).is_sorted()
  }

  assessment
}

fn expect_scorecard(model: Model, card: Scorecard) {
  expect card.scores.map(score => score.misses) == model.misses()
  expect model.figures() == card.scores.map(score => match score.figure {
    :largest_deviation(percent) | :lowest_score(percent) => percent.units
    :extra_pieces(count) | :splits(count) => count
  })

  expect card.cure.map(cure => "{cure.area} {cure.from} {cure.to}") == model.full_cure()
}

test "findings, rulings and transfers are the model's" (seed: Int) {
  _ = expect_agreement(random_model(seed))
}

test "the random plans reach a cure for each criterion, and support for each ground" {
  set_time_limit(120s)
  var cured = Set<Text>(), supported = Set<Text>()
  for seed in 0..600 {
    assessment = expect_agreement(random_model(seed))
    for violation in assessment.violations {
      if not violation.transfers.is_empty() { cured.add(violation.finding.criterion) }
    }

    for ruling in assessment.rulings {
      if ruling.judgment is :supported { supported.add(ruling.exception.ground) }
    }
  }

  expect cured.keys().sorted() == ["Cap", "Compact", "Connected", "Equal", "Undivided"]
  expect supported.keys().sorted() == ["ferry", "island", "too_large", "whole_community"]
}

test "transfers name just the weaknesses that they add or deepen, under every test" {
  set_time_limit(120s)
  var deepened = Set<Text>()
  for seed in 0..400 {
    // With few mandatory criteria, more transfers are suggested, and more weaknesses are at stake.
    var model = random_model(seed)
    for at, edit criterion in model.charter.criteria {
      criterion.mandatory = criterion.name == "Cap" or at == seed % 5
    }

    for move in expect_agreement(model).violations.flat_map(each => each.transfers) {
      deepened.extend(move.deepens.map(each => each.criterion))
    }

    expect_scorecard(model, commission_of(model).score(proposal_of(model)))
  }

  expect deepened.keys().sorted() == ["Compact", "Connected", "Equal", "Undivided"]
}

test "misses, figures and cures are the model's" {
  set_time_limit(120s)
  var cured = 0
  for seed in 0..300 {
    model = random_model(seed)
    card = commission_of(model).score(proposal_of(model))
    expect_scorecard(model, card)
    if card.cure is not none { cured += 1 }
  }

  expect cured >= 20
}

test "places, and what each plan is behind on, are the model's" {
  set_time_limit(120s)
  var deciders = Set<Text>()
  for seed in 0..150 {
    models = rivals(seed)
    expected = standings(models.map(model => model.comparisons()))
    rows = commission_of(models[0]).rank(models.map(model => proposal_of(model)))
    expect rows.map(row => row.proposal)
      == List.filled_by(models.size, at => at).sorted_by(at => expected[at].0)
    for row in rows {
      (place, behind) = expected[row.proposal]
      expect row.place == place
      expect row.behind.map(each => "{each.criterion} {each.on.name}") == behind
      if behind is some(label) { deciders.add(label) }
    }
  }

  for name in ["Equal", "Connected", "Compact", "Undivided"] {
    expect deciders.has("{name} misses")
  }

  expect deciders.has("Compact figure") and deciders.has("Undivided figure")
}

test "the defects that are listed and counted are the model's, in any order of a plan's lists" (
  seed: Int,
) {
  var rng = random.new(seed)
  row = "1 ".repeat(20)
  listing = grid(pick<Text>(edit rng, ["1 1", row, "{row}/".repeat(5), "{row}/".repeat(8)]))
  ids = listing.areas.map(area => "{area.id}")
  commission = Commission.new(Region.new(listing), Charter { districts: 2, criteria: [] })
  var districts = jumbled_districts(edit rng, ids)
  expected = listed_defects(ids, districts, 2)

  for _ in 0..2 {
    assessment = commission.assess(Proposal { name: "Test", districts })
    expect assessment.defects == expected
    expect (assessment.verdict is :invalid) == (expected.size > 0)
    rng.shuffle(edit districts)
    for edit district in districts { rng.shuffle(edit district.areas) }
  }
}

test "areas are placed as the model says, and then count as if the plan had listed them" {
  set_time_limit(120s)
  var placed_count = 0, invalid_count = 0
  for seed in 0..400 {
    Trial { model, commission, proposal, .. } = forgetful_trial(seed)
    assessment = commission.assess(proposal)
    placed = placements(model.listing, proposal.districts)
    ids = model.listing.areas.map(area => "{area.id}")
    expect assessment.defects == listed_defects(
      ids,
      proposal.districts,
      model.charter.districts,
      placed.map(each => each.0),
    )
    if assessment.verdict is :invalid {
      invalid_count += 1
      continue
    }

    expect (assessment.placed else []).map(each => (each.area, each.district)) == placed
    placed_count += placed.size

    var listed = copy model
    for (id, name) in placed { listed.home[id] = name }
    listed.charter.place_empty_areas = false
    expect Assessment { ..assessment, placed: none } == expect_agreement(listed)
    rows = commission.rank([proposal, proposal_of(listed)])
    cure = rows[1].card.cure.map(each => Cure { ..each, after_listing: placed.size > 0 })
    expect rows[0].card == Scorecard { ..rows[1].card, cure } and rows[0].place == rows[1].place
  }

  expect placed_count >= 300 and invalid_count >= 20
}

test "a plan that leaves out empty areas has just its other defects, in any order of its lists" (
  seed: Int,
  damages: List<Damage>,
) {
  var Trial { model, commission, proposal, rng } = forgetful_trial(seed)
  for kind in damages.first_items(rng.below(4)) { damage(edit proposal.districts, kind, edit rng) }

  original = commission.assess(proposal)
  ids = model.listing.areas.map(area => "{area.id}")
  placed = placements(model.listing, proposal.districts).map(each => each.0)
  expect original.defects
    == listed_defects(ids, proposal.districts, model.charter.districts, placed)
  expect (original.placed is none) == (original.verdict is :invalid or placed.is_empty())

  rng.shuffle(edit proposal.districts)
  for edit district in proposal.districts { rng.shuffle(edit district.areas) }
  expect commission.assess(proposal) == original
}
