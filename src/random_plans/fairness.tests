// Checks that plans are treated alike, whatever their names, their order or the plans beside them.
import random
import ../assessment { Assessment }
import ../league { Row }
import ../proposal { Proposal }
import ./generators { Damage, commission_of, damage, pick, proposal_of, random_model, rivals }

// 1 if the first plan is ahead, -1 if it's behind and 0 if they tie.
fn lead(first: Row, second: Row) -> Int? { ((try second.place) - (try first.place)).sign() }

test "a plan's name and the order of its lists don't change its assessment" (
  seed: Int,
  damages: List<Damage>,
  is_damaged: Bool,
) {
  model = random_model(seed)
  commission = commission_of(model)
  var proposal = proposal_of(model), rng = random.new(seed)
  if is_damaged {
    for kind in damages { damage(edit proposal.districts, kind, edit rng) }
  }

  original = commission.assess(proposal)

  proposal.name = "Other"
  rng.shuffle(edit proposal.districts)
  for edit district in proposal.districts { rng.shuffle(edit district.areas) }
  expect commission.assess(proposal) == Assessment { ..original, plan: "Other" }
}

test "the order of a plan's exceptions changes only the order of their rulings" (seed: Int) {
  model = random_model(seed)
  commission = commission_of(model)
  var proposal = proposal_of(model)
  original = commission.assess(proposal)

  proposal.exceptions.reverse()
  expect commission.assess(proposal)
    == Assessment { ..original, rulings: original.rulings.reversed() }
}

test "a row agrees with its plan's report, and two plans compare as they would alone" (
  seed: Int,
  damages: List<Damage>,
) {
  models = rivals(seed)
  commission = commission_of(models[0])
  var proposals = models.map(model => proposal_of(model)), rng = random.new(seed)
  for kind in damages.first_items(2) {
    at = rng.below(proposals.size)
    damage(edit proposals[at].districts, kind, edit rng)
  }

  rows = commission.rank(proposals)
  expect rows.map(row => row.proposal).sorted() == List.filled_by(proposals.size, at => at)
  expect rows.map(row => (row.place is none, row.place else 0, row.proposal)).is_sorted()
  for row in rows {
    report = commission.assess(proposals[row.proposal])
    findings = report.violations.map(each => each.finding) + report.weaknesses
    expect row.card.verdict == report.verdict
    expect (row.place is none) == (report.verdict is :invalid)
    expect row.card.scores.sum(score => score.misses) == findings.size
    for at, score in row.card.scores {
      expect score.misses == findings.count(finding => finding.rank == at + 1)
    }

    other = pick(edit rng, rows)
    var renamed = Proposal { ..proposals[other.proposal], name: "Other" }
    rng.shuffle(edit renamed.districts)
    pair = commission.rank([renamed, proposals[row.proposal]]).sorted_by(each => each.proposal)
    expect pair.map(each => each.card) == [other.card, row.card]
    expect lead(pair[0], pair[1]) == lead(other, row)
    if report.verdict is :complies and other.card.verdict is :violates {
      expect lead(row, other) == 1
    }
  }
}
