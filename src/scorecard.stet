// Boils an assessment down to what plans are ranked by, which is small enough to keep for each one.
import ./commission { Assessment, Verdict, Violation }
import ./criteria { Hundredths, Test }
import ./rulebook { Criterion }

// A valid plan has a score for each criterion, in order of rank. An invalid one has none.
pub data Scorecard { verdict: Verdict, scores: List<Score>, cure: Cure? }

// `misses` counts violations and weaknesses. The figure covers every district or community, excused
// or not.
pub data Score { misses: Int, figure: Figure }

pub type Figure =
  | largest_deviation(Hundredths)  // percent, without its sign
  | lowest_score(Hundredths)       // percent
  | extra_pieces(Int)              // each district's pieces less one, summed
  | splits(Int)                    // each community's number of districts less one, summed

// The best suggested transfer that cures all of a plan's violations at once.
pub data Cure { area: Text, from: Text, to: Text }

// `splits` is the figure for communities, which an assessment doesn't show.
internal fn Scorecard.new(criteria: [Criterion], assessment: Assessment, splits: Int) -> Scorecard {
  verdict = assessment.verdict
  if verdict is :invalid { return Scorecard { verdict, scores: [], cure: none } }

  var misses = List.filled(criteria.size, 0)
  for violation in assessment.violations { misses[violation.finding.rank - 1] += 1 }
  for weakness in assessment.weaknesses { misses[weakness.rank - 1] += 1 }

  scores = List.filled_by(criteria.size, rank => Score {
    misses: misses[rank],
    figure: figure(criteria[rank].test, assessment, splits),
  })

  Scorecard { verdict, scores, cure: full_cure(assessment.violations) }
}

fn figure(test: Test, assessment: Assessment, splits: Int) -> Figure {
  districts = assessment.districts
  match test {
    :population(_) => :largest_deviation(
      districts.map(each => each.deviation.abs()).max() else panic("a valid plan has districts")
    )
    :compact(_) => :lowest_score(
      districts.map(each => each.compactness).min() else panic("a valid plan has districts")
    )
    :connected(rule) if rule.ferries_connect =>
      :extra_pieces(districts.sum(each => each.pieces_with_ferries - 1))
    :connected(_) => :extra_pieces(districts.sum(each => each.pieces_by_land - 1))
    :communities(_) => :splits(splits)
  }
}

// A transfer that cures every violation is listed under each, so the first one's list is enough.
fn full_cure(violations: [Violation]) -> Cure? {
  first = try violations.first()
  best = try first.transfers.first_where(each => each.also_cures.size == violations.size - 1)
  Cure { area: best.area, from: best.from, to: best.to }
}
