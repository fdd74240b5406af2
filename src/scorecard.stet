// Boils an assessment down to what plans are ranked by, which is small enough to keep for each one.
import ./assessment { Assessment, Finding, Verdict, Violation }
import ./criteria { Hundredths, Test }
import ./rulebook { Criterion }
import ./survey { Survey }

// A valid plan has a score for each criterion, in order of rank. An invalid one has none.
pub data Scorecard { verdict: Verdict, scores: List<Score>, cure: Cure? }

// `misses` counts violations and weaknesses. The figure covers every district or community, excused
// or not.
pub data Score { misses: Int, figure: Figure }

pub type Figure =
  | largest_deviation(Hundredths)  // percent, without its sign
  | lowest_score(Hundredths)       // percent
  | extra_pieces(Int)              // each district's pieces less one, summed
  | splits(Int)                    // each community's number of districts less one, summed

// The best suggested transfer that cures all of a plan's violations at once.
pub data Cure {
  area: Text,
  from: Text,
  to: Text,
  after_listing: Bool = false,  // The plan has placed areas, which it has to list first.
}

// Whether the verdict is the report's, and so is the number of misses under each criterion, and a
// cure says to list placed areas just if the report has any.
pub spec fn Scorecard.agrees_with(self, report: Assessment, criteria: [Criterion]) -> Bool {
  @verdict == report.verdict
    and @scores.size == (if @verdict is :invalid { 0 } else { criteria.size })
    and every at, score in @scores {
      score.misses == listed_under(at + 1, report.violations, report.weaknesses)
    }
    and if @cure is some(cure) { cure.after_listing == (report.placed is not none) }
}

spec fn listed_under(rank: Int, violations: [Violation], weaknesses: [Finding]) -> Int {
  violations.count(each => each.finding.rank == rank) + weaknesses.count(each => each.rank == rank)
}

// Whether a valid plan has a score for each criterion, and complies just if it misses no mandatory
// one.
pub spec fn Scorecard.suits(self, criteria: [Criterion]) -> Bool {
  @verdict is :invalid
    or @scores.size == criteria.size
      and (every score in @scores { score.misses >= 0 })
      and (@verdict is :complies)
        == every at, score in @scores { score.misses == 0 or not criteria[at].mandatory }
}

internal fn Scorecard.invalid() -> Scorecard {
  Scorecard { verdict: :invalid, scores: [], cure: none }
}

// The scorecard of a valid plan. An assessment names only the communities that miss a criterion, so
// the figure for them all comes from the plan's survey.
internal fn Scorecard.new(
  criteria: [Criterion],
  assessment: Assessment,
  survey: Survey,
) -> Scorecard {
  proved require assessment.verdict is not :invalid

  claim result.agrees_with(assessment, criteria)
  claim if assessment.is_graded_by(criteria) { result.suits(criteria) }

  misses = count_misses(assessment, criteria.size)
  scores = List.filled_by(criteria.size, rank => Score {
    misses: misses[rank],
    figure: figure(criteria[rank].test, assessment, survey),
  })

  Scorecard { verdict: assessment.verdict, scores, cure: full_cure(assessment) }
}

fn count_misses(report: Assessment, criteria_count: Size) -> List<Int> {
  claim result.size == criteria_count and every at, count in result {
    count == listed_under(at + 1, report.violations, report.weaknesses)
  }

  var misses = List.filled(criteria_count, 0)
  for violation in report.violations { misses[violation.finding.rank - 1] += 1 }

  for done, weakness in report.weaknesses {
    invariant misses.size == criteria_count and every at, count in misses {
      count == listed_under(at + 1, report.violations, report.weaknesses[..done])
    }

    misses[weakness.rank - 1] += 1
  }

  misses
}

fn figure(test: Test, assessment: Assessment, survey: Survey) -> Figure {
  districts = assessment.districts
  match test {
    :population(_) => :largest_deviation(
      districts.map(each => each.deviation.abs()).max() else panic("a valid plan has districts")
    )
    :compact(_) => :lowest_score(
      districts.map(each => each.compactness).min() else panic("a valid plan has districts")
    )
    :connected(rule) if rule.ferries_connect =>
      :extra_pieces(districts.sum(each => each.pieces_with_ferries - 1))
    :connected(_) => :extra_pieces(districts.sum(each => each.pieces_by_land - 1))
    :communities(_) => :splits(survey.communities.sum(each => each.district_count - 1))
  }
}

// A transfer that cures every violation is listed under each, so the first one's list is enough.
fn full_cure(assessment: Assessment) -> Cure? {
  violations = assessment.violations
  first = try violations.first()
  best = try first.transfers.first_where(each => each.also_cures.size == violations.size - 1)
  Cure {
    area: best.area,
    from: best.from,
    to: best.to,
    after_listing: assessment.placed is not none,
  }
}
