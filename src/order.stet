// Which of two valid plans is ahead. It can see only the criteria and those two plans' scores.
import ./rulebook { Criterion }
import ./scorecard { Score }

pub type Basis = misses | figure

// One thing that two plans are compared on. `rank` is the criterion's position.
pub data Step { rank: Size, on: Basis }

pub type Order { steps: List<Step> }

pub fn Order.new(criteria: [Criterion]) -> Order {
  misses = List.filled_by(criteria.size, rank => Step { rank, on: :misses })
  mandatory = misses.filter(step => criteria[step.rank].mandatory)
  advisory = misses.filter(step => not criteria[step.rank].mandatory)
  figures = List.filled_by(criteria.size, rank => Step { rank, on: :figure })
  Order { steps: mandatory + advisory + figures }
}

// Returns none if the plans tie.
pub fn Order.first_difference(self, a: [Score], b: [Score]) -> Step? {
  @steps.first_where(step => demerit(a, step) != demerit(b, step))
}

pub fn Order.is_ahead(self, a: [Score], b: [Score]) -> Bool {
  @first_difference(a, b) is some(step) and demerit(a, step) < demerit(b, step)
}

// Lower is better.
fn demerit(scores: [Score], step: Step) -> Int {
  score = scores[step.rank]
  if step.on is :misses { return score.misses }
  match score.figure {
    :largest_deviation(percent) => percent.units
    :lowest_score(percent) => -percent.units
    :extra_pieces(count) | :splits(count) => count
  }
}
