// Which of two valid plans is ahead. It can see only the criteria and those two plans' scores.
import ./rulebook { Criterion }
import ./scorecard { Score, Scorecard }

part proofs/order

pub type Basis = misses | figure

// One thing that two plans are compared on. `rank` is the criterion's position.
pub data Step { rank: Size, on: Basis }

// Whether the first difference between two plans' scores favors `a`.
pub spec fn outranks(criteria: [Criterion], a: [Score], b: [Score]) -> Bool {
  opaque
  any step: Step { decides(criteria, a, b, step) and is_better(a, b, step) }
}

pub spec fn decides(criteria: [Criterion], a: [Score], b: [Score], step: Step) -> Bool {
  step.rank < criteria.size and differ(a, b, step) and every earlier: Step {
    if precedes(criteria, earlier, step) { not differ(a, b, earlier) }
  }
}

// Mandatory misses come first, then advisory misses and then figures, each in order of rank.
spec fn precedes(criteria: [Criterion], first: Step, second: Step) -> Bool {
  (early, late) = (stage(criteria, first), stage(criteria, second))
  first.rank < criteria.size and (early < late or early == late and first.rank < second.rank)
}

spec fn stage(criteria: [Criterion], step: Step) -> Int {
  if step.on is :figure { 3 } else if criteria.get(step.rank)?.mandatory == true { 1 } else { 2 }
}

spec fn differ(a: [Score], b: [Score], step: Step) -> Bool { merit(a, step) != merit(b, step) }

spec fn is_better(a: [Score], b: [Score], step: Step) -> Bool { merit(a, step) > merit(b, step) }

// Higher is better.
spec fn merit(scores: [Score], step: Step) -> Int {
  score = scores.get(step.rank) else return 0
  match (step.on, score.figure) {
    (:misses, _) => -score.misses
    (:figure, :lowest_score(percent)) => percent.units
    (:figure, :largest_deviation(percent)) => -percent.units
    (:figure, :extra_pieces(count) | :splits(count)) => -count
  }
}

pub type Order { pub readonly criteria: [Criterion], steps: List<Step> }
  claim every step: Step { @steps.has(step) == (step.rank < @criteria.size) }
  claim every later in 0..@steps.size {
    every earlier in 0..later { precedes(@criteria, @steps[earlier], @steps[later]) }
  }

pub fn Order.new(criteria: [Criterion]) -> Order {
  claim result.criteria == criteria

  misses = List.filled_by(criteria.size, rank => Step { rank, on: :misses })
  mandatory = misses.filter(step => criteria[step.rank].mandatory)
  advisory = misses.filter(step => not criteria[step.rank].mandatory)
  figures = List.filled_by(criteria.size, rank => Step { rank, on: :figure })
  prove every step: Step {
    if step.rank < criteria.size { (mandatory + advisory + figures).has(step) }
  } by {
    prove if step.on is :figure { figures[step.rank] == step } else { misses[step.rank] == step }
  }

  Order { criteria, steps: mandatory + advisory + figures }
}

// Returns none if the plans tie.
pub fn Order.first_difference(self, a: [Score], b: [Score]) -> Step? {
  require a.size == b.size == @criteria.size

  claim if result is some(step) { decides(@criteria, a, b, step) }
  claim (result is none) == not (outranks(@criteria, a, b) or outranks(@criteria, b, a))

  @steps.first_where(step => demerit(a, step) != demerit(b, step))
}

pub fn Order.is_ahead(self, a: [Score], b: [Score]) -> Bool {
  require a.size == b.size == @criteria.size

  claim result == outranks(@criteria, a, b)

  @first_difference(a, b) is some(step) and demerit(a, step) < demerit(b, step)
}

// Lower is better.
fn demerit(scores: [Score], step: Step) -> i128 {
  require step.rank < scores.size

  claim result == -merit(scores, step)

  score = scores[step.rank]
  if step.on is :misses { return score.misses }
  match score.figure {
    :largest_deviation(percent) => percent.units
    :lowest_score(percent) => -i128(percent.units)
    :extra_pieces(count) | :splits(count) => count
  }
}
