// Finds the single-area transfers that cure a violation and do no harm.
import ./criteria { Shortfall }
import ./forecast { Change, Forecast, Transfer }
import ./review { Requirement, Review }
import ./rulings { Standing, standing }

// How a transfer would change one requirement's standing. Stated exceptions are judged afresh, so
// taking away an exception's support counts as the violation that it uncovers.
pub data Shift { requirement: Requirement, before: Standing, after: Standing }

fn shift(review: Review, rank: Size, change: Change) -> Shift {
  requirement = Requirement { rank, subject: change.subject }
  after = standing(review.rules, review.pleas, rank, change.subject, change.facts)
  Shift { requirement, before: review.standing(requirement), after }
}

fn Shift.is_cure(self) -> Bool { @before is :violation(_) and @after is not :violation(_) }

fn Shift.is_new_weakness(self) -> Bool { @before is not :weakness(_) and @after is :weakness(_) }

fn Shift.is_harmless(self) -> Bool {
  :violation(after) = @after else return true
  @before is :violation(before) and is_no_worse(after, before)
}

// Going from too many people to too few is a different violation, however small.
fn is_no_worse(after: Shortfall, before: Shortfall) -> Bool {
  match after {
    :too_many(population) => before is :too_many(was) and population <= was
    :too_few(population) => before is :too_few(was) and population >= was
    :in_pieces(count) => before is :in_pieces(was) and count <= was
    :divided(count) => before is :divided(was) and count <= was
    :sprawling(shape) => before is :sprawling(was)
      and i128(shape.inner) * i128(was.outer) >= i128(was.inner) * i128(shape.outer)
  }
}

pub data Remedy { transfer: Transfer, cures: List<Requirement>, weakens: List<Requirement> }

// Whether each violation that follows these changes was one before them.
pub spec fn creates_no_violation(review: Review, changes: [Change]) -> Bool {
  every change in changes {
    every rank in 0..review.rules.criteria.size { adds_no_violation(review, rank, change) }
  }
}

spec fn adds_no_violation(review: Review, rank: Size, change: Change) -> Bool {
  standing(review.rules, review.pleas, rank, change.subject, change.facts) is not :violation(_)
    or review.standing(Requirement { rank, subject: change.subject }) is :violation(_)
}

// Whether the requirement is violated, and no longer is after these changes.
pub spec fn is_cured(review: Review, changes: [Change], requirement: Requirement) -> Bool {
  review.standing(requirement) is :violation(_) and any change in changes {
    change.subject == requirement.subject
      and standing(review.rules, review.pleas, requirement.rank, change.subject, change.facts)
        is not :violation(_)
  }
}

fn try_transfer(review: Review, transfer: Transfer, changes: [Change]) -> Remedy? {
  claim if result is some(remedy) {
    remedy.transfer == transfer and creates_no_violation(review, changes)
  }

  claim if result is some(remedy) {
    remedy.cures.size > 0 and every cure in remedy.cures { is_cured(review, changes, cure) }
  }

  var remedy = Remedy { transfer, cures: [], weakens: [] }
  for rank in 0..review.rules.criteria.size {
    invariant every earlier in 0..rank {
      every change in changes { adds_no_violation(review, earlier, change) }
    }

    for at, change in changes {
      invariant every done in 0..at { adds_no_violation(review, rank, changes[done]) }

      effect = shift(review, rank, change)
      if not effect.is_harmless() { return none }
      if effect.is_cure() { remedy.cures.push(effect.requirement) }
      if effect.is_new_weakness() { remedy.weakens.push(effect.requirement) }
    }
  }

  if remedy.cures.is_empty() { none } else { remedy }
}

// Returns every remedy, best first. Each is for the plan as it stands, and not for one that another
// remedy has changed.
pub fn find_remedies(review: Review, forecast: Forecast) -> List<Remedy> {
  // A suggested transfer never creates a new violation, and cures all that it's said to.
  claim every remedy in result {
    creates_no_violation(review, forecast.changes(remedy.transfer))
  }

  claim every remedy in result {
    remedy.cures.size > 0
      and every cure in remedy.cures { is_cured(review, forecast.changes(remedy.transfer), cure) }
  }

  var remedies = List<Remedy>()
  for transfer in forecast.transfers() {
    if try_transfer(review, transfer, forecast.changes(transfer)) is some(remedy) {
      remedies.push(remedy)
    }
  }

  remedies.sort_by(remedy => preference(review, remedy))
  remedies
}

// Best is what cures the most, then what weakens the least, each in order of rank, and then what
// moves the fewest people.
fn preference(review: Review, remedy: Remedy) -> (List<Int>, List<Int>, Int, Size, Size) {
  ranks = review.rules.criteria.size
  (
    List.filled_by(ranks, rank => -remedy.cures.count(cure => cure.rank == rank)),
    List.filled_by(ranks, rank => remedy.weakens.count(weakness => weakness.rank == rank)),
    review.region.areas[remedy.transfer.area].population,
    remedy.transfer.area,
    remedy.transfer.to,
  )
}
