// Finds the single-area transfers that cure a violation and do no harm.
import ./criteria { Quota, Shortfall }
import ./forecast { Change, Forecast, Transfer, foretell }
import ./merits { Case, others_are_unaffected }
import ./region { Population }
import ./review { Requirement, Review }
import ./rulings { Standing, standing }

// How a transfer would change one requirement's standing. Stated exceptions are judged afresh, so
// taking away an exception's support counts as the violation that it uncovers.
data Shift { requirement: Requirement, before: Standing, after: Standing }

fn shift(review: Review, rank: Size, change: Change) -> Shift {
  requirement = Requirement { rank, subject: change.subject }
  after = standing(review.rules, review.pleas, rank, change.subject, change.facts)
  Shift { requirement, before: review.standing(requirement), after }
}

fn Shift.is_cure(self) -> Bool { @before is :violation(_) and @after is not :violation(_) }

fn Shift.is_new_weakness(self) -> Bool { @before is not :weakness(_) and @after is :weakness(_) }

fn Shift.is_deeper_weakness(self, quota: Quota) -> Bool {
  @before is :weakness(before) and @after is :weakness(after) and is_worse(after, before, quota)
}

// Whether there's no violation afterwards, or just the same one, and no worse.
fn Shift.is_harmless(self, quota: Quota) -> Bool {
  :violation(after) = @after else return true
  @before is :violation(before)
    and not swaps_sides(after, before)
    and not is_worse(after, before, quota)
}

// Going from too many people to too few, or back, is a different violation, however small. A
// weakness is the same one on either side.
fn swaps_sides(after: Shortfall, before: Shortfall) -> Bool {
  (after, before) is (:too_many(_), :too_few(_)) | (:too_few(_), :too_many(_))
}

// Whether `after` misses a test by more than `before` misses the same one.
fn is_worse(after: Shortfall, before: Shortfall, quota: Quota) -> Bool {
  match (after, before) {
    (:too_many(now) | :too_few(now), :too_many(was) | :too_few(was)) =>
      quota.distance(now) > quota.distance(was)
    (:in_pieces(now), :in_pieces(was)) | (:divided(now), :divided(was)) => now > was
    // The score, inner / (inner + outer), falls just when inner / outer does. Cross-multiplying
    // compares those ratios with no rounding, so even a fall that's too small to be shown counts.
    (:sprawling(now), :sprawling(was)) =>
      i128(now.inner) * i128(was.outer) < i128(was.inner) * i128(now.outer)
    else => panic("two shortfalls under one test are of the same kind")
  }
}

pub data Remedy {
  transfer: Transfer,
  cures: List<Requirement>,
  weakens: List<Requirement>,
  deepens: List<Requirement>,
}

// Whether the plan that the transfer really gives has no new violation, and has these cures.
pub spec fn Remedy.is_sound(self, case: Case) -> Bool {
  case.is_safe(@transfer)
    and @cures.size > 0
    and every cure in @cures { case.is_cured(cure, @transfer) }
}

spec fn adds_no_violation(case: Case, transfer: Transfer, rank: Size, change: Change) -> Bool {
  requirement = Requirement { rank, subject: change.subject }
  if case.after(transfer).violates(requirement) { case.violates(requirement) }
}

fn try_transfer(review: Review, transfer: Transfer, changes: [Change]) -> Remedy? {
  spec case = review.case()
  proved require transfer.is_possible(case.layout) and foretell(changes, transfer, case.layout)

  claim if result is some(remedy) { remedy.transfer == transfer and remedy.is_sound(case) }

  var remedy = Remedy { transfer, cures: [], weakens: [], deepens: [] }
  for rank in 0..review.rules.criteria.size {
    invariant every earlier in 0..rank {
      every change in changes { adds_no_violation(case, transfer, earlier, change) }
    }

    for at, change in changes {
      invariant every done in 0..at { adds_no_violation(case, transfer, rank, changes[done]) }
      invariant every cure in remedy.cures { case.is_cured(cure, transfer) }

      effect = shift(review, rank, change)
      if not effect.is_harmless(review.rules.quota) { return none }
      if effect.is_cure() { remedy.cures.push(effect.requirement) }
      if effect.is_new_weakness() { remedy.weakens.push(effect.requirement) }
      if effect.is_deeper_weakness(review.rules.quota) { remedy.deepens.push(effect.requirement) }
    }
  }

  prove every requirement: Requirement {
    if case.after(transfer).violates(requirement) { case.violates(requirement) }
  } by {
    prove requirement.rank < review.rules.criteria.size
    if not transfer.affects(requirement.subject, case.layout) {
      others_are_unaffected(case, transfer, requirement)
    }
  }

  if remedy.cures.is_empty() { none } else { remedy }
}

// Returns every remedy, best first. Each is for the plan as it stands, and not for one that another
// remedy has changed.
pub fn find_remedies(review: Review, forecast: Forecast) -> List<Remedy> {
  proved require identical(forecast.layout(), review.case().layout)

  // A suggested transfer never creates a new violation, and cures all that it's said to.
  claim every remedy in result { remedy.is_sound(review.case()) }

  var remedies = List<Remedy>()
  for transfer in forecast.transfers() {
    if try_transfer(review, transfer, forecast.changes(transfer)) is some(remedy) {
      remedies.push(remedy)
    }
  }

  remedies.sort_by(remedy => preference(review, remedy))
  remedies
}

// The lesser of two is the better remedy, and the first field that differs decides. Each list has a
// number for each criterion, in order of rank.
data Preference {
  cures: List<Int>,  // negated, so that curing more comes first
  weakens: List<Int>,
  deepens: List<Int>,
  people_moved: Population,
  // These two only break ties.
  area: Size,
  to: Size,
}

Preference is Ordered

fn preference(review: Review, remedy: Remedy) -> Preference {
  ranks = review.rules.criteria.size
  Preference {
    cures: tally_by_rank(remedy.cures, ranks, weight: -1),
    weakens: tally_by_rank(remedy.weakens, ranks),
    deepens: tally_by_rank(remedy.deepens, ranks),
    people_moved: review.region.areas[remedy.transfer.area].population,
    area: remedy.transfer.area,
    to: remedy.transfer.to,
  }
}

fn tally_by_rank(requirements: [Requirement], ranks: Size, weight: Int = 1) -> List<Int> {
  List.filled_by(ranks, rank => weight * requirements.count(each => each.rank == rank))
}
