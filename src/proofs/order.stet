// Lemmas about the order of plans.
part of order

pub proof fn outranking_is_an_order(order: Order, a: [Score], b: [Score], c: [Score]) {
  spec criteria = order.criteria
  claim not (outranks(criteria, a, b) and outranks(criteria, b, a))
  claim if outranks(criteria, a, c) { outranks(criteria, a, b) or outranks(criteria, b, c) }

  if order.steps.first_where(step => differ(a, b, step) or differ(b, c, step)) is some(first) {
    prove every earlier: Step {
      if precedes(criteria, earlier, first) {
        not differ(a, b, earlier) and not differ(b, c, earlier)
      }
    }
  }
}

pub proof fn compliance_outranks(order: Order, a: Scorecard, b: Scorecard) {
  require a.suits(order.criteria) and b.suits(order.criteria)
  require a.verdict is :complies and b.verdict is :violates

  claim outranks(order.criteria, a.scores, b.scores)

  spec criteria = order.criteria
  if range_list(0, criteria.size)
        .find_where(rank => criteria[rank].mandatory and b.scores[rank].misses > 0)
      is some(rank) {
    step = Step { rank, on: :misses }
    prove every earlier in 0..rank {
      if criteria[earlier].mandatory {
        a.scores[earlier].misses == 0 and b.scores[earlier].misses == 0
      }
    } by {
      prove range_list(0, criteria.size)[earlier] == earlier
    }

    prove decides(criteria, a.scores, b.scores, step) and is_better(a.scores, b.scores, step)
  }
}
