// Lemmas that take a sorted list of plans to their places.
part of league

spec fn is_best_first(order: Order, cards: [Scorecard], ranked: [Size]) -> Bool {
  (every proposal in ranked { proposal < cards.size }) and every later in 0..ranked.size {
    every earlier in 0..later {
      not outranks(order.criteria, cards[ranked[later]].scores, cards[ranked[earlier]].scores)
    }
  }
}

proof fn can_be_sorted(order: Order, cards: [Scorecard], proposals: [Size]) {
  require every proposal in proposals { cards.get(proposal)?.scores.size == order.criteria.size }

  claim is_strict_weak_order(proposals, (a, b) => order.is_ahead(cards[a].scores, cards[b].scores))

  prove every a in proposals {
    every b in proposals {
      every c in proposals {
        spec (x, y, z) = (cards[a].scores, cards[b].scores, cards[c].scores)
        not (outranks(order.criteria, x, y) and outranks(order.criteria, y, x))
          and if outranks(order.criteria, x, z) {
            outranks(order.criteria, x, y) or outranks(order.criteria, y, z)
          }
      }
    }
  } by {
    outranking_is_an_order(order, cards[a].scores, cards[b].scores, cards[c].scores)
  }

  prove every a in proposals {
    every b in proposals {
      order.is_ahead(cards[a].scores, cards[b].scores)
        == outranks(order.criteria, cards[a].scores, cards[b].scores)
    }
  }
}

// Whether the plans that outrank the one at `at` are just the first `place - 1`.
spec fn is_place_of(order: Order, field: [Scorecard], at: Int, place: Int) -> Bool {
  1 <= place <= at + 1 <= field.size and every other, card in field {
    (other < place - 1) == outranks(order.criteria, card.scores, field[at].scores)
  }
}

proof fn next_place(order: Order, field: [Scorecard], at: Int, place: Int) {
  require 0 < at < field.size and is_place_of(order, field, at - 1, place)
  require every later in 0..field.size {
    every earlier in 0..later {
      not outranks(order.criteria, field[later].scores, field[earlier].scores)
    }
  }

  spec (last, next) = (field[at - 1].scores, field[at].scores)
  spec own = if outranks(order.criteria, last, next) { at + 1 } else { place }

  claim is_place_of(order, field, at, own)

  prove every other, card in field {
    (other < own - 1) == outranks(order.criteria, card.scores, next)
  } by {
    outranking_is_an_order(order, last, card.scores, next)
    outranking_is_an_order(order, card.scores, last, next)
    outranking_is_an_order(order, card.scores, next, last)
  }
}

proof fn positions_give_places(order: Order, placed: [Row], unplaced: [Row]) {
  spec field = placed.map(row => row.card)
  spec criteria = order.criteria

  require every at, row in placed {
    row.card.verdict is not :invalid
      and row.place is some(place)
      and is_place_of(order, field, at, place)
  }

  require every row in unplaced { row.card.verdict is :invalid and row.place is none }

  claim are_true_places(placed + unplaced, criteria)

  prove every row in placed {
    row.place == 1 + (placed + unplaced).count(other => other.is_ahead_of(row, criteria))
  } by {
    if row.place is some(place) {
      prove placed[..place - 1].count(other => other.is_ahead_of(row, criteria)) == place - 1
    }
  }

  prove every i, a in placed {
    every j, b in placed {
      if a.place is some(first) and b.place is some(second) {
        (first < second) == outranks(criteria, a.card.scores, b.card.scores)
      }
    }
  } by {
    if a.place is some(first) and b.place is some(second) {
      prove is_place_of(order, field, i, first) and is_place_of(order, field, j, second)
      outranking_is_an_order(order, field[first - 1].scores, a.card.scores, b.card.scores)
    }
  }
}

proof fn compliance_comes_first(order: Order, rows: [Row]) {
  require are_true_places(rows, order.criteria)
    and every row in rows { row.card.suits(order.criteria) }

  claim puts_compliance_first(rows)

  prove every a in rows {
    every b in rows {
      if a.card.verdict is :complies and b.card.verdict is :violates {
        outranks(order.criteria, a.card.scores, b.card.scores)
      }
    }
  } by {
    compliance_outranks(order, a.card, b.card)
  }
}

proof fn none_is_lost(cards: [Scorecard], entries: [Size], ranked: [Size], rows: [Row]) {
  require entries.size == cards.size and every at, proposal in entries { proposal == at }

  spec valid = entries.filter(proposal => cards[proposal].verdict is not :invalid)
  spec invalid = entries.filter(proposal => cards[proposal].verdict is :invalid)

  require is_permutation(ranked, valid) and rows.map(row => row.proposal) == ranked + invalid

  claim has_one_row_each(rows, cards.size)

  prove valid.size + invalid.size == entries.size
  prove ranked.size == valid.size
  prove every proposal in 0..cards.size { rows.count(row => row.proposal == proposal) == 1 } by {
    prove entries.count_of(proposal) == 1
    prove valid.count_of(proposal) + invalid.count_of(proposal) == 1
    prove (ranked + invalid).count_of(proposal) == 1
  }
}
