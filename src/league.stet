// Ranks proposals. They're entered one at a time and only their scorecards are kept, so thousands
// need little more memory than the largest does.
import ./commission { Commission }
import ./order { Basis, Order, compliance_outranks, outranking_is_an_order, outranks }
import ./proposal { Proposal }
import ./rulebook { Criterion }
import ./scorecard { Scorecard }

part proofs/league

pub type League {
  internal readonly commission: read Commission,
  internal readonly cards: List<Scorecard>,
}
  claim every card in @cards { card.suits(@commission.rules.criteria) }

pub data Row {
  proposal: Size,  // the proposal's position among those given, counting from 0
  card: Scorecard,
  place: Int?,          // none if the plan is invalid
  behind: Difference?,  // what put it behind the nearest better place, if there is one
}

// Ranks count from 1 here, as in a finding.
pub data Difference { rank: Int, criterion: Text, on: Basis }

pub spec fn has_one_row_each(rows: [Row], count: Int) -> Bool {
  rows.size == count
    and (every row in rows { row.proposal < count })
    and every proposal in 0..count { rows.count(row => row.proposal == proposal) == 1 }
}

// Whether just the valid plans have places, each one more than the number of plans ahead of it, and
// which of two is ahead goes by their own scores alone.
pub spec fn are_true_places(rows: [Row], criteria: [Criterion]) -> Bool {
  (every row in rows { (row.place is none) == (row.card.verdict is :invalid) })
    and (every row in rows {
      row.place is none or row.place == 1 + rows.count(other => other.is_ahead_of(row, criteria))
    })
    and every a in rows {
      every b in rows {
        if a.place is some(first) and b.place is some(second) {
          (first < second) == outranks(criteria, a.card.scores, b.card.scores)
        }
      }
    }
}

spec fn Row.is_ahead_of(self, other: Row, criteria: [Criterion]) -> Bool {
  @card.verdict is not :invalid and outranks(criteria, @card.scores, other.card.scores)
}

// Whether each plan that complies has a place, and none that doesn't has as good a one.
pub spec fn puts_compliance_first(rows: [Row]) -> Bool {
  every a in rows {
    every b in rows {
      if a.card.verdict is :complies and b.card.verdict is not :complies {
        a.place is some(first) and (b.place is none or b.place is some(second) and first < second)
      }
    }
  }
}

pub fn League.new(commission: Commission) -> League { League { commission, cards: [] } }

pub fn League.enter(edit self, proposal: Proposal) {
  claim @cards == old @cards + [@commission.score(proposal)]
    and identical(@commission, old @commission)

  @cards.push(@commission.score(proposal))
}

// A row for each proposal, best first. Tied plans, and invalid ones, stay in the order given.
pub fn League.rows(self) -> List<Row> {
  claim has_one_row_each(result, @cards.size)
  claim every row in result { row.card == @cards[row.proposal] }
  claim are_true_places(result, @commission.rules.criteria)
  claim puts_compliance_first(result)

  order = Order.new(@commission.rules.criteria)
  entries = List<Size>.filled_by(@cards.size, proposal => proposal)
  valid = entries.filter(proposal => @cards[proposal].verdict is not :invalid)
  invalid = entries.filter(proposal => @cards[proposal].verdict is :invalid)
  ranked = best_first(order, @cards, valid)
  placed = give_places(order, @cards, ranked)
  unplaced =
    invalid.map(proposal => Row { proposal, card: @cards[proposal], place: none, behind: none })

  proof {
    none_is_lost(@cards, entries, ranked, placed + unplaced)
    positions_give_places(order, placed, unplaced)
    compliance_comes_first(order, placed + unplaced)
  }

  placed + unplaced
}

fn best_first(order: Order, cards: [Scorecard], proposals: [Size]) -> List<Size> {
  proved require every proposal in proposals {
    cards.get(proposal)?.scores.size == order.criteria.size
  }

  claim is_permutation(result, proposals) and is_best_first(order, cards, result)

  proof can_be_sorted(order, cards, proposals)
  var ranked = copy proposals
  ranked.sort_with((a, b) => order.is_ahead(cards[a].scores, cards[b].scores))
  ranked
}

fn give_places(order: Order, cards: [Scorecard], ranked: [Size]) -> List<Row> {
  proved require is_best_first(order, cards, ranked)

  spec field = ranked.map(proposal => cards[proposal])

  claim result.size == ranked.size and every at, row in result {
    row.proposal == ranked[at]
      and row.card == cards[ranked[at]]
      and row.place is some(place)
      and is_place_of(order, field, at, place)
  }

  var rows = List<Row>(), place = 1, behind: Difference? = none
  for at, proposal in ranked {
    invariant rows.size == at and every done, row in rows {
      row.proposal == ranked[done]
        and row.card == cards[ranked[done]]
        and row.place is some(own)
        and is_place_of(order, field, done, own)
    }

    invariant if at == 0 { place == 1 } else { is_place_of(order, field, at - 1, place) }

    card = cards[proposal]
    proof if at > 0 { next_place(order, field, at, place) }
    if at > 0 and order.first_difference(cards[ranked[at - 1]].scores, card.scores) is some(step) {
      place = at + 1
      criterion = order.criteria[step.rank].name
      behind = Difference { rank: step.rank + 1, criterion, on: step.on }
    }

    rows.push(Row { proposal, card, place, behind })
  }

  rows
}
