// Ranks proposals. They're entered one at a time and only their scorecards are kept, so thousands
// need little more memory than the largest does.
import ./commission { Commission, Proposal }
import ./order { Basis, Order }
import ./scorecard { Scorecard }

pub type League { commission: read Commission, cards: List<Scorecard> }

pub data Row {
  proposal: Size,  // the proposal's position among those given, counting from 0
  card: Scorecard,
  place: Int?,          // none if the plan is invalid
  behind: Difference?,  // what put it behind the nearest better place, if there is one
}

// Ranks count from 1 here, as in a finding.
pub data Difference { rank: Int, criterion: Text, on: Basis }

pub fn League.new(commission: Commission) -> League { League { commission, cards: [] } }

pub fn League.enter(edit self, proposal: Proposal) { @cards.push(@commission.score(proposal)) }

// A row for each proposal, best first. Tied plans, and invalid ones, stay in the order given.
pub fn League.rows(self) -> List<Row> {
  criteria = @commission.rules.criteria
  order = Order.new(criteria)
  entries = List<Size>.filled_by(@cards.size, proposal => proposal)
  var ranked = entries.filter(proposal => @cards[proposal].verdict is not :invalid)
  ranked.sort_with((a, b) => order.is_ahead(@cards[a].scores, @cards[b].scores))

  var rows = List<Row>(), place = 1, behind: Difference? = none
  for at, proposal in ranked {
    card = @cards[proposal]
    if at > 0 and order.first_difference(@cards[ranked[at - 1]].scores, card.scores) is some(step) {
      place = at + 1
      behind = Difference { rank: step.rank + 1, criterion: criteria[step.rank].name, on: step.on }
    }

    rows.push(Row { proposal, card, place, behind })
  }

  invalid = entries.filter(proposal => @cards[proposal].verdict is :invalid)
  rows
    + invalid.map(proposal => Row { proposal, card: @cards[proposal], place: none, behind: none })
}
