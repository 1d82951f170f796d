// The leaves from first to last, with what's known of each against those above it. sorting.stet
// proposes the order, and this checks it.
import ../share/accepted { Accepted }
import ../share/link { LeafId }
import ../share/placing { Placing }
import ../share/precedence { steps_forward }
import ../share/runs
import ../share/runs { Run }
import ./sorting

// How far a leaf is after the one above it.
pub type Spacing = first | distance(Int) | somewhere | open

// `after` has the leaves that are one step back from it, from first to last.
pub data Row { leaf: LeafId, spacing: Spacing, after: List<LeafId> }

pub data Lineup { pieces: List<Run>, rows: List<Row> }

// The seed decides whatever is open.
pub fn Lineup.new(accepted: Accepted, leaves: [LeafId], seed: Int) -> Lineup {
  pieces = runs.all(accepted.placing, leaves)
  steps = steps_forward(accepted, pieces)
  order = sorting.sort(pieces, accepted.orders, seed)
  positions = checked_positions(order, leaves, steps)
  var behind = List.filled(order.size, Set<LeafId>())
  for (earlier, later) in steps { behind[positions[later]].add(earlier) }
  rows = List.filled_by(order.size, i => Row {
    leaf: order[i],
    spacing: if i == 0 {
      :first
    } else {
      spacing(accepted.placing, order[i - 1], order[i], behind[i])
    },
    after: behind[i].keys().sorted_by(leaf => positions[leaf]),
  })

  Lineup { pieces, rows }
}

// Returns where each leaf is in the order.
fn checked_positions(
  order: [LeafId],
  leaves: [LeafId],
  steps: [(LeafId, LeafId)],
) -> Map<LeafId, Int> {
  if order.sorted() != leaves.sorted() { panic("the order has just the leaves that were given") }
  var positions = Map<LeafId, Int>()
  for i, leaf in order {
    if positions.has(leaf) { panic("no leaf comes twice") }
    positions[leaf] = i
  }

  if not steps.all(step => positions[step.0] < positions[step.1]) { panic("each step leads down") }
  positions
}

// If it took several steps to get from the leaf above to this one, there would be a row between
// them. So it's enough to look at the leaves that are one step `behind`.
fn spacing(placing: Placing, above: LeafId, leaf: LeafId, behind: Set<LeafId>) -> Spacing {
  (from, to) = (placing.place(above), placing.place(leaf))
  if from.run == to.run { return :distance(to.offset - from.offset) }
  if behind.has(above) { :somewhere } else { :open }
}
