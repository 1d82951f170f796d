// The leaves from first to last, with what's known of each against those above it. binder.stet
// proposes a book, and this checks it.
import ../share/accepted { Accepted }
import ../share/book { Book }
import ../share/link { Binding, LeafId, Link, folio, is_possible, obeys_all }
import ../share/placing { Placing }
import ../share/precedence { go_forward, steps_forward }
import ../share/runs
import ../share/runs { Run }
import ./binder

// How far a leaf is after the one above it.
pub type Spacing = first | distance(Int) | somewhere | open

// `after` has the leaves that are one step back from it, from first to last.
pub data Row { leaf: LeafId, spacing: Spacing, after: List<LeafId> }

pub data Lineup { pieces: List<Run>, rows: List<Row> }

// The seed decides whatever is open.
pub fn Lineup.new(accepted: Accepted, leaves: [LeafId], seed: Int) -> Lineup {
  claim result.pieces == runs.all(accepted.placing, leaves)

  // Each leaf has one row, and there are no others.
  claim is_permutation(result.rows.map(row => row.leaf), leaves)
  claim every i, row in result.rows {
    every j, other in result.rows { i == j or row.leaf != other.leaf }
  }

  // Every step leads down: along an order, or to the next leaf of a run.
  claim every link in accepted.orders { is_above(result.rows, link.earlier, link.later) }
  claim every run in result.pieces {
    every i in 1..run.spots.size {
      is_above(result.rows, run.spots[i - 1].leaf, run.spots[i].leaf)
    }
  }

  // No order is made up: what a row says is true of every book that the claims allow.
  claim every binding: Binding {
    if obeys_all(binding, accepted.links) {
      every i in 0..result.rows.size { is_true_of(binding, result.rows, i) }
    }
  }

  // Some book that obeys all the claims has the leaves in just this order.
  claim any binding: Binding {
    is_possible(binding, accepted.links) and has_in_order(binding, result.rows.map(row => row.leaf))
  }

  pieces = runs.all(accepted.placing, leaves)
  steps = steps_forward(accepted, pieces)
  prove every binding: Binding {
    if obeys_all(binding, accepted.links) {
      obeys_all(binding, accepted.placing.links)
        and (every run in pieces { go_forward(binding, run.neighbors()) })
        and go_forward(binding, steps)
    }
  }

  lined_up = line_up(binder.bind(pieces, accepted, seed), accepted.links)
  positions = checked_positions(lined_up, leaves, steps)
  var behind = List.filled(lined_up.size, Set<LeafId>())
  for (earlier, later) in steps {
    invariant every i, set in behind {
      every leaf in set { steps.has((leaf, lined_up[i])) }
    }

    behind[positions[later]].add(earlier)
  }

  rows = List.filled_by(lined_up.size, i => Row {
    leaf: lined_up[i],
    spacing: if i == 0 {
      :first
    } else {
      spacing(accepted.placing, lined_up[i - 1], lined_up[i], behind[i])
    },
    after: behind[i].keys().sorted_by(leaf => positions[leaf]),
  })

  prove every step in steps { is_above(rows, step.0, step.1) }
  prove every i, row in rows {
    (every leaf in row.after { steps.has((leaf, row.leaf)) })
      and if row.spacing is :somewhere { i > 0 and steps.has((rows[i - 1].leaf, row.leaf)) }
  }

  Lineup { pieces, rows }
}

spec fn has_in_order(binding: Binding, lined_up: [LeafId]) -> Bool {
  (every leaf in lined_up { binding.has(leaf) }) and every i in 1..lined_up.size {
    folio(binding, lined_up[i - 1]) < folio(binding, lined_up[i])
  }
}

spec fn is_above(rows: [Row], earlier: LeafId, later: LeafId) -> Bool {
  any i, row in rows {
    any j, other in rows { i < j and row.leaf == earlier and other.leaf == later }
  }
}

spec fn is_true_of(binding: Binding, rows: [Row], i: Int) -> Bool {
  at = folio(binding, rows[i].leaf)
  (every leaf in rows[i].after { folio(binding, leaf) < at }) and match rows[i].spacing {
    :first => i == 0
    :distance(count) => i > 0 and at == folio(binding, rows[i - 1].leaf) + count
    :somewhere => i > 0 and at > folio(binding, rows[i - 1].leaf)
    :open => i > 0
  }
}

// Returns the book's leaves from first to last.
fn line_up(book: Book, links: [Link]) -> List<LeafId> {
  claim any binding: Binding {
    is_possible(binding, links) and has_in_order(binding, result)
  }

  if not book.bears_out(links) { panic("the book obeys the claims") }
  book.folios.keys().sorted_by(leaf => book.folios[leaf])
}

// Returns which row each leaf has.
fn checked_positions(
  lined_up: [LeafId],
  leaves: [LeafId],
  steps: [(LeafId, LeafId)],
) -> Map<LeafId, Int> {
  claim is_permutation(lined_up, leaves)
  claim every i, leaf in lined_up { result.get(leaf) == i }
  claim every leaf, i in result { lined_up.get(i) == leaf }
  claim every step in steps {
    result.get(step.0) is some(i) and result.get(step.1) is some(j) and i < j
  }

  if lined_up.sorted() != leaves.sorted() { panic("the book has just the leaves that were given") }
  var positions = Map<LeafId, Int>()
  for i, leaf in lined_up {
    if positions.has(leaf) { panic("no leaf comes twice") }
    positions[leaf] = i
  }

  if not steps.all(step => positions[step.0] < positions[step.1]) { panic("each step leads down") }
  positions
}

// If it took several steps to get from the leaf above to this one, there would be a row between
// them. So it's enough to look at the leaves that are one step `behind`.
fn spacing(placing: Placing, above: LeafId, leaf: LeafId, behind: Set<LeafId>) -> Spacing {
  claim every binding: Binding {
    if obeys_all(binding, placing.links) and result is :distance(count) {
      folio(binding, leaf) == folio(binding, above) + count
    }
  }

  (from, to) = (placing.place(above), placing.place(leaf))
  if from.run == to.run { return :distance(to.offset - from.offset) }
  if behind.has(above) { :somewhere } else { :open }
}
