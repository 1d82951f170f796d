// The leaves from first to last, with what's known of each against those above it. binder.stet
// proposes a book, and this checks it.
import ../share/accepted { Accepted }
import ../share/book { Book }
import ../share/link { Binding, LeafId, Link, folio, is_possible, obeys_all }
import ../share/placing { Placing }
import ../share/precedence { go_forward, steps_forward }
import ../share/runs
import ../share/runs { Run }
import ./binder

// How far a leaf is after the one above it.
pub type Spacing = first | distance(Int) | somewhere | open

// `after` has the leaves that are one step back from it, from first to last.
pub data Row { leaf: LeafId, spacing: Spacing, after: List<LeafId> }

pub data Lineup { pieces: List<Run>, rows: List<Row> }

// The seed decides whatever is open.
pub fn Lineup.new(accepted: Accepted, leaves: [LeafId], seed: Int) -> Lineup {
  claim result.pieces == runs.all(accepted.placing, leaves)

  // Some book that obeys all the claims has the leaves as they're lined up, so none comes twice.
  claim any binding: Binding {
    is_possible(binding, accepted.links) and has_in_turn(binding, result.rows.map(row => row.leaf))
  }

  // That would be true even if rows were missing. So these add that the rows are for just the
  // leaves that were given, and that every step leads from a row to a lower one.
  claim is_permutation(result.rows.map(row => row.leaf), leaves)
  claim every link in accepted.orders { is_above(result.rows, link.earlier, link.later) }
  claim every run in result.pieces {
    every i in 1..run.spots.size {
      is_above(result.rows, run.spots[i - 1].leaf, run.spots[i].leaf)
    }
  }

  // Nothing is made up: what a row says is true of every book that the claims allow.
  claim every binding: Binding {
    if obeys_all(binding, accepted.links) {
      every i in 0..result.rows.size { is_true_of(binding, result.rows, i) }
    }
  }

  pieces = runs.all(accepted.placing, leaves)
  steps = steps_forward(accepted, pieces)
  prove every binding: Binding {
    if obeys_all(binding, accepted.links) {
      obeys_all(binding, accepted.placing.links)
        and (every run in pieces { go_forward(binding, run.neighbors()) })
        and go_forward(binding, steps)
    }
  }

  book = binder.bind(pieces, accepted, seed)
  lined_up = line_up(book, accepted.links, leaves)
  positions = positions_in(lined_up)
  if not steps.all(step => positions.has(step.0) and positions.has(step.1)) {
    panic("each step's leaves have rows")
  }

  var behind = List.filled(lined_up.size, Set<LeafId>())
  for (earlier, later) in steps {
    invariant every i, set in behind {
      every leaf in set { steps.has((leaf, lined_up[i])) }
    }

    behind[positions[later]].add(earlier)
  }

  rows = List.filled_by(lined_up.size, i => Row {
    leaf: lined_up[i],
    spacing: if i == 0 {
      :first
    } else {
      spacing(accepted.placing, lined_up[i - 1], lined_up[i], behind[i])
    },
    after: behind[i].keys().sorted_by(leaf => positions[leaf]),
  })

  prove every step in steps { is_above(rows, step.0, step.1) }
  prove every i, row in rows {
    (every leaf in row.after { steps.has((leaf, row.leaf)) })
      and if row.spacing is :somewhere { i > 0 and steps.has((rows[i - 1].leaf, row.leaf)) }
  }

  Lineup { pieces, rows }
}

spec fn has_in_turn(binding: Binding, lined_up: [LeafId]) -> Bool {
  (every leaf in lined_up { binding.has(leaf) }) and every i, above in lined_up {
    every j, below in lined_up {
      if i < j { folio(binding, above) < folio(binding, below) }
    }
  }
}

spec fn is_above(rows: [Row], earlier: LeafId, later: LeafId) -> Bool {
  any i, row in rows {
    any j, other in rows { i < j and row.leaf == earlier and other.leaf == later }
  }
}

spec fn is_true_of(binding: Binding, rows: [Row], i: Int) -> Bool {
  at = folio(binding, rows[i].leaf)
  (every leaf in rows[i].after { folio(binding, leaf) < at }) and match rows[i].spacing {
    :first => i == 0
    :distance(count) => i > 0 and at == folio(binding, rows[i - 1].leaf) + count
    :somewhere => i > 0 and at > folio(binding, rows[i - 1].leaf)
    :open => i > 0
  }
}

// Checks the book, and returns its leaves from first to last.
fn line_up(book: Book, links: [Link], leaves: [LeafId]) -> List<LeafId> {
  claim is_possible(book.binding(), links) and has_in_turn(book.binding(), result)
  claim is_permutation(result, leaves)

  if not book.bears_out(links) { panic("the book obeys the claims") }
  lined_up = book.folios.keys().sorted_by(leaf => book.folios[leaf])
  if lined_up.sorted() != leaves.sorted() { panic("the book has just the leaves that were given") }
  lined_up
}

fn positions_in(lined_up: [LeafId]) -> Map<LeafId, Int> {
  claim every leaf, i in result { lined_up.get(i) == leaf }

  var positions = Map<LeafId, Int>()
  for i, leaf in lined_up { positions[leaf] = i }
  positions
}

// If it took several steps to get from the leaf above to this one, there would be a row between
// them. So it's enough to look at the leaves that are one step `behind`.
fn spacing(placing: Placing, above: LeafId, leaf: LeafId, behind: Set<LeafId>) -> Spacing {
  claim every binding: Binding {
    if obeys_all(binding, placing.links) and result is :distance(count) {
      folio(binding, leaf) == folio(binding, above) + count
    }
  }

  (from, to) = (placing.place(above), placing.place(leaf))
  if from.run == to.run { return :distance(to.offset - from.offset) }
  if behind.has(above) { :somewhere } else { :open }
}
