import sim
import ../../share/examples { accepting, somewhere }

fn loose_leaves(count: Int, orders: [(LeafId, LeafId)]) -> Precedence {
  accepted = accepting(orders.map(((earlier, later)) => (earlier, later, somewhere)))
  Precedence(accepted, List.filled_by(count, i => i + 1))
}

fn sketch(group: Group) -> Text {
  match group {
    :piece(run) => "{run.first()}"
    :sequence(parts) => "({parts.map(sketch).join(" < ")})"
    :open(parts) => "({parts.map(sketch).join(" | ")})"
    :partial(_) => "partial"
  }
}

test "a diamond has its ends fixed, and its middle in either order" {
  known = loose_leaves(4, [(1, 2), (1, 3), (2, 4), (3, 4)])
  seen = Set.of(List.filled_by(30, seed => arrange(known, seed).map(sketch).join(" ")))
  expect seen == Set.of(["(1 < (2 | 3) < 4)", "(1 < (3 | 2) < 4)"])
}

test "pieces that no boxes could describe come in every order that's allowed" {
  known = loose_leaves(4, [(1, 3), (2, 3), (2, 4)])
  expect arrange(known, 0).map(sketch) == ["partial"]
  seen =
    List.filled_by(200, seed => arrange(known, seed)[0].pieces().map(it => "{it.first()}").join(""))
  expect Set.of(seen) == Set.of(["1234", "1243", "2134", "2143", "2413"])
}

// Adds the pairs that a reader would take to be in order.
fn read_off(group: Group, edit pairs: Set<(LeafId, LeafId)>) {
  match group {
    :piece(_) => {}
    :open(parts) => for part in parts { read_off(part, edit pairs) }
    :sequence(parts) => for i, part in parts {
      read_off(part, edit pairs)
      for earlier in parts[..i].flat_map(it => it.pieces()) {
        pairs.extend(part.pieces().map(later => (earlier.first(), later.first())))
      }
    }
    :partial(related) => {
      for RelatedPiece { piece, after, .. } in related {
        named = after.map(it => it.first())
        further = pairs.keys().filter(pair => named.has(pair.1)).map(pair => pair.0)
        pairs.extend((named + further).map(earlier => (earlier, piece.first())))
      }

      for RelatedPiece { piece, beside, .. } in related {
        for other in related.map(it => it.piece).filter(it => it != piece) {
          (a, b) = (piece.first(), other.first())
          expect beside.has(other) == not (pairs.has((a, b)) or pairs.has((b, a)))
        }
      }
    }
  }
}

fn check_reading(known: Precedence, seed: Int) {
  groups = arrange(known, seed)
  drawn = groups.flat_map(it => it.pieces())
  expect drawn.sorted_by(it => it.first()) == known.pieces
  var pairs = Set<(LeafId, LeafId)>()
  for it in groups { read_off(it, edit pairs) }
  for i, a in drawn {
    for j, b in drawn {
      expect pairs.has((a.first(), b.first())) == known.precedes(a, b)
      expect i < j or not known.precedes(a, b)
    }
  }
}

test "the groups say that one piece precedes another just when it does" (seed: u8) {
  orders = List.filled_by(Sim.below(14), _ => {
    later = 2 + Sim.below(7)
    (1 + Sim.below(later - 1), later)
  })

  check_reading(loose_leaves(8, orders), seed)
}

test "a chain with a branch at every leaf is only boxed so deep, and is still told truly" {
  known = loose_leaves(20, List.filled_by(19, i => (1 + i / 2 * 2, i + 2)))
  expect sketch(arrange(known, 0)[0]).bytes.count(it => it == '(') == most_boxes
  check_reading(known, each(0..5))
}
