// Manuscripts that are too large for the slow models in models.tests, and that have little or no
// room to spare. Their verdicts are known in other ways, and none may be too tangled.
import sim
import ./examples { LinkRow, accepting, adding, between_ends, numbered, somewhere }
import ./link { Distance, LeafId }
import ./trial { Trial }

// True claims about a book of 16 to 40 leaves, nearly all of which survive. A leaf's id is its
// folio. Some are one run from end to end, and the rest are pieces between two of that run's
// leaves.
fn any_true_rows() -> List<LinkRow> {
  last = 16 + Sim.below(25)
  var spine: List<LeafId> = [1], pieces = List<List<LeafId>>()
  for leaf in 2..last {
    match Sim.below(20) {
      0..=8 => pieces.push([leaf])
      9..=14 if not pieces.is_empty() => pieces[pieces.size - 1].push(leaf)
      15..=18 => spine.push(leaf)
      else => {}
    }
  }

  spine.push(last)
  var rows = List<LinkRow>()
  for run in [spine] + pieces {
    for i in 1..run.size {
      rows.push((run[i - 1], run[i], Distance.of(run[i] - run[i - 1])))
    }
  }

  while not pieces.is_empty() {
    piece = pieces.swap_remove(Sim.below(pieces.size))
    (front, back) = (piece[0], piece[piece.size - 1])
    (before, after) = (spine.filter(it => it < front), spine.filter(it => it > back).reversed())
    rows.extend([(any_bound(before), front, somewhere), (back, any_bound(after), somewhere)])
    other = pieces.get(Sim.below(4 * pieces.size + 1))?.first() else continue
    rows.push((min(front, other), max(front, other), somewhere))
  }

  rows
}

// It's usually the furthest, which leaves the most to be worked out.
fn any_bound(leaves: [LeafId]) -> LeafId {
  if Sim.below(4) < 3 { leaves[0] } else { leaves[Sim.below(leaves.size)] }
}

test "every true claim about a book of up to 40 leaves is accepted" (_seed: u8) {
  set_time_limit(120s)
  var accepted = accepting([])
  for link in numbered(any_true_rows()) {
    next = adding(accepted, link)
    expect next is not none
    accepted = next else never
  }
}

// Whether pieces of these sizes can be shared out among the gaps.
fn can_share(gaps: [Int], sizes: [Int]) -> Bool {
  var ways = Set.of([gaps.sorted()])
  for size in sizes {
    ways = Set.of(ways.keys().flat_map(left => {
      List
        .filled_by(left.size, i => (left[..i] + [left[i] - size] + left[i + 1..]).sorted())
        .filter(rest => rest[0] >= 0)
    }))
  }

  not ways.is_empty()
}

test "joined leaves fit in a run's gaps just when they can be shared out among them" (_seed: u8) {
  set_time_limit(120s)
  gaps = List.filled_by(2 + Sim.below(3), _ => 3 + Sim.below(7))
  (least, spread) = (1 + Sim.below(3), 1 + Sim.below(2))
  var sizes = List<Int>()
  while can_share(gaps, sizes) { sizes.push(least + Sim.below(spread)) }

  links = numbered(between_ends(gaps, sizes))
  accepted = accepting(between_ends(gaps, sizes)[..links.size - 1])
  expect Trial.of(accepted, links[links.size - 1]).finding.is_contradiction()
}
