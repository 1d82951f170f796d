// Groups the pieces so that they can be drawn in just the order that's known, and in no more.
// arrangement_view.stet draws the groups.
import random
import ../../share/link { LeafId }
import ../../share/precedence { Precedence }
import ../../share/runs { Run }

pub type Group =
  | piece(Run)
  // Every piece of each part precedes every piece of the later parts.
  | sequence(List<Group>)
  // No piece of one part precedes a piece of another.
  | open(List<Group>)
  // Neither of those would be true, so each piece says where it stands.
  | partial(List<RelatedPiece>)

// A piece of a partial group. `after` has the pieces that precede it with none between, and
// `beside` has those that neither precede nor follow it.
pub data RelatedPiece { piece: Run, after: List<Run>, beside: List<Run> }

// Deeper boxes than this would leave no room for the leaves.
const most_boxes = 6

// Returns groups that have no order between them. The seed decides whatever is open.
pub fn arrange(known: Precedence, seed: Int) -> List<Group> {
  // Each piece draws its own lot, so that a change to one doesn't move the others.
  shuffled = known.pieces.sorted_by(run => {
    var lots = random.stream(seed, run.first())
    lots.below(1 << 30)
  })

  if known.links.all(link => link.is_distance()) { return shuffled.map(run => Group.piece(run)) }
  unrelated_parts(known, in_order(known, shuffled)).map(part => group(known, part, 0))
}

// Keeps taking the first piece that none of the remaining ones precedes.
fn in_order(known: Precedence, pieces: [Run]) -> List<Run> {
  var waits = pieces.map(piece => pieces.count(other => known.precedes(other, piece)))
  List.filled_by(pieces.size, _ => {
    next = waits.find(0) else panic("the accepted claims never go in a circle")
    for i, other in pieces {
      if i == next or known.precedes(pieces[next], other) { waits[i] -= 1 }
    }

    copy pieces[next]
  })
}

// From here on, no piece comes in a list before one that precedes it.

fn group(known: Precedence, pieces: [Run], boxes: Int) -> Group {
  if pieces is [only] { return :piece(only) }
  if boxes < most_boxes {
    stages = successive_parts(known, pieces)
    if stages.size > 1 {
      return :sequence(stages.map(part => group(known, part, boxes + 1)))
    }

    parts = unrelated_parts(known, pieces)
    if parts.size > 1 {
      return :open(parts.map(part => group(known, part, boxes + 1)))
    }
  }

  :partial(pieces.map(piece => relate(known, piece, pieces)))
}

// Cuts the list wherever all that's before the cut precedes all that's after it.
fn successive_parts(known: Precedence, pieces: [Run]) -> List<List<Run>> {
  var parts = List<List<Run>>(), start: Size = 0, end: Size = 0
  for i, piece in pieces {
    end = max(end, pieces.find_last_where(other => not known.precedes(piece, other)) else i)
    if end > i { continue }
    parts.push(pieces[start..i + 1])
    start = i + 1
  }

  parts
}

// Splits the list into as many parts as it can, so that no piece precedes one of another part.
fn unrelated_parts(known: Precedence, pieces: [Run]) -> List<List<Run>> {
  // A part goes by the position of its first piece.
  var homes = List.filled_by(pieces.size, i => i)
  for i, piece in pieces {
    for j in 0..i {
      if homes[j] == homes[i] or not known.precedes(pieces[j], piece) { continue }
      (kept, merged) = (min(homes[i], homes[j]), max(homes[i], homes[j]))
      for edit home in homes {
        if home == merged { home = kept }
      }
    }
  }

  var parts = Map<Int, List<Run>>()
  for i, piece in pieces { parts.get_or_insert(homes[i], []).push(piece) }
  parts.values()
}

fn relate(known: Precedence, piece: Run, pieces: [Run]) -> RelatedPiece {
  var after = List<Run>(), beside = List<Run>()
  for _, other in reverse pieces {
    if known.precedes(other, piece) {
      if not after.any(nearer => known.precedes(other, nearer)) { after.push(other) }
    } else if other.first() != piece.first() and not known.precedes(piece, other) {
      beside.push(other)
    }
  }

  RelatedPiece { piece, after: after.reversed(), beside: beside.reversed() }
}

// Returns its pieces as they're drawn.
pub fn Group.pieces(self) -> List<Run> {
  match self {
    :piece(run) => [run]
    :sequence(parts) | :open(parts) => parts.flat_map(part => part.pieces())
    :partial(related) => related.map(it => it.piece)
  }
}

// Tells it from the other parts of a group, however it's shuffled.
pub fn Group.id(self) -> LeafId {
  @pieces().map(run => run.first()).min() else panic("a group has pieces")
}
