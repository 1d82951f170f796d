// Sorts the leaves into an order that the steps forward allow. Of the many that there may be, it
// picks one that reads well, and leaves the rest to chance.
import graph { Graph }
import random
import ../share/link { LeafId, Link }
import ../share/runs { Run }

// What's sorted are blocks, which are the parts of a run between its gaps, since nothing can lie
// inside one. A block goes by its position in `leaves`.
type Blocks {
  leaves: List<List<LeafId>> = [],
  holding: Map<LeafId, Int> = Map(),
  gaps: List<Wait> = [],
  ends: List<Int> = [],  // The last block of each piece.
}

// The first of these blocks has to wait for the second.
type Wait = (Int, Int)

pub fn sort(pieces: [Run], orders: [Link], seed: Int) -> List<LeafId> {
  var lots = random.new(seed)
  blocks = cut_at_gaps(lots.sample(pieces, pieces.size))
  claimed = orders.map(it => (blocks.holding[it.later], blocks.holding[it.earlier]))

  // With its gaps last, a run doesn't begin until whatever can come before it has come.
  waits = lots.sample(claimed, claimed.size) + blocks.gaps

  // Any claim connects two pieces into a cluster. A knot is pieces that wait for each other, and so
  // can't go end to end. It has a higher number than the knots that it waits for.
  clusters = blocks.graph(waits + reversed(waits)).strongly_connected_components()
  knots = blocks.graph(waits + reversed(blocks.gaps)).strongly_connected_components()
  var turns = List.filled_by(clusters.count, i => i)
  lots.shuffle(edit turns)
  ends = blocks.ends.sorted_by(end => (turns[clusters.labels[end]], knots.labels[end]))
  blocks.graph(waits).postorder(ends).flat_map(block => copy blocks.leaves[block])
}

fn cut_at_gaps(pieces: [Run]) -> Blocks {
  var blocks = Blocks {}
  for run in pieces {
    for i, spot in run.spots {
      follows_gap = i > 0 and spot.offset > run.spots[i - 1].offset + 1
      if i == 0 or follows_gap { blocks.leaves.push([]) }
      block = blocks.leaves.size - 1
      if follows_gap { blocks.gaps.push((block, block - 1)) }
      blocks.leaves[block].push(spot.leaf)
      blocks.holding[spot.leaf] = block
    }

    blocks.ends.push(blocks.leaves.size - 1)
  }

  blocks
}

fn Blocks.graph(self, waits: [Wait]) -> Graph {
  Graph.from_edges(@leaves.size, waits) else panic("only blocks wait for each other")
}

fn reversed(waits: [Wait]) -> List<Wait> { waits.map(((waiting, awaited)) => (awaited, waiting)) }
