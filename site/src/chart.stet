// Lays out a row of leaves, with a bracket under it for each claim. chart_view.stet draws it.
import ../../share/link { ClaimId, LeafId, Link }
import ../../share/runs { Run }
import ../../share/walk { Spot, Walk }

// One position. It only has several leaves in the chart of a contradiction.
pub data Slot { key offset: Int, leaves: List<LeafId>, gap_before: Int }

// `from` and `to` are indexes of slots. A bracket's lane is below those of any that it overlaps.
pub data Bracket { key id: ClaimId, from: Int, to: Int, lane: Int = 0 }

// The last two count the leaves that were left off each end of a long run.
pub data Chart {
  slots: List<Slot>,
  brackets: List<Bracket>,
  cut_before: Int = 0,
  cut_after: Int = 0,
}

// How many leaves an excerpt keeps on each side.
const margin = 3

pub fn of_run(run: Run, links: [Link]) -> Chart { of_spots(run.spots, links) }

// Shows just the part of the run that's around these leaves.
pub fn excerpt(run: Run, links: [Link], leaves: [LeafId]) -> Chart {
  first = run.spots.find_where(spot => leaves.has(spot.leaf)) else panic("they're in the run")
  last = run.spots.find_last_where(spot => leaves.has(spot.leaf)) else first
  (start, end) = (max(first - margin, 0), min(last + margin + 1, run.spots.size))
  Chart {
    ..of_spots(run.spots[start..end], links),
    cut_before: start,
    cut_after: run.spots.size - end,
  }
}

pub fn of_walk(walk: Walk) -> Chart {
  slots = slots_for(walk.spots)
  var columns = Map<Int, Int>(), brackets = List<Bracket>()
  for i, slot in slots { columns[slot.offset] = i }
  for i, link in walk.links {
    (a, b) = (columns[walk.spots[i].offset], columns[walk.spots[i + 1].offset])
    brackets.push(Bracket { id: link.id, from: min(a, b), to: max(a, b) })
  }

  Chart { slots, brackets: in_lanes(brackets, slots.size) }
}

// `spots` are in order, and each has a slot to itself.
fn of_spots(spots: [Spot], links: [Link]) -> Chart {
  var columns = Map<LeafId, Int>()
  for i, spot in spots { columns[spot.leaf] = i }
  brackets = links.filter_map(link => {
    some(Bracket {
      id: link.id,
      from: try columns.get(link.earlier),
      to: try columns.get(link.later),
    })
  })

  Chart { slots: slots_for(spots), brackets: in_lanes(brackets, spots.size) }
}

fn slots_for(spots: [Spot]) -> List<Slot> {
  var slots = List<Slot>()
  for spot in spots.sorted_by(it => it.offset) {
    previous = slots.last()?.offset else (spot.offset - 1)
    if previous == spot.offset {
      slots[slots.size - 1].leaves.push(spot.leaf)
    } else {
      slots.push(Slot {
        offset: spot.offset,
        leaves: [spot.leaf],
        gap_before: spot.offset - previous - 1,
      })
    }
  }

  slots
}

// Short brackets go nearest the leaves, so that longer ones pass under them.
fn in_lanes(brackets: [Bracket], slot_count: Size) -> List<Bracket> {
  var lanes_used = List.filled(slot_count, 0), placed = List<Bracket>()
  for bracket in brackets.sorted_by(it => (it.to - it.from, it.from, it.id)) {
    lane = lanes_used[bracket.from..bracket.to].max() else 0
    for i in bracket.from..bracket.to { lanes_used[i] = lane + 1 }
    placed.push(Bracket { ..bracket, lane })
  }

  placed
}
