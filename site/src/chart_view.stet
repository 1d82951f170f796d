// Draws a chart: leaves side by side, the gaps between them, and a bracket for each claim.
import ../../share/link { ClaimId, LeafId }
import ../../share/runs { Run }
import ./chart { Bracket, Chart }
import ./desk { Desk }

// A gap of more leaves than this is drawn as a stack.
const most_ghosts = 3

// `marked` are the leaves to look at, and `own` is the claim that's being tested. A chart that
// `is_partial` has only some of its run's leaves, so its gaps may not be empty. `guests` has the
// pieces to name at each gap, by the leaf that ends it.
pub view ChartView(
  desk: Desk,
  chart: Chart,
  marked: [LeafId] = [],
  own: ClaimId? = none,
  is_partial: Bool = false,
  guests: Map<LeafId, List<Run>> = Map(),
  ...div,
) {
  <div class="chart" tabindex="0" role="group" ...>
    if chart.cut_before > 0 { <p class="cut">"{chart.cut_before} more before"</p> }
    <div class="grid">
      // Each slot has three columns: one for the gap before it, and one for each of its halves.
      for i, slot in chart.slots {
        if slot.gap_before > 0 {
          <div class="between" style.grid-column="{3 * i + 1}">
            if guests.get(slot.leaves[0]) is some(pieces) and not pieces.is_empty() {
              <Guests desk={desk} pieces={pieces}/>
            }
            <Gap size={slot.gap_before} is_partial={is_partial}/>
          </div>
        }
        <div class="slot" style.grid-column="{3 * i + 2} / span 2">
          for leaf in slot.leaves {
            <LeafTile desk={desk} id={leaf} is_marked={marked.has(leaf)}/>
          }
        </div>
      }
      for bracket in chart.brackets {
        <BracketView bracket={bracket} is_own={bracket.id == own}/>
      }
    </div>
    if chart.cut_after > 0 { <p class="cut">"{chart.cut_after} more after"</p> }
  </div>
}

pub view LeafTile(desk: Desk, id: LeafId, is_marked: Bool = false) {
  live leaf = desk.leaf(id)

  <a
    class="leaf parchment"
    class.marked={is_marked}
    href="/leaves/{id}"
    data-tip="{@leaf.collection}, {@leaf.shelfmark}"
  >
    <b>{desk.name(id)}</b>
    <small>{@leaf.contents}</small>
  </a>
}

view Gap(size: Int, is_partial: Bool) {
  <div class="gap" class.stacked={size > most_ghosts}>
    for _ in 0..min(size, most_ghosts) { <i></i> }
    <span>
      if is_partial { "{size} between" } else { "{size} missing" }
    </span>
  </div>
}

view Guests(desk: Desk, pieces: [Run]) {
  <p class="guests">
    <span>"Somewhere in this gap:"</span>
    for piece in pieces key piece.first() {
      <a href="/leaves/{piece.first()}">{desk.run_name(piece)}</a>
    }
  </p>
}

view BracketView(bracket: Bracket, is_own: Bool) {
  <div
    class="bracket"
    class.own={is_own}
    style.grid-column="{3 * bracket.from + 3} / {3 * bracket.to + 3}"
    style.grid-row="2 / {bracket.lane + 3}"
  >
    if is_own {
      <span>"this claim"</span>
    } else {
      <a href="/claims/{bracket.id}">"#{bracket.id}"</a>
    }
  </div>
}
