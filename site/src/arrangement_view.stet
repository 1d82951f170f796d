// Draws all of a manuscript's pieces, in as much of an order as is known.
import icons { Icon }
import ../../share/link { LeafId }
import ../../share/precedence { Precedence }
import ../../share/runs { Run }
import ../../share/wording
import ./arrangement { Group, RelatedPiece }
import ./chart
import ./chart_view { ChartView, LeafTile }
import ./desk { Desk }

// What each piece is drawn from. `ordered` has the pieces that any accepted order is about, as
// they're drawn, so that listing some of them suggests no other order.
data Scene { desk: Desk, known: Precedence, ordered: List<Run>, shows_claims: Bool }

pub view ArrangementView(desk: Desk, known: Precedence, groups: [Group], shows_claims: Bool) {
  live ordered =
    groups.flat_map(it => it.pieces()).filter(run => not desk.orders_about(run).is_empty())
  live scene = Scene { desk, known, ordered: @ordered, shows_claims }
  live unplaced = groups.filter_map(it => unplaced_leaf(desk, it))

  <div class="trays">
    for group in groups if unplaced_leaf(desk, group) is none key group.id() {
      <GroupView scene={@scene} group={group}/>
    }
    if not @unplaced.is_empty() { <LooseLeaves desk={desk} leaves={@unplaced}/> }
  </div>
}

// Returns none unless the group is one leaf that no accepted claim is about.
fn unplaced_leaf(desk: Desk, group: Group) -> LeafId? {
  :piece(run) = group else return none
  if run.is_loose() and desk.orders_about(run).is_empty() { run.first() } else { none }
}

view GroupView(scene: Scene, group: Group) {
  match group {
    :piece(run) => <PieceView scene={scene} run={run}/>
    :sequence(parts) => <div class="box sequence">
      <p class="legend"><b>"In order"</b>" from first to last, at unknown distances"</p>
      <ol>
        for i, part in parts key part.id() {
          <li>
            if i > 0 { <Stretch/> }
            <GroupView scene={scene} group={part}/>
          </li>
        }
      </ol>
    </div>
    :open(parts) => <div class="box open">
      <p class="legend"><Icon name={icons.shuffle}/><b>"Order open"</b>" so these are shuffled"</p>
      <ul>
        for part in parts key part.id() { <li><GroupView scene={scene} group={part}/></li> }
      </ul>
    </div>
    :partial(related) => <div class="box partial">
      <p class="legend">
        <Icon name={icons.shuffle}/>
        <b>"Order partly open"</b>
        " Each piece says which of these it comes after. Neighbors with no arrow between them are shuffled."
      </p>
      <ul>
        for i, it in related key it.piece.first() {
          <li>
            if i > 0 and scene.known.precedes(related[i - 1].piece, it.piece) { <Stretch/> }
            <div class="placed">
              <PieceView scene={scene} run={it.piece}/>
              <Relations desk={scene.desk} related={it}/>
            </div>
          </li>
        }
      </ul>
    </div>
  }
}

view Stretch() {
  <span class="stretch"><Icon name={icons.move_right}/>"somewhere later"</span>
}

view Relations(desk: Desk, related: RelatedPiece) {
  live after = related.after.map(run => desk.run_name(run))
  live beside = related.beside.map(run => desk.run_name(run))

  <div class="relations">
    if not @after.is_empty() {
      <dl><dt>"Somewhere after"</dt><dd>{@after.join(", ")}</dd></dl>
    }
    if not @beside.is_empty() {
      <details>
        <summary>"Order open with"</summary>
        <p>{wording.list(@beside, name => name)}</p>
      </details>
    }
  </div>
}

view PieceView(scene: Scene, run: Run) {
  live orders = scene.desk.orders_about(run)

  <article class="card piece" class.run={not run.is_loose()}>
    if run.is_loose() {
      <LeafTile desk={scene.desk} id={run.first()}/>
    } else {
      <div class="caption">
        <h2>{scene.desk.run_name(run)}</h2><small>{run.size_in_words()}</small>
      </div>
      <ChartView
        desk={scene.desk}
        chart={chart.of_run(run, scene.desk.accepted.placing.links)}
        guests={guests(scene, run)}
        aria-label={scene.desk.run_name(run)}
        class.wrapped={not scene.shows_claims}
      />
    }
    if scene.shows_claims and not @orders.is_empty() {
      <p class="orders">
        if not run.is_loose() { <span>"“Somewhere after” claims:"</span> }
        for link in @orders key link.id {
          <a href="/claims/{link.id}" data-tip={scene.desk.sentence(link)}>"#{link.id}"</a>
        }
      </p>
    }
  </article>
}

// The pieces that lie in each of the run's gaps, by the leaf that ends the gap.
fn guests(scene: Scene, run: Run) -> Map<LeafId, List<Run>> {
  Map.of(run.neighbors(), ((earlier, later)) => {
    (later, scene.ordered.filter(piece => scene.known.is_between(piece, earlier, later)))
  })
}

view LooseLeaves(desk: Desk, leaves: [LeafId]) {
  <article class="loose">
    <div class="caption">
      <h2>"Loose leaves"</h2><small>"No accepted claim places these."</small>
    </div>
    <ul>
      for leaf in leaves { <li><LeafTile desk={desk} id={leaf}/></li> }
    </ul>
  </article>
}
