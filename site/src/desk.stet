// A manuscript as the server sent it, along with what the page works out from that.
import ../../share/accepted { Accepted }
import ../../share/chains { Contradiction }
import ../../share/impasse { Why }
import ../../share/link { ClaimId, LeafId, Link }
import ../../share/names
import ../../share/runs
import ../../share/runs { Run }
import ../../share/terms { Status }
import ../../share/wording
import ../../src/workbench { ClaimLine, LeafLabel, Workbench }

pub type Desk {
  pub readonly bench: Workbench,
  pub readonly accepted: Accepted,
  leaves: Map<LeafId, LeafLabel>,
  lines: Map<ClaimId, ClaimLine>,
}

pub fn Desk.new(bench: Workbench) -> Desk {
  // The runs and the findings come from all the accepted claims, and from no others.
  claim every link: Link {
    result.accepted.links.has(link)
      == any it in bench.claims { it.status is :accepted and it.link == link }
  }

  Desk {
    bench,
    accepted: Accepted(links_that_are(bench, :accepted), bench.book),
    leaves: Map.of(bench.leaves, leaf => (leaf.id, copy leaf)),
    lines: Map.of(bench.claims, line => (line.link.id, copy line)),
  }
}

fn links_that_are(bench: Workbench, status: Status) -> List<Link> {
  bench.claims.filter(line => line.status == status).map(line => line.link)
}

pub fn Desk.open_links(self) -> List<Link> { links_that_are(@bench, :open) }

pub fn Desk.line(self, id: ClaimId) -> read ClaimLine { @lines[id] }
pub fn Desk.leaf(self, id: LeafId) -> read LeafLabel { @leaves[id] }
pub fn Desk.name(self, id: LeafId) -> Text { names.shown(@leaves[id].name) }

pub fn Desk.listed(self) -> List<LeafLabel> { @bench.leaves.filter(leaf => not leaf.is_removed) }

// The id may have come from an address, and so be any number.
pub fn Desk.is_listed(self, id: LeafId) -> Bool { @leaves.get(id)?.is_removed == false }

// The accepted "somewhere after" claims that are about any of the run's leaves.
pub fn Desk.orders_about(self, run: Run) -> List<Link> {
  home = @accepted.placing.place(run.first()).run
  @accepted.orders.filter(it => {
    @accepted.placing.place(it.earlier).run == home or @accepted.placing.place(it.later).run == home
  })
}

pub fn Desk.runs(self) -> List<Run> { runs.all(@accepted.placing, @listed().map(leaf => leaf.id)) }

// ## What if

// The desk as it would be if these claims were retired.
pub fn Desk.without(self, retired: [ClaimId]) -> Desk {
  Desk { ..self, accepted: @accepted.without(retired) }
}

// ## In words

pub fn Desk.sentence(self, link: Link) -> Text {
  wording.sentence(@leaves[link.later].name, link.distance, @leaves[link.earlier].name)
}

pub fn Desk.clash_sentence(self, link: Link, contradiction: Contradiction) -> Text {
  (first, last) = (contradiction.walk.start, contradiction.walk.end.leaf)
  if first != last {
    return "It would put {@name(first)} and {@name(last)} in the same position."
  }

  known = @accepted.placing.place(link.later).offset - @accepted.placing.place(link.earlier).offset
  "It would put {@name(link.later)} in two positions, since the accepted claims have it {wording.relation(known)} {@name(link.earlier)}."
}

// Says why the claims that are named rule the link out.
pub fn Desk.impasse_sentence(self, link: Link, why: Why) -> Text {
  (earlier, later) = (@name(link.earlier), @name(link.later))
  match why {
    :circle(from, _, most) if from == link.later => "There's no room for it, since these claims put {later} at least {-most} leaves after {earlier}."
    :circle(_, _, most) if most < 0 =>
      "The order would go in a circle, since these claims put {later} before {earlier}."
    :circle(_, _, 0) =>
      "There's no room for it, since these claims put {later} no later than {earlier}."
    :circle(_, _, most) =>
      "These claims put {later} at most {most.with_noun("leaf", "leaves")} after {earlier}."
    :crowd(leaves, room) => "There's no room for it, since {@names(leaves)} would have to share {room.with_noun("position", "positions")}."
    :collision(leaves) => "There's no room for it, since however they're arranged, two of {@names(leaves)} would be in the same position."
  }
}

// They're listed by number, so as not to suggest an order.
fn Desk.names(self, leaves: [LeafId]) -> Text { wording.list(leaves.sorted(), id => @name(id)) }

// A run goes by its ends, since a number would suggest an order.
pub fn Desk.run_name(self, run: Run) -> Text {
  if run.is_loose() { @name(run.first()) } else { "{@name(run.first())} to {@name(run.last())}" }
}
