// A manuscript as the server sent it, along with what the page works out from that.
import ../../share/finding { Contradiction }
import ../../share/link { ClaimId, LeafId, Link }
import ../../share/placing { Placing }
import ../../share/runs
import ../../share/runs { Run }
import ../../share/wording
import ../../src/workbench { ClaimLine, LeafLabel, Workbench }

pub type Desk {
  pub readonly bench: Workbench,
  pub readonly placing: Placing,
  leaves: Map<LeafId, LeafLabel>,
  lines: Map<ClaimId, ClaimLine>,
}

pub fn Desk.new(bench: Workbench) -> Desk {
  // The runs and the findings come from all the accepted claims, and from no others.
  claim every link: Link {
    result.placing.links.has(link)
      == any it in bench.claims { it.status is :accepted and it.link == link }
  }

  accepted = bench.claims.filter(line => line.status is :accepted).map(line => line.link)
  Desk {
    bench,
    placing: Placing.of(accepted) else panic("the server never accepts a contradiction"),
    leaves: Map.of(bench.leaves, leaf => (leaf.id, copy leaf)),
    lines: Map.of(bench.claims, line => (line.link.id, copy line)),
  }
}

pub fn Desk.line(self, id: ClaimId) -> read ClaimLine { @lines[id] }
pub fn Desk.leaf(self, id: LeafId) -> read LeafLabel { @leaves[id] }
pub fn Desk.name(self, id: LeafId) -> Text { @leaves[id].name }

pub fn Desk.listed(self) -> List<LeafLabel> { @bench.leaves.filter(leaf => not leaf.is_removed) }

// Reads an id that came from a field or an address, and returns none unless its leaf is listed.
pub fn Desk.listed_id(self, typed: Str) -> LeafId? {
  leaf = try @leaves.get(try typed.to_int())
  if leaf.is_removed { none } else { leaf.id }
}

pub fn Desk.runs(self) -> List<Run> { runs.all(@placing, @listed().map(leaf => leaf.id)) }

// ## What if

// The desk as it would be if these claims were retired.
pub fn Desk.without(self, retired: [ClaimId]) -> Desk {
  Desk { ..self, placing: @placing.without(retired) }
}

// Where the leaves would be if this claim were accepted. It has to fit.
pub fn Desk.placing_with(self, link: Link) -> Placing {
  var placing = @placing
  if not placing.add(link) { panic("the claim was found to fit") }
  placing
}

// The open claims that could be accepted now, but not after this one.
pub fn Desk.rivals(self, link: Link) -> List<ClaimId> {
  after = @placing_with(link)
  @bench.claims
    .filter(line => line.status is :open)
    .filter(
      line => not after.clashes(line.link).is_empty() and @placing.clashes(line.link).is_empty()
    )
    .map(line => line.link.id)
}

// ## In words

pub fn Desk.sentence(self, link: Link) -> Text {
  wording.sentence(@name(link.later), link.distance, @name(link.earlier))
}

pub fn Desk.clash_sentence(self, link: Link, contradiction: Contradiction) -> Text {
  (first, last) = (contradiction.walk.start, contradiction.walk.end.leaf)
  if first != last {
    return "It would put {@name(first)} and {@name(last)} in the same position."
  }

  known = @placing.place(link.later).offset - @placing.place(link.earlier).offset
  "It would put {@name(link.later)} in two positions, since the accepted claims have it {wording.relation(known)} {@name(link.earlier)}."
}

// A run goes by its ends, since a number would suggest an order.
pub fn Desk.run_name(self, run: Run) -> Text { "{@name(run.first())} to {@name(run.last())}" }
