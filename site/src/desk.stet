// A manuscript as the server sent it, along with what the page works out from that.
import ../../share/link { ClaimId, LeafId, Link }
import ../../share/placing { Placing }
import ../../share/runs
import ../../share/runs { Run }
import ../../src/workbench { LeafLabel, Workbench }

pub type Desk {
  pub readonly bench: Workbench,
  pub readonly placing: Placing,
  leaves: Map<LeafId, LeafLabel>,
}

pub fn Desk.new(bench: Workbench) -> Desk {
  accepted = bench.claims.filter(line => line.status is :accepted).map(line => line.link)
  Desk {
    bench,
    placing: Placing.of(accepted) else panic("the server never accepts a contradiction"),
    leaves: Map.of(bench.leaves, leaf => (leaf.id, copy leaf)),
  }
}

pub fn Desk.leaf(self, id: LeafId) -> read LeafLabel { @leaves[id] }
pub fn Desk.name(self, id: LeafId) -> Text { @leaves[id].name }

pub fn Desk.listed(self) -> List<LeafLabel> { @bench.leaves.filter(leaf => not leaf.is_removed) }

pub fn Desk.runs(self) -> List<Run> { runs.all(@placing, @listed().map(leaf => leaf.id)) }

// A run goes by its ends, since a number would suggest an order.
pub fn Desk.run_name(self, run: Run) -> Text { "{@name(run.first())} to {@name(run.last())}" }
