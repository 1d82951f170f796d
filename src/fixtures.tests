// Helpers that set a scene up through the same calls that the page makes.
import server/scenarios { TestClient }
import ../share/link { ClaimId, Distance, LeafId }
import ../share/terms { Status }
import ./claims
import ./leaves
import ./manuscripts
import ./records { LeafDetails, ManuscriptDetails, Statement }
import ./workbench
import ./rulings

pub fn add_manuscript(scholar: TestClient, title: records.Title = "The Ely Psalter") -> Int {
  scholar.send(Server.manuscripts.add(ManuscriptDetails { title }))
}

pub fn leaf_named(name: Str) -> LeafDetails {
  LeafDetails { name, collection: "City Library", shelfmark: "MS {name}" }
}

// Adds a manuscript with a leaf for each word of `names`. On a new server it's manuscript 1, and
// its leaves are numbered from 1.
pub fn add_leaves(scholar: TestClient, names: Str) -> List<LeafId> {
  id = add_manuscript(scholar)
  names.words().list().map(name => scholar.send(Server.leaves.add(id, leaf_named(name))))
}

pub fn stating(earlier: LeafId, later: LeafId, distance: Distance? = 1) -> Statement {
  Statement { earlier, later, distance, kind: :text, evidence: "The text runs on." }
}

// The rest are about manuscript 1.

pub fn propose(
  scholar: TestClient,
  earlier: LeafId,
  later: LeafId,
  distance: Distance? = 1,
) -> ClaimId {
  scholar.send(Server.claims.propose(1, stating(earlier, later, distance)))
}

pub fn statuses(scholar: TestClient) -> List<Status> {
  scholar.send(Server.workbench.get(1)).claims.map(line => line.status)
}

pub fn accept(editor: TestClient, id: ClaimId, retiring: List<ClaimId> = []) {
  editor.send(
    Server.rulings.accept(id, retiring, if retiring.is_empty() { "" } else { "A misreading." })
  )
}

// Has the editor make each claim and accept it.
pub fn establish(editor: TestClient, rows: [(LeafId, LeafId, Distance?)]) {
  for (earlier, later, distance) in rows {
    accept(editor, propose(editor, earlier, later, distance))
  }
}
