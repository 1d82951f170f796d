// Helpers that set a scene up through the same calls that the page makes.
import server/scenarios { TestClient }
import ../share/link { LeafId }
import ./leaves
import ./manuscripts
import ./records { LeafDetails, ManuscriptDetails }

pub fn add_manuscript(scholar: TestClient, title: records.Title = "The Ely Psalter") -> Int {
  scholar.send(Server.manuscripts.add(ManuscriptDetails { title }))
}

pub fn leaf_named(name: Str) -> LeafDetails {
  LeafDetails { name, collection: "City Library", shelfmark: "MS {name}" }
}

// Adds a manuscript with a leaf for each word of `names`. On a new server it's manuscript 1, and
// its leaves are numbered from 1.
pub fn add_leaves(scholar: TestClient, names: Str) -> List<LeafId> {
  id = add_manuscript(scholar)
  names.words().list().map(name => scholar.send(Server.leaves.add(id, leaf_named(name))))
}
