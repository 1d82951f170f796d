// Helpers that set a scene up through the same calls that the page makes, and read it back. The
// starter's are `play` in main.tests, `joined` and `signed_in` in account.tests, and `invited` in
// people.tests.
import calls
import codec
import csv
import test_tabs { BrowserTab, css }
import server/scenarios { TestClient }
import ../share/examples { LinkRow, somewhere, unlike_pairs }
import ../share/link { ClaimId, Distance, LeafId }
import ../share/terms { Status }
import ./account { signed_in }
import ./claims
import ./leaves
import ./manuscripts
import ./photos { PhotoUpload }
import ./records { LeafDetails, ManuscriptDetails, Statement }
import ./review
import ./rulings
import ./sample
import ./workbench

// ## Leaves and photographs

pub fn add_manuscript(scholar: TestClient, title: records.Title = "The Ely Psalter") -> Int {
  scholar.send(Server.manuscripts.add(ManuscriptDetails { title }))
}

pub fn leaf_named(name: Str) -> LeafDetails {
  LeafDetails { name, collection: "City Library", shelfmark: "MS {name}" }
}

// Adds a manuscript with a leaf for each word of `names`. On a new server it's manuscript 1, and
// its leaves are numbered from 1.
pub fn add_leaves(scholar: TestClient, names: Str) -> List<LeafId> {
  id = add_manuscript(scholar)
  names.words().list().map(name => scholar.send(Server.leaves.add(id, leaf_named(name))))
}

// The names L1, L2 and so on, for `add_leaves`.
pub fn numbered_names(count: Int) -> Text { List.filled_by(count, i => "L{i + 1}").join(" ") }

// One gray pixel, with the note "Place: home".
pub fn noted_png() -> List<u8> {
  hex = [
    "89504e470d0a1a0a0000000d49484452000000010000000108000000003a7e9b55",
    "0000000a74455874506c61636500686f6d655ba12522",
    "0000000a49444154789c6378000000e200e1157644000000000049454e44ae426082",
  ]

  codec.from_hex(hex.join("")) else panic("that's hex")
}

pub fn upload(bytes: [u8] = noted_png()) -> PhotoUpload {
  calls.Upload { client_file_name: "home.png", client_content_type: "image/png", bytes }
}

// ## Claims about manuscript 1

pub fn stating(earlier: LeafId, later: LeafId, distance: Distance? = 1) -> Statement {
  Statement { earlier, later, distance, kind: :text, evidence: "The text runs on." }
}

pub fn propose(
  scholar: TestClient,
  earlier: LeafId,
  later: LeafId,
  distance: Distance? = 1,
) -> ClaimId {
  scholar.send(Server.claims.propose(1, stating(earlier, later, distance)))
}

pub fn accept(editor: TestClient, id: ClaimId, retiring: List<ClaimId> = []) {
  editor.send(
    Server.rulings.accept(id, retiring, if retiring.is_empty() { "" } else { "A misreading." })
  )
}

// Has the editor make each claim and accept it.
pub fn establish(editor: TestClient, rows: [LinkRow]) {
  for (earlier, later, distance) in rows {
    accept(editor, propose(editor, earlier, later, distance))
  }
}

// ## Manuscripts to begin with
// Each of these makes manuscript 1 on a new server, and returns its editor.

// Lists a leaf for each word of `names`, so the first is leaf 1, and accepts the claims.
pub fn established(names: Str, rows: [LinkRow]) -> TestClient {
  ed = signed_in("admin")
  _ = add_leaves(ed, names)
  establish(ed, rows)
  ed
}

// B and C each come somewhere after A, and D somewhere after both.
pub fn diamond() -> TestClient {
  established("A B C D", [(1, 2), (1, 3), (2, 4), (3, 4)].map(((a, b)) => (a, b, somewhere)))
}

// Also returns the number of an open claim that's too tangled to test.
pub fn tangle() -> (TestClient, ClaimId) {
  ed = established(numbered_names(22), unlike_pairs())
  (ed, propose(ed, 22, 2, somewhere))
}

// Loads the sample, and accepts that the first leaf of each pair came somewhere after the second.
pub fn sample_with(pairs: [(Str, Str)]) -> TestClient {
  ed = signed_in("admin")
  _ = ed.send(Server.sample.load())
  for (later, earlier) in pairs {
    accept(ed, propose(ed, leaf_id(ed, earlier), leaf_id(ed, later), somewhere))
  }

  ed
}

pub fn psalter_in_order() -> TestClient {
  sample_with([
    ("Ashby 1", "Calendar"),
    ("St Osyth 1", "Marlow 8"),
    ("Marlow 12", "Ashby 5"),
    ("Litany", "Sale leaf"),
  ])
}

pub fn verhaegen_in_a_gap() -> TestClient {
  sample_with([("Verhaegen", "Tolland"), ("Marlow 7", "Verhaegen"), ("Wrapper", "Tolland")])
}

// ## Reading back

pub fn leaf_id(scholar: TestClient, name: Str) -> LeafId {
  scholar.send(Server.workbench.get(1)).leaves.first_where(it => it.name == name)?.id
    else panic("it's listed")
}

pub fn statuses(scholar: TestClient) -> List<Status> {
  scholar.send(Server.workbench.get(1)).claims.map(line => line.status)
}

// What the queue says of an open claim.
pub fn verdict(scholar: TestClient, id: ClaimId) -> Text {
  waiting = scholar.send(Server.review.piles()).flat_map(pile => pile.claims)
  waiting.first_where(it => it.id == id)?.verdict.text else panic("it's open")
}

// Returns the given columns of each row of a spreadsheet, below the headings.
pub fn cells(client: TestClient, path: Str, columns: [Int]) -> List<Text> {
  rows = csv.rows(client.get(path).body, ',')
  rows[1..].map(row => columns.map(i => copy row[i]).join("|"))
}

// The leaves and gaps of the run that has this name, from left to right.
pub fn drawn(tab: BrowserTab, name: Str) -> List<Text> {
  tab.texts(css(".chart[aria-label='{name}'] :is(.leaf b, .gap)"))
}
