// A manuscript's leaves and claims as spreadsheets, to cite or to keep.
import csv
import error
import server/backend { Request }
import server/http
import server/sheets
import ../share/link { LeafId }
import ./account
import ./lineup { Lineup, Spacing }
import ./records
import ./state { database, State }

pub fn leaves(_caller: http.SignedIn<Text>, request: Request, id: Int) -> http.Response {
  seed = Random.below(Int.max_value())
  database.read(request, db => sheets.download("leaves.csv", leaf_sheet(db, id, seed)))
}

pub fn claims(_caller: http.SignedIn<Text>, request: Request, id: Int) -> http.Response {
  database.read(request, db => sheets.download("claims.csv", claim_sheet(db, id)))
}

// The rows are in the order of the book. Where that's open, they say so, and the seed decides.
fn leaf_sheet(db: State, id: Int, seed: Int) -> csv.Writer {
  if not db.manuscripts.has(id) { fail error.not_found() }
  lineup = Lineup(db.accepted(id), db.listed_leaves(id), seed)
  var cells = Map<LeafId, List<Text>>()
  for run in lineup.pieces {
    for spot in run.spots {
      leaf = details(db, spot.leaf)
      (start, offset) = if run.is_loose() {
        ("", "")
      } else {
        (details(db, run.first()).name, "{spot.offset}")
      }

      cells[spot.leaf] = [
        leaf.name,
        leaf.collection,
        leaf.shelfmark,
        leaf.contents,
        start,
        offset,
        leaf.first_words,
        leaf.last_words,
        leaf.notes,
      ]
    }
  }

  rows = lineup.rows.map(row => {
    after = row.after.map(leaf => details(db, leaf).name)
    cells[row.leaf] + [spacing_text(row.spacing), after.join("; ")]
  })

  sheet_of(
    [
      "Leaf",
      "Collection",
      "Shelfmark",
      "Contents",
      "Its run begins with",
      "Leaves after that",
      "Recto begins",
      "Verso ends",
      "Notes",
      "After the leaf above",
      "Known to come after",
    ],
    rows,
  )
}

table spacing_text(spacing: Spacing) -> Text {
  :first           => ""
  :distance(count) => "{count}"
  :somewhere       => "somewhere"
  :open            => "order open"
}

fn claim_sheet(db: State, id: Int) -> csv.Writer {
  if not db.manuscripts.has(id) { fail error.not_found() }
  var rows = List<List<Text>>()
  for row in db.claims.all_with_key(it => it.manuscript, id) {
    saved = row.value()
    records.Statement { earlier, later, distance, kind, evidence, source } = saved.statement
    author = account.byline(db, saved.author_id)
    rows.push([
      "{row.key()}",
      saved.status().label,
      details(db, earlier).name,
      details(db, later).name,
      if distance is some(count) { "{count}" } else { "somewhere" },
      kind.label,
      evidence,
      source,
      author.name,
      "{author.number}",
    ])
  }

  sheet_of(
    [
      "Claim", "Status", "Earlier leaf", "Later leaf", "Leaves later", "Kind of evidence",
      "Evidence", "Source", "Author", "Author's number",
    ],
    rows,
  )
}

fn details(db: State, id: LeafId) -> records.LeafDetails {
  db.leaves.get(id)?.details else panic("a claim's leaves are never deleted")
}

fn sheet_of(headings: [Text], rows: [List<Text>]) -> csv.Writer {
  // Otherwise a spreadsheet would take a shelfmark such as 1951.10 for a number, and shorten it.
  var sheet = csv.Writer.for_people(',', List.filled(headings.size, csv.ColumnFormat.words))
  sheet.write_row(headings)
  for row in rows { sheet.write_row(row) }
  sheet
}
