// A table of a manuscript's leaves.
import fields
import icons { Icon }
import extra/data_table { DataTable }
import ../../share/link { LeafId }
import ../../share/names
import ../../src/workbench { LeafLabel }
import ./desk { Desk }
import ./layout { Shell }
import ./leaf_forms { NewLeaf }
import ./manuscript_header { ManuscriptHeader }

data LeafRow {
  id: LeafId,
  name: Text,
  collection: Text,
  shelfmark: Text,
  contents: Text,
  run: Text,
}

LeafRow is fields.Fields

view LeavesScreen(id: Int) at "/manuscripts/{id}/leaves" in Shell {
  live bench = await Server.workbench.get(id)
  live rows = rows_for(Desk(@bench))
  live columns = [
    data_table.column("name", "Leaf"),
    data_table.column("collection", "Collection", filter: true, cell_class: "wrap"),
    data_table.column("shelfmark", "Shelfmark"),
    data_table.column("contents", "Contents", cell_class: "wrap"),
    // Sorting by run would line the runs up.
    data_table.column("run", "Run", sortable: false, filter: true, cell_class: "wrap"),
  ]
  live table = data_table.table(@rows, row => "{row.id}", @columns, default_sort: "name")
  var is_adding = false

  <title>"Leaves · {@bench.details.title}"</title>
  <ManuscriptHeader bench={@bench} section={:leaves}/>
  <DataTable table={@table} label="Leaves" empty="No leaves have been listed yet.">
    view cell(row, field) {
      match field {
        "name" => <a class="row-link" href="/leaves/{row.id}">{names.shown(row.name)}</a>
        else => "{@table.cell_text(row, field)}"
      }
    }
    view buttons() {
      <a class="button ghost" href="/downloads/{id}/leaves.csv" rel="external">
        <Icon name={icons.download}/>"CSV"
      </a>
      <button on.click={@is_adding = true}><Icon name={icons.plus}/>"List a leaf"</button>
    }
  </DataTable>
  if @is_adding {
    <NewLeaf manuscript_id={id} on.close={@is_adding = false}/>
  }
}

fn rows_for(desk: Desk) -> List<LeafRow> {
  rows = desk.runs().flat_map(piece => {
    run = if piece.is_loose() { "Loose" } else { desk.run_name(piece) }
    piece.spots.map(spot => {
      LeafLabel { id, name, collection, shelfmark, contents, .. } = desk.leaf(spot.leaf)
      LeafRow { id, name, collection, shelfmark, contents, run }
    })
  })

  // Rows that tie in the table's order keep this one, which mustn't suggest a sequence of runs.
  rows.sorted_by(row => row.id)
}
