// A table of all of a manuscript's claims, with the open ones first.
import fields
import icons { Icon }
import locale
import extra/data_table { DataTable }
import ../../share/effort { Allowance }
import ../../share/link { ClaimId }
import ../../share/terms { Status }
import ../../share/verdict { Verdict }
import ../../src/account { Byline }
import ../../src/workbench { ClaimLine }
import ./byline_view { BylineView, in_words }
import ./claim_parts { StatusBadge, VerdictText }
import ./desk { Desk }
import ./layout { Shell }
import ./manuscript_header { ManuscriptHeader }

data ClaimRow {
  id: ClaimId,
  sentence: Text,
  status: Status,
  verdict: Verdict?,
  kind: Text,
  author: Text,
  proposed_at: Moment,
}

ClaimRow is fields.Fields

view ClaimsScreen(id: Int) at "/manuscripts/{id}/claims" in Shell {
  live bench = await Server.workbench.get(id)
  live desk = Desk(@bench)
  live rows = rows_for(@desk)
  live statuses = Status.all.map(it => data_table.FilterOption { value: it.name, label: it.label })
  live columns = [
    data_table.column("sentence", "Claim", sortable: false, cell_class: "wrap", also_shows: ["id"]),
    data_table.column("status", "Status", options: @statuses),
    data_table.column("verdict.text", "Against accepted claims", cell_class: "wrap"),
    data_table.column("kind", "Evidence", filter: true),
    data_table.column(
      "author",
      "Author",
      options: author_options(@bench.claims),
      cell_class: "wrap",
    ),
    data_table.column("proposed_at", "Proposed"),
  ]
  live table = data_table.table(@rows, row => "{row.id}", @columns, default_sort: "status")

  <title>"Claims · {@bench.details.title}"</title>
  <ManuscriptHeader bench={@bench} section={:claims}/>
  <DataTable table={@table} label="Claims" empty="No claims have been made yet.">
    view cell(row, field) {
      match field {
        "sentence" => <a class="row-link" href="/claims/{row.id}">"#{row.id} {row.sentence}"</a>
        "status" => <StatusBadge status={row.status}/>
        "verdict.text" => if row.verdict is some(verdict) { <VerdictText verdict={verdict}/> }
        "author" => <BylineView by={@desk.line(row.id).author}/>
        "proposed_at" => "{locale.moment_date(row.proposed_at)}"
        else => "{@table.cell_text(row, field)}"
      }
    }
    view buttons() {
      <a class="button ghost" href="/downloads/{id}/claims.csv" rel="external">
        <Icon name={icons.download}/>"CSV"
      </a>
    }
  </DataTable>
}

fn rows_for(desk: Desk) -> List<ClaimRow> {
  var allowance = Allowance {}
  desk.bench.claims.reversed().map(line => row_for(desk, line, edit allowance))
}

fn row_for(desk: Desk, line: ClaimLine, edit allowance: Allowance) -> ClaimRow {
  ClaimRow {
    id: line.link.id,
    sentence: desk.sentence(line.link),
    status: line.status,
    verdict: if line.status is :open {
      Verdict.within(desk.accepted, line.link, edit allowance)
    } else {
      none
    },
    kind: line.kind.label,
    author: author_key(line.author),
    proposed_at: line.proposed_at,
  }
}

// The table sorts, searches and filters by this, so it begins with the name and parts namesakes.
fn author_key(by: Byline) -> Text { "{by.name} account {by.number}" }

fn author_options(lines: [ClaimLine]) -> List<data_table.FilterOption> {
  var options = Map
    .of(lines, line => (line.author.number, copy line.author))
    .map((_, by) => data_table.FilterOption { value: author_key(by), label: in_words(by) })
  locale.sort_by(edit options, option => option.value)
  options
}
