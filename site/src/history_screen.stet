// All that has happened to a manuscript's claims, with the newest first.
import extra/data_table/pagination { Pagination }
import ../../src/history
import ../../src/workbench
import ./claim_parts { ClaimLink, EventText }
import ./desk { Desk }
import ./layout { Shell }
import ./manuscript_header { ManuscriptHeader }

const page_size = 50

view HistoryScreen(id: Int, edit page: Int = 1) at "/manuscripts/{id}/history" in Shell {
  live past = await Server.history.of_manuscript(id)
  live desk = Desk(@past.bench)
  live page_count = max(@past.events.size.ceil_div(page_size), 1)
  live current = @page.clamp(1, @page_count)
  live shown =
    @past.events[(@current - 1) * page_size..min(@current * page_size, @past.events.size)]

  <title>"History · {@past.bench.details.title}"</title>
  <ManuscriptHeader bench={@past.bench} section={:history}/>
  if @past.events.is_empty() {
    <p class="empty">"Claims and the decisions on them will be recorded here."</p>
  }
  <ul class="list history">
    for event in @shown key (event.claim_id, event.status) {
      <li>
        <div>
          <ClaimLink
            id={event.claim_id}
            sentence={@desk.sentence(@desk.line(event.claim_id).link)}
          />
        </div>
        <div><EventText event={event}/></div>
      </li>
    }
  </ul>
  if @page_count > 1 {
    <Pagination page={@current} page_count={@page_count} on.change={@page = value}/>
  }
}
