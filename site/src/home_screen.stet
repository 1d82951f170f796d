// The first screen lists the manuscripts.
import icons { Icon }
import locale
import router
import ../../src/account
import ../../src/manuscripts { Overview }
import ../../src/sample
import ./layout { Shell }
import ./manuscript_forms { NewManuscript }

view Home() at "/" in Shell {
  live books = await Server.manuscripts.list()
  live me = await Server.account.me()
  var is_adding = false

  <title>"Manuscripts · Disiecta"</title>
  <header>
    <hgroup>
      <h1>"Manuscripts"</h1>
      <p>"Broken books, and how far each has been put back together."</p>
    </hgroup>
    <button class="primary" on.click={@is_adding = true}>
      <Icon name={icons.plus}/>"Add a manuscript"
    </button>
  </header>
  if @books.is_empty() {
    <div class="empty">
      <p>"There are no manuscripts yet. Add one, and then list the leaves that survive."</p>
      if @me.role is not :scholar {
        <button
          on.click={
            id = await Server.sample.load()
            router.push("/manuscripts/{id}")
          }
        >
          "Load a sample"
        </button>
      }
    </div>
  }
  <ul class="shelf">
    for book in by_title(@books) { <ManuscriptCard book={book}/> }
  </ul>
  if @is_adding { <NewManuscript on.close={@is_adding = false}/> }
}

fn by_title(books: [Overview]) -> List<Overview> {
  var sorted: List<Overview> = books
  locale.sort_by(edit sorted, book => book.title)
  sorted
}

view ManuscriptCard(book: Overview) {
  <li class="card stack">
    <hgroup>
      <h2><a href="/manuscripts/{book.id}">{book.title}</a></h2>
      <p>{book.origin}</p>
    </hgroup>
    if not book.longest_run.is_empty() { <Miniature offsets={book.longest_run}/> }
    <div class="row summary">
      <small class="muted">
        "{book.tally.leaves.with_noun("leaf", "leaves")} · {book.tally.runs.with_noun("run", "runs")} · {book.tally.loose} loose"
      </small>
      if book.open_claims > 0 {
        <span class="badge primary end">
          {book.open_claims.with_noun("open claim", "open claims")}
        </span>
      }
    </div>
  </li>
}

// No card has room for more positions than this.
const miniature_width = 30

view Miniature(offsets: [Int]) {
  live positions = min((offsets.last() else 0) + 1, miniature_width)

  <div class="miniature" role="img" aria-label="The longest run has {offsets.size} leaves">
    for offset in 0..@positions { <i class.missing={not offsets.has(offset)}></i> }
  </div>
}
