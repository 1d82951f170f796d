// The first screen lists the manuscripts.
import icons { Icon }
import router
import ../../src/account
import ../../src/manuscripts { Overview }
import ../../src/sample
import ./layout { Shell }
import ./manuscript_forms { NewManuscript }

view Home() at "/" in Shell {
  live books = await Server.manuscripts.list()
  live me = await Server.account.me()
  var is_adding = false

  <title>"Manuscripts · Disiecta"</title>
  <header>
    <hgroup>
      <h1>"Manuscripts"</h1>
      <p>"Broken books, and how far each has been put back together."</p>
    </hgroup>
    <button class="primary" on.click={@is_adding = true}>
      <Icon name={icons.plus}/>"Add a manuscript"
    </button>
  </header>
  if @books.is_empty() {
    <div class="empty">
      <p>"There are no manuscripts yet. Add one, and then list the leaves that survive."</p>
      if @me.role is not :scholar {
        <button
          on.click={
            id = await Server.sample.load()
            router.push("/manuscripts/{id}")
          }
        >
          "Load a sample"
        </button>
      }
    </div>
  }
  <ul class="shelf">
    for book in @books { <ManuscriptCard book={book}/> }
  </ul>
  if @is_adding { <NewManuscript on.close={@is_adding = false}/> }
}

view ManuscriptCard(book: Overview) {
  <li class="card stack">
    <hgroup>
      <h2><a href="/manuscripts/{book.id}">{book.details.title}</a></h2>
      <p>{book.details.origin}</p>
    </hgroup>
  </li>
}
