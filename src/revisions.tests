// Once a claim is about a leaf, the evidence never changes off the record.
import calls { Edit, Seen }
import sim
import tasks
import test_tabs { css }
import server/scenarios { TestClient, kill, start, wait }
import ../share/terms { Status }
import ./account { joined, signed_in }
import ./fixtures { accept, add_leaves, leaf_named, propose, upload }
import ./claims
import ./leaves
import ./main { play }
import ./records { LeafDetails }
import ./rulings
import ./sample
import ./photos

with scenarios

fn amend(client: TestClient, id: Int, make_edit: fn(edit LeafDetails)) {
  was = client.send(Server.leaves.get(id)).details
  var now = copy was
  make_edit(edit now)
  _ = client.send(Server.leaves.update(id, Edit.of(was, now)))
}

fn recto_of(client: TestClient, id: Int) -> Text? {
  client.send(Server.leaves.get(id)).bench.leaves.first_where(it => it.id == id)?.recto_photo
}

test "what happens to a leaf after a claim is on its screen, and in that claim's Record"
    with test_tabs {
  play(() => {
    (ed, ann) = (signed_in("admin"), joined("ann"))
    details = LeafDetails { name: "Hale", collection: "Private collection", shelfmark: "Hale 1" }
    hale = ann.send(Server.leaves.add(ed.send(Server.sample.load()), details))
    amend(ann, hale, it => { it.first_words = "a quo trepidabo" })
    tab = ann.open_tab("/leaves/{hale}")
    expect tab.count(css(".record li")) == 0

    accept(ed, propose(ann, 8, hale))
    amend(ann, hale, it => { it.first_words = "Beatus vir" })
    amend(ann, hale, it => { it.notes = "Torn." })
    ann.send(Server.photos.add(hale, :recto, upload()))
    ann.send(Server.photos.remove(hale, recto_of(ann, hale) else never))
    amend(ed, hale, it => { it.shelfmark = "Hale 2" })
    expect amend(ann, hale, it => { it.shelfmark = "Hale 3" }) fails _
    expect amend(ed, hale, it => { it.shelfmark = "Okafor 3" }) fails _

    entries: List<Text> = [
      "First words changed by ann account 2",
      "from a quo trepidabo",
      "to Beatus vir",
      "Photograph of the recto added by ann account 2",
      "Photograph of the recto removed by ann account 2",
      "Shelfmark changed by Admin account 1 admin",
      "from Hale 1",
      "to Hale 2",
    ]

    tab.reload()
    expect tab.texts(css(".record p")) == entries and tab.count(css(".record li")) == 4
    tab.visit("/claims/16")
    expect tab.texts(css(".record p"))
      == ["Proposed by ann account 2", "Accepted by Admin account 1 admin"] + entries
    expect tab.texts(css(".record a")) == ["Hale", "Hale", "Hale", "Hale"]
    tab.visit("/claims/{propose(ann, hale, 11)}")
    expect tab.texts(css(".record p")) == ["Proposed by ann account 2"]
  })
}

test "each field of one edit is an entry, and a removed leaf's photographs are too" with test_tabs {
  play(() => {
    (ed, ann) = (signed_in("admin"), joined("ann"))
    _ = add_leaves(ann, "A B")
    ann.send(Server.photos.add(1, :verso, upload()))
    ann.send(Server.claims.withdraw(propose(ann, 1, 2)))
    ann.send(Server.photos.remove(1, "one that has gone"))
    wait(1h)
    now = LeafDetails { name: "Z", collection: "Museum", shelfmark: "MS A", last_words: "amen" }
    _ = ed.send(Server.leaves.update(1, Edit.of(leaf_named("A"), now)))
    wait(1h)
    ann.send(Server.leaves.remove(1, Seen.of(now)))

    tab = ann.open_tab("/leaves/1")
    expect tab.texts(css(".record b")) == [
      "Short name changed",
      "Collection changed",
      "Last words changed",
      "Photograph of the verso removed",
      "Leaf removed",
    ]
    expect tab.texts(css(".wording"))
      == ["from A", "to Z", "from City Library", "to Museum", "from nothing", "to amen"]
    expect tab.texts(css(".record small")).map(it => it.contains("10:00"))
      == [true, true, true, false, false]
  })
}

test "of two edits at the same moment, just the one that's saved is recorded" {
  play(() => {
    people = [joined("ann"), signed_in("admin")]
    _ = add_leaves(people[0], "A B")
    _ = propose(people[0], 1, 2)
    saved = simulate(only: [], () => tasks.map_index(2, i => {
      now = LeafDetails { ..leaf_named("A"), first_words: "{i}" }
      people[i].post_call(Server.leaves.update(1, Edit.of(leaf_named("A"), now))).status() == 200
    }))

    page = people[0].send(Server.leaves.get(1))
    expect saved[0] != saved[1]
    expect page.record.map(it => (it.change, it.by.name == "ann"))
      == [(:reworded(:first_words, "", page.details.first_words), saved[0])]
  })
}

// ## The server against a diary

// What one call did. A claim's event has its id, and a change to a leaf has that leaf's.
type Note = event(Int, Status) | change(Int, Change)

type Move = propose | decide | reword | photograph | restart
type Moves = List<Move> where it.size <= 14

// Claims 1, 3 and so on are about leaves 1 and 2, and the rest are about 2 and 3.
fn leaves_of(id: Int) -> List<Int> {
  if id % 2 == 1 { [1, 2] } else { [2, 3] }
}

fn decide(ed: TestClient, id: Int, status: Status) -> Status? {
  next: Status = match status {
    :open => sim.one_of([Status.accepted, :accepted, :rejected, :withdrawn])
    :accepted => :retired
    else => return none
  }

  ed.send(match next {
    :accepted => Server.rulings.accept(id, [], "")
    :rejected => Server.rulings.reject(id, "No.")
    :retired => Server.rulings.retire(id, "No.")
    else => Server.claims.withdraw(id)
  })

  next
}

fn change_leaf(ed: TestClient, leaf: Int, move: Move, words: Str) -> Change {
  if move is :reword {
    was = ed.send(Server.leaves.get(leaf)).details.last_words
    amend(ed, leaf, it => { it.last_words = words })
    return :reworded(:last_words, was, words)
  }

  if recto_of(ed, leaf) is some(photo) {
    ed.send(Server.photos.remove(leaf, photo))
    return :photo_removed(:recto)
  }

  ed.send(Server.photos.add(leaf, :recto, upload()))
  :photo_added(:recto)
}

// The notes about these leaves and this claim, from the proposal of claim `first` on.
fn excerpt(diary: [Note], first: Int, leaf_ids: [Int], claim_id: Int? = none) -> List<Note> {
  from = diary.find(:event(first, :open)) else diary.size
  diary[from..].filter(note => match note {
    :event(id, _) => id == claim_id
    :change(leaf, _) => leaf_ids.has(leaf)
  })
}

test "each record is what a diary of all the calls says, in the same order" (moves: Moves) {
  set_time_limit(120s)
  play(() => {
    ed = signed_in("admin")
    _ = add_leaves(ed, "A B C")
    var diary = List<Note>(), statuses = List<Status>()
    for i, move in [Move.reword, :propose, :reword, :propose, :photograph, :decide] + moves {
      match move {
        :propose => {
          statuses.push(:open)
          pair = leaves_of(statuses.size)
          diary.push(:event(propose(ed, pair[0], pair[1]), :open))
        }
        :decide => {
          at = Sim.below(statuses.size)
          statuses[at] = decide(ed, at + 1, statuses[at]) else continue
          diary.push(:event(at + 1, statuses[at]))
        }
        :reword | :photograph => {
          leaf = 1 + Sim.below(3)
          diary.push(:change(leaf, change_leaf(ed, leaf, move, "{i}")))
        }
        :restart => {
          kill()
          start([])
        }
      }
    }

    for id in 1..=statuses.size {
      record = ed.send(Server.claims.get(id)).record.map(line => match line {
        :event(event) => Note.event(event.claim_id, event.status)
        :change(entry) => Note.change(entry.leaf, entry.change)
      })

      expect record == excerpt(diary, id, leaves_of(id), claim_id: id)
    }

    for (leaf, first_claim) in [(1, 1), (2, 1), (3, 2)] {
      expect ed.send(Server.leaves.get(leaf)).record.map(it => Note.change(it.leaf, it.change))
        == excerpt(diary, first_claim, [leaf])
    }
  })
}
