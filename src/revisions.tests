// Once a claim is about a leaf, the evidence never changes off the record.
import calls { Edit }
import test_tabs { css }
import server/scenarios { TestClient }
import ./account { joined, signed_in }
import ./fixtures { accept, propose }
import ./leaves
import ./main { play }
import ./photos { upload }
import ./records { LeafDetails }
import ./sample

with scenarios

fn amend(client: TestClient, id: Int, make_edit: fn(edit LeafDetails)) {
  was = client.send(Server.leaves.get(id)).details
  var now = copy was
  make_edit(edit now)
  _ = client.send(Server.leaves.update(id, Edit.of(was, now)))
}

fn recto_of(client: TestClient, id: Int) -> Text? {
  client.send(Server.leaves.get(id)).bench.leaves.first_where(it => it.id == id)?.recto_photo
}

test "what happens to a leaf after a claim is on its screen, and in that claim's Record"
    with test_tabs {
  play(() => {
    (ed, ann) = (signed_in("admin"), joined("ann"))
    details = LeafDetails { name: "Hale", collection: "Private collection", shelfmark: "Hale 1" }
    hale = ann.send(Server.leaves.add(ed.send(Server.sample.load()), details))
    amend(ann, hale, it => { it.first_words = "a quo trepidabo" })
    tab = ann.open_tab("/leaves/{hale}")
    expect tab.count(css(".record li")) == 0

    accept(ed, propose(ann, 8, hale))
    amend(ann, hale, it => { it.first_words = "Beatus vir" })
    amend(ann, hale, it => { it.notes = "Torn." })
    ann.send(Server.photos.add(hale, :recto, upload()))
    ann.send(Server.photos.remove(hale, recto_of(ann, hale) else never))
    amend(ed, hale, it => { it.shelfmark = "Hale 2" })
    expect amend(ann, hale, it => { it.shelfmark = "Hale 3" }) fails _
    expect amend(ed, hale, it => { it.shelfmark = "Okafor 3" }) fails _

    entries: List<Text> = [
      "First words changed by ann account 2",
      "from a quo trepidabo",
      "to Beatus vir",
      "Photograph of the recto added by ann account 2",
      "Photograph of the recto removed by ann account 2",
      "Shelfmark changed by Admin account 1 admin",
      "from Hale 1",
      "to Hale 2",
    ]

    tab.reload()
    expect tab.texts(css(".record p")) == entries and tab.count(css(".record li")) == 4
    tab.visit("/claims/16")
    expect tab.texts(css(".record p"))
      == ["Proposed by ann account 2", "Accepted by Admin account 1 admin"] + entries
    expect tab.texts(css(".record a")) == ["Hale", "Hale", "Hale", "Hale"]
    tab.visit("/claims/{propose(ann, hale, 11)}")
    expect tab.texts(css(".record p")) == ["Proposed by ann account 2"]
  })
}
