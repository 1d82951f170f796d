import tasks
import test_tabs { css }
import server/scenarios { TestClient }
import ./account { joined, signed_in }
import ./fixtures { add_leaves, add_manuscript, drawn, established, leaf_named, propose }
import ./main { play }
import ./people { invited }
import ./manuscripts
import ./sample
import ./workbench

with scenarios

test "a leaf can't be listed twice, however it's typed, until it's removed" {
  play(() => {
    ann = joined("ann")
    _ = add_leaves(ann, "A")
    missal = add_manuscript(ann, "A Missal")
    again = records.LeafDetails { name: "Z", collection: " city  LIBRARY", shelfmark: "ms a" }
    expect ann.send(Server.leaves.add(each(1, missal), again)) fails e
      and e.message.starts_with("That leaf is already listed, as “A” in The Ely Psalter.")

    ann.send(Server.leaves.remove(1, Seen.of(leaf_named("A"))))
    expect ann.send(Server.leaves.add(missal, again)) == 2
  })
}

test "a Turkish collection is the same one in capitals" {
  play(() => {
    ann = joined("ann")
    id = add_manuscript(ann)
    (first, again) = each(("Topkapı", "TOPKAPI"), ("Süleymaniye", "SÜLEYMANİYE"))
    _ = ann.send(Server.leaves.add(id, LeafDetails { ..leaf_named("A"), collection: first }))
    twin = LeafDetails { ..leaf_named("A"), name: "B", collection: again }
    expect ann.send(Server.leaves.add(id, twin)) fails e
      and e.message.starts_with("That leaf is already listed, as “A”")
  })
}

test "of three people who list one leaf at the same moment, just one succeeds" {
  play(() => {
    scholars = ["ann", "bo", "cy"].map(name => joined(name))
    adding = Server.leaves.add(add_manuscript(scholars[0]), leaf_named("A"))
    replies = tasks.map_index(3, i => scholars[i].post_call(adding))
    expect replies.count(reply => reply.status() == 200) == 1
  })
}

test "a leaf's name only has to be its own within its manuscript" {
  play(() => {
    ann = joined("ann")
    _ = add_leaves(ann, "A B")
    renamed = records.LeafDetails { ..leaf_named("B"), name: "a" }
    expect ann.send(Server.leaves.update(2, Edit.of(leaf_named("B"), renamed))) fails e
      and e.message == "Another leaf of this manuscript has that name."
    elsewhere = records.LeafDetails { ..leaf_named("C"), name: "A" }
    _ = ann.send(Server.leaves.add(add_manuscript(ann, "A Missal"), elsewhere))
  })
}

test "a short name can have 24 characters, however many bytes they take" with test_tabs {
  play(() => {
    ann = joined("ann")
    tab = ann.open_tab("/manuscripts/{add_manuscript(ann)}/leaves")
    length = each(24, 25)
    name = "\u{e9}".repeat(length)
    tab.click("List a leaf")
    tab.type("Short name", name)
    tab.type("Collection", "City Library")
    tab.type("Shelfmark", "MS 1")
    tab.click("Add to the list")
    expect tab.is_visible("Enter a name of up to 24 characters.") == (length == 25)
    expect ann.send(Server.workbench.get(1)).leaves.map(leaf => leaf.name)
      == if length == 24 { [name] } else { [] }
  })
}

test "only an editor or whoever listed a leaf can edit or remove it, and only as they saw it" {
  play(() => {
    (ann, bo, (ed, _)) = (joined("ann"), joined("bo"), invited("ed", :editor))
    _ = add_leaves(ann, "A")
    (first, second) = (leaf_named("A"), leaf_named("A2"))
    editing = Server.leaves.update(1, Edit.of(first, second))
    expect bo.send(editing) fails e and e.kind is :forbidden
    expect bo.send(Server.leaves.remove(1, Seen.of(first))) fails e and e.kind is :forbidden

    _ = ed.send(editing)
    expect ann.send(Server.leaves.remove(1, Seen.of(first))) fails e
      and e.code == "changed_elsewhere"
    ann.send(Server.leaves.remove(1, Seen.of(second)))
    expect ed.send(editing) fails e and e.message == "That leaf has been removed."
  })
}

test "a manuscript is only deleted once it's empty, and then takes no more leaves" {
  play(() => {
    (ann, bo) = (joined("ann"), joined("bo"))
    _ = add_leaves(ann, "A")
    deleting = Server.manuscripts.delete(1, Seen.of(ann.send(Server.workbench.get(1)).details))
    expect ann.send(deleting) fails e and e.message.contains("Remove its leaves first")
    ann.send(Server.leaves.remove(1, Seen.of(leaf_named("A"))))
    expect bo.send(deleting) fails e and e.kind is :forbidden
    ann.send(deleting)
    expect bo.send(Server.leaves.add(1, leaf_named("B"))) fails e and e.kind is :not_found
    expect add_manuscript(bo) == 2
  })
}

// ## Spacing, in the sample

const ashby = "Ashby College Library"
const name_is_taken = "Another leaf of this manuscript has that name."

fn already_listed(name: Str) -> Text {
  "That leaf is already listed, as “{name}” in The Wendlebury Psalter. If several leaves share a shelfmark, add the folio."
}

// Runs a scene for an editor who has loaded the sample, as manuscript 1.
fn play_with_sample(scene: fn(TestClient)) {
  play(() => {
    ed = signed_in("admin")
    _ = ed.send(Server.sample.load())
    scene(ed)
  })
}

// Returns "listed", or else the refusal.
fn try_listing(
  scholar: TestClient,
  shelfmark: Str,
  name: Str = "New",
  collection: Str = ashby,
  manuscript_id: Int = 1,
) -> Text {
  details = LeafDetails { name, collection, shelfmark }
  _ = scholar.send(Server.leaves.add(manuscript_id, details)) catch e { return e.message }
  "listed"
}

test "a shelfmark or a collection that's spaced differently is still the same leaf's" {
  play_with_sample(ed => {
    for shelfmark in ["MS 41, f.1", "MS\u{a0}41, f. 1", "MS 41, f. 1\u{200b}"] {
      expect try_listing(ed, shelfmark) == already_listed("Ashby 1")
    }

    missal = add_manuscript(ed, "A Missal")
    expect try_listing(ed, "MS41, f. 1", manuscript_id: missal) == already_listed("Ashby 1")
    expect try_listing(ed, "Fragment 1", collection: "StOsyth's Priory")
      == already_listed("St Osyth 1")
    expect ed.send(Server.workbench.get(1)).leaves.size == 16
  })
}

test "a shelfmark that's pasted with invisible marks is still the same leaf's" {
  play_with_sample(ed => {
    for shelfmark in ["MS 41, f. 1\u{200e}", "\u{202a}MS 41, f. 1\u{202c}", "MS 4\u{200e}1, f. 1"] {
      expect try_listing(ed, shelfmark) == already_listed("Ashby 1")
    }

    expect try_listing(ed, "MS 41, f. 1", collection: "Ashby Col\u{ad}lege Library")
      == already_listed("Ashby 1")
    expect try_listing(ed, "MS 99", name: "Ashby 1\u{200f}") == name_is_taken
  })
}

test "a character that has no width doesn't part a number, and a space that has some does" {
  play_with_sample(ed => {
    tolland = ed.send(Server.leaves.get(3)).details
    for mark in "\u{200d}\u{200c}\u{2060}\u{200b}\u{feff}\u{180e}".chars {
      shelfmark = "MS 4{mark}1, f. 1"
      expect try_listing(ed, shelfmark, name: "Ashby first") == already_listed("Ashby 1")
      twin = LeafDetails { ..tolland, collection: ashby, shelfmark }
      expect ed.send(Server.leaves.update(3, Edit.of(tolland, twin))) fails e
        and e.message == already_listed("Ashby 1")
    }

    expect try_listing(ed, "MS 4 1, f. 1", name: "Ashby first") == "listed"
    expect try_listing(ed, "MS 4\u{a0}1, f. 1") == already_listed("Ashby first")
  })
}

test "a short name that's spaced differently is still taken, within its manuscript" {
  play_with_sample(ed => {
    expect try_listing(ed, "MS 99", name: "Ashby1") == name_is_taken
    missal = add_manuscript(ed, "A Missal")
    expect try_listing(ed, "MS 99", name: "Ashby1", manuscript_id: missal) == "listed"
  })
}

test "spacing between digits keeps two numbers apart, however much of it there is" {
  play_with_sample(ed => {
    for (name, shelfmark) in [("A", "MS 4 11"), ("B", "MS 41 1"), ("C", "MS 411")] {
      expect try_listing(ed, shelfmark, name: name) == "listed"
    }

    expect try_listing(ed, "MS4  11") == already_listed("A")
  })
}

test "punctuation tells two shelfmarks apart" {
  play_with_sample(ed => {
    expect try_listing(ed, "MS 41 f. 1", name: "A") == "listed"
    expect try_listing(ed, "195.17", name: "B", collection: "Marlow Museum of Art") == "listed"
  })
}

test "a leaf can't be edited into another by its spacing, and is shown as typed" with test_tabs {
  play_with_sample(ed => {
    tab = ed.open_tab("/leaves/2")
    tab.click("Edit")
    tab.type("Shelfmark", "MS 41,f.1")
    tab.click("Save")
    expect tab.texts(css(".field-error")) == [already_listed("Ashby 1")]
    tab.type("Shelfmark", "MS 41, f.2")
    tab.click("Save")
    expect tab.is_visible("Ashby College Library, MS 41, f.2")
  })
}

// ## Through the page

test "a scholar lists a leaf, is told of a duplicate, and edits and removes one" with test_tabs {
  play(() => {
    ann = joined("ann")
    _ = add_leaves(ann, "B")
    tab = ann.open_tab("/manuscripts/1/leaves")
    tab.click("List a leaf")
    tab.type("Short name", "A")
    tab.type("Collection", "cit")
    tab.click(css("[role=option]", text: "City Library"))
    tab.type("Shelfmark", "MS B")
    tab.click("Add to the list")
    expect tab.has_text(css(".field-error"), "That leaf is already listed, as “B”")
    tab.type("Shelfmark", "MS 7")
    tab.type("Last words of the verso", "et in via")
    tab.click("Add to the list")
    expect tab.value("Short name") == "" and tab.value("Collection") == ""
    tab.click("Close")
    expect tab.texts(css("tbody a")) == ["A", "B"]

    tab.click("A")
    tab.click("Edit")
    tab.type("Contents", "Psalm 1")
    tab.click("Save")
    expect tab.is_visible("City Library, MS 7")
    expect tab.texts(css(".facts dd")) == ["Psalm 1", "et in via", "ann account 2"]
    tab.click("Remove")
    tab.click("Remove the leaf")
    expect tab.texts(css("tbody a")) == ["B"]
    expect not joined("bo").open_tab("/leaves/1").is_visible("Edit")
  })
}

test "a leaf is shown with its run and with the claims about it" with test_tabs {
  play(() => {
    ed = established("A B C D", [(3, 1, 2), (1, 4, 1)])
    _ = propose(ed, 2, 3)
    tab = ed.open_tab("/manuscripts/1/leaves")
    expect tab.texts(css("tbody td:last-child")) == ["C to D", "Loose", "C to D", "C to D"]

    tab.click("C")
    expect drawn(tab, "The run") == ["C", "1 missing", "A", "D"]
      and tab.texts(css(".marked b")) == ["C"]
    expect tab.texts(css(".claim-link"))
      == ["#1 A comes 2 leaves after C", "#3 C comes directly after B"]
    tab.click("Claim what came before")
    expect tab.value("Later leaf") == "C" and tab.value("Earlier leaf") == ""
    tab.visit("/leaves/2")
    expect tab.is_visible("A loose leaf")
  })
}
