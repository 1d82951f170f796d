import test_tabs { css, open_tab }
import server/scenarios { TestClient, anonymous }
import ./account { join_by_form, joined, signed_in }
import ./fixtures { add_leaves, add_manuscript, establish, leaf_named, propose }
import ./main { play }
import ./leaves
import ./people { invited }

with scenarios

test "a newcomer adds a manuscript, and everyone who is signed in sees it" with test_tabs {
  play(() => {
    tab = open_tab("/")
    join_by_form(tab, "ann")
    expect tab.has_text(css(".empty"), "There are no manuscripts yet.")
    tab.click("Add a manuscript")
    tab.type("Title", " ")
    tab.click("Add")
    expect tab.is_visible("Enter a title of up to 120 characters.")
    tab.type("Title", "The Ely Psalter")
    tab.click("Add")

    expect joined("bo").open_tab("/").texts(css(".shelf h2")) == ["The Ely Psalter"]
    expect anonymous().send(Server.manuscripts.list()) fails e and e.kind is :signed_out
  })
}

test "whoever added a manuscript can rename it and delete it" with test_tabs {
  play(() => {
    ann = joined("ann")
    address = "/manuscripts/{add_manuscript(ann)}"
    expect not joined("bo").open_tab(address).is_visible("Edit this manuscript")
    tab = ann.open_tab(address)
    tab.click("Edit this manuscript")
    tab.type("Title", "The Ely Hours")
    tab.click("Save")
    expect tab.texts(css("h1")) == ["The Ely Hours"]
    tab.click("Edit this manuscript")
    tab.click("Delete")
    tab.click("Delete it")
    expect tab.address() == "/" and tab.count(css(".shelf li")) == 0
  })
}

fn list_and_remove(scholar: TestClient, manuscript_id: Int, name: Str) -> LeafId {
  id = scholar.send(Server.leaves.add(manuscript_id, leaf_named(name)))
  scholar.send(Server.leaves.remove(id, Seen.of(leaf_named(name))))
  id
}

test "only an editor deletes a manuscript that has other people's removed leaves" with test_tabs {
  play(() => {
    (ann, bo, (ed, _)) = (joined("ann"), joined("bo"), invited("ed", :editor))
    (shared, own) = (add_manuscript(ann), add_manuscript(ann))
    _ = (list_and_remove(ann, shared, "A"), list_and_remove(ann, own, "B"))
    bos_leaf = list_and_remove(bo, shared, "C")

    tab = ann.open_tab("/manuscripts/{shared}")
    tab.click("Edit this manuscript")
    tab.click("Delete")
    tab.click("Delete it")
    expect tab.is_visible(
      "Only an editor can delete a manuscript that has other people's removed leaves."
    )
    expect bo.send(Server.leaves.get(bos_leaf)).details == leaf_named("C")

    seen = Seen.of(ManuscriptDetails { title: "The Ely Psalter" })
    ed.send(Server.manuscripts.delete(shared, seen))
    ann.send(Server.manuscripts.delete(own, seen))
    expect ann.send(Server.manuscripts.list()).is_empty()
  })
}

test "each manuscript's card says how far it has got" with test_tabs {
  play(() => {
    ed = signed_in("admin")
    _ = (add_leaves(ed, "A B C D E F G"), add_manuscript(ed, "A Missal"))
    ed.send(Server.leaves.remove(7, Seen.of(leaf_named("G"))))
    establish(ed, [(1, 2, 1), (3, 4, 1), (4, 5, 3)])
    _ = propose(ed, 5, 6)
    tab = ed.open_tab("/")
    expect tab.texts(css(".shelf h2")) == ["A Missal", "The Ely Psalter"]
    expect tab.texts(css(".summary > *"))
      == ["0 leaves · 0 runs · 0 loose", "6 leaves · 2 runs · 1 loose", "1 open claim"]
    expect (tab.count(css(".miniature i")), tab.count(css(".miniature .missing"))) == (5, 2)
  })
}
