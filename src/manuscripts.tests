import test_tabs { css, open_tab }
import server/scenarios { anonymous }
import ./account { join_by_form, joined, signed_in }
import ./fixtures { add_leaves, add_manuscript, establish, leaf_named, propose }
import ./main { play }
import ./leaves

with scenarios

test "a newcomer adds a manuscript, and everyone who is signed in sees it" with test_tabs {
  play(() => {
    tab = open_tab("/")
    join_by_form(tab, "ann")
    expect tab.has_text(css(".empty"), "There are no manuscripts yet.")
    tab.click("Add a manuscript")
    tab.type("Title", " ")
    tab.click("Add")
    expect tab.is_visible("Enter a title of up to 120 characters.")
    tab.type("Title", "The Ely Psalter")
    tab.click("Add")

    expect joined("bo").open_tab("/").texts(css(".shelf h2")) == ["The Ely Psalter"]
    expect anonymous().send(Server.manuscripts.list()) fails e and e.kind is :signed_out
  })
}

test "whoever added a manuscript can rename it and delete it" with test_tabs {
  play(() => {
    ann = joined("ann")
    address = "/manuscripts/{add_manuscript(ann)}"
    expect not joined("bo").open_tab(address).is_visible("Edit this manuscript")
    tab = ann.open_tab(address)
    tab.click("Edit this manuscript")
    tab.type("Title", "The Ely Hours")
    tab.click("Save")
    expect tab.texts(css("h1")) == ["The Ely Hours"]
    tab.click("Edit this manuscript")
    tab.click("Delete")
    tab.click("Delete it")
    expect tab.address() == "/" and tab.count(css(".shelf li")) == 0
  })
}

test "each manuscript's card says how far it has got" with test_tabs {
  play(() => {
    ed = signed_in("admin")
    _ = (add_leaves(ed, "A B C D E F G"), add_manuscript(ed, "A Missal"))
    ed.send(Server.leaves.remove(7, Seen.of(leaf_named("G"))))
    establish(ed, [(1, 2, 1), (3, 4, 1), (4, 5, 3)])
    _ = propose(ed, 5, 6)
    tab = ed.open_tab("/")
    expect tab.texts(css(".shelf h2")) == ["A Missal", "The Ely Psalter"]
    expect tab.texts(css(".summary > *"))
      == ["0 leaves · 0 runs · 0 loose", "6 leaves · 2 runs · 1 loose", "1 open claim"]
    expect (tab.count(css(".miniature i")), tab.count(css(".miniature .missing"))) == (5, 2)
  })
}
