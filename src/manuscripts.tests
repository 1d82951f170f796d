import test_tabs { css, open_tab }
import server/scenarios { anonymous }
import ./account { join_by_form, joined }
import ./fixtures { add_manuscript }
import ./main { play }

with scenarios

test "a newcomer adds a manuscript, and everyone who is signed in sees it" with test_tabs {
  play(() => {
    tab = open_tab("/")
    join_by_form(tab, "ann")
    expect tab.has_text(css(".empty"), "There are no manuscripts yet.")
    tab.click("Add a manuscript")
    tab.type("Title", " ")
    tab.click("Add")
    expect tab.is_visible("Enter a title of up to 120 characters.")
    tab.type("Title", "The Ely Psalter")
    tab.click("Add")

    expect joined("bo").open_tab("/").texts(css(".shelf h2")) == ["The Ely Psalter"]
    expect anonymous().send(Server.manuscripts.list()) fails e and e.kind is :signed_out
  })
}

test "whoever added a manuscript can rename it and delete it" with test_tabs {
  play(() => {
    ann = joined("ann")
    address = "/manuscripts/{add_manuscript(ann)}"
    expect not joined("bo").open_tab(address).is_visible("Edit this manuscript")
    tab = ann.open_tab(address)
    tab.click("Edit this manuscript")
    tab.type("Title", "The Ely Hours")
    tab.click("Save")
    expect tab.texts(css("h1")) == ["The Ely Hours"]
    tab.click("Edit this manuscript")
    tab.click("Delete")
    tab.click("Delete it")
    expect tab.address() == "/" and tab.count(css(".shelf li")) == 0
  })
}
