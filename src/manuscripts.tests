import test_tabs { css, open_tab }
import server/scenarios { anonymous }
import ./account { join_by_form, joined }
import ./main { play }

with scenarios

test "a newcomer adds a manuscript, and everyone who is signed in sees it" with test_tabs {
  play(() => {
    tab = open_tab("/")
    join_by_form(tab, "ann")
    expect tab.has_text(css(".empty"), "There are no manuscripts yet.")
    tab.click("Add a manuscript")
    tab.type("Title", " ")
    tab.click("Add")
    expect tab.is_visible("Enter a title of up to 120 characters.")
    tab.type("Title", "The Ely Psalter")
    tab.click("Add")

    expect joined("bo").open_tab("/").texts(css(".shelf h2")) == ["The Ely Psalter"]
    expect anonymous().send(Server.manuscripts.list()) fails e and e.kind is :signed_out
  })
}
