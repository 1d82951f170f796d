import test_tabs { css }
import server/scenarios { wait }
import ./account { joined, signed_in }
import ./fixtures { accept, add_leaves, propose }
import ./main { play }

with scenarios

test "the history has every proposal and ruling, with the newest first" with test_tabs {
  play(() => {
    (ed, ann) = (signed_in("admin"), joined("ann"))
    _ = add_leaves(ann, "A B")
    _ = (propose(ann, 1, 2), propose(ann, 2, 1))
    wait(1h)
    accept(ed, 2)
    wait(1h)
    accept(ed, 1, retiring: [2])

    tab = ann.open_tab("/manuscripts/1/history")
    expect tab.texts(css(".history .claim-link b")) == ["#1", "#2", "#2", "#2", "#1"]
    expect tab.texts(css(".history p:not(.reason)")) == [
      "Accepted by Admin account 1 admin",
      "Retired by Admin account 1 admin in favor of #1",
      "Accepted by Admin account 1 admin",
      "Proposed by ann account 2",
      "Proposed by ann account 2",
    ]
    expect tab.texts(css(".history small"))[2].contains("10:00")
  })
}

test "a long history is in pages" with test_tabs {
  play(() => {
    ann = joined("ann")
    _ = add_leaves(ann, "A B")
    for distance in 1..=52 { _ = propose(ann, 1, 2, distance) }
    tab = ann.open_tab("/manuscripts/1/history")
    expect tab.texts(css(".claim-link b")).last() == "#3"
    tab.click("Next page")
    expect tab.texts(css(".claim-link b")) == ["#2", "#1"]
  })
}
