import test_tabs { css }
import server/scenarios { becomes_true }
import ./account { joined, signed_in }
import ./claims
import ./fixtures { accept, add_leaves, establish, propose, stating }
import ./main { play }

with scenarios

test "the queue has each manuscript's open claims, and retests them as others are accepted"
    with test_tabs {
  play(() => {
    (ed, ann) = (signed_in("admin"), joined("ann"))
    tab = ann.open_tab("/review")
    expect tab.is_visible("No claims are waiting.")
    _ = (add_leaves(ed, "A B C"), add_leaves(ed, "D E"), add_leaves(ed, "F"))
    establish(ed, [(1, 2, 1)])
    _ = (propose(ann, 2, 3), propose(ann, 1, 3, 2), propose(ann, 3, 1))
    _ = ann.send(Server.claims.propose(2, stating(5, 4, 3)))
    expect becomes_true(15s, () => tab.texts(css("nav .badge")) == ["4"])
    expect tab.count(css("section")) == 2
    expect tab.count(css(".status", text: "Fits the accepted claims")) == 4

    accept(ed, 2)
    expect becomes_true(15s, () => tab.texts(css("nav .badge")) == ["3"])
    expect tab.texts(css(".claim-link")) == [
      "#3 C comes 2 leaves after A",
      "#4 A comes directly after C",
      "#5 D comes 3 leaves after E",
    ]
    expect tab.texts(css(".status"))
      == ["Already follows from #1 and #2", "Contradicts #1 and #2", "Fits the accepted claims"]
    expect tab.count(css(".status.success")) == 2
    expect tab.texts(css(".status.danger")) == ["Contradicts #1 and #2"]
  })
}

test "a manuscript's table has all its claims, with the open ones first" with test_tabs {
  play(() => {
    ed = signed_in("admin")
    _ = add_leaves(ed, "A B C")
    _ = propose(ed, 2, 1)
    establish(ed, [(1, 2, 1)])
    ed.send(Server.claims.withdraw(propose(ed, 1, 3)))
    _ = propose(ed, 2, 3)
    tab = ed.open_tab("/manuscripts/1/claims")
    expect tab.texts(css("tbody a")).map(text => Text(text.cut(' ').0)) == ["#4", "#1", "#2", "#3"]
    expect tab.texts(css("tbody td:nth-child(2) .badge"))
      == ["Open", "Open", "Accepted", "Withdrawn"]
    expect tab.texts(css("tbody .status")) == ["Fits the accepted claims", "Contradicts #2"]
    expect tab.texts(css(".sections .badge")) == ["2 open"]
  })
}
