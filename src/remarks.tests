import test_tabs { css }
import server/scenarios { becomes_true }
import ./account { joined, signed_in }
import ./fixtures { add_leaves, propose }
import ./main { play }

with scenarios

test "scholars discuss a claim, and each can remove only their own remarks" with test_tabs {
  play(() => {
    (ann, bo) = (joined("ann"), joined("bo"))
    _ = add_leaves(ann, "A B")
    _ = (propose(ann, 1, 2), propose(ann, 2, 1))
    ann.send(Server.remarks.add(2, "About another claim."))
    tab = bo.open_tab("/claims/1")
    tab.type("Your remark", "The ruling differs.")
    tab.click("Add remark")
    ann.send(Server.remarks.add(1, "It changes with the quire."))
    both: List<Text> = ["The ruling differs.", "It changes with the quire."]
    expect becomes_true(15s, () => tab.texts(css(".discussion p")) == both)

    expect not tab.is_visible("Remove the remark by account 2: ann")
    removing = Server.remarks.remove(1, ann.send(Server.remarks.list(1))[1].id)
    expect bo.send(removing) fails e and e.kind is :forbidden
    tab.click("Remove the remark by account 3: bo")
    tab.click("Remove it")
    signed_in("admin").send(removing)
    expect ann.send(Server.remarks.list(1)).is_empty()
    expect ann.send(Server.remarks.add(3, "Too soon.")) fails e and e.kind is :not_found
  })
}
