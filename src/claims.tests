import calls { Edit, Seen }
import server/scenarios { kill, start }
import ./account { joined }
import ./fixtures { add_leaves, leaf_named, propose, stating, statuses }
import ./leaves
import ./main { play }
import ./people { invited }
import ./workbench
import ./manuscripts

with scenarios

test "a claim has to be about two different leaves that are listed under its manuscript" {
  play(() => {
    ann = joined("ann")
    _ = (add_leaves(ann, "A B"), add_leaves(ann, "C"))
    ann.send(Server.leaves.remove(2, Seen.of(leaf_named("B"))))
    expect propose(ann, 1, 1) fails e and e.message == "Choose two different leaves."
    expect propose(ann, 2, 1) fails e and e.message == "B isn't listed under this manuscript."
    expect propose(ann, 1, 3) fails e and e.message == "C isn't listed under this manuscript."
    expect propose(ann, 1, 4) fails e and e.message == "There's no such leaf."
  })
}

test "only its author can withdraw a claim, and its leaves stay until then" {
  play(() => {
    (ann, (ed, _)) = (joined("ann"), invited("ed", :editor))
    _ = add_leaves(ann, "A B")
    withdrawing = Server.claims.withdraw(propose(ann, 1, 2))
    removing = Server.leaves.remove(2, Seen.of(leaf_named("B")))
    expect ann.send(removing) fails e and e.message.contains("while an open or accepted claim")
    expect ed.send(withdrawing) fails e and e.kind is :forbidden

    ann.send(withdrawing)
    expect ann.send(withdrawing) fails e and e.message == "Claim #1 has already been withdrawn."
    ann.send(removing)
    ann.send(Server.leaves.remove(1, Seen.of(leaf_named("A"))))
    details = ann.send(Server.workbench.get(1)).details
    expect ann.send(Server.manuscripts.delete(1, Seen.of(details))) fails e
      and e.message.contains("kept for the record")
  })
}

test "a scholar can't turn a leaf into another once there's a claim about it" {
  play(() => {
    (ann, (ed, _)) = (joined("ann"), invited("ed", :editor))
    _ = add_leaves(ann, "A B")
    _ = propose(ann, 1, 2)
    annotated = records.LeafDetails { ..leaf_named("B"), notes: "Torn." }
    _ = ann.send(Server.leaves.update(2, Edit.of(leaf_named("B"), annotated)))

    moving = Server.leaves.update(2, Edit.of(annotated, records.LeafDetails {
      ..annotated,
      shelfmark: "MS 9",
    }))

    expect ann.send(moving) fails e and e.kind is :forbidden
    expect ed.send(moving).shelfmark == "MS 9"
  })
}

test "a claim is saved once, even if it's sent again after the server is killed" {
  play(() => {
    ann = joined("ann")
    _ = add_leaves(ann, "A B")
    same_call = ann.with_header("idempotency-key", "k1")
    _ = same_call.send(Server.claims.propose(1, stating(1, 2)))
    kill()
    start([])
    expect same_call.send(Server.claims.propose(1, stating(1, 2))) == 1
    expect statuses(ann) == [:open]
  })
}
