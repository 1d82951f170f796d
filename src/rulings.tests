import tasks
import server/scenarios { anonymous, kill, start }
import ./account { joined, signed_in }
import ./fixtures { accept, add_leaves, establish, propose, stating, statuses }
import ./main { play }
import ./people { invited }
import ./claims

with scenarios

test "a contradictory claim is refused, in words that name the claims behind that" {
  play(() => {
    ed = signed_in("admin")
    _ = add_leaves(ed, "A B C D E")
    establish(ed, [(1, 2, 1), (2, 3, 2), (3, 4, 1)])
    expect accept(ed, propose(ed, 1, 3, 2)) fails e
      and e.message == "Claim #4 can't be accepted, since it contradicts #1 and #2."
    expect accept(ed, propose(ed, 5, 4, 1)) fails e
      and e.message == "Claim #5 can't be accepted, since it contradicts #3."
    accept(ed, propose(ed, 2, 5, 1))
    expect statuses(ed) == [:accepted, :accepted, :accepted, :open, :open, :accepted]
  })
}

test "of conflicting claims that three editors accept at the same moment, just one is accepted" {
  play(() => {
    simulate(only: [], () => {
      editors = [signed_in("admin"), invited("ed", :editor).0, invited("flo", :editor).0]
      _ = add_leaves(editors[0], "A B C D")
      ids = [propose(editors[0], 1, 2), propose(editors[1], 1, 3), propose(editors[2], 1, 4)]
      replies = tasks.map_index(3, i => editors[i].post_call(Server.rulings.accept(ids[i], [], "")))
      expect replies.count(reply => reply.status() == 200) == 1
      expect statuses(editors[0]).count(status => status is :accepted) == 1
    })
  })
}

test "claims that only conflict all together can't all be accepted at the same moment" {
  play(() => {
    simulate(only: [], () => {
      editors = [signed_in("admin"), invited("ed", :editor).0, invited("flo", :editor).0]
      _ = add_leaves(editors[0], "A B C")
      ring = [propose(editors[0], 1, 2), propose(editors[1], 2, 3), propose(editors[2], 3, 1)]
      replies =
        tasks.map_index(3, i => editors[i].post_call(Server.rulings.accept(ring[i], [], "")))
      expect replies.count(reply => reply.status() == 200) == 2
      expect statuses(editors[0]).count(status => status is :accepted) == 2
    })
  })
}

test "older claims are only retired for a new one if that's then accepted" {
  play(() => {
    ed = signed_in("admin")
    _ = add_leaves(ed, "A B C")
    establish(ed, [(1, 2, 1), (2, 3, 1), (1, 3, 2)])
    challenge = propose(ed, 1, 3, 5)
    expect accept(ed, challenge, retiring: [3]) fails e
      and e.message.ends_with("contradicts #1 and #2.")
    expect ed.send(Server.rulings.accept(challenge, [3, 2], " ")) fails e
      and e.message == "Give a reason, for the record."
    expect statuses(ed) == [:accepted, :accepted, :accepted, :open]

    accept(ed, challenge, retiring: [3, 2])
    kill()
    start([])
    expect statuses(ed) == [:accepted, :retired, :retired, :accepted]
  })
}

test "a replacement is saved whole or not at all, even if the server crashes or its disk fails" {
  play(() => {
    ed = signed_in("admin")
    _ = add_leaves(ed, "A B")
    establish(ed, [(1, 2, 1)])
    replacing = Server.rulings.accept(propose(ed, 2, 1), [1], "A misreading.")
    same_call = ed.with_header("idempotency-key", "k1")
    _ = simulate(() => same_call.post_call(replacing))
    expect statuses(ed) == [:accepted, :open] or statuses(ed) == [:retired, :accepted]
    same_call.send(replacing)
    expect statuses(ed) == [:retired, :accepted]
  })
}

test "nothing is retired for a claim that no longer needs it, or from another manuscript" {
  play(() => {
    ed = signed_in("admin")
    _ = (add_leaves(ed, "A B C"), add_leaves(ed, "D E"))
    establish(ed, [(1, 2, 1), (2, 3, 1)])
    accept(ed, ed.send(Server.claims.propose(2, stating(4, 5))))
    challenge = propose(ed, 1, 3, 5)
    expect accept(ed, challenge, retiring: [1, 3]) fails e
      and e.message.contains("another manuscript")
    ed.send(Server.rulings.retire(2, "A misreading."))
    expect accept(ed, challenge, retiring: [1]) fails e
      and e.message.contains("no longer contradicts")
    expect statuses(ed) == [:accepted, :retired, :open]
  })
}

test "a ruling that comes too late is refused, and says what has happened" {
  play(() => {
    ed = signed_in("admin")
    _ = add_leaves(ed, "A B")
    establish(ed, [(1, 2, 1)])
    expect ed.send(Server.rulings.reject(1, "No.")) fails e
      and e.message == "Claim #1 has already been accepted."
    ed.send(Server.rulings.retire(1, "No."))
    expect accept(ed, 1) fails e and e.message == "Claim #1 has already been retired."
    expect ed.send(Server.rulings.retire(1, "No.")) fails e
      and e.message == "Claim #1 has already been retired."
    expect ed.send(Server.rulings.reject(propose(ed, 1, 2), "")) fails e
      and e.message.starts_with("Give a reason")
  })
}

test "a scholar can't rule on a claim, even their own, and nor can an editor who has been demoted" {
  play(() => {
    (admin, ann, (ed, ed_id)) = (signed_in("admin"), joined("ann"), invited("ed", :editor))
    _ = add_leaves(ann, "A B C")
    accept(ed, propose(ann, 1, 2))
    id = propose(ann, 2, 3)
    admin.send(Server.people.set_role(ed_id, :scholar))
    for call in [
      Server.rulings.accept(id, [], ""),
      Server.rulings.reject(id, "No."),
      Server.rulings.retire(1, "No."),
    ] {
      expect ann.send(call) fails e and e.kind is :forbidden
      expect ed.send(call) fails e and e.kind is :forbidden
      expect anonymous().send(call) fails e and e.kind is :signed_out
    }

    expect statuses(ann) == [:accepted, :open]
  })
}
