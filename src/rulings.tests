import tasks
import test_tabs { css }
import server/scenarios { TestClient, anonymous, becomes_true, kill, start, wait }
import ./account { joined, signed_in }
import ./fixtures {
  accept, add_leaves, establish, established, numbered_names, propose, sample_with, stating,
  statuses, verdict,
}
import ./main { play }
import ./people { invited }
import ./claims
import ./sample

with scenarios

test "a contradictory claim is refused, in words that name the claims behind that" {
  play(() => {
    ed = established("A B C D E", [(1, 2, 1), (2, 3, 2), (3, 4, 1)])
    expect accept(ed, propose(ed, 1, 3, 4)) fails e
      and e.message == "Claim #4 can't be accepted, since it contradicts #1 and #2."
    expect accept(ed, propose(ed, 5, 4, 1)) fails e
      and e.message == "Claim #5 can't be accepted, since it contradicts #3."
    accept(ed, propose(ed, 2, 5, 1))
    expect statuses(ed) == [:accepted, :accepted, :accepted, :open, :open, :accepted]
  })
}

test "of conflicting claims that three editors accept at the same moment, just one is accepted" {
  play(() => {
    simulate(only: [], () => {
      editors = [signed_in("admin"), invited("ed", :editor).0, invited("flo", :editor).0]
      _ = add_leaves(editors[0], "A B C D")
      ids = [propose(editors[0], 1, 2), propose(editors[1], 1, 3), propose(editors[2], 1, 4)]
      replies = tasks.map_index(3, i => editors[i].post_call(Server.rulings.accept(ids[i], [], "")))
      expect replies.count(reply => reply.status() == 200) == 1
      expect statuses(editors[0]).count(status => status is :accepted) == 1
    })
  })
}

test "claims that only conflict all together can't all be accepted at the same moment" {
  play(() => {
    simulate(only: [], () => {
      editors = [signed_in("admin"), invited("ed", :editor).0, invited("flo", :editor).0]
      _ = add_leaves(editors[0], "A B C")
      ring = [propose(editors[0], 1, 2), propose(editors[1], 2, 3), propose(editors[2], 3, 1)]
      replies =
        tasks.map_index(3, i => editors[i].post_call(Server.rulings.accept(ring[i], [], "")))
      expect replies.count(reply => reply.status() == 200) == 2
      expect statuses(editors[0]).count(status => status is :accepted) == 2
    })
  })
}

test "of two claims that would each replace a third, just one does" {
  play(() => {
    ed = established("A B", [(1, 2, 1)])
    rivals =
      [propose(ed, 1, 2, 2), propose(ed, 1, 2, 3)].map(id => Server.rulings.accept(id, [1], "So."))
    won = simulate(only: [], () => tasks.map_index(2, i => ed.post_call(rivals[i]).status() == 200))
    expect won[0] != won[1]
    expect statuses(ed)
      == if won[0] { [:retired, :accepted, :open] } else { [:retired, :open, :accepted] }
  })
}

test "a claim that's accepted, rejected and withdrawn at the same moment is just one of those" {
  play(() => {
    ed = signed_in("admin")
    _ = add_leaves(ed, "A B")
    id = propose(ed, 1, 2)
    moves = [
      Server.rulings.accept(id, [], ""),
      Server.rulings.reject(id, "No."),
      Server.claims.withdraw(id),
    ]
    won = simulate(only: [], () => tasks.map_index(3, i => ed.post_call(moves[i]).status() == 200))
    status = statuses(ed)[0]
    expect status is not :open
      and won == [status is :accepted, status is :rejected, status is :withdrawn]
  })
}

test "older claims are only retired for a new one if that's then accepted" {
  play(() => {
    ed = established("A B C", [(1, 2, 1), (2, 3, 1), (1, 3, 2)])
    challenge = propose(ed, 1, 3, 5)
    expect accept(ed, challenge, retiring: [3]) fails e
      and e.message.ends_with("contradicts #1 and #2.")
    expect ed.send(Server.rulings.accept(challenge, [3, 2], " ")) fails e
      and e.message == "Give a reason, for the record."
    expect statuses(ed) == [:accepted, :accepted, :accepted, :open]

    accept(ed, challenge, retiring: [3, 2])
    kill()
    start([])
    expect statuses(ed) == [:accepted, :retired, :retired, :accepted]
  })
}

test "a replacement is saved whole or not at all, even if the server crashes or its disk fails" {
  play(() => {
    ed = established("A B", [(1, 2, 1)])
    replacing = Server.rulings.accept(propose(ed, 2, 1), [1], "A misreading.")
    same_call = ed.with_header("idempotency-key", "k1")
    _ = simulate(() => same_call.post_call(replacing))
    expect statuses(ed) == [:accepted, :open] or statuses(ed) == [:retired, :accepted]
    same_call.send(replacing)
    expect statuses(ed) == [:retired, :accepted]
  })
}

test "nothing is retired for a claim that no longer needs it, or from another manuscript" {
  play(() => {
    ed = signed_in("admin")
    _ = (add_leaves(ed, "A B C"), add_leaves(ed, "D E"))
    establish(ed, [(1, 2, 1), (2, 3, 1)])
    accept(ed, ed.send(Server.claims.propose(2, stating(4, 5))))
    challenge = propose(ed, 1, 3, 5)
    expect accept(ed, challenge, retiring: [1, 3]) fails e
      and e.message.contains("another manuscript")
    ed.send(Server.rulings.retire(2, "A misreading."))
    expect accept(ed, challenge, retiring: [1]) fails e
      and e.message.contains("no longer contradicts")
    expect statuses(ed) == [:accepted, :retired, :open]
  })
}

test "in the sample, #15 can only replace the claims that are in its way" {
  play(() => {
    ed = signed_in("admin")
    _ = ed.send(Server.sample.load())
    before = statuses(ed)

    // #8 is in another run, and #5 is in the same run but has no part in the clash.
    for bystander in [8, 5] {
      expect accept(ed, 15, retiring: [7, bystander]) fails e
        and e.message
          == "Claim #{bystander} isn't in the way of #15, so it can't be retired in its favor."
    }

    expect statuses(ed) == before
    retiring = each([6], [7], [7, 6])
    accept(ed, 15, retiring: retiring)
    for i, status in statuses(ed) {
      id = i + 1
      expect status
        == if id == 15 { :accepted } else if retiring.has(id) { :retired } else { before[i] }
    }
  })
}

test "in the sample, #14 only contradicts #3, and can only replace that" with test_tabs {
  play(() => {
    ed = signed_in("admin")
    _ = ed.send(Server.sample.load())
    expect [13, 14, 15].map(id => verdict(ed, id))
      == ["Already follows from #1 and #2", "Contradicts #3", "Contradicts #6 and #7"]
    tab = ed.open_tab("/claims/14")
    expect tab.texts(css("h3")) == ["Contradicts #3"] and tab.count(css(".ruling input")) == 1
    expect tab.texts(css(".slot:has(.marked) b")) == ["Ashby 2", "Tolland"]
    expect tab.is_visible("It would put Ashby 2 and Tolland in the same position.")

    before = statuses(ed)
    expect accept(ed, 14, retiring: [2, 3]) fails e
      and e.message.starts_with("Claim #2 isn't in the way of #14")
    expect statuses(ed) == before
    accept(ed, 14, retiring: [3])
    expect statuses(ed)[1..3] == [:accepted, :retired]
  })
}

test "a claim that folds a run on itself only contradicts the claims that the fold needs"
    with test_tabs {
  play(() => {
    ed = established(numbered_names(8), List.filled_by(7, i => (i + 1, i + 2, 1)))
    ids = [propose(ed, 1, 8), propose(ed, 1, 8, 2), propose(ed, 1, 8, 6)]
    expect ids.map(id => verdict(ed, id)) == [
      "Contradicts #1 and #7",
      "Contradicts #1, #2, #6 and #7",
      "Contradicts #1, #2, #3, #4, #5, #6 and #7",
    ]

    tab = ed.open_tab("/claims/{ids[0]}")
    expect tab.is_visible("Clash 1 of 2")
    expect tab.is_visible("It would put L1 and L7 in the same position.")
    tab.click("Next clash")
    expect tab.is_visible("It would put L2 and L8 in the same position.")

    expect accept(ed, ids[0]) fails e and e.message.ends_with("contradicts #1 and #7.")
    expect accept(ed, ids[0], retiring: [1, 4, 7]) fails e
      and e.message.starts_with("Claim #4 isn't in the way")
    accept(ed, ids[0], retiring: [1, 7])
  })
}

test "a claim that lays one run on another only contradicts the claims next to its leaves" {
  play(() => {
    ed = signed_in("admin")
    _ = add_leaves(ed, "A1 A2 A3 A4 A5 B1 B2 B3 B4 B5")
    for first in [1, 6] {
      establish(ed, List.filled_by(4, i => (first + i, first + i + 1, 1)))
    }

    id = propose(ed, 3, 9)
    expect verdict(ed, id) == "Contradicts #3 and #7"
    accept(ed, id, retiring: [3, 7])
  })
}

test "a claim isn't retired if its own contradiction has gone, though another is left" {
  play(() => {
    ed = established("A B C", [(1, 2, 1), (2, 3, 1), (1, 3, 2)])
    challenge = propose(ed, 1, 3, 5)
    ed.send(Server.rulings.retire(1, "A misreading."))
    expect accept(ed, challenge, retiring: [2, 3]) fails e
      and e.message.starts_with("Claim #2 isn't in the way of #4")
    expect statuses(ed) == [:retired, :accepted, :accepted, :open]
  })
}

test "a ruling that comes too late is refused, and says what has happened" {
  play(() => {
    ed = established("A B", [(1, 2, 1)])
    expect ed.send(Server.rulings.reject(1, "No.")) fails e
      and e.message == "Claim #1 has already been accepted."
    ed.send(Server.rulings.retire(1, "No."))
    expect accept(ed, 1) fails e and e.message == "Claim #1 has already been retired."
    expect ed.send(Server.rulings.retire(1, "No.")) fails e
      and e.message == "Claim #1 has already been retired."
    expect ed.send(Server.rulings.reject(propose(ed, 1, 2), "")) fails e
      and e.message.starts_with("Give a reason")
  })
}

test "in the sample, neither open #11 nor rejected #10 can be retired" {
  play(() => {
    ed = sample_with([])
    before = statuses(ed)
    for id in [11, 10] {
      expect ed.send(Server.rulings.retire(id, "A misreading.")) fails e
        and e.message == "Claim #{id} can't be retired, since it hasn't been accepted."
    }

    expect statuses(ed) == before
  })
}

test "a scholar can't rule on a claim, even their own, and nor can an editor who has been demoted" {
  play(() => {
    (admin, ann, (ed, ed_id)) = (signed_in("admin"), joined("ann"), invited("ed", :editor))
    _ = add_leaves(ann, "A B C")
    accept(ed, propose(ann, 1, 2))
    id = propose(ann, 2, 3)
    admin.send(Server.people.set_role(ed_id, :scholar))
    for call in [
      Server.rulings.accept(id, [], ""),
      Server.rulings.reject(id, "No."),
      Server.rulings.retire(1, "No."),
    ] {
      expect ann.send(call) fails e and e.kind is :forbidden
      expect ed.send(call) fails e and e.kind is :forbidden
      expect anonymous().send(call) fails e and e.kind is :signed_out
    }

    expect statuses(ann) == [:accepted, :open]
  })
}

// ## Through the page

test "an editor accepts one claim, rejects another, and retires the first" with test_tabs {
  play(() => {
    (ann, (ed, _)) = (joined("ann"), invited("ed", :editor))
    _ = add_leaves(ann, "A B C")
    _ = (propose(ann, 1, 2), propose(ann, 2, 3))
    expect not ann.open_tab("/claims/1").is_visible("Accept")
    tab = ed.open_tab("/claims/1")
    tab.click("Accept")
    expect not ann.open_tab("/claims/1").is_visible("Retire")

    tab.visit("/claims/2")
    tab.click("Reject")
    expect tab.is_visible("Give a reason, for the record.")
    tab.type("Reason", "The ruling differs.")
    tab.click("Reject")
    expect tab.texts(css(".record p"))
      == ["Proposed by ann account 2", "Rejected by ed account 3 editor", "The ruling differs."]

    tab.visit("/claims/1")
    tab.click("Retire")
    tab.type("Reason", "A misreading.")
    tab.click("Retire it")
    expect tab.texts(css(".record p")) == [
      "Proposed by ann account 2",
      "Accepted by ed account 3 editor",
      "Retired by ed account 3 editor",
      "A misreading.",
    ]
    expect statuses(ann) == [:retired, :rejected]
  })
}

test "a contradictory claim can be accepted once enough older ones are ticked" with test_tabs {
  play(() => {
    ed = established("A B C", [(1, 2, 1), (2, 3, 1), (1, 3, 2)])
    tab = ed.open_tab("/claims/{propose(ed, 1, 3, 5)}")
    expect tab.is_disabled("Accept") and tab.count(css(".ruling input")) == 1

    tab.click("Retire #3: C comes 2 leaves after A")
    expect tab.texts(css(".ruling h3")) == ["Contradicts #1 and #2"]
    expect tab.is_disabled("Accept, and retire #3")
    tab.click("Retire #2: C comes directly after B")
    expect tab.texts(css(".ruling h3")) == ["Fits the accepted claims"]
    tab.type("Reason", "Three leaves were cut out.")
    tab.click("Accept, and retire #2 and #3")
    expect statuses(ed) == [:accepted, :retired, :retired, :accepted]
    tab.visit("/claims/2")
    expect tab.texts(css(".record p")).has("Retired by Admin account 1 admin in favor of #4")
  })
}

test "of two editors who each see their claim fit, the second is told what it now contradicts"
    with test_tabs {
  play(() => {
    (admin, (ed, _)) = (signed_in("admin"), invited("ed", :editor))
    _ = add_leaves(ed, "A B C")
    _ = (propose(ed, 1, 2), propose(ed, 1, 3))
    (first, second) = (admin.open_tab("/claims/1"), ed.open_tab("/claims/2"))

    // The second click comes first, on a slow connection, and is overtaken.
    second.set_network(:late_request(2s))
    second.click("Accept")
    first.click("Accept")
    expect becomes_true(
      10s,
      () => second.is_visible("Claim #2 can't be accepted, since it contradicts #1."),
    )
    expect becomes_true(15s, () => second.texts(css("h3")) == ["Contradicts #1"])
    expect statuses(ed) == [:accepted, :open]
  })
}

test "a claim is accepted with no complaint, even if the first reply is lost" with test_tabs {
  play(() => {
    ed = signed_in("admin")
    _ = add_leaves(ed, "A B")
    tab = ed.open_tab("/claims/{propose(ed, 1, 2)}")
    tab.set_network(each(:lost_request(1), :lost_reply(1)))
    tab.click("Accept")
    wait(45s)
    expect statuses(ed) == [:accepted] and not tab.has_text(css("body"), "already")
  })
}

test "a ticked claim isn't retired if another editor has cleared the way meanwhile" with test_tabs {
  play(() => {
    (admin, (ed, _)) = (signed_in("admin"), invited("ed", :editor))
    _ = add_leaves(ed, "A B C")
    establish(ed, [(1, 2, 1), (2, 3, 1)])
    tab = ed.open_tab("/claims/{propose(ed, 1, 3, 5)}")
    tab.click("Retire #1: B comes directly after A")
    admin.send(Server.rulings.retire(2, "A misreading."))
    expect becomes_true(15s, () => tab.is_visible("Accept"))
    tab.click("Accept")
    expect statuses(ed) == [:accepted, :retired, :accepted]
  })
}

test "a tick goes once another tick has put its claim out of the way" with test_tabs {
  play(() => {
    ed = established("A B C", [(1, 2, 1), (1, 2, 1), (2, 3, 1)])
    tab = ed.open_tab("/claims/{propose(ed, 1, 3, 5)}")
    tab.click("Retire #1: B comes directly after A")
    tab.click("Retire #2: B comes directly after A")
    expect not tab.is_disabled("Accept, and retire #1 and #2")
    tab.click("Retire #3: C comes directly after B")
    expect not tab.is_visible("Retire #2: B comes directly after A")
    tab.type("Reason", "Three leaves were cut out.")
    tab.click("Accept, and retire #1 and #3")
    expect statuses(ed) == [:retired, :accepted, :retired, :accepted]
  })
}
