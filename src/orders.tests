// Claims that a leaf came somewhere after another, from their proposal to their retirement.
import calls { Seen }
import tasks
import test_tabs { css }
import server/scenarios { TestClient, kill, start }
import ../share/examples { between_ends, somewhere, unlike_pairs }
import ../share/link { Distance, LeafId }
import ./account { joined, signed_in }
import ./fixtures {
  accept, add_leaves, cells, diamond, establish, established, leaf_id, leaf_named, numbered_names,
  propose, psalter_in_order, sample_with, statuses, tangle, verdict, verhaegen_in_a_gap,
}
import ./leaves
import ./main { play }
import ./manuscripts
import ./people { invited }
import ./rulings

with scenarios

fn verdict_on(scholar: TestClient, later: Str, distance: Distance?, earlier: Str) -> Text {
  verdict(scholar, propose(scholar, leaf_id(scholar, earlier), leaf_id(scholar, later), distance))
}

test "orders are saved and downloaded, and hold their leaves, but make no runs" {
  play(() => {
    ed = psalter_in_order()
    kill()
    start([])
    tally = ed.send(Server.manuscripts.list())[0].tally
    expect (tally.leaves, tally.runs, tally.missing, tally.loose) == (16, 3, 9, 4)
    expect cells(ed, "/downloads/1/claims.csv", [0, 1, 2, 3, 4])[15]
      == "16|Accepted|Calendar|Ashby 1|somewhere"
    expect cells(ed, "/downloads/1/leaves.csv", [0, 4, 5]).has("Calendar||")

    calendar = leaf_id(ed, "Calendar")
    seen = Seen.of(ed.send(Server.leaves.get(calendar)).details)
    expect ed.send(Server.leaves.remove(calendar, seen)) fails e
      and e.message.contains("while an open or accepted claim")
  })
}

test "claims of both kinds are tested against the accepted orders" {
  play(() => {
    ed = psalter_in_order()
    expect verdict_on(ed, "Marlow 8", somewhere, "St Osyth 2") == "Contradicts #5 and #17"
    expect verdict_on(ed, "Calendar", 1, "Marlow 8") == "Contradicts #1, #2, #3, #4 and #16"
    expect verdict_on(ed, "Okafor", somewhere, "Lindqvist") == "Already follows from #7, #8 and #18"
    expect verdict_on(ed, "Marlow 7", somewhere, "Ashby 2") == "Already follows from #2 and #3"
    expect verdict_on(ed, "Ashby 2", somewhere, "Marlow 7") == "Contradicts #2 and #3"
    expect verdict(ed, 14) == "Contradicts #3"
    expect verdict_on(ed, "St Osyth 1", 1, "Marlow 8") == "Fits the accepted claims"

    accept(ed, 25)
    expect ed.send(Server.manuscripts.list())[0].tally.runs == 2 and statuses(ed)[16] is :accepted
    accept(ed, 22)
    expect accept(ed, 20) fails e
      and e.message.starts_with("Claim #20 can't be accepted, since it contradicts")
  })
}

test "a gap of one has room for one leaf, and only a claim that's in the way gives way" {
  play(() => {
    ed = verhaegen_in_a_gap()
    expect verdict(ed, 11) == "Fits the accepted claims"
    expect verdict_on(ed, "Marlow 7", somewhere, "Wrapper") == "Contradicts #3, #16, #17 and #18"
    expect verdict(ed, 12) == "Contradicts #3, #16 and #17"

    before = statuses(ed)
    expect accept(ed, 12, retiring: [2, 17]) fails e
      and e.message.starts_with("Claim #2 isn't in the way of #12")
    expect statuses(ed) == before
    accept(ed, 12, retiring: [17])
    expect statuses(ed)[11] is :accepted and statuses(ed)[16] is :retired
  })
}

test "two free positions aren't room for two joined leaves, unless they're side by side" {
  play(() => {
    ed = signed_in("admin")
    [p, q, r, x, y] = add_leaves(ed, "P Q R X Y") else never
    y_after_x = each(1, 2)
    establish(ed, [(p, q, 2), (q, r, 2), (x, y, y_after_x), (p, x, somewhere)])
    expect verdict(ed, propose(ed, y, r, somewhere))
      == if y_after_x == 1 { "Contradicts #1, #2, #3 and #4" } else { "Fits the accepted claims" }
  })
}

test "of two opposite orders that are accepted at the same moment, just one is, and is named" {
  play(() => {
    simulate(only: [], () => {
      editors = [diamond(), invited("ed", :editor).0]
      ids = [propose(editors[0], 2, 3, somewhere), propose(editors[1], 3, 2, somewhere)]
      expect ids.all(id => verdict(editors[0], id) == "Fits the accepted claims")
      refusals = tasks.map_index(2, i => {
        accept(editors[i], ids[i]) catch e { return e.message }
        ""
      })

      (won, lost) = if refusals[0].is_empty() { (0, 1) } else { (1, 0) }
      expect refusals[won].is_empty()
      expect refusals[lost]
        == "Claim #{ids[lost]} can't be accepted, since it contradicts #{ids[won]}."
      expect statuses(editors[0])[4 + won] is :accepted and statuses(editors[0])[4 + lost] is :open
    })
  })
}

test "an order and its book are saved together or not at all, even if the server crashes" {
  play(() => {
    ed = diamond()
    accepting = Server.rulings.accept(propose(ed, 3, 2, somewhere), [], "")
    same_call = ed.with_header("idempotency-key", "k1")
    _ = simulate(() => same_call.post_call(accepting))
    same_call.send(accepting)
    expect verdict(ed, propose(ed, 2, 3, somewhere)) == "Contradicts #5"
  })
}

test "distances that are accepted while there are no orders still count once there are again" {
  play(() => {
    ed = established("A B C", [(1, 2, somewhere)])
    accept(ed, propose(ed, 2, 1, 2), retiring: [1])
    establish(ed, [(2, 3, somewhere), (3, 1, somewhere)])
    expect verdict(ed, propose(ed, 1, 3, somewhere)) == "Contradicts #4"
  })
}

test "a claim that's too tangled isn't accepted, and stops no retirement and no restart" {
  play(() => {
    (ed, id) = tangle()
    expect verdict(joined("ann"), id) == "Too tangled to test"
    for retiring in [List<Int>(), [1]] {
      expect accept(ed, id, retiring: retiring) fails e
        and e.message == "Claim #{id} can't be accepted, since it's too tangled to test."
    }

    kill()
    start([])
    ed.send(Server.rulings.retire(1, "A misreading."))
    accept(ed, id)
  })
}

// ## Through the page

test "an order is tested as it's typed, and can be withdrawn and proposed again" with test_tabs {
  play(() => {
    ed = psalter_in_order()
    (sale, litany) = (leaf_id(ed, "Sale leaf"), leaf_id(ed, "Litany"))
    tab = joined("ann").open_tab("/manuscripts/1/new-claim?earlier={sale}&later={litany}")
    tab.type("How many leaves later", "9000")
    tab.click("Somewhere after")
    expect tab.texts(css(".preview :is(h2, h3)"))
      == ["Litany comes somewhere after Sale leaf", "Already follows from #19"]
    expect tab.texts(css(".between")) == ["Distance unknown"]
    tab.click("Swap leaves")
    expect tab.texts(css("h3")) == ["Contradicts #19"]

    tab.type("Evidence", "The litany opens some psalters.")
    tab.click("Propose it")
    expect tab.texts(css("h1")) == ["Sale leaf comes somewhere after Litany"]
    tab.click("Withdraw")
    tab.click("Withdraw it")
    tab.click("Propose it again")
    expect tab.address()
      == "/manuscripts/1/new-claim?earlier={litany}&later={sale}&how_far=somewhere"
    expect tab.texts(css(".preview h2")) == ["Sale leaf comes somewhere after Litany"]
    tab.click("At a known distance")
    expect tab.texts(css(".preview h2")) == ["Sale leaf comes directly after Litany"]
  })
}

test "in the sample, Ashby 1 can come somewhere after Calendar" with test_tabs {
  play(() => {
    tab = sample_with([]).open_tab("/manuscripts/1/new-claim")
    tab.type("Earlier leaf", "Calendar")
    tab.type("Later leaf", "Ashby 1")
    tab.press("tab")
    tab.click("Somewhere after")
    expect tab.texts(css("h3")) == ["Fits the accepted claims"]
    expect tab.is_visible("It would put these two leaves in order, but would join no runs.")
  })
}

test "a contradiction that takes an order says why in a sentence" with test_tabs {
  play(() => {
    ed = signed_in("admin")
    [p, q, r, x, y, z, w] = add_leaves(ed, "P Q R X Y Z W") else never
    establish(ed, [(p, q, 2), (q, r, 2), (x, y, 1), (p, x, somewhere)])
    establish(ed, [(p, z, somewhere), (z, q, somewhere), (z, w, somewhere)])
    tab = ed.open_tab("/manuscripts/1")
    for (id, why) in [
      (propose(ed, y, p, 3), "The order would go in a circle, since these claims put P before Y."),
      (
        propose(ed, p, w, 1),
        "There's no room for it, since these claims put W at least 2 leaves after P.",
      ),
      (propose(ed, z, q, 3), "These claims put Q at most 1 leaf after Z."),
      (
        propose(ed, w, q, somewhere),
        "There's no room for it, since these claims put Q no later than W.",
      ),
      (
        propose(ed, x, q, somewhere),
        "There's no room for it, since X and Z would have to share 1 position.",
      ),
    ] {
      tab.visit("/claims/{id}")
      expect tab.texts(css(".clash-text")) == [why] and tab.count(css(".chart")) == 0
    }

    ed.send(Server.rulings.retire(6, "A misreading."))
    tab.visit("/claims/{propose(ed, y, r, somewhere)}")
    expect tab.texts(css(".clash-text")) == [
      "There's no room for it, since however they're arranged, two of Q, X and Y would be in the same position.",
    ]
  })
}

test "leaves that overfill a gap are said to have to share its positions" with test_tabs {
  play(() => {
    ed = signed_in("admin")
    [p, q, x, y, z] = add_leaves(ed, "P Q X Y Z") else never
    establish(ed, [(p, q, 3), (p, x, somewhere), (p, y, somewhere), (p, z, somewhere)])
    establish(ed, [(x, q, somewhere), (y, q, somewhere)])
    tab = ed.open_tab("/claims/{propose(ed, z, q, somewhere)}")
    expect tab.texts(css(".clash-text"))
      == ["There's no room for it, since X, Y and Z would have to share 2 positions."]
  })
}

test "a seventh pair in two gaps of seven lists all 22 claims that it contradicts" with test_tabs {
  play(() => {
    ed = established(numbered_names(17), between_ends([7, 7], [2].repeat(7))[..22])
    tab = ed.open_tab("/claims/{propose(ed, 17, 3, somewhere)}")
    expect tab.texts(css("h3")) == ["Contradicts #1, #2, #3, #4, #5, #6, #7, #8 and 14 more"]
    expect tab.count(css(".named li")) == 22
  })
}

test "a distance that distances alone rule out is still drawn" with test_tabs {
  play(() => {
    tab = psalter_in_order().open_tab("/claims/14")
    expect tab.texts(css("h3")) == ["Contradicts #3"]
    expect tab.texts(css(".slot:has(.marked) b")) == ["Ashby 2", "Tolland"]
  })
}

test "ticking a claim of one set shows the next set" with test_tabs {
  play(() => {
    ed = diamond()
    tab = ed.open_tab("/claims/{propose(ed, 4, 1, somewhere)}")
    expect tab.texts(css("h3")) == ["Contradicts #1 and #3"] and tab.is_disabled("Accept")
    tab.click("Retire #1: B comes somewhere after A")
    expect tab.texts(css(".ruling h3")) == ["Contradicts #2 and #4"]
    tab.click("Retire #4: D comes somewhere after C")
    tab.type("Reason", "A misreading.")
    tab.click("Accept, and retire #1 and #4")
    expect statuses(ed) == [:retired, :accepted, :accepted, :retired, :accepted]
  })
}

test "an order's screen says what it would rule out, and later what else supports it"
    with test_tabs {
  play(() => {
    ed = diamond()
    _ = (
      propose(ed, 2, 3, somewhere),
      propose(ed, 3, 2, 4),
      propose(ed, 1, 4, 3),
      propose(ed, 4, 1),
    )
    tab = ed.open_tab("/claims/5")
    expect tab.texts(css(".rivals a")) == ["#6 B comes 4 leaves after C"]
    tab.click("Accept")
    expect tab.is_visible("Nothing else puts these two leaves in this order.")
    tab.visit("/claims/2")
    expect tab.is_visible("This also follows from #1 and #5, so the order would hold without it.")
    tab.visit("/leaves/2")
    expect tab.has_text(css(".placement"), "at no known distance")
  })
}

test "a claim that's too tangled says so, and can only be rejected" with test_tabs {
  play(() => {
    (ed, id) = tangle()
    tab = ed.open_tab("/manuscripts/1/claims")
    expect tab.texts(css("tbody .status.warning")) == ["Too tangled to test"]
    tab.visit("/claims/{id}")
    expect tab.texts(css("h3")) == ["Too tangled to test"]
    expect tab.is_disabled("Accept") and tab.count(css(".ruling input")) == 0
    tab.type("Reason", "It can't be tested.")
    tab.click("Reject")
    expect statuses(ed).last() is some(:rejected)
  })
}

test "a claim that fits can be accepted, though an open one is too tangled to compare with it"
    with test_tabs {
  play(() => {
    (ed, _) = tangle()
    [y, z] = ["Y", "Z"].map(name => ed.send(Server.leaves.add(1, leaf_named(name)))) else never
    tab = ed.open_tab("/claims/{propose(ed, y, z)}")
    expect tab.texts(css("h3")) == ["Fits the accepted claims"]
    expect tab.is_visible("It would make one run, Y to Z, of 2 leaves.")
    expect tab.is_visible("Some open claims were too tangled to compare with this one.")
    tab.click("Accept")
    expect statuses(ed).last() is some(:accepted)
  })
}
