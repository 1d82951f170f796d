import calls { Edit, Seen }
import tasks
import test_tabs { BrowserTab, css }
import server/scenarios { kill, start }
import ./account { joined, signed_in }
import ./fixtures {
  add_leaves, add_manuscript, drawn, established, leaf_named, propose, sample_with, stating,
  statuses,
}
import ./leaves
import ./main { play }
import ./people { invited }
import ./workbench
import ./manuscripts

with scenarios

test "a claim has to be about two different leaves that are listed under its manuscript" {
  play(() => {
    ann = joined("ann")
    _ = (add_leaves(ann, "A B"), add_leaves(ann, "C"))
    ann.send(Server.leaves.remove(2, Seen.of(leaf_named("B"))))
    expect propose(ann, 1, 1) fails e and e.message == "Choose two different leaves."
    expect propose(ann, 2, 1) fails e and e.message == "B isn't listed under this manuscript."
    expect propose(ann, 1, 3) fails e and e.message == "C isn't listed under this manuscript."
    expect propose(ann, 1, 4) fails e and e.message == "There's no such leaf."
  })
}

test "only its author can withdraw a claim, and its leaves stay until then" {
  play(() => {
    (ann, (ed, _)) = (joined("ann"), invited("ed", :editor))
    _ = add_leaves(ann, "A B")
    withdrawing = Server.claims.withdraw(propose(ann, 1, 2))
    removing = Server.leaves.remove(2, Seen.of(leaf_named("B")))
    expect ann.send(removing) fails e and e.message.contains("while an open or accepted claim")
    expect ed.send(withdrawing) fails e and e.kind is :forbidden

    ann.send(withdrawing)
    expect ann.send(withdrawing) fails e and e.message == "Claim #1 has already been withdrawn."
    ann.send(removing)
    ann.send(Server.leaves.remove(1, Seen.of(leaf_named("A"))))
    details = ann.send(Server.workbench.get(1)).details
    expect ann.send(Server.manuscripts.delete(1, Seen.of(details))) fails e
      and e.message.contains("kept for the record")
  })
}

test "a scholar can't turn a leaf into another once there's a claim about it" {
  play(() => {
    (ann, (ed, _)) = (joined("ann"), invited("ed", :editor))
    _ = add_leaves(ann, "A B")
    _ = propose(ann, 1, 2)
    annotated = records.LeafDetails { ..leaf_named("B"), notes: "Torn." }
    _ = ann.send(Server.leaves.update(2, Edit.of(leaf_named("B"), annotated)))

    moving = Server.leaves.update(2, Edit.of(annotated, records.LeafDetails {
      ..annotated,
      shelfmark: "MS 9",
    }))

    expect ann.send(moving) fails e and e.kind is :forbidden
    expect ed.send(moving).shelfmark == "MS 9"
  })
}

test "a leaf is either removed or claimed, if both are tried at the same moment" {
  play(() => {
    ed = signed_in("admin")
    _ = add_leaves(ed, "A B")
    replies = simulate(only: [], () => tasks.map_index(2, i => if i == 0 {
      ed.post_call(Server.leaves.remove(2, Seen.of(leaf_named("B"))))
    } else {
      ed.post_call(Server.claims.propose(1, stating(1, 2)))
    }))

    (is_removed, is_claimed) = (replies[0].status() == 200, replies[1].status() == 200)
    expect is_removed != is_claimed and replies.all(reply => reply.status() < 500)
    expect ed.send(Server.leaves.get(2)).is_removed == is_removed
    expect statuses(ed).is_empty() == is_removed
  })
}

test "a claim is saved once, even if it's sent again after the server is killed" {
  play(() => {
    ann = joined("ann")
    _ = add_leaves(ann, "A B")
    same_call = ann.with_header("idempotency-key", "k1")
    _ = same_call.send(Server.claims.propose(1, stating(1, 2)))
    kill()
    start([])
    expect same_call.send(Server.claims.propose(1, stating(1, 2))) == 1
    expect statuses(ann) == [:open]
  })
}

// ## Through the page

test "a claim's screen names and draws each contradiction" with test_tabs {
  play(() => {
    ed = established("A B C D E F", [(1, 2, 1), (2, 3, 3), (4, 5, 3), (3, 6, 1)])
    tab = joined("ann").open_tab("/claims/{propose(ed, 3, 1, 2)}")
    expect tab.texts(css("h1, h3")) == ["A comes 2 leaves after C", "Contradicts #1 and #2"]
    expect tab.is_visible(
      "It would put A in two positions, since the accepted claims have it 4 leaves before C."
    )
    expect drawn(tab, "The contradiction") == ["A", "B", "2 between", "C", "1 between", "A"]
    expect tab.texts(css(".named a"))
      == ["#1 B comes directly after A", "#2 C comes 3 leaves after B"]

    tab.visit("/claims/{propose(ed, 2, 5, 3)}")
    expect tab.texts(css("h3")) == ["Contradicts #2 and #3"]
    expect tab.is_visible("It would put C and E in the same position.")
    tab.click("Next clash")
    expect tab.is_visible("It would put B and D in the same position.")
    expect tab.texts(css(".slot:has(.marked) b")) == ["B", "D"]
  })
}

test "a claim's screen shows the run that it would make, and the claims that it would rule out"
    with test_tabs {
  play(() => {
    ed = established("A B C D", [(1, 2, 3)])
    _ = (propose(ed, 1, 3), propose(ed, 4, 2, 2), propose(ed, 4, 2), propose(ed, 2, 1))
    tab = ed.open_tab("/claims/2")
    expect tab.is_visible("It would make one run, A to B, of 3 leaves with 1 missing.")
    expect drawn(tab, "The run") == ["A", "C", "1 missing", "B"]
    expect tab.texts(css(".rivals a")) == ["#3 B comes 2 leaves after D"]
  })
}

test "a claim's screen says what else supports it" with test_tabs {
  play(() => {
    ed = established("A B C D", [(1, 2, 1), (2, 3, 1), (1, 3, 2), (3, 4, 1)])
    tab = ed.open_tab("/claims/{propose(ed, 2, 4, 2)}")
    expect tab.texts(css("h3")) == ["Already follows from #2 and #4"]
    tab.click("#3")
    expect tab.is_visible("This also follows from #1 and #2, so the run would hold without it.")
    tab.click("#4")
    expect tab.has_text(css(".finding"), "the run would come apart without this claim")
  })
}

test "in the sample, #13 already follows, and #10 is only kept for the record" with test_tabs {
  play(() => {
    tab = sample_with([]).open_tab("/claims/13")
    expect tab.texts(css("h3")) == ["Already follows from #1 and #2"]
    expect tab.is_visible("It would move no leaf, but would be more evidence for this order.")
    tab.visit("/claims/10")
    expect tab.is_visible("This claim is kept for the record, and has no effect on the runs.")
    expect tab.count(css(".finding")) == 0
  })
}

test "an author withdraws a claim, and the record says so" with test_tabs {
  play(() => {
    ann = joined("ann")
    _ = add_leaves(ann, "A B")
    tab = ann.open_tab("/claims/{propose(ann, 1, 2)}")
    expect not joined("bo").open_tab("/claims/1").is_visible("Withdraw")
    tab.click("Withdraw")
    tab.click("Withdraw it")
    expect tab.texts(css(".record p"))
      == ["Proposed by ann account 2", "Withdrawn by ann account 2"]
    tab.visit("/claims/2")
    expect tab.is_visible("There's no claim #2.")
  })
}

test "a new claim is tested as it's typed, and can be proposed even if it contradicts"
    with test_tabs {
  play(() => {
    ed = established("A B C", [(1, 2, 2)])
    tab = joined("ann").open_tab("/manuscripts/1")
    tab.click("Make a claim")
    tab.type("Earlier leaf", "A")
    tab.type("Later leaf", "ms c")
    tab.click(css("[role=option]", text: "C"))
    expect drawn(tab, "The run") == ["A", "C", "B"]
    tab.click("Swap leaves")
    expect tab.value("Earlier leaf") == "C"
      and drawn(tab, "The run") == ["C", "A", "1 missing", "B"]
    tab.click("Swap leaves")
    tab.type("How many leaves later", "2")
    expect tab.is_visible("That leaves room for 1 leaf between them.")
    expect tab.texts(css("h3")) == ["Contradicts #1"] and statuses(ed).size == 1

    tab.type("Kind of evidence", "Old foliation")
    tab.type("Evidence", "They're numbered 4 and 6.")
    tab.type("Source, if it's published", "Ker 1954")
    tab.click("Propose it")
    expect tab.address() == "/claims/2" and tab.texts(css("h1")) == ["C comes 2 leaves after A"]
    expect tab.texts(css(".evidence :is(small, p)"))
      == ["Old foliation", "They're numbered 4 and 6.", "Source: Ker 1954"]
  })
}

// In the sample, Ashby 1 is leaf 1, and Calendar is leaf 4.
fn claiming_in_sample() -> BrowserTab {
  _ = sample_with([])
  tab = joined("ann").open_tab("/manuscripts/1/new-claim?earlier=1&later=4")
  expect tab.texts(css("h3")) == ["Contradicts #1"]
  tab.type("Evidence", "The ruling matches.")
  tab
}

test "in the sample, Ashby 1 can't be two leaves after Ashby 2" with test_tabs {
  play(() => {
    tab = sample_with([]).open_tab("/manuscripts/1/new-claim")
    tab.type("Earlier leaf", "Ashby 2")
    tab.type("Later leaf", "Ashby 1")
    tab.type("How many leaves later", "2")
    expect tab.texts(css("h3")) == ["Contradicts #1"]
    expect tab.is_visible(
      "It would put Ashby 1 in two positions, since the accepted claims have it directly before Ashby 2."
    )
  })
}

test "a short name that's typed in full chooses its leaf" with test_tabs {
  play(() => {
    tab = claiming_in_sample()
    tab.type("Earlier leaf", "Tolland")
    tab.press(each("tab", "enter"))
    expect tab.texts(css(".preview :is(h2, h3)"))
      == ["Calendar comes directly after Tolland", "Fits the accepted claims"]
    tab.click("Propose it")
    expect tab.texts(css("h1")) == ["Calendar comes directly after Tolland"]
  })
}

test "words that name no single leaf get no verdict, and can't be proposed" with test_tabs {
  play(() => {
    tab = claiming_in_sample()
    tab.type("Earlier leaf", "Ashby")
    tab.press("tab")
    expect tab.count(css(".preview :is(h2, h3)")) == 0 and tab.value("Earlier leaf") == "Ashby"
    tab.click("Propose it")
    expect tab.is_visible("Choose one of the listed leaves.")
    expect statuses(signed_in("admin")).size == 15
  })
}

test "a field that's blank can't be proposed, and is the one that says so" with test_tabs {
  play(() => {
    tab = claiming_in_sample()
    (blank, other) = each(("Earlier leaf", "Later leaf"), ("Later leaf", "Earlier leaf"))
    tab.type(blank, " ")
    tab.click("Propose it")
    expect tab.is_visible("Choose a leaf.")
    expect [blank, other].map(it => tab.attribute(it, "aria-invalid") == "true") == [true, false]
  })
}

test "Enter fills in a leaf's label, and only proposes the claim once that's there" with test_tabs {
  play(() => {
    tab = claiming_in_sample()
    tab.type("Later leaf", "wrapper")
    expect tab.value("Later leaf") == "wrapper"
    tab.press("enter")
    expect tab.value("Later leaf") == "Wrapper (Too worn to read)"
    expect statuses(signed_in("admin")).size == 15
    tab.press("enter")
    expect tab.address() == "/claims/16"
  })
}

test "a chosen leaf's field offers all the leaves, and other words narrow them" with test_tabs {
  play(() => {
    tab = claiming_in_sample()
    tab.press_in("Earlier leaf", "arrowdown")
    expect tab.count(css("[role=option]")) == 16
    tab.type("Earlier leaf", "priory")
    expect tab.count(css("[role=option]")) == 3
    tab.press("tab")
    tab.press_in("Earlier leaf", "arrowdown")
    expect tab.count(css("[role=option]")) == 3
  })
}

test "Escape takes back what was typed over a leaf" with test_tabs {
  play(() => {
    tab = claiming_in_sample()
    tab.type("Earlier leaf", each("Tolland", "Marlow"))
    for _ in 0..2 { tab.press("escape") }
    expect tab.value("Earlier leaf") == "Ashby 1 (Ps. 21:2–15)"
    expect tab.texts(css("h3")) == ["Contradicts #1"]
  })
}

test "a mistake in a new claim is explained, and the evidence survives a reload" with test_tabs {
  play(() => {
    ann = joined("ann")
    _ = add_leaves(ann, "A B")
    tab = ann.open_tab("/manuscripts/1/new-claim?earlier=1&later=1")
    tab.type("Evidence", "A long argument.")
    tab.click("Propose it")
    expect tab.is_visible("Choose two different leaves.")
    tab.type("Later leaf", "B")
    tab.type("How many leaves later", "9000")
    tab.click("Propose it")
    expect tab.is_visible("Enter a whole number from 1 to 5,000.")
    tab.reload()
    expect tab.value("Evidence") == "A long argument." and statuses(ann).is_empty()
  })
}

test "a withdrawn claim can be proposed again, with its leaves' facing words" with test_tabs {
  play(() => {
    ann = joined("ann")
    book = add_manuscript(ann)
    for name in ["A", "B"] {
      details = records.LeafDetails {
        ..leaf_named(name),
        first_words: "{name} first",
        last_words: "{name} last",
      }

      _ = ann.send(Server.leaves.add(book, details))
    }

    ann.send(Server.claims.withdraw(propose(ann, 2, 1, 3)))
    tab = ann.open_tab("/claims/1")
    tab.click("Propose it again")
    expect tab.address() == "/manuscripts/1/new-claim?earlier=2&later=1&distance=3"
    expect tab.texts(css(".preview h2")) == ["A comes 3 leaves after B"]
    expect tab.texts(css(".opening p")) == ["B last", "2 leaves between", "A first"]
  })
}

test "a long chain of claims is cut short in the heading, but listed in full" with test_tabs {
  play(() => {
    ed = established("A B C D E F G H I J K L", List.filled_by(11, i => (i + 1, i + 2, 1)))
    tab = ed.open_tab("/claims/{propose(ed, 12, 1)}")
    expect tab.texts(css("h3")) == ["Contradicts #1, #2, #3, #4, #5, #6, #7, #8 and 3 more"]
    expect tab.count(css(".named li")) == 11
    tab.visit("/leaves/5")
    expect tab.texts(css(".cut")) == ["1 more before", "4 more after"]
  })
}

test "a removed leaf isn't offered for a claim, even by an old link" with test_tabs {
  play(() => {
    ann = joined("ann")
    _ = add_leaves(ann, "A B C")
    ann.send(Server.leaves.remove(2, Seen.of(leaf_named("B"))))
    tab = ann.open_tab("/manuscripts/1/new-claim?earlier=2&later=99")
    expect tab.count(css(".finding")) == 0
    expect tab.value("Earlier leaf") == "" and tab.value("Later leaf") == ""
    tab.type("Later leaf", "city")
    expect tab.texts(css("[role=option]")) == ["A", "C"]
  })
}

test "a leaf can be chosen by its name, though over a hundred others match those words"
    with test_tabs {
  play(() => {
    ann = joined("ann")
    book = add_manuscript(ann)
    for folio in 1..=114 {
      details = records.LeafDetails {
        ..leaf_named("Ghent {folio}"),
        shelfmark: "MS 114, f. {folio}",
      }

      _ = ann.send(Server.leaves.add(book, details))
    }

    tab = ann.open_tab("/manuscripts/1/new-claim?earlier=113")
    tab.type("Later leaf", "Ghent 114")
    tab.click(css("[role=option]", text: "Ghent 114"))
    expect tab.texts(css(".preview h2")) == ["Ghent 114 comes directly after Ghent 113"]
  })
}
