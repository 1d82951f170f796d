// Reads the drawing of the runs back from the page.
import test_tabs { BrowserTab, css }
import server/scenarios { becomes_true, kill, start }
import ../share/examples { somewhere }
import ./account { joined, signed_in }
import ./fixtures {
  accept, add_manuscript, diamond, drawn, established, propose, psalter_in_order, sample_with,
  verhaegen_in_a_gap,
}
import ./main { play }
import ./rulings

with scenarios

test "the runs are drawn with their gaps, from the accepted claims alone" with test_tabs {
  play(() => {
    ed = established("A B C D E F G", [(2, 1, 1), (3, 2, 3), (5, 4, 41)])
    _ = propose(ed, 1, 6)
    ed.send(Server.rulings.reject(propose(ed, 4, 7), "No."))

    tab = joined("ann").open_tab("/manuscripts/1")
    expect drawn(tab, "C to A") == ["C", "2 missing", "B", "A"]
    expect drawn(tab, "E to D") == ["E", "40 missing", "D"]
    expect tab.texts(css(".chart[aria-label='C to A'] .bracket")) == ["#2", "#1"]
    expect tab.texts(css(".run .caption small")).sorted()
      == ["2 leaves with 40 missing", "3 leaves with 2 missing"]
    expect tab.texts(css(".loose b")).sorted() == ["F", "G"]
    expect tab.texts(css(".stats dd")) == ["7", "2", "42", "2"]
  })
}

// Their order in the markup says nothing of where the grid puts them, so this measures.
test "on the screen, leaves and gaps go from left to right, and a bracket joins its two leaves"
    with test_tabs {
  play(() => {
    ed = established("A B C", [(3, 2, 3), (2, 1, 1), (3, 1, 4)])
    tab = ed.open_tab("/manuscripts/1")
    row = tab.bounding_boxes(css(".chart :is(.leaf, .gap)"))
    for i in 1..row.size { expect row[i - 1].x + row[i - 1].width <= row[i].x + 0.5 }

    for (number, from, to) in [("#1", "C", "B"), ("#2", "B", "A"), ("#3", "C", "A")] {
      bracket = tab.bounding_box(css(".bracket", text: number))
      expect is_under(tab, from, bracket.x) and is_under(tab, to, bracket.x + bracket.width)
    }
  })
}

fn is_under(tab: BrowserTab, name: Str, x: F64) -> Bool {
  leaf = tab.bounding_box(css(".leaf", text: name))
  leaf.x < x < leaf.x + leaf.width
}

test "an open screen follows a run as it's joined, and as it falls apart" with test_tabs {
  play(() => {
    ed = established("A B C D", [(1, 2, 2), (3, 4, 2)])
    tab = joined("ann").open_tab("/manuscripts/1")
    accept(ed, propose(ed, 1, 3))
    expect becomes_true(15s, () => drawn(tab, "A to D") == ["A", "C", "B", "D"])

    ed.send(Server.rulings.retire(1, "A misreading."))
    expect becomes_true(15s, () => drawn(tab, "A to D") == ["A", "C", "1 missing", "D"])
    expect tab.texts(css(".loose b")) == ["B"]
  })
}

type Revisit = by_link | by_reload | by_button

test "unconnected runs and loose leaves come in different orders at different visits"
    with test_tabs {
  play(() => {
    ed = established("A B C D E F", [(1, 2, 1), (3, 4, 1)])
    tab = ed.open_tab("/manuscripts/1")
    visit = each(Revisit.by_link, Revisit.by_reload, Revisit.by_button)
    var run_orders = Set<Text>(), loose_orders = Set<Text>()
    for _ in 0..20 {
      _ = run_orders.add(tab.texts(css(".run b")).join(""))
      _ = loose_orders.add(tab.texts(css(".loose b")).join(""))
      match visit {
        :by_link => {
          tab.click("Leaves")
          tab.click("Runs")
        }
        :by_reload => tab.reload()
        :by_button => tab.click("Shuffle")
      }
    }

    expect run_orders == Set.of(["ABCD", "CDAB"]) and loose_orders == Set.of(["EF", "FE"])
  })
}

test "a manuscript with no leaves says how to begin" with test_tabs {
  play(() => {
    ann = joined("ann")
    tab = ann.open_tab("/manuscripts/{add_manuscript(ann)}")
    tab.click("Go to the leaves")
    expect tab.is_visible("No leaves have been listed yet.")
  })
}

// ## Pieces in order

// The pieces that are within `place`, as they're drawn.
fn pieces(tab: BrowserTab, place: Str) -> Text {
  tab.texts(css("{place} :is(.run h2, .piece > .leaf b)")).join(", ")
}

// The different orders that the pieces come in, over many visits.
fn orders_seen(tab: BrowserTab, place: Str) -> Set<Text> {
  Set.of(List.filled_by(20, _ => {
    tab.reload()
    pieces(tab, place)
  }))
}

test "pieces are drawn in the order that's accepted, and sequences are shuffled" with test_tabs {
  play(() => {
    ed = psalter_in_order()
    kill()
    start([])
    tab = ed.open_tab("/manuscripts/1")
    (front, back) =
      ("Calendar, Ashby 1 to Marlow 8", "St Osyth 1 to Ashby 5, Marlow 12 to Sale leaf, Litany")
    expect orders_seen(tab, ".sequence") == Set.of(["{front}, {back}"])
    expect tab.texts(css(".stretch")) == List.filled(4, Text("somewhere later"))
    expect tab.texts(css(".loose b")).sorted() == ["Verhaegen", "Wrapper"]
    expect tab.texts(css(".stats dd")) == ["16", "3", "9", "4"]
    expect tab.texts(css(".orders a")) == ["#16", "#16", "#17", "#17", "#18", "#18", "#19", "#19"]

    ed.send(Server.rulings.retire(17, "A misreading."))
    expect orders_seen(tab, ".sequence") == Set.of(["{front}, {back}", "{back}, {front}"])
    expect tab.count(css(".trays > .sequence")) == 2 and tab.count(css(".stretch")) == 3
  })
}

test "with its claims hidden, the screen still has the order and the gaps" with test_tabs {
  play(() => {
    tab = established("A B C", [(1, 2, 2), (2, 3, somewhere)]).open_tab("/manuscripts/1")
    links = css(".trays a[href^='/claims/']")
    expect tab.texts(links) == ["#1", "#2", "#2"] and tab.is_visible("#1")
    tab.click("Show claims")
    expect not tab.is_visible("#1") and not tab.is_visible("#2")
    expect tab.is_visible("In order") and tab.is_visible("1 missing")
  })
}

test "on the screen, each piece of a sequence is to the right of the last, or below it"
    with test_tabs {
  play(() => {
    tab = psalter_in_order().open_tab("/manuscripts/1")
    tab.resize(each(390, 1_300), 800)
    row = tab.bounding_boxes(css(".sequence .piece"))
    expect row.size == 5
    for i in 1..row.size {
      (last, next) = (row[i - 1], row[i])
      expect last.y + last.height < next.y
        or (last.x + last.width < next.x and last.y < next.y + next.height)
    }
  })
}

test "a piece that lies in a gap is named there, but isn't in the run" with test_tabs {
  play(() => {
    tab = verhaegen_in_a_gap().open_tab("/manuscripts/1")
    expect tab.texts(css(".chart[aria-label='Ashby 1 to Marlow 8'] :is(.leaf b, .gap, .guests a)"))
      == ["Ashby 1", "Ashby 2", "Tolland", "Verhaegen", "1 missing", "Marlow 7", "Marlow 8"]
    expect tab.texts(css(".guests a")) == ["Verhaegen"] and tab.count(css(".sequence")) == 0
    expect tab.texts(css(".stats dd")) == ["16", "3", "9", "4"]
    expect tab.texts(css(".piece:not(.run) .orders a")).sorted() == ["#16", "#17", "#18"]
  })
}

test "two runs aren't put in order if one could lie in the other's gap" with test_tabs {
  play(() => {
    tab = sample_with([("Sale leaf", "Marlow 8")]).open_tab("/manuscripts/1")
    expect tab.count(css(".sequence")) == 0
    expect tab.texts(css(".run:has(.orders a[href='/claims/16']) h2")).sorted()
      == ["Ashby 1 to Marlow 8", "Marlow 12 to Sale leaf"]
    tab.click(css(".run:has([aria-label='Ashby 1 to Marlow 8']) .orders a"))
    expect tab.texts(css("h1")) == ["Sale leaf comes somewhere after Marlow 8"]
  })
}

test "an open order within a sequence is marked, and shuffled" with test_tabs {
  play(() => {
    tab = diamond().open_tab("/manuscripts/1")
    expect orders_seen(tab, ".sequence") == Set.of(["A, B, C, D", "A, C, B, D"])
    expect orders_seen(tab, ".sequence .open") == Set.of(["B, C", "C, B"])
    expect tab.is_visible("Order open") and tab.count(css(".open .stretch")) == 0
  })
}

// C comes after A and B, and D only after B, which no boxes could describe.
fn zigzag() -> BrowserTab {
  ed = established("A B C D", [(1, 3, somewhere), (2, 3, somewhere), (2, 4, somewhere)])
  ed.open_tab("/manuscripts/1")
}

test "where no sequence would be true, each piece says what it's after, and on request what's open"
    with test_tabs {
  play(() => {
    tab = zigzag()
    d = ".partial li:has(a[href='/leaves/4'])"
    expect tab.texts(css("{d} :is(dt, dd, summary)")) == ["Somewhere after", "B", "Order open with"]
    expect not tab.is_visible("A and C") and not tab.is_visible("B and D")
    tab.click(css("{d} summary"))
    expect tab.is_visible("A and C") and not tab.is_visible("B and D")
    tab.click(css("{d} summary"))
    expect not tab.is_visible("A and C")
  })
}

test "where the order is partly open, an arrow joins just the neighbors whose order is known"
    with test_tabs {
  play(() => {
    tab = zigzag()

    // The rarest order comes once in 24 shuffles.
    seen = Set.of(List.filled_by(400, _ => {
      tab.click("Shuffle")
      tab.texts(css(".partial :is(.leaf b, .stretch)")).join(" ").replace("somewhere later", "→")
    }))

    expect seen == Set.of(["A B → C D", "A B → D C", "B A → C D", "B A D C", "B → D A → C"])
  })
}
