// Reads the drawing of the runs back from the page.
import test_tabs { BrowserTab, css }
import server/scenarios { becomes_true }
import ./account { joined, signed_in }
import ./fixtures { accept, add_leaves, add_manuscript, establish, propose }
import ./main { play }
import ./rulings

with scenarios

// The leaves and gaps of the run that has this name, from left to right.
pub fn drawn(tab: BrowserTab, name: Str) -> List<Text> {
  tab.texts(css(".chart[aria-label='{name}'] :is(.leaf b, .gap)"))
}

test "the runs are drawn with their gaps, from the accepted claims alone" with test_tabs {
  play(() => {
    ed = signed_in("admin")
    _ = add_leaves(ed, "A B C D E F G")
    establish(ed, [(2, 1, 1), (3, 2, 3), (5, 4, 41)])
    _ = propose(ed, 1, 6)
    ed.send(Server.rulings.reject(propose(ed, 4, 7), "No."))

    tab = joined("ann").open_tab("/manuscripts/1")
    expect drawn(tab, "C to A") == ["C", "2 missing", "B", "A"]
    expect drawn(tab, "E to D") == ["E", "40 missing", "D"]
    expect tab.texts(css(".chart[aria-label='C to A'] .bracket")) == ["#2", "#1"]
    expect tab.texts(css(".run .caption small")).sorted()
      == ["2 leaves with 40 missing", "3 leaves with 2 missing"]
    expect tab.texts(css(".loose b")).sorted() == ["F", "G"]
    expect tab.texts(css(".stats dd")) == ["7", "2", "42", "2"]
  })
}

// Their order in the markup says nothing of where the grid puts them, so this measures.
test "on the screen, leaves and gaps go from left to right, and a bracket joins its two leaves"
    with test_tabs {
  play(() => {
    ed = signed_in("admin")
    _ = add_leaves(ed, "A B C")
    establish(ed, [(3, 2, 3), (2, 1, 1), (3, 1, 4)])
    tab = ed.open_tab("/manuscripts/1")
    row = tab.bounding_boxes(css(".chart :is(.leaf, .gap)"))
    for i in 1..row.size { expect row[i - 1].x + row[i - 1].width <= row[i].x + 0.5 }

    for (number, from, to) in [("#1", "C", "B"), ("#2", "B", "A"), ("#3", "C", "A")] {
      bracket = tab.bounding_box(css(".bracket", text: number))
      expect is_under(tab, from, bracket.x) and is_under(tab, to, bracket.x + bracket.width)
    }
  })
}

fn is_under(tab: BrowserTab, name: Str, x: F64) -> Bool {
  leaf = tab.bounding_box(css(".leaf", text: name))
  leaf.x < x < leaf.x + leaf.width
}

test "an open screen follows a run as it's joined, and as it falls apart" with test_tabs {
  play(() => {
    ed = signed_in("admin")
    _ = add_leaves(ed, "A B C D")
    establish(ed, [(1, 2, 2), (3, 4, 2)])
    tab = joined("ann").open_tab("/manuscripts/1")
    accept(ed, propose(ed, 1, 3))
    expect becomes_true(15s, () => drawn(tab, "A to D") == ["A", "C", "B", "D"])

    ed.send(Server.rulings.retire(1, "A misreading."))
    expect becomes_true(15s, () => drawn(tab, "A to D") == ["A", "C", "1 missing", "D"])
    expect tab.texts(css(".loose b")) == ["B"]
  })
}

type Revisit = by_link | by_reload | by_button

test "unconnected runs and loose leaves come in different orders at different visits"
    with test_tabs {
  play(() => {
    ed = signed_in("admin")
    _ = add_leaves(ed, "A B C D E F")
    establish(ed, [(1, 2, 1), (3, 4, 1)])
    tab = ed.open_tab("/manuscripts/1")
    visit = each(Revisit.by_link, Revisit.by_reload, Revisit.by_button)
    var run_orders = Set<Text>(), loose_orders = Set<Text>()
    for _ in 0..20 {
      _ = run_orders.add(tab.texts(css(".run b")).join(""))
      _ = loose_orders.add(tab.texts(css(".loose b")).join(""))
      match visit {
        :by_link => {
          tab.click("Leaves")
          tab.click("Runs")
        }
        :by_reload => tab.reload()
        :by_button => tab.click("Shuffle")
      }
    }

    expect run_orders == Set.of(["ABCD", "CDAB"]) and loose_orders == Set.of(["EF", "FE"])
  })
}

test "a manuscript with no leaves says how to begin" with test_tabs {
  play(() => {
    ann = joined("ann")
    tab = ann.open_tab("/manuscripts/{add_manuscript(ann)}")
    tab.click("Go to the leaves")
    expect tab.is_visible("No leaves have been listed yet.")
  })
}
