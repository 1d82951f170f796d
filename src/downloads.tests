import calls { Seen }
import server/scenarios { TestClient, anonymous, kill, start }
import ../share/examples { between_ends, somewhere }
import ./account { joined, signed_in }
import ./fixtures {
  accept, add_leaves, add_manuscript, cells, diamond, establish, established, leaf_named, propose,
  sample_with, tangle,
}
import ./leaves
import ./main { play }
import ./rulings

with scenarios

test "the spreadsheets give each leaf's place within its own run, and every claim" {
  play(() => {
    ed = established("B A C D E", [(3, 2, 4), (1, 4, 1)])
    _ = propose(joined("ann"), 5, 3, 2)
    expect cells(ed, "/downloads/1/leaves.csv", [0, 4, 5]).sorted()
      == ["A|C|4", "B|B|0", "C|C|0", "D|B|1", "E||"]
    expect cells(ed, "/downloads/1/claims.csv", [0, 1, 2, 3, 4, 8, 9])
      == ["1|Accepted|C|A|4|Admin|1", "2|Accepted|B|D|1|Admin|1", "3|Open|E|C|2|ann|2"]

    for name in ["leaves", "claims"] {
      expect anonymous().get("/downloads/1/{name}.csv").status() == 401
      expect ed.get("/downloads/2/{name}.csv").status() == 404
    }
  })
}

// Each leaf of manuscript 1, with its "After the leaf above".
fn lineup_of(client: TestClient) -> Text {
  cells(client, "/downloads/1/leaves.csv", [0, 9]).join(", ")
}

const psalter_orders: List<(Str, Str)> = [
  ("Calendar", "Wrapper"),
  ("Ashby 1", "Calendar"),
  ("St Osyth 1", "Marlow 8"),
  ("Marlow 12", "Ashby 5"),
  ("Litany", "Sale leaf"),
]

fn psalter_lineup(verhaegen_and_marlow: Str) -> Text {
  "Wrapper|, Calendar|somewhere, Ashby 1|somewhere, Ashby 2|1, Tolland|1, {verhaegen_and_marlow}, "
    + "Marlow 8|1, St Osyth 1|somewhere, St Osyth 2|1, Lindqvist|3, Ashby 5|1, "
    + "Marlow 12|somewhere, Okafor|1, Sale leaf|7, Litany|somewhere"
}

test "the leaves are in the order of the book, and are the same after a restart" {
  play(() => {
    ed = sample_with(psalter_orders)
    accept(ed, 11)
    expect lineup_of(ed) == psalter_lineup("Verhaegen|1, Marlow 7|1")
    expect cells(ed, "/downloads/1/leaves.csv", [0, 4, 5]).has("Lindqvist|St Osyth 1|4")

    before = ed.get("/downloads/1/leaves.csv").body
    kill()
    start([])
    expect ed.get("/downloads/1/leaves.csv").body == before
  })
}

test "a leaf that lies in a gap comes between the gap's two leaves, but names no run" {
  play(() => {
    ed = sample_with(psalter_orders + [("Verhaegen", "Tolland"), ("Marlow 7", "Verhaegen")])
    expect lineup_of(ed) == psalter_lineup("Verhaegen|somewhere, Marlow 7|somewhere")
    expect cells(ed, "/downloads/1/leaves.csv", [0, 4, 5, 10])[5..7]
      == ["Verhaegen|||Tolland", "Marlow 7|Ashby 1|4|Tolland; Verhaegen"]
  })
}

test "two runs that interleave come leaf by leaf" {
  play(() => {
    ed = signed_in("admin")
    [a, b, p, q] = add_leaves(ed, "A B P Q") else never
    establish(ed, [(p, q, 2), (a, b, 2), (p, a, somewhere), (a, q, somewhere), (q, b, somewhere)])
    expect lineup_of(ed) == "P|, A|somewhere, Q|somewhere, B|somewhere"
  })
}

test "only accepted claims and listed leaves count" {
  play(() => {
    ed = signed_in("admin")
    [a, b, c, d] = add_leaves(ed, "A B C D") else never
    establish(ed, [(c, a, 5), (c, b, 2)])
    _ = propose(ed, a, c)
    ed.send(Server.rulings.reject(propose(ed, b, d, somewhere), "No."))
    ed.send(Server.leaves.remove(d, Seen.of(ed.send(Server.leaves.get(d)).details)))
    expect lineup_of(ed) == "C|, B|2, A|3"

    accept(ed, propose(ed, a, b), retiring: [2])
    expect lineup_of(ed) == "C|, A|5, B|1"
  })
}

test "with no leaves there are just the headings, and a lone leaf is after nothing" {
  play(() => {
    ann = joined("ann")
    id = add_manuscript(ann)
    expect ann.get("/downloads/1/leaves.csv").body
      == "\u{feff}Leaf,Collection,Shelfmark,Contents,Its run begins with,Leaves after that,Recto begins,Verso ends,Notes,After the leaf above,Known to come after\r\n"

    _ = ann.send(Server.leaves.add(id, leaf_named("A")))
    expect cells(ann, "/downloads/1/leaves.csv", [0, 9, 10]) == ["A||"]
  })
}

// The different spreadsheets that come, over many downloads.
fn lineups_seen(client: TestClient) -> Set<Text> {
  Set.of(List.filled_by(40, _ => cells(client, "/downloads/1/leaves.csv", [0, 9, 10]).join(", ")))
}

test "unconnected runs are marked as open, and come in either order" {
  play(() => {
    ed = established("A B C D", [(1, 2, 3), (3, 4, 1)])
    expect lineups_seen(ed)
      == Set.of(["A||, B|3|A, C|order open|, D|1|C", "C||, D|1|C, A|order open|, B|3|A"])
  })
}

test "an open order within a sequence is marked, and its rows say what bounds it" {
  play(() => {
    expect lineups_seen(diamond()) == Set.of([
      "A||, B|somewhere|A, C|order open|A, D|somewhere|B; C",
      "A||, C|somewhere|A, B|order open|A, D|somewhere|C; B",
    ])
  })
}

// How often each order comes.
fn tally_of(client: TestClient, downloads: Int) -> Map<Text, Int> {
  var tally = Map<Text, Int>()
  for _ in 0..downloads { tally.get_or_insert(lineup_of(client), 0) += 1 }
  tally
}

test "a leaf is kept out of a gap that another has to fill, also after a restart" {
  play(() => {
    in_gaps = [(1, 4), (4, 2), (1, 5), (5, 3)].map(((a, b)) => (a, b, somewhere))
    ed = established("A B C V X", between_ends([1, 1], []) + in_gaps)
    for _ in 0..2 {
      expect tally_of(ed, 20).keys() == ["A|, V|somewhere, B|somewhere, X|order open, C|somewhere"]
      kill()
      start([])
    }
  })
}

test "a pair is kept out of a gap that's too small for it" {
  play(() => {
    expect tally_of(established("A B C P Q", between_ends([1, 2], [2])), 20).keys()
      == ["A|, B|2, P|order open, Q|1, C|somewhere"]
  })
}

test "two runs only interleave as their distances allow" {
  play(() => {
    ed = established("A B C D", [(1, 2, 2), (3, 4, 2), (1, 3, somewhere), (3, 2, somewhere)])
    expect tally_of(ed, 20).keys() == ["A|, C|somewhere, B|somewhere, D|order open"]
  })
}

test "a leaf that could lie in either of two gaps is shuffled between them" {
  play(() => {
    tally = tally_of(established("A B C X", between_ends([2, 2], [1])), 200)
    expect tally.keys().sorted()
      == ["A|, B|3, X|order open, C|somewhere", "A|, X|somewhere, B|order open, C|3"]
    expect tally.all((_, count) => count >= 20)
  })
}

test "three gaps that are just full each get as many leaves as they have room for" {
  play(() => {
    ed = established(
      "A B C D P1 Q1 P2 Q2 P3 Q3 X1 X2 X3 X4 X5 X6 X7 X8",
      between_ends([5, 8, 1], [2, 2, 2] + [1].repeat(8)),
    )

    for _ in 0..20 {
      rows = cells(ed, "/downloads/1/leaves.csv", [0])
      expect [0, 6, 15, 17].map(i => copy rows[i]) == ["A", "B", "C", "D"]
      expect rows[16].starts_with("X")
    }
  })
}

test "a manuscript whose claims are too tangled to test is still downloaded" {
  play(() => {
    (ed, _) = tangle()
    expect cells(ed, "/downloads/1/leaves.csv", [0]).sorted()
      == List.filled_by(22, i => "L{i + 1}").sorted()
  })
}
