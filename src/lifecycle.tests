// Makes drawn moves on both the server and a plain list of claims, whose reasoning is the slow
// model's. That covers what lies between the proofs: the routes, the roles and the disk.
import calls { CallError }
import sim
import server/scenarios { TestClient, kill, start }
import ../share/link { ClaimId, Distance, Link }
import ../share/models { deduce, some_book_obeys }
import ../share/terms { Status }
import ./account { joined, signed_in }
import ./claims
import ./fixtures { add_leaves, propose, statuses }
import ./main { play }
import ./manuscripts
import ./review
import ./rulings

// There are few, so that claims often meet, agree and clash.
const leaf_count = 5

data Row { link: Link, status: Status = :open }

type Move = accept | replace | reject | retire | withdraw | crash
type Moves = List<Move> where it.size <= 10

fn accepted(rows: [Row]) -> List<Link> {
  rows.filter(row => row.status is :accepted).map(row => row.link)
}

fn fits(rows: [Row], link: Link, retired: [ClaimId]) -> Bool {
  some_book_obeys(accepted(rows).filter(it => not retired.has(it.id)) + [link])
}

fn any_link(id: ClaimId, may_be_order: Bool) -> Link {
  distance = if may_be_order and Sim.below(2) == 0 { none } else { Distance.of(1 + Sim.below(2)) }
  earlier = Sim.below(leaf_count)
  later = (earlier + 1 + Sim.below(leaf_count - 1)) % leaf_count
  Link { id, earlier: earlier + 1, later: later + 1, distance }
}

// Returns the refusal, or none if it's accepted.
fn try_accepting(editor: TestClient, id: ClaimId, retiring: [ClaimId]) -> Text? {
  editor.send(Server.rulings.accept(id, retiring, "So.")) catch e { return e.message }
  none
}

fn check_accepting(editor: TestClient, edit rows: List<Row>, at: Int, retiring: [ClaimId]) {
  Row { link, status } = copy rows[at]
  is_possible = status is :open and fits(rows, link, retiring)
  is_needless = not retiring.is_empty() and fits(rows, link, [])
  is_just_enough = retiring.all(id => not fits(rows, link, retiring.filter(it => it != id)))

  if try_accepting(editor, link.id, retiring) is some(refusal) {
    expect not (is_possible and is_just_enough)
    if status is :open and not is_possible {
      named = accepted(rows).filter(it => numbers_in(refusal).has(it.id))
      expect named.all(it => not retiring.has(it.id)) and not some_book_obeys(named + [link])
    }

    return
  }

  expect is_possible and not is_needless

  // An order can bring a run into the way that the claim doesn't touch.
  if (accepted(rows) + [link]).all(it => it.distance is not none) {
    known = deduce(accepted(rows)) else panic("the accepted claims agree")
    for id in retiring {
      leaf = rows[id - 1].link.earlier
      expect [link.earlier, link.later].any(end => end == leaf or known.has((leaf, end)))
    }
  }

  for id in retiring { rows[id - 1].status = :retired }
  rows[at].status = :accepted
}

fn numbers_in(sentence: Str) -> List<ClaimId> {
  words = sentence.replace(",", "").replace(".", "").words().list()
  words.filter_map(word => word.strip_prefix("#")?.to_int())
}

fn check_move(
  edit row: Row,
  from: Status,
  to: Status,
  allowed: TestClient,
  other: TestClient,
  send: fn(TestClient) fails CallError,
) {
  expect send(other) fails e and e.kind is :forbidden
  if row.status == from {
    send(allowed)
    row.status = to
  } else {
    expect send(allowed) fails e and e.kind is :invalid
  }
}

// Each claim's status, each open one's verdict, and the number of loose leaves.
fn check_screens(scholar: TestClient, rows: [Row]) {
  expect statuses(scholar) == rows.map(row => row.status)
  waiting = scholar.send(Server.review.piles()).flat_map(pile => pile.claims)
  expect waiting.map(it => (it.id, it.verdict.kind is not :contradiction))
    == rows.filter(row => row.status is :open).map(row => (row.link.id, fits(rows, row.link, [])))

  distances = accepted(rows).filter(it => it.distance is not none)
  placed = Set.of(distances.flat_map(link => [link.earlier, link.later]))
  expect scholar.send(Server.manuscripts.list()).first_where(it => it.id == 1)?.tally.loose
    == leaf_count - placed.size
}

test "claims are decided just as a plain list of them would be" (moves: Moves, has_orders: Bool)
    with scenarios {
  set_time_limit(120s)
  play(() => {
    (ed, ann) = (signed_in("admin"), joined("ann"))
    _ = add_leaves(ann, "A B C D E")
    var rows = List<Row>()
    for move in [Move.accept, :accept, :accept] + moves {
      link = any_link(rows.size + 1, has_orders)
      expect propose(ann, link.earlier, link.later, link.distance) == link.id
      rows.push(Row { link })

      // It's mostly the newest claim that's decided, since the others soon have been.
      at = if move is :retire or Sim.below(4) == 0 { Sim.below(rows.size) } else { rows.size - 1 }
      id = at + 1
      match move {
        :accept => check_accepting(ed, edit rows, at, [])
        :replace => {
          chosen = accepted(rows).map(it => it.id).filter(_ => Sim.below(2) == 0)
          check_accepting(ed, edit rows, at, chosen)
        }
        :reject => check_move(
          edit rows[at],
          :open,
          :rejected,
          ed,
          ann,
          it => it.send(Server.rulings.reject(id, "No.")),
        )
        :retire => check_move(
          edit rows[at],
          :accepted,
          :retired,
          ed,
          ann,
          it => it.send(Server.rulings.retire(id, "No.")),
        )
        :withdraw => check_move(
          edit rows[at],
          :open,
          :withdrawn,
          ann,
          ed,
          it => it.send(Server.claims.withdraw(id)),
        )
        :crash => {
          kill()
          start([])
        }
      }

      check_screens(ann, rows)
    }
  })
}
