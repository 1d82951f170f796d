import ../share/examples { any_accepted }
import ../share/models { deduce, forward_pairs }

test "each row says just what the model knows of it and the one above" (seed: u8) {
  accepted = any_accepted()
  rows = Lineup(accepted, [1, 2, 3, 4, 5, 6, 7, 8], seed).rows
  distances = deduce(accepted.links.filter(it => it.distance is not none)) else panic("they agree")
  pairs = forward_pairs(accepted.links)
  expect rows[0].spacing is :first
  for i in 1..rows.size {
    pair = (rows[i - 1].leaf, rows[i].leaf)
    expect rows[i].spacing == match distances.get(pair) {
      some(distance) => Spacing.distance(distance)
      none => if pairs.has(pair) { Spacing.somewhere } else { Spacing.open }
    }
  }

  // A reader who follows the leaves that each row names learns all of the order, and no more.
  var read = Set<(LeafId, LeafId)>()
  for Row { leaf, after, .. } in rows {
    further = read.keys().filter(pair => after.has(pair.1)).map(pair => pair.0)
    read.extend((after + further).map(earlier => (earlier, leaf)))
  }

  expect read == pairs
}
