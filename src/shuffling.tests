import ../share/examples { between_ends, bound_at, numbered }

// Forty gaps of five have two pairs in each. A pair that's put one position further on can leave no
// room for a second, and that only shows once all the gaps have been passed.
fn crammed() -> (List<Link>, Book) {
  run = List.filled_by(41, i => 6 * i)
  in_gaps = List.filled_by(160, i => 6 * (i / 4) + i % 4 + 1)
  (numbered(between_ends([5].repeat(40), [2].repeat(80))), bound_at(run + in_gaps))
}

test "a knot that's too tangled to shuffle whole is shuffled in parts" {
  set_time_limit(120s)
  var lots = random.new(1), effort = Effort { left: limit }
  (links, saved) = crammed()
  book = Book { folios: shuffle(links, saved, edit lots, edit effort) }
  expect book.bears_out(links) and effort.spent > 2 * least_stint
  expect book.folios.count((leaf, folio) => folio / 6 != saved.folios[leaf] / 6) > 120
}

test "wherever the effort runs out, the book is a possible one" {
  var lots = random.new(1), effort = Effort { left: each(0, 1_000, 10_000, 500_000) }
  (links, saved) = crammed()
  expect Book { folios: shuffle(links, saved, edit lots, edit effort) }.bears_out(links)
}
