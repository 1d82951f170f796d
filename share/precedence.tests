import sim
import ./examples { accepting, adding, any_tight_links, somewhere }
import ./models { forward_pairs, some_book_obeys }

test "a piece precedes another just when steps lead there, and no book then has it otherwise" (
  _seed: u8,
) {
  set_time_limit(120s)
  var accepted = accepting([])
  for link in any_tight_links() {
    if Sim.below(3) > 0 { accepted = adding(accepted, link) else accepted }
  }

  precedence = Precedence(accepted, [1, 2, 3, 4, 5, 6, 7])
  pairs = forward_pairs(accepted.links)
  for piece in precedence.pieces {
    for other in precedence.pieces {
      expect precedence.precedes(piece, other) == pairs.has((piece.last(), other.first()))
      reverse = Link { id: 0, earlier: other.first(), later: piece.last(), distance: somewhere }
      expect not (precedence.precedes(piece, other) and some_book_obeys(accepted.links + [reverse]))
      for (earlier, later) in other.neighbors() {
        expect precedence.is_between(piece, earlier, later)
          == (pairs.has((earlier, piece.first())) and pairs.has((piece.last(), later)))
      }
    }
  }
}

test "an order between the ends of two runs leaves theirs open, if one could lie in the other's gap" {
  precedence = Precedence(accepting([(1, 2, 1), (3, 4, 5), (2, 4, somewhere)]), [1, 2, 3, 4])
  [short, long] = precedence.pieces else never
  expect not precedence.precedes(short, long) and not precedence.precedes(long, short)
}
