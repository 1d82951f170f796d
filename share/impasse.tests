import ./examples { numbered, somewhere }

fn on(link: Link) -> Leg { Leg { link } }
fn back(link: Link) -> Leg { Leg { link, is_forward: false } }

test "a circle says how far apart the rest of it allows its first two leaves to be" {
  [gap, into, out] = numbered([(1, 3, 1), (1, 2, somewhere), (2, 3, somewhere)]) else never
  circle = Impasse.circle([on(out), back(gap), on(into)])
  expect circle.links == Set.of([gap, into, out]) and circle.why == :circle(2, 3, 0)
}

test "a crowd has more leaves than there are positions for" {
  [gap, to_3, from_3, to_4, from_4] = numbered([
    (1, 2, 2),
    (1, 3, somewhere),
    (3, 2, somewhere),
    (1, 4, somewhere),
    (4, 2, somewhere),
  ]) else never
  crowd = Impasse.crowd(Set.of([3, 4]), [on(to_3), on(to_4)], [back(gap), on(from_3), on(from_4)])
  expect crowd.links.size == 5 and crowd.why == :crowd([3, 4], 1)
}

test "a guess isn't blamed if its reverse fails too" {
  [gap, into, out, pin, guess] = numbered([
    (1, 2, 2),
    (1, 3, somewhere),
    (3, 2, somewhere),
    (1, 4, 1),
    (3, 4, somewhere),
  ]) else never
  one = Impasse.circle([on(guess), back(pin), on(into)])
  other = Impasse.circle([on(guess.reversed()), on(out), back(gap), on(pin)])
  both = Impasse.either_way(guess, one, other)
  expect both.links == Set.of([gap, into, out, pin]) and both.why == :collision([3, 4])
}
