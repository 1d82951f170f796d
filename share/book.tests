import ./examples { bound_at, numbered, somewhere }

test "a book bears claims out if it obeys them all, with no two leaves in one position" {
  links = numbered([(1, 2, 2), (2, 3, somewhere)])
  expect bound_at([0, 2, each(3, 9_000)]).bears_out(links)
  expect not bound_at([0, 2, 1]).bears_out(links)
  expect not bound_at([0, 3, 4]).bears_out(links)
  expect not bound_at([0, 2]).bears_out(links)
  expect not bound_at([0, 2, 3, 3]).bears_out(links)
}
