import ./examples { accepting, adding, any_tight_links, numbered, somewhere, unlike_pairs }
import ./models { some_book_obeys }

test "a claim's rivals are the others that the model only rules out once it's accepted" (
  _seed: u8,
) {
  set_time_limit(120s)
  links = any_tight_links()
  var before = accepting([])
  for i, link in links {
    after = adding(before, link) else continue
    open = links[i + 1..min(i + 4, links.size)]
    rivals = open.filter(
      it => some_book_obeys(before.links + [it]) and not some_book_obeys(after.links + [it])
    )
    expect Rivals.of(before, after, open) == Rivals { ids: rivals.map(it => it.id) }
    before = after
  }
}

test "a claim that's too tangled to compare is no rival, and the list says that it's left out" {
  accepted = accepting(unlike_pairs())
  [hard, easy] = numbered([(22, 2, somewhere), (22, 300, somewhere)]) else never
  expect Rivals.of(accepted, adding(accepted, easy) else never, [hard])
    == Rivals { are_all_tested: false }
}
