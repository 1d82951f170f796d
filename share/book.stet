// One book that some claims allow. It shows that they can all be true, which is quick to check
// however hard the book was to find. It's one of many, so no screen shows it.
import json { Json }
import ./link { Binding, LeafId, Link, is_possible, obeys }

pub data Book { folios: Map<LeafId, Int> = Map() }

// The server saves one, and sends all of it to the page.
pub Book is Json

pub spec fn Book.binding(self) -> Binding {
  claim every leaf: LeafId {
    result.get(leaf) == if @folios.get(leaf) is some(folio) { some(i128(folio)) } else { none }
  }

  widened(@folios, @folios.keys())
}

spec fn widened(folios: Map<LeafId, Int>, leaves: [LeafId]) -> Binding {
  claim every leaf: LeafId {
    result.get(leaf)
      == if leaves.has(leaf) and folios.get(leaf) is some(folio) { some(i128(folio)) } else { none }
  }

  last = leaves.last() else return Binding()
  rest = widened(folios, leaves[..leaves.size - 1])
  if folios.get(last) is some(folio) { rest.with_entry(last, i128(folio)) } else { rest }
}

pub fn Book.follows(self, link: Link) -> Bool {
  claim result == obeys(@binding(), link)

  (some(earlier), some(later)) =
    (@folios.get(link.earlier), @folios.get(link.later)) else return false
  if link.distance is some(distance) { later - earlier == distance } else { later > earlier }
}

// Whether it obeys all the links, with no two leaves in one position.
pub fn Book.bears_out(self, links: [Link]) -> Bool {
  claim result == is_possible(@binding(), links)

  @has_no_shared_folio() and links.all(link => @follows(link))
}

fn Book.has_no_shared_folio(self) -> Bool {
  claim result == every a, first in @folios {
    every b, second in @folios { a == b or first != second }
  }

  var holders = Map<Int, LeafId>()
  for leaf, folio in @folios {
    invariant every taken, holder in holders {
      @folios.get(holder) == taken and not _rest.has(holder)
    }

    invariant every done, its in @folios { _rest.has(done) or holders.get(its) == done }

    if holders.has(folio) { return false }
    holders[folio] = leaf
  }

  true
}
