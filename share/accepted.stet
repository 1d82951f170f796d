// A manuscript's accepted claims of both kinds. trial.stet tests a new claim against them.
import ./book { Book }
import ./link { ClaimId, LeafId, Link, are_distances }
import ./placing { Placing }

// `placing` has the distances, and `orders` the rest. Each search starts from `book`.
pub type Accepted {
  pub readonly links: List<Link>,
  pub readonly placing: Placing,
  pub readonly orders: List<Link>,
  pub readonly book: Book,
}
  claim every link: Link {
    @placing.links.has(link) == (@links.has(link) and link.is_distance())
      and @orders.has(link) == (@links.has(link) and not link.is_distance())
  }

// If any of the links is an order, `saved` has to bear them all out.
pub fn Accepted.new(links: [Link], saved: Book) -> Accepted {
  claim result.links == links

  placing = Placing.of(links.filter(link => link.is_distance()))
    else panic("accepted claims never contradict each other")
  orders = links.filter(link => not link.is_distance())
  Accepted {
    links,
    placing,
    orders,
    book: if orders.is_empty() { end_to_end(placing) } else { saved },
  }
}

// A book in which each run has a stretch to itself.
fn end_to_end(placing: Placing) -> Book {
  stretch = 2 * placing.links.sum(link => Int(link.least())) + 1
  var book = Book {}
  for link in placing.links {
    for leaf in [link.earlier, link.later] {
      place = placing.place(leaf)
      book.folios[leaf] = place.run * stretch + place.offset
    }
  }

  book
}

// What would be left if these claims were retired.
pub fn Accepted.without(self, retired: [ClaimId]) -> Accepted {
  claim every link: Link {
    result.links.has(link) == (@links.has(link) and not retired.has(link.id))
  }

  // No runs are joined by it.
  claim every a: LeafId {
    every b: LeafId {
      if result.placing.place(a).run == result.placing.place(b).run {
        @placing.place(a).run == @placing.place(b).run
      }
    }
  }

  Accepted {
    links: @links.filter(link => not retired.has(link.id)),
    placing: @placing.without(retired),
    orders: @orders.filter(link => not retired.has(link.id)),
    book: @book,
  }
}

// The claims with this one too. Its trial has to have found it acceptable, and `found` is that
// trial's book.
pub fn Accepted.plus(self, link: Link, found: Book?) -> Accepted {
  var placing = @placing, orders = @orders
  if not link.is_distance() {
    orders.push(link)
  } else if not placing.add(link) {
    panic("the claim was found to fit")
  }

  book = found else end_to_end(placing)
  Accepted { links: @links + [link], placing, orders, book }
}

// Whether the link and all the accepted ones are distances, so that there's nothing to search for.
pub spec fn Accepted.needs_no_search(self, link: Link) -> Bool {
  are_distances(@links) and link.is_distance()
}
