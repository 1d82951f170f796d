// Works out where each leaf goes, from the accepted distances. The server and the page both use
// this.
import ./link {
  Binding, ClaimId, LeafId, Link, are_distances, could_all_be_true, fits_with, folio, is_a_book,
  is_possible, obeys, obeys_all,
}

// A run is a group of leaves whose distances from each other are known. It goes by one of its
// leaves, from which the offsets are counted. Offsets in different runs can't be compared.
pub data Place { run: LeafId, offset: Int }

// A reason why a link can't be added.
pub type Clash =
  | two_places                 // Its leaves are already some other distance apart.
  | one_place(LeafId, LeafId)  // It would put the second of these where the first one is.

pub type Placing { pub readonly links: List<Link> = [], places: Map<LeafId, Place> = Map() }
  // No leaf is in two positions: the one place that each has satisfies every link.
  claim every link in @links { agrees(@places, link) }
  // No two leaves are in one position.
  claim every a, first in @places {
    every b, second in @places { a == b or first != second }
  }
  // No order is made up: each leaf is just as far along its run in any binding that obeys the
  // links.
  claim every binding: Binding {
    if obeys_all(binding, @links) { is_forced(@places, binding) }
  }
  claim every _, place in @places { @places.has(place.run) }

spec fn agrees(places: Map<LeafId, Place>, link: Link) -> Bool {
  link.is_distance()
    and places.get(link.earlier) is some(earlier)
    and places.get(link.later) is some(later)
    and later.run == earlier.run
    and later.offset == earlier.offset + link.least()
}

spec fn is_forced(places: Map<LeafId, Place>, binding: Binding) -> Bool {
  every leaf, place in places {
    binding.has(leaf) and folio(binding, leaf) == folio(binding, place.run) + place.offset
  }
}

// Where there's a Placing, there's a book: bind its runs one after another, far apart.
pub proof fn Placing.has_a_book(self) {
  claim could_all_be_true(@links)

  spec binding = end_to_end(@places, @places.keys())
  prove is_a_book(binding)
  prove is_possible(binding, @links)
}

spec fn end_to_end(places: Map<LeafId, Place>, leaves: [LeafId]) -> Binding {
  claim every leaf: LeafId {
    result.get(leaf)
      == if leaves.has(leaf) and places.get(leaf) is some(place) {
        some(far_apart(place))
      } else {
        none
      }
  }

  last = leaves.last() else return Binding()
  rest = end_to_end(places, leaves[..leaves.size - 1])
  if places.get(last) is some(place) { rest.with_entry(last, far_apart(place)) } else { rest }
}

fn far_apart(place: Place) -> i128 {
  i128(place.run) * (1 << 64) + (i128(place.offset) + (1 << 63))
}

// Returns none if the links contradict each other.
pub fn Placing.of(links: [Link]) -> Placing? {
  proved require are_distances(links)
  claim if result is some(placing) { placing.links == links }
  claim (result is not none) == could_all_be_true(links)

  var placing = Placing {}
  for link in links {
    if not placing.add(link) { return none }
  }

  proof placing.has_a_book()
  placing
}

// Where the leaves would be if these claims were retired.
pub fn Placing.without(self, retired: [ClaimId]) -> Placing {
  claim every link: Link {
    result.links.has(link) == (@links.has(link) and not retired.has(link.id))
  }

  // No runs are joined by it.
  claim every a: LeafId {
    every b: LeafId {
      if result.place(a).run == result.place(b).run { @place(a).run == @place(b).run }
    }
  }

  Placing.of(@links.filter(link => not retired.has(link.id)))
    else panic("retiring a claim never makes the rest contradict each other")
}

pub fn Placing.fits(self, link: Link) -> Bool {
  require link.is_distance()
  claim result == fits_with(@links, link)
  claim result == @clashes(link).is_empty()

  var trial = copy self
  if not trial.add(link) { return false }
  proof trial.has_a_book()
  true
}

// A leaf that no link names is a run by itself.
pub fn Placing.place(self, leaf: LeafId) -> Place {
  @places.get(leaf) else Place { run: leaf, offset: 0 }
}

// Returns false if the link contradicts the others.
pub fn Placing.add(edit self, link: Link) -> Bool {
  require link.is_distance()
  claim if result { @links == (old @links) + [link] } else { identical(self, old self) }
  claim result == (old self).clashes(link).is_empty()
  claim if not result {
    every binding: Binding { not (is_possible(binding, @links) and obeys(binding, link)) }
  }

  if not @clashes(link).is_empty() { return false }
  prove not @is_real(link, :two_places)
  prove every a: LeafId {
    every b: LeafId { not @is_real(link, :one_place(a, b)) }
  }

  (earlier, later) = (@place(link.earlier), @place(link.later))
  @places[link.earlier] = earlier
  @places[link.later] = later
  move_run(edit @places, later.run, earlier.run, earlier.offset + link.least() - later.offset)
  @links.push(link)
  true
}

fn move_run(edit places: Map<LeafId, Place>, run: LeafId, into: LeafId, shift: Int) {
  claim every leaf: LeafId {
    match (old places).get(leaf) {
      none => not places.has(leaf)
      some(was) => places.get(leaf) is some(now)
        and if was.run == run {
          now.run == into and now.offset == was.offset + shift
        } else {
          now == was
        }
    }
  }

  for _, edit place in places {
    if place.run == run { place = Place { run: into, offset: place.offset + shift } }
  }
}

// Returns all that stands in the link's way. Within one run, that's just :two_places.
pub fn Placing.clashes(self, link: Link) -> List<Clash> {
  require link.is_distance()
  claim every clash in result { @is_real(link, clash) }
  claim if result.is_empty() {
    every clash: Clash { not @is_real(link, clash) }
  }

  (earlier, later) = (@place(link.earlier), @place(link.later))
  shift = earlier.offset + link.least() - later.offset
  if earlier.run == later.run {
    return if shift == 0 { [] } else { [:two_places] }
  }

  (staying, moving) = (@run_of(link.earlier), @run_of(link.later))
  var found = List<Clash>()
  for offset, leaf in moving {
    invariant every clash in found { @is_real(link, clash) }
    invariant if found.is_empty() {
      every done, _ in moving {
        _rest.has(done) or every taken, _ in staying { taken != done + shift }
      }
    }

    if staying.get(offset + shift) is some(occupant) { found.push(:one_place(occupant, leaf)) }
  }

  found
}

pub spec fn Placing.is_real(self, link: Link, clash: Clash) -> Bool {
  (earlier, later) = (@place(link.earlier), @place(link.later))
  match clash {
    :two_places => earlier.run == later.run and later.offset - earlier.offset != link.least()
    :one_place(occupant, newcomer) => occupant != newcomer
      and @place(occupant).run == earlier.run
      and @place(newcomer).run == later.run
      and @place(occupant).offset - earlier.offset
        == link.least() + @place(newcomer).offset - later.offset
  }
}

// Returns the leaves that are in the same run as this one, by their offsets.
pub fn Placing.run_of(self, leaf: LeafId) -> Map<Int, LeafId> {
  claim every offset, other in result { @place(other) == Place { run: @place(leaf).run, offset } }
  claim every other: LeafId {
    if @place(other).run == @place(leaf).run { result.get(@place(other).offset) == other }
  }

  home = @place(leaf)
  var leaves = Map<Int, LeafId>()
  leaves[home.offset] = leaf
  for other, place in @places {
    if place.run == home.run { leaves[place.offset] = other }
  }

  leaves
}
