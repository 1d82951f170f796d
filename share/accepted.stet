// A manuscript's accepted claims of both kinds, and the test of a new claim against them.
import ./book { Book }
import ./chains { examine, touches }
import ./effort { Allowance, Effort, limit }
import ./finding { Finding, rule_out }
import ./impasse { Impasse, Why }
import ./link {
  Binding, ClaimId, LeafId, Link, are_distances, fits_with, is_a_book, is_possible, obeys,
}
import ./placing { Placing }
import ./search
import ./verdict { Verdict }

// `placing` has the distances, and `orders` the rest. Each search starts from `book`.
pub type Accepted {
  pub readonly links: List<Link>,
  pub readonly placing: Placing,
  pub readonly orders: List<Link>,
  pub readonly book: Book,
}
  claim every link: Link {
    @placing.links.has(link) == (@links.has(link) and link.is_distance())
      and @orders.has(link) == (@links.has(link) and not link.is_distance())
  }

// If any of the links is an order, `saved` has to bear them all out.
pub fn Accepted.new(links: [Link], saved: Book) -> Accepted {
  claim result.links == links

  placing = Placing.of(links.filter(link => link.is_distance()))
    else panic("accepted claims never contradict each other")
  orders = links.filter(link => not link.is_distance())
  Accepted {
    links,
    placing,
    orders,
    book: if orders.is_empty() { end_to_end(placing) } else { saved },
  }
}

// A book in which each run has a stretch to itself.
fn end_to_end(placing: Placing) -> Book {
  stretch = 2 * placing.links.sum(link => Int(link.least())) + 1
  var book = Book {}
  for link in placing.links {
    for leaf in [link.earlier, link.later] {
      place = placing.place(leaf)
      book.folios[leaf] = place.run * stretch + place.offset
    }
  }

  book
}

// What would be left if these claims were retired.
pub fn Accepted.without(self, retired: [ClaimId]) -> Accepted {
  claim every link: Link {
    result.links.has(link) == (@links.has(link) and not retired.has(link.id))
  }

  // No runs are joined by it.
  claim every a: LeafId {
    every b: LeafId {
      if result.placing.place(a).run == result.placing.place(b).run {
        @placing.place(a).run == @placing.place(b).run
      }
    }
  }

  Accepted {
    links: @links.filter(link => not retired.has(link.id)),
    placing: @placing.without(retired),
    orders: @orders.filter(link => not retired.has(link.id)),
    book: @book,
  }
}

// ## Testing a claim

// If the claim is acceptable and there would be any orders, `book` bears them all out.
pub data Trial { finding: Finding, book: Book? = none }

// Whether the link and all the accepted ones are distances, so that there's nothing to search for.
pub spec fn Accepted.needs_no_search(self, link: Link) -> Bool {
  are_distances(@links) and link.is_distance()
}

// All that a trial promises.
pub spec fn Accepted.is_true(self, trial: Trial, link: Link) -> Bool {
  Trial { finding, book } = trial
  if finding is :too_tangled { return not @needs_no_search(link) }
  if finding.is_contradiction() {
    return not fits_with(@links, link)
      and (every id in finding.objections() {
        any it in @links {
          it.id == id and if @needs_no_search(link) { touches(@placing, link, it) }
        }
      })
      and rule_out(finding.objections(), @links, link)
  }

  if finding is :follows(behind) and not @rule_out(behind, link.reversed()) { return false }
  match book {
    some(found) => not @needs_no_search(link)
      and is_possible(found.binding(), @links)
      and obeys(found.binding(), link)
    none => @needs_no_search(link)
  }
}

// The links that are named are accepted ones, and no book obeys both them and this one.
spec fn Accepted.rule_out(self, named: [Link], link: Link) -> Bool {
  (every it in named { @links.has(it) })
    and every binding: Binding { not (is_possible(binding, named) and obeys(binding, link)) }
}

pub fn Accepted.test(self, link: Link) -> Trial {
  claim @is_true(result, link)
  claim if result.finding.is_acceptable() { fits_with(@links, link) }

  var effort = Effort {}
  trial = @test_with(link, edit effort)

  // No book is made for distances alone, so placing the link is what shows that there is one.
  if trial.book is none and trial.finding.is_acceptable() and not @placing.fits(link) {
    panic("a distance that has no clashes can be placed")
  }

  prove if @needs_no_search(link) {
    every binding: Binding {
      is_possible(binding, @placing.links) == is_possible(binding, @links)
    }
  }

  trial
}

fn Accepted.test_with(self, link: Link, edit effort: Effort) -> Trial {
  claim @is_true(result, link)

  if not link.is_distance() {
    return @test_order(link, edit effort) catch _ { Trial { finding: :too_tangled } }
  }

  found = @measure(link)
  if @orders.is_empty() or found.is_contradiction() { return Trial { finding: found } }

  @make_room(link, found, edit effort) catch _ { Trial { finding: :too_tangled } }
}

// Tests a distance against the accepted distances alone.
fn Accepted.measure(self, link: Link) -> Finding {
  proved require link.is_distance()
  claim result is not :too_tangled
  claim if result is :follows(behind) { @rule_out(behind, link.reversed()) }
  claim if @orders.is_empty() or result.is_contradiction() {
    @is_true(Trial { finding: result }, link)
  }

  found = examine(@placing, link)
  prove @orders.is_empty() == @needs_no_search(link)
  if found is :contradicts(named, _) {
    prove every binding: Binding {
      if is_a_book(binding) and obeys(binding, link) {
        any it in named { @links.has(it) and not obeys(binding, it) }
      }
    }
  }

  found
}

// The book is an example of the order or of its reverse, so only the other has to be looked for.
fn Accepted.test_order(self, order: Link, edit effort: Effort) -> Trial {
  proved require not order.is_distance()
  claim if succeeds { @is_true(result, order) }

  if @book.follows(order)
      and search.fit(@book, @links, order.reversed(), edit effort) is :stuck(impasse) {
    (behind, _) = @blame(impasse, order.reversed(), edit effort)
    return @make_room(order, :follows(behind), edit effort)
  }

  @make_room(order, :fits, edit effort)
}

// Gives `finding` if it finds a book that obeys the link too, and otherwise a contradiction.
fn Accepted.make_room(self, link: Link, take finding: Finding, edit effort: Effort) -> Trial {
  proved require finding.is_acceptable() and not @needs_no_search(link)
  proved require if finding is :follows(behind) { @rule_out(behind, link.reversed()) }
  claim if succeeds { @is_true(result, link) }

  effort.spend(steps_to_check * @links.size)
  book = if @book.follows(link) {
    @book
  } else {
    match search.fit(@book, @links, link, edit effort) {
      :found(layout) => layout.book()
      :stuck(impasse) => {
        (behind, why) = @blame(impasse, link, edit effort)
        return Trial { finding: :contradicts(behind, :impasse(why)) }
      }
    }
  }

  if not (book.bears_out(@links) and book.follows(link)) { panic("a search only finds true books") }
  Trial { finding, book }
}

// Making a book and checking it are about this many looks at each link.
const steps_to_check = 8

// Returns accepted claims that rule the link out, and wouldn't without any one of them.
fn Accepted.blame(
  self,
  take impasse: Impasse,
  link: Link,
  edit effort: Effort,
) -> (List<Link>, Why) {
  claim if succeeds { @rule_out(result.0, link) }

  var least = impasse
  for spared in least.links.keys() {
    // Without any one of its links, a circle is a mere chain. The distances are known to agree, and
    // an order in a chain can always be met, so there's no need to try each.
    if least.why is :circle(_, _, _) { break }
    if spared == link or not least.links.has(spared) { continue }
    rest = least.links.keys().filter(it => it != spared and it != link)
    if search.fit(@book, rest, link, edit effort) is :stuck(smaller) { least = smaller }
  }

  named = Set.of(@links.filter(it => least.links.has(it)))
  if not least.links.all(it => it == link or named.has(it)) { panic("no guess is blamed") }
  (named.keys(), least.why)
}

// ## What's said of a claim

// The verdict on one claim of a list, which shares an allowance with the rest.
pub fn Accepted.verdict(self, link: Link, edit allowance: Allowance) -> Verdict {
  var effort = allowance.lend()
  is_in_full = effort.left == limit
  finding = @test_with(link, edit effort).finding
  allowance.take_back(effort)
  if finding is :too_tangled and not is_in_full {
    return Verdict { kind: :unsettled, text: "Open it to test it" }
  }

  Verdict.of(finding)
}

// ## What else accepting a claim would rule out

// The claims with this one too. `trial` is its test, and has to have found it acceptable.
pub fn Accepted.plus(self, link: Link, trial: Trial) -> Accepted {
  var placing = @placing, orders = @orders
  if not link.is_distance() {
    orders.push(link)
  } else if not placing.add(link) {
    panic("the claim was found to fit")
  }

  book = trial.book else end_to_end(placing)
  Accepted { links: @links + [link], placing, orders, book }
}

pub data Rivals { ids: List<ClaimId> = [], are_all_tested: Bool = true }

// Returns those of the open claims that fit these accepted ones, but not those that come `after`.
pub fn Accepted.rivals(self, after: Accepted, open: [Link]) -> Rivals {
  // This is worked out as a claim is typed, so it's allowed less than a list is.
  var rivals = Rivals {}, allowance = Allowance { left: limit / 2 }
  for link in open {
    var effort = allowance.lend()
    is_rival = (not after.has_room(link, edit effort) and @has_room(link, edit effort)) catch _ {
      rivals.are_all_tested = false
      false
    }

    allowance.take_back(effort)
    if is_rival { rivals.ids.push(link.id) }
  }

  rivals
}

fn Accepted.has_room(self, link: Link, edit effort: Effort) -> Bool {
  if link.is_distance() {
    if not @placing.clashes(link).is_empty() { return false }
    if @orders.is_empty() { return true }
  }

  @book.follows(link) or search.fit(@book, @links, link, edit effort) is :found(_)
}
