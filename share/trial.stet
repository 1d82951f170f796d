// Tests a claim of either kind against the accepted ones.
import ./accepted { Accepted }
import ./book { Book }
import ./chains { examine, touches }
import ./effort { Effort }
import ./finding { Finding, rule_out }
import ./impasse { Impasse, Why }
import ./link { Binding, Link, fits_with, is_a_book, is_possible, obeys }
import ./search

// If the claim is acceptable and there would be any orders, `book` bears them all out.
pub data Trial { finding: Finding, book: Book? = none }

// All that a trial promises.
spec fn is_true(accepted: Accepted, trial: Trial, link: Link) -> Bool {
  Trial { finding, book } = trial
  if finding is :too_tangled { return not accepted.needs_no_search(link) }
  if finding.is_contradiction() {
    return not fits_with(accepted.links, link)
      and (every id in finding.objections() {
        any it in accepted.links {
          it.id == id and if accepted.needs_no_search(link) { touches(accepted.placing, link, it) }
        }
      })
      and rule_out(finding.objections(), accepted.links, link)
  }

  if finding is :follows(behind) and not are_against(accepted, behind, link.reversed()) {
    return false
  }

  match book {
    some(found) => not accepted.needs_no_search(link)
      and is_possible(found.binding(), accepted.links)
      and obeys(found.binding(), link)
    none => accepted.needs_no_search(link)
  }
}

// The links that are named are accepted ones, and no book obeys both them and this one.
spec fn are_against(accepted: Accepted, named: [Link], link: Link) -> Bool {
  (every it in named { accepted.links.has(it) })
    and every binding: Binding { not (is_possible(binding, named) and obeys(binding, link)) }
}

// Tests the link with all the effort that one claim is allowed.
pub fn Trial.of(accepted: Accepted, link: Link) -> Trial {
  claim is_true(accepted, result, link)
  claim if result.finding.is_acceptable() { fits_with(accepted.links, link) }

  var effort = Effort {}
  trial = Trial.within(accepted, link, edit effort)

  // No book is made for distances alone, so placing the link is what shows that there is one.
  if trial.book is none and trial.finding.is_acceptable() and not accepted.placing.fits(link) {
    panic("a distance that has no clashes can be placed")
  }

  prove if accepted.needs_no_search(link) {
    every binding: Binding {
      is_possible(binding, accepted.placing.links) == is_possible(binding, accepted.links)
    }
  }

  trial
}

pub fn Trial.within(accepted: Accepted, link: Link, edit effort: Effort) -> Trial {
  claim is_true(accepted, result, link)

  if not link.is_distance() {
    return test_order(accepted, link, edit effort) catch _ { Trial { finding: :too_tangled } }
  }

  found = measure(accepted, link)
  if accepted.orders.is_empty() or found.is_contradiction() { return Trial { finding: found } }

  make_room(accepted, link, found, edit effort) catch _ { Trial { finding: :too_tangled } }
}

// Tests a distance against the accepted distances alone.
fn measure(accepted: Accepted, link: Link) -> Finding {
  proved require link.is_distance()
  claim result is not :too_tangled
  claim if result is :follows(behind) { are_against(accepted, behind, link.reversed()) }
  claim if accepted.orders.is_empty() or result.is_contradiction() {
    is_true(accepted, Trial { finding: result }, link)
  }

  found = examine(accepted.placing, link)
  prove accepted.orders.is_empty() == accepted.needs_no_search(link)
  if found is :contradicts(named, _) {
    prove every binding: Binding {
      if is_a_book(binding) and obeys(binding, link) {
        any it in named { accepted.links.has(it) and not obeys(binding, it) }
      }
    }
  }

  found
}

// The book is an example of the order or of its reverse, so only the other has to be looked for.
fn test_order(accepted: Accepted, order: Link, edit effort: Effort) -> Trial {
  proved require not order.is_distance()
  claim if succeeds { is_true(accepted, result, order) }

  if accepted.book.follows(order)
      and search.fit(accepted.book, accepted.links, order.reversed(), edit effort)
        is :stuck(impasse) {
    (behind, _) = blame(accepted, impasse, order.reversed(), edit effort)
    return make_room(accepted, order, :follows(behind), edit effort)
  }

  make_room(accepted, order, :fits, edit effort)
}

// Gives `finding` if it finds a book that obeys the link too, and otherwise a contradiction.
fn make_room(accepted: Accepted, link: Link, take finding: Finding, edit effort: Effort) -> Trial {
  proved require finding.is_acceptable() and not accepted.needs_no_search(link)
  proved require if finding is :follows(behind) { are_against(accepted, behind, link.reversed()) }
  claim if succeeds { is_true(accepted, result, link) }

  effort.spend(looks_to_check * accepted.links.size)
  book = if accepted.book.follows(link) {
    accepted.book
  } else {
    match search.fit(accepted.book, accepted.links, link, edit effort) {
      :found(unbound) => unbound.bound()
      :stuck(impasse) => {
        (behind, why) = blame(accepted, impasse, link, edit effort)
        return Trial { finding: :contradicts(behind, :impasse(why)) }
      }
    }
  }

  if not (book.bears_out(accepted.links) and book.follows(link)) {
    panic("a search only finds true books")
  }

  Trial { finding, book }
}

// Making a book and checking it are about this many looks at each link.
const looks_to_check = 8

// Returns accepted claims that rule the link out, and wouldn't without any one of them.
fn blame(
  accepted: Accepted,
  take impasse: Impasse,
  link: Link,
  edit effort: Effort,
) -> (List<Link>, Why) {
  claim if succeeds { are_against(accepted, result.0, link) }

  var least = impasse
  for spared in least.links.keys() {
    // Without any one of its links, a circle is a mere chain. The distances are known to agree, and
    // an order in a chain can always be met, so there's no need to try each.
    if least.why is :circle(_, _, _) { break }
    if spared == link or not least.links.has(spared) { continue }
    rest = least.links.keys().filter(it => it != spared and it != link)
    if search.fit(accepted.book, rest, link, edit effort) is :stuck(smaller) { least = smaller }
  }

  named = Set.of(accepted.links.filter(it => least.links.has(it)))
  if not least.links.all(it => it == link or named.has(it)) { panic("no guess is blamed") }
  (named.keys(), least.why)
}
