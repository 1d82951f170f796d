// The open claims that accepting another would rule out.
import ./accepted { Accepted }
import ./effort { Allowance, Effort, limit }
import ./link { ClaimId, Link }
import ./search

pub data Rivals { ids: List<ClaimId> = [], are_all_tested: Bool = true }

// Returns those of the open claims that fit `before` a claim is accepted, but not `after`.
pub fn Rivals.of(before: Accepted, after: Accepted, open: [Link]) -> Rivals {
  // This is worked out as a claim is typed, so it's allowed less than a list is.
  var rivals = Rivals {}, allowance = Allowance { left: limit / 2 }
  for link in open {
    var effort = allowance.lend()
    is_rival = (not has_room(after, link, edit effort)
        and has_room(before, link, edit effort)) catch _ {
      rivals.are_all_tested = false
      false
    }

    allowance.take_back(effort)
    if is_rival { rivals.ids.push(link.id) }
  }

  rivals
}

fn has_room(accepted: Accepted, link: Link, edit effort: Effort) -> Bool {
  if link.is_distance() {
    if not accepted.placing.clashes(link).is_empty() { return false }
    if accepted.orders.is_empty() { return true }
  }

  accepted.book.follows(link)
    or search.fit(accepted.book, accepted.links, link, edit effort) is :found(_)
}
