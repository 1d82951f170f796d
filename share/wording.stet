// Phrases that the server and the page both use.
import ./link { ClaimId, Distance }
import ./names

pub fn sentence(later: Str, distance: Distance?, earlier: Str) -> Text {
  how_far = if distance is some(leaves) { relation(leaves) } else { "somewhere after" }
  "{names.shown(later)} comes {how_far} {names.shown(earlier)}"
}

expect sentence("Litany", none, "Sale leaf") == "Litany comes somewhere after Sale leaf"

pub table relation(offset: Int) -> Text {
  1    => "directly after"
  -1   => "directly before"
  2..  => "{offset.with_commas()} leaves after"
  else => "{offset.abs().with_commas()} leaves before"
}

// A claim's own screen lists all the claims that are behind it, so a sentence can stop at this
// many.
const most_named = 8

pub fn claim_numbers(ids: [ClaimId]) -> Text { list(ids, id => "#{id}") }

pub fn list<T>(items: [T], name: fn(T) -> Text) -> Text {
  var parts = items[..min(items.size, most_named)].map(name)
  if items.size > most_named { parts.push("{items.size - most_named} more") }
  last = parts.pop() else return ""
  if parts.is_empty() { last } else { "{parts.join(", ")} and {last}" }
}

expect claim_numbers([4]) == "#4"
expect claim_numbers([4, 7, 12]) == "#4, #7 and #12"
expect claim_numbers([1, 2, 3, 4, 5, 6, 7, 8]).ends_with("#7 and #8")
expect claim_numbers([1, 2, 3, 4, 5, 6, 7, 8, 9, 10]).ends_with("#7, #8 and 2 more")
