// Phrases that the server and the page both use.
import ./link { ClaimId }

pub fn sentence(later: Str, distance: Int, earlier: Str) -> Text {
  "{later} comes {relation(distance)} {earlier}"
}

pub table relation(offset: Int) -> Text {
  1    => "directly after"
  -1   => "directly before"
  2..  => "{offset.with_commas()} leaves after"
  else => "{offset.abs().with_commas()} leaves before"
}

pub fn claim_numbers(ids: [ClaimId]) -> Text {
  numbers = ids.map(id => "#{id}")
  last = numbers.last() else return ""
  if numbers.size == 1 { last } else { "{numbers[..numbers.size - 1].join(", ")} and {last}" }
}

expect claim_numbers([4]) == "#4"
expect claim_numbers([4, 7, 12]) == "#4, #7 and #12"
