import sim
import ./examples {
  LinkRow, accepting, adding, any_tight_links, between_ends, somewhere, unlike_pairs,
}
import ./link { Distance, LeafId }
import ./models { deduce, some_book_obeys }
import ./verdict { Verdict }

fn trying(accepted: Accepted, earlier: LeafId, later: LeafId, distance: Distance?) -> Finding {
  Trial.of(accepted, Link { id: 0, earlier, later, distance }).finding
}

// Whether the claims rule the link out, and wouldn't without any one of them.
fn just_rule_out(named: [Link], link: Link) -> Bool {
  not some_book_obeys(named + [link])
    and named.all(spared => some_book_obeys(named.filter(it => it != spared) + [link]))
}

test "each finding is the model's, and no claim that's named is idle" (_seed: u8) {
  set_time_limit(120s)
  var accepted = accepting([])
  for link in any_tight_links() {
    finding = Trial.of(accepted, link).finding
    named = accepted.links.filter(it => finding.named_claims().has(it.id))
    reverse = Link { ..link, earlier: link.later, later: link.earlier }
    distances_agree = link.distance is none or some_book_obeys(accepted.placing.links + [link])
    expect finding.is_acceptable() == some_book_obeys(accepted.links + [link])
    match finding {
      :fits | :follows(_) if link.distance is not none => {
        known = deduce(accepted.placing.links) else never
        expect distances_agree and (finding is :follows(_)) == known.has((link.earlier, link.later))
      }
      :fits => expect some_book_obeys(accepted.links + [reverse])
      :follows(_) => expect just_rule_out(named, reverse)
      :contradicts(_, :clashes(_)) => expect not distances_agree
      :contradicts(_, :impasse(_)) => expect distances_agree and just_rule_out(named, link)
      :too_tangled => expect false
    }

    accepted = adding(accepted, link) else accepted
    if Sim.below(8) == 0 { accepted = accepted.without([1 + Sim.below(link.id)]) }
  }
}

test "an order can follow from lack of room alone" {
  // 3 and 4 are joined, so they only fit in the second gap, which is after 2.
  accepted = accepting([(1, 2, 2), (2, 5, 3), (3, 4, 1), (1, 3, somewhere), (6, 7, 1)])
  expect Verdict.of(trying(accepted, 2, 3, somewhere)).text == "Already follows from #1, #3 and #4"
}

test "a distance doesn't follow from orders, even if they leave its leaf just one place" {
  accepted = accepting(between_ends([1], [1]))
  expect trying(accepted, 1, 3, 1) is :fits
}

test "of two ways round a circle, the shorter is named" {
  accepted = accepting([(1, 2, somewhere), (2, 3, somewhere), (3, 4, somewhere), (1, 4, somewhere)])
  expect trying(accepted, 4, 1, each(somewhere, 7))
    is :contradicts([Link { id: 4, .. }], :impasse(_))
}

test "a gap that's overfilled by a hundred leaves names them all" {
  accepted = accepting(between_ends([99], [1].repeat(99)) + [(1, 102, somewhere)])
  expect trying(accepted, 102, 2, somewhere) is :contradicts(named, :impasse(:crowd(_, 99)))
    and named.size == 200
}

test "one leaf too many for a whole book of 300 is still within the limit" {
  set_time_limit(120s)
  var rows: List<LinkRow> = [(1, 300, 299), (1, 301, somewhere)]
  for leaf in 1..300 { rows.push((leaf, leaf + 1, somewhere)) }
  expect trying(accepting(rows), 301, 300, somewhere) is :contradicts(named, _)
    and named.size == 301
}

// The finding of the last row, once the others are accepted.
fn last_finding(rows: [LinkRow]) -> Finding {
  (earlier, later, distance) = rows[rows.size - 1]
  trying(accepting(rows[..rows.size - 1]), earlier, later, distance)
}

test "three pairs and eight leaves just fill three gaps" {
  expect last_finding(between_ends([5, 8, 1], [2, 2, 2] + [1].repeat(8))) is :fits
}

test "seven pairs don't fit in two gaps of seven, and every claim is needed to show it" {
  expect last_finding(between_ends([7, 7], [2].repeat(7))) is :contradicts(named, _)
    and named.size == 22
}

test "one leaf more than sixty pairs in a gap of 120 names every claim" {
  set_time_limit(120s)
  expect last_finding(between_ends([120], [2].repeat(60) + [1])) is :contradicts(named, _)
    and named.size == 182
}

test "pairs that don't fit are still named if other leaves have a very wide gap to lie in" {
  var rows: List<LinkRow> = [(20, 1, 5_000), (21, 22, 1), (23, 24, 2)]
  for leaf in 21..=26 { rows.extend([(20, leaf, somewhere), (leaf, 3, somewhere)]) }
  expect last_finding(rows + between_ends([7, 7], [2].repeat(7))) is :contradicts(named, _)
    and named.size == 22
}

test "pairs that don't fit are still named if the same run has fifty more leaves in other gaps" {
  set_time_limit(120s)
  others = between_ends([5, 8, 3, 9, 7, 6, 9, 8, 5], [1, 2, 3].repeat(9))
    .map(((earlier, later, distance)) => (earlier + 100, later + 100, distance))
  rows = others + [(110, 1, Distance.of(1))] + between_ends([7, 7], [2].repeat(7))
  expect last_finding(rows) is :contradicts(named, _) and named.size == 22
}

// There are enough positions for the last pair, but no two of them are side by side.
test "one pair too many is named, for a dozen gaps as for three" {
  gaps = each(3, 12)
  expect last_finding(between_ends([3].repeat(gaps), [2].repeat(gaps + 1)))
      is :contradicts(named, :impasse(:collision(_)))
    and named.size == 4 * gaps + 2
}

test "past the limit a claim is too tangled, but others about the same leaves are still tested" {
  accepted = accepting(unlike_pairs())
  expect trying(accepted, 22, 2, somewhere) is :too_tangled
  expect trying(accepted, 3, 300, somewhere) is :fits
  expect trying(accepted, 2, 3, somewhere).is_contradiction()
}
