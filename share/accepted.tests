import sim
import ./book { numbered, some_book_obeys, somewhere }
import ./link { Distance, LeafId }
import ./search { any_tight_links, filled_gap }

// Returns the claims with this one too, or none if it isn't acceptable.
pub fn adding(accepted: Accepted, link: Link) -> Accepted? {
  trial = accepted.test(link)
  if trial.outcome.is_acceptable() { accepted.plus(link, trial) } else { none }
}

pub fn accepting(rows: [(LeafId, LeafId, Distance?)]) -> Accepted {
  var accepted = Accepted([], Book {})
  for link in numbered(rows) {
    accepted = adding(accepted, link) else panic("#{link.id} isn't acceptable")
  }

  accepted
}

fn trying(accepted: Accepted, earlier: LeafId, later: LeafId, distance: Distance?) -> Outcome {
  accepted.test(Link { id: 0, earlier, later, distance }).outcome
}

// Whether the claims rule the link out, and wouldn't without any one of them.
fn just_rule_out(named: [Link], link: Link) -> Bool {
  not some_book_obeys(named + [link])
    and named.all(spared => some_book_obeys(named.filter(it => it != spared) + [link]))
}

test "each outcome is the model's, and no claim that's named is idle" (_seed: u8) {
  set_time_limit(120s)
  var accepted = accepting([])
  for link in any_tight_links() {
    outcome = accepted.test(link).outcome
    named = accepted.links.filter(it => outcome.named_claims(link.id).has(it.id))
    reverse = Link { ..link, earlier: link.later, later: link.earlier }
    distances_agree = link.distance is none or some_book_obeys(accepted.placing.links + [link])
    expect outcome.is_acceptable() == some_book_obeys(accepted.links + [link])
    match outcome {
      :by_distances(found) =>
        expect link.distance is not none and (found is :contradicts(_)) != distances_agree
      :fits => expect link.distance is none and some_book_obeys(accepted.links + [reverse])
      :follows(_) => expect link.distance is none and just_rule_out(named, reverse)
      :contradicts(_, _) => expect distances_agree and just_rule_out(named, link)
      :too_tangled => expect false
    }

    accepted = adding(accepted, link) else accepted
    if Sim.below(8) == 0 { accepted = accepted.without([1 + Sim.below(link.id)]) }
  }
}

test "an order can follow from lack of room alone" {
  // 3 and 4 are joined, so they only fit in the second gap, which is after 2.
  accepted = accepting([(1, 2, 2), (2, 5, 3), (3, 4, 1), (1, 3, somewhere), (6, 7, 1)])
  expect trying(accepted, 2, 3, somewhere) is :follows([1, 3, 4])
}

test "a distance doesn't follow from orders, even if they leave its leaf just one place" {
  accepted = accepting(filled_gap(2, 1))
  expect trying(accepted, 1, 3, 1) is :by_distances(:joins)
}

test "of two ways round a circle, the shorter is named" {
  accepted = accepting([(1, 2, somewhere), (2, 3, somewhere), (3, 4, somewhere), (1, 4, somewhere)])
  expect trying(accepted, 4, 1, each(somewhere, 7)) is :contradicts([4], _)
}

test "a gap that's overfilled by a hundred leaves names them all" {
  accepted = accepting(filled_gap(100, 99) + [(1, 102, somewhere)])
  expect trying(accepted, 102, 2, somewhere) is :contradicts(named, :crowd(_, 99))
    and named.size == 200
}

test "one leaf too many for a whole book of 300 is still within the limit" {
  set_time_limit(120s)
  var rows: List<(LeafId, LeafId, Distance?)> = [(1, 300, 299), (1, 301, somewhere)]
  for leaf in 1..300 { rows.push((leaf, leaf + 1, somewhere)) }
  expect trying(accepting(rows), 301, 300, somewhere) is :contradicts(named, _)
    and named.size == 301
}

// A run from leaf 1 on that has these gaps, and then pieces of these many joined leaves. Each is
// put after the run's first leaf, and then before its last.
pub fn between_ends(gaps: [Int], sizes: [Int]) -> List<(LeafId, LeafId, Distance?)> {
  var rows: List<(LeafId, LeafId, Distance?)> =
    List.filled_by(gaps.size, i => (i + 1, i + 2, Distance.of(gaps[i] + 1)))
  var first = gaps.size + 2
  for size in sizes {
    last = first + size - 1
    for leaf in first..last { rows.push((leaf, leaf + 1, 1)) }
    rows.extend([(1, first, somewhere), (last, gaps.size + 1, somewhere)])
    first += size
  }

  rows
}

// The outcome of the last row, once the others are accepted.
fn last_outcome(rows: [(LeafId, LeafId, Distance?)]) -> Outcome {
  (earlier, later, distance) = rows[rows.size - 1]
  trying(accepting(rows[..rows.size - 1]), earlier, later, distance)
}

test "three pairs and eight leaves just fill three gaps" {
  expect last_outcome(between_ends([5, 8, 1], [2, 2, 2] + [1].repeat(8))) is :fits
}

test "seven pairs don't fit in two gaps of seven, and every claim is needed to show it" {
  expect last_outcome(between_ends([7, 7], [2].repeat(7))) is :contradicts(named, _)
    and named.size == 22
}

test "one leaf more than sixty pairs in a gap of 120 names every claim" {
  set_time_limit(120s)
  expect last_outcome(between_ends([120], [2].repeat(60) + [1])) is :contradicts(named, _)
    and named.size == 182
}

test "pairs that don't fit are still named if other leaves have a very wide gap to lie in" {
  var rows: List<(LeafId, LeafId, Distance?)> = [(20, 1, 5_000), (21, 22, 1), (23, 24, 2)]
  for leaf in 21..=26 { rows.extend([(20, leaf, somewhere), (leaf, 3, somewhere)]) }
  expect last_outcome(rows + between_ends([7, 7], [2].repeat(7))) is :contradicts(named, _)
    and named.size == 22
}

test "pairs that don't fit are still named if the same run has fifty more leaves in other gaps" {
  set_time_limit(120s)
  others = between_ends([5, 8, 3, 9, 7, 6, 9, 8, 5], [1, 2, 3].repeat(9))
    .map(((earlier, later, distance)) => (earlier + 100, later + 100, distance))
  rows = others + [(110, 1, Distance.of(1))] + between_ends([7, 7], [2].repeat(7))
  expect last_outcome(rows) is :contradicts(named, _) and named.size == 22
}

// A run of `gaps` gaps of three, from leaf 1 on, with a pair of joined leaves in each. One more
// pair, with the last two numbers, comes after leaf 1. It can't come before the run's last leaf,
// though there are enough positions.
fn paired_gaps(gaps: Int) -> List<(LeafId, LeafId, Distance?)> {
  var rows = List<(LeafId, LeafId, Distance?)>()
  for leaf in 1..=gaps { rows.push((leaf, leaf + 1, 4)) }
  for pair in 1..=gaps {
    first = gaps + 2 * pair
    rows.extend([(first, first + 1, 1), (1, first, somewhere), (first + 1, gaps + 1, somewhere)])
  }

  rows + [(3 * gaps + 2, 3 * gaps + 3, 1), (1, 3 * gaps + 2, somewhere)]
}

test "one pair too many is named, for a dozen gaps as for three" {
  gaps = each(3, 12)
  expect trying(accepting(paired_gaps(gaps)), 3 * gaps + 3, gaps + 1, somewhere)
      is :contradicts(named, :collision(_))
    and named.size == 4 * gaps + 2
}

// Leaves 1 and 2 have a gap of twenty, and the ten pairs after them are each another distance
// apart. The last pair, which ends with leaf 22, comes after leaf 1. It can't come before leaf 2 as
// the others do, though there are enough positions, and only trying every way shows that.
pub fn unlike_pairs() -> List<(LeafId, LeafId, Distance?)> {
  var rows: List<(LeafId, LeafId, Distance?)> = [(1, 2, 21)]
  for pair in 1..=10 {
    first = 2 * pair + 1
    rows.extend([(first, first + 1, Distance.of(pair)), (1, first, somewhere)])
    if pair < 10 { rows.push((first + 1, 2, somewhere)) }
  }

  rows
}

test "past the limit a claim is too tangled, but others about the same leaves are still tested" {
  accepted = accepting(unlike_pairs())
  expect trying(accepted, 22, 2, somewhere) is :too_tangled
  expect trying(accepted, 3, 300, somewhere) is :fits
  expect trying(accepted, 2, 3, somewhere).is_contradiction()
}

test "a claim's rivals are the others that the model only rules out once it's accepted" (
  _seed: u8,
) {
  set_time_limit(120s)
  links = any_tight_links()
  var before = accepting([])
  for i, link in links {
    after = adding(before, link) else continue
    open = links[i + 1..min(i + 4, links.size)]
    rivals = open.filter(
      it => some_book_obeys(before.links + [it]) and not some_book_obeys(after.links + [it])
    )
    expect before.rivals(after, open) == Rivals { ids: rivals.map(it => it.id) }
    before = after
  }
}

test "a list that has used most of its allowance leaves hard claims untested, but not easy ones" {
  accepted = accepting(unlike_pairs())
  [hard, easy] = numbered([(22, 2, somewhere), (22, 300, somewhere)]) else never
  var allowance = Allowance { left: 10 * limit }
  expect [hard, hard, easy].map(link => accepted.verdict(link, edit allowance).text)
    == ["Too tangled to test", "Open it to test it", "Fits the accepted claims"]
  expect accepted.rivals(adding(accepted, easy) else never, [hard])
    == Rivals { are_all_tested: false }
}
