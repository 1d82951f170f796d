#!/usr/bin/env python3
"""Runs the built server on 300 leaves in order, on 400 in gaps, and on a flood of tangles."""
import random

from built_server import SOMEWHERE, accept, call, download_leaves, propose, running, verdicts

FITS = "Fits the accepted claims"


class Manuscript:
    """Its leaves are L1, L2 and so on, and go by those numbers here. They're listed in a jumble."""

    def __init__(self, title, leaf_count):
        self.id = call("manuscripts/add", details={"title": title})
        self.leaves = {}
        for n in random.Random(1).sample(range(1, leaf_count + 1), leaf_count):
            details = {"name": f"L{n}", "collection": title, "shelfmark": f"MS {n}"}
            self.leaves[n] = call("leaves/add", manuscript_id=self.id, details=details)

    def propose(self, earlier, later, distance):
        return propose(self.leaves[earlier], self.leaves[later], distance, self.id)

    def establish(self, *statement):
        refusal = accept(self.propose(*statement))
        assert refusal is None, (statement, refusal)


def verdict_texts(most_seconds):
    return {claim: verdict["text"] for claim, verdict in verdicts(most_seconds).items()}


def numbers(ids):
    return ", ".join(f"#{id}" for id in ids[:-1]) + f" and #{ids[-1]}"


def check_long_order():
    """Claim n has L(n + 1) somewhere after Ln, and each ten leaves have two missing among them."""
    book = Manuscript("A Long Psalter", 300)
    for n in range(1, 300):
        book.establish(n, n + 1, SOMEWHERE)
    for n in range(1, 291, 10):
        book.establish(n, n + 10, 12)

    rows = download_leaves(book.id, most_seconds=1)
    assert rows == [("L1", "")] + [(f"L{n}", "somewhere") for n in range(2, 301)]

    expected = {}
    for gap in range(0, 13):
        first = 1 + 10 * gap
        for distance, verdict in [
            (8, FITS),
            (10, FITS),
            (7, "Contradicts " + numbers(range(first + 1, first + 9))),
            (11, "Contradicts " + numbers([first, first + 9, 300 + gap])),
        ]:
            expected[book.propose(first + 1, first + 9, distance)] = verdict
    assert verdict_texts(most_seconds=1) == expected
    return expected


def check_shuffled_gaps():
    """L1 to L101 are a run with gaps of five, and 200 pairs could each lie in any of them."""
    book = Manuscript("A Loose Bible", 501)
    for n in range(1, 101):
        book.establish(n, n + 1, 6)
    for first in range(102, 502, 2):
        book.establish(first, first + 1, 1)
        book.establish(1, first, SOMEWHERE)
        book.establish(first + 1, 101, SOMEWHERE)

    orders = [[leaf for leaf, _ in download_leaves(book.id, most_seconds=2)] for _ in range(2)]
    for order in orders:
        assert order[::5] == [f"L{n}" for n in range(1, 102)]
    moved = [leaf for leaf in orders[0] if orders[0].index(leaf) // 5 != orders[1].index(leaf) // 5]
    assert len(moved) > 200


def check_flood():
    """Ten unlike pairs can't fill a gap of 20, and only trying every way shows that."""
    book = Manuscript("A Tangle", 22)
    book.establish(1, 2, 21)
    for pair in range(1, 11):
        book.establish(2 * pair + 1, 2 * pair + 2, pair)
        book.establish(1, 2 * pair + 1, SOMEWHERE)
        if pair < 10:
            book.establish(2 * pair + 2, 2, SOMEWHERE)

    tangled = [book.propose(22, 2, SOMEWHERE) for _ in range(1_000)]
    found = verdict_texts(most_seconds=8)
    assert {found[id] for id in tangled[:25]} == {"Too tangled to test"}
    assert {found[id] for id in tangled} == {"Too tangled to test", "Open it to test it"}


def main():
    with running():
        expected = check_long_order()
        check_shuffled_gaps()
    with running():
        assert verdict_texts(most_seconds=1) == expected
        check_flood()


if __name__ == "__main__":
    main()
