#!/usr/bin/env python3
"""Runs the built server on leaves that have invisible marks, and reads its screens in Chromium.

saved_marks.zip is the data that commit 8716825's server wrote. Manuscript 1 is the sample, plus
leaf 17, "Ashby first", at Ashby 1's shelfmark with U+200D between its 4 and its 1, and accepted
claim 16, that it comes directly after Marlow 8. Manuscript 2 has leaf 18, named U+202B, "Hale" and
U+200F, and leaf 19, named U+200F and "Ward". Open claim 17 has Hale somewhere after Ward.
"""
import built_server
import chromium
from built_server import URL, call, details, edit_leaf, running, unpack_data

HALE, WARD = 18, 19

# The characters of the first match, in the order that they're drawn from left to right.
AS_DRAWN = """(path, selector) => {
  const element = location.pathname === path && document.querySelector(selector);
  if (!element) return null;
  const drawn = [], range = new Range();
  const walk = document.createTreeWalker(element, NodeFilter.SHOW_TEXT);
  for (let node; (node = walk.nextNode()); ) {
    for (let i = 0; i < node.length; i++) {
      range.setStart(node, i);
      range.setEnd(node, i + 1);
      const box = range.getBoundingClientRect();
      if (box.width > 0.5) drawn.push([box.x, node.data[i]]);
    }
  }
  return drawn.sort((a, b) => a[0] - b[0]).map(it => it[1]).join("").replace(/\\s+/g, " ");
}"""


def check_reads(tab, later, earlier):
    sentence = f"{later} comes somewhere after {earlier}"
    for path, selector, expected in [
        ("/claims/17", "h1", sentence),
        ("/review", "a[href='/claims/17']", f"#17 {sentence}"),
        ("/manuscripts/2/history", ".claim-link", f"#17 {sentence}"),
        ("/manuscripts/2/claims", ".row-link", f"#17 {sentence}"),
    ]:
        tab.send("Page.navigate", url=URL + path)
        drawn = tab.run(AS_DRAWN, path, selector)
        assert drawn == expected, (path, drawn, expected)


def check_claim_reads_forward(tab):
    check_reads(tab, "Hale", "Ward")
    for start in ["\u2069\u202b", "\u2067"]:
        assert edit_leaf(HALE, name=f"{start}Hale\u200f") is None
        check_reads(tab, "Hale", "Ward")

    # These read from right to left, so each is drawn with its number first.
    for word in ["גניזה", "ورقة"]:
        assert edit_leaf(WARD, name=f"{word} 1") is None
        for start in ["\u202b", ""]:
            assert edit_leaf(HALE, name=f"{start}{word} 2") is None
            check_reads(tab, f"2 {word[::-1]}", f"1 {word[::-1]}")


def check_twins_stay():
    bench = call("workbench/get", id=1)
    assert [leaf["is_removed"] for leaf in bench["leaves"]] == [False] * 17
    for claim, end, leaf in [(1, "earlier", 1), (16, "later", 17)]:
        line = bench["claims"][claim - 1]
        assert (line["link"][end], line["status"]) == (leaf, "accepted"), line

    third = details(17) | {"name": "Third"}
    refusal = call("leaves/add", manuscript_id=1, details=third)["message"]
    assert refusal.startswith("That leaf is already listed, as “Ashby 1”"), refusal


def main():
    unpack_data("saved_marks.zip")
    with running():
        check_twins_stay()
        with chromium.opened() as tab:
            for cookie in built_server.cookies:
                tab.send("Network.setCookie", name=cookie.name, value=cookie.value, url=URL)
            check_claim_reads_forward(tab)


main()
