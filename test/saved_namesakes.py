#!/usr/bin/env python3
"""Runs the built server on accounts that have no numbers, and on rulings that it would refuse now.

saved_namesakes.zip is the data that commit 4f0146c's server wrote. The admin, named "Ruth Hale",
loaded the sample and accepted #14, retiring both #2 and #3. A scholar of the same name then
proposed #16, withdrew it, and remarked on #1.
"""
from built_server import SOMEWHERE, accept, call, edit_leaf, propose, running, unpack_data

MARLOW_8, OSYTH_1, OSYTH_2 = 8, 11, 12


def check_numbers():
    assert {person["email"]: person["byline"] for person in call("people/list")} == {
        "admin@example.com": {"name": "Ruth Hale", "number": 1, "role": "admin"},
        "ruth@example.com": {"name": "Ruth Hale", "number": 2, "role": "scholar"},
    }
    claims = call("workbench/get", id=1)["claims"]
    assert [claim["author"]["number"] for claim in claims] == [1] * 15 + [2]


def check_rulings():
    newest_first = call("history/of_manuscript", id=1)["events"]
    for claim, status, successor in [(2, "retired", 14), (3, "retired", 14), (14, "accepted", None)]:
        ruling = next(event for event in newest_first if event["claim_id"] == claim)
        assert (ruling["status"], ruling.get("in_favor_of")) == (status, successor), ruling


def check_record():
    """#1 was accepted before changes were recorded, and is retired between two of them."""
    assert edit_leaf(1, last_words="cera") is None
    assert call("rulings/retire", id=1, reason="A misreading.") is None
    assert edit_leaf(1, last_words="sicut cera") is None
    record = call("claims/get", id=1)["record"]
    kinds = [line["event"]["status"] if "event" in line else "change" for line in record]
    assert kinds == ["open", "accepted", "change", "retired", "change"], record


def main():
    unpack_data("saved_namesakes.zip")
    for _start in range(2):
        with running():
            check_numbers()
            check_rulings()
    with running():
        check_record()
        assert accept(propose(MARLOW_8, OSYTH_1, SOMEWHERE)) is None
    with running():
        assert accept(propose(OSYTH_2, MARLOW_8, SOMEWHERE)).endswith("contradicts #5 and #17.")


main()
