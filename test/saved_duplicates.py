#!/usr/bin/env python3
"""Runs the built server on leaves that an earlier release saved, and that now count as the same.

saved_duplicates.zip is the data that commit e54995b's server wrote. Manuscript 1 is the sample,
plus leaf 17, "Ashby first", at "MS 41, f.1", and accepted claim 16, that it comes directly after
Marlow 8. Manuscript 2 has leaves 18 and 19, which are named "Ely 1" and "Ely1".
"""
from built_server import call, details, edit_leaf, refusal, running, unpack_data

ALREADY_LISTED = "That leaf is already listed, as “Ashby 1” in The Wendlebury Psalter."
NAME_IS_TAKEN = "Another leaf of this manuscript has that name."


def correct(leaf, **changes):
    """Returns the refusal's message, or None, and checks that the saved leaf agrees with that."""
    was = details(leaf)
    message = edit_leaf(leaf, was, **changes)
    assert details(leaf) == (was if message else was | changes)
    return message


def remove(leaf):
    """Returns the refusal's message, or None."""
    return refusal(call("leaves/remove", id=leaf, seen=details(leaf)))


def list_third():
    third = {"name": "Third", "collection": "Ashby College Library", "shelfmark": "MS41,f.1"}
    return call("leaves/add", manuscript_id=1, details=third)["message"]


def listed_names():
    return [leaf["name"] for leaf in call("workbench/get", id=1)["leaves"] if not leaf["is_removed"]]


def check_all_stay():
    names = listed_names()
    assert (len(names), names[0], names[16]) == (17, "Ashby 1", "Ashby first"), names
    claim = call("workbench/get", id=1)["claims"][15]
    assert claim["link"] == {"id": 16, "earlier": 8, "later": 17, "distance": 1}, claim
    assert claim["status"] == "accepted"
    assert list_third().startswith(ALREADY_LISTED)


def check_corrections():
    assert correct(1, notes="Listed twice.") is None
    assert correct(17, name="Ashby again") is None
    assert correct(17, shelfmark="MS 41, f. 1").startswith(ALREADY_LISTED)

    assert correct(18, shelfmark="MS 3") is None
    assert correct(19, name="Ely 1") == NAME_IS_TAKEN
    assert correct(19, name="Ely 2") is None
    assert correct(19, name="Ely1") == NAME_IS_TAKEN


def check_removal():
    assert remove(17) == "A leaf can't be removed while an open or accepted claim is about it."
    assert call("rulings/retire", id=16, reason="It's Ashby 1.") is None
    assert remove(17) is None
    assert len(listed_names()) == 16
    assert list_third().startswith(ALREADY_LISTED)


def main():
    unpack_data("saved_duplicates.zip")
    with running():
        check_all_stay()
        check_corrections()
        check_removal()


main()
