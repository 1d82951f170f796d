#!/usr/bin/env python3
"""Runs the built server on leaves that an earlier release saved, and that now count as the same.

saved_duplicates.zip is the data that commit e54995b's server wrote. Manuscript 1 is the sample,
plus leaf 17, "Ashby first", at "MS 41, f.1", and accepted claim 16, that it comes directly after
Marlow 8. Manuscript 2 has leaves 18 and 19, which are named "Ely 1" and "Ely1".
"""
import os
import pathlib
import zipfile

from built_server import call, running

ALREADY_LISTED = "That leaf is already listed, as “Ashby 1” in The Wendlebury Psalter."
NAME_IS_TAKEN = "Another leaf of this manuscript has that name."


def details(leaf):
    return call("leaves/get", id=leaf)["details"]


def edit(leaf, **changes):
    """Returns the refusal's message, or None."""
    was = details(leaf)
    refusal = call("leaves/update", id=leaf, change={"was": was, "now": was | changes})
    assert details(leaf) == (was if "message" in refusal else was | changes)
    return refusal.get("message")


def remove(leaf):
    """Returns the refusal's message, or None."""
    return (call("leaves/remove", id=leaf, seen=details(leaf)) or {}).get("message")


def list_third():
    third = {"name": "Third", "collection": "Ashby College Library", "shelfmark": "MS41,f.1"}
    return call("leaves/add", manuscript_id=1, details=third)["message"]


def listed_names():
    return [leaf["name"] for leaf in call("workbench/get", id=1)["leaves"] if not leaf["is_removed"]]


def check_all_stay():
    names = listed_names()
    assert (len(names), names[0], names[16]) == (17, "Ashby 1", "Ashby first"), names
    claim = call("workbench/get", id=1)["claims"][15]
    assert claim["link"] == {"id": 16, "earlier": 8, "later": 17, "distance": 1}, claim
    assert claim["status"] == "accepted"
    assert list_third().startswith(ALREADY_LISTED)


def check_corrections():
    assert edit(1, notes="Listed twice.") is None
    assert edit(17, name="Ashby again") is None
    assert edit(17, shelfmark="MS 41, f. 1").startswith(ALREADY_LISTED)

    assert edit(18, shelfmark="MS 3") is None
    assert edit(19, name="Ely 1") == NAME_IS_TAKEN
    assert edit(19, name="Ely 2") is None
    assert edit(19, name="Ely1") == NAME_IS_TAKEN


def check_removal():
    assert remove(17) == "A leaf can't be removed while an open or accepted claim is about it."
    assert call("rulings/retire", id=16, reason="It's Ashby 1.") is None
    assert remove(17) is None
    assert len(listed_names()) == 16
    assert list_third().startswith(ALREADY_LISTED)


def main():
    os.mkdir("data", 0o700)
    zipfile.ZipFile(pathlib.Path(__file__).with_suffix(".zip")).extractall("data")
    with running():
        check_all_stay()
        check_corrections()
        check_removal()


main()
