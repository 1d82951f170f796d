#!/usr/bin/env python3
"""Runs the built server with as large a book as anyone has, and the largest photograph allowed."""
import json
import os
import struct
import time
import urllib.request
import zlib
from concurrent.futures import ThreadPoolExecutor

from built_server import (
    URL, accept, browser, call, details, download_leaves, edit_leaf, propose, running, verdicts
)

HALF = 400  # The book is in two runs of this many leaves.


def build_two_runs():
    assert call("manuscripts/add", details={"title": "A Giant Bible"}) == 1
    for leaf in range(1, 2 * HALF + 1):
        label = {"name": f"L{leaf}", "collection": "City Library", "shelfmark": f"MS {leaf}"}
        assert call("leaves/add", manuscript_id=1, details=label) == leaf
    for leaf in range(1, 2 * HALF):
        if leaf != HALF:
            assert accept(propose(leaf, leaf + 1)) is None


def check_spreadsheet():
    """Either run may come first."""
    rows = download_leaves(1, most_seconds=1)
    front, back = [[f"L{first + i}" for i in range(HALF)] for first in (1, HALF + 1)]
    assert [leaf for leaf, _ in rows] in (front + back, back + front)
    rest_of_run = ["1"] * (HALF - 1)
    assert [after for _, after in rows] == [""] + rest_of_run + ["order open"] + rest_of_run


def check_overlap():
    """Laying one run on the other clashes at almost every leaf, which may take every claim."""
    for statement, ending in [
        ((1, HALF + 1), "contradicts #1."),
        ((1, HALF), f"contradicts #1 and #{HALF - 1}."),
        ((1, 2 * HALF, HALF - 1), f"#7, #8 and {2 * HALF - 2 - 8} more."),
    ]:
        refusal = accept(propose(*statement))
        assert refusal.endswith(ending), refusal


def check_queue():
    """Anyone may propose such claims, and the queue tests each one whenever it's read."""
    for i in range(197):
        later, distance = [(HALF + 1, 1), (HALF, HALF - 21), (2 * HALF, HALF - 1)][i % 3]
        propose(1, later, distance + i % 20)
    found = verdicts(most_seconds=5).values()
    assert [verdict["kind"] for verdict in found] == ["contradiction"] * 200


def check_race():
    """Each of these joins the runs with a different gap, so only one can be accepted."""
    rivals = [propose(HALF, HALF + 1, distance) for distance in range(4_993, 5_001)]
    with ThreadPoolExecutor(len(rivals)) as pool:
        refusals = list(pool.map(accept, rivals))
    assert refusals.count(None) == 1, refusals
    tally = call("manuscripts/list")[0]["tally"]
    missing = 4_992 + refusals.index(None)
    assert tally == {"leaves": 2 * HALF, "runs": 1, "loose": 0, "missing": missing}, tally


def check_record():
    """Nothing limits how often a leaf is changed, and its claims' Records list every change."""
    was = details(3)
    for i in range(1_000):
        words = {"first_words": f"{i:é<300}", "last_words": f"{i:é>300}"}
        assert edit_leaf(3, was, **words) is None
        was |= words
    assert len(call("leaves/get", id=3)["record"]) == 2_000
    assert len(call("claims/get", id=2)["record"]) == 2 + 2_000


def chunk(kind, data):
    return struct.pack(">I", len(data)) + kind + data + struct.pack(">I", zlib.crc32(kind + data))


def check_photograph():
    width, height = 3_000, 3_990
    rows = b"".join(b"\0" + os.urandom(width) for _ in range(height))
    png = (
        b"\x89PNG\r\n\x1a\n"
        + chunk(b"IHDR", struct.pack(">IIBBBBB", width, height, 8, 0, 0, 0, 0))
        + chunk(b"IDAT", zlib.compress(rows, 0))
        + chunk(b"IEND", b"")
    )
    arguments = json.dumps({"leaf_id": 1, "side": "recto", "photo": 1}).encode()
    part = b"--edge-of-part\r\nContent-Disposition: form-data; name=%s\r\n\r\n%s\r\n"
    form = (
        part % (b'"arguments"', arguments)
        + part % (b'"photo"; filename="a.png"', png)
        + b"--edge-of-part--\r\n"
    )
    headers = {"content-type": "multipart/form-data; boundary=edge-of-part", "origin": URL}
    browser.open(urllib.request.Request(f"{URL}/_calls/photos/add", form, headers))
    photo = call("workbench/get", id=1)["leaves"][0]["recto_photo"]
    assert browser.open(f"{URL}/photos/1/{photo}").read() == png


def main():
    with running():
        checks = [check_overlap, check_queue, check_race, check_record, check_photograph]
        for part in [build_two_runs, check_spreadsheet] + checks:
            start = time.monotonic()
            part()
            print(f"{part.__name__}: {time.monotonic() - start:.2f} s")


main()
