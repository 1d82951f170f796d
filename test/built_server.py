"""Starts the built server for a script, and calls it as its admin."""
import contextlib
import csv
import http.cookiejar
import io
import json
import os
import pathlib
import subprocess
import time
import urllib.error
import urllib.request
import zipfile

URL = os.environ["URL"]
ADMIN = {"email": "admin@example.com", "password": "a-password"}
SOMEWHERE = None  # The distance of a "somewhere after" claim.
cookies = http.cookiejar.CookieJar()
browser = urllib.request.build_opener(
    urllib.request.ProxyHandler({}), urllib.request.HTTPCookieProcessor(cookies)
)


def call(name, /, **arguments):
    """Returns the reply's JSON, whether that's a result or a refusal."""
    request = urllib.request.Request(
        f"{URL}/_calls/{name}",
        json.dumps(arguments).encode(),
        {"content-type": "application/json", "origin": URL},
    )
    try:
        body = browser.open(request, timeout=30).read()
    except urllib.error.HTTPError as refusal:
        body = refusal.read()
    return json.loads(body or "null")


def refusal(reply):
    """Returns the message of a reply that's a refusal, and otherwise None."""
    return (reply or {}).get("message")


def propose(earlier, later, distance=1, manuscript_id=1):
    """Returns the claim's number."""
    statement = dict(earlier=earlier, later=later, distance=distance, kind="text", evidence="So.")
    return call("claims/propose", manuscript_id=manuscript_id, statement=statement)


def accept(claim):
    """Returns the refusal's message, or None."""
    return refusal(call("rulings/accept", id=claim, retiring=[], reason=""))


def details(leaf):
    return call("leaves/get", id=leaf)["details"]


def edit_leaf(leaf, was=None, **changes):
    """Returns the refusal's message, or None. `was` saves fetching the leaf's details."""
    was = was or details(leaf)
    reply = call("leaves/update", id=leaf, change={"was": was, "now": was | changes})
    assert refusal(reply) or reply == was | changes, reply
    return refusal(reply)


def verdicts(most_seconds):
    """Returns the queue's verdict on each open claim, by its number."""
    start = time.monotonic()
    piles = call("review/piles")
    seconds = time.monotonic() - start
    print(f"the queue took {seconds:.2f} s")
    assert seconds < most_seconds
    return {claim["id"]: claim["verdict"] for pile in piles for claim in pile["claims"]}


def download_leaves(manuscript_id, most_seconds):
    """Returns each row's leaf, with its "After the leaf above"."""
    start = time.monotonic()
    body = browser.open(f"{URL}/downloads/{manuscript_id}/leaves.csv", timeout=30).read()
    seconds = time.monotonic() - start
    print(f"the leaves spreadsheet took {seconds:.3f} s")
    assert seconds < most_seconds
    rows = csv.DictReader(io.StringIO(body.decode("utf-8-sig"), newline=""))
    return [(row["Leaf"], row["After the leaf above"]) for row in rows]


def unpack_data(archive):
    """Has the server start on the data in this zip, which is in test/."""
    os.mkdir("data", 0o700)
    zipfile.ZipFile(pathlib.Path(__file__).with_name(archive)).extractall("data")


def wait_for_server():
    for _ in range(200):
        try:
            return browser.open(f"{URL}/healthz", timeout=5)
        except OSError:
            time.sleep(0.1)
    raise SystemExit("The server didn't start.")


@contextlib.contextmanager
def running():
    settings = {"ADMIN_EMAIL": ADMIN["email"], "ADMIN_PASSWORD": ADMIN["password"]}
    server = subprocess.Popen(
        [os.environ["PROGRAM"]], env=os.environ | settings, stderr=subprocess.DEVNULL
    )
    try:
        wait_for_server()
        call("account/sign_in", **ADMIN)
        yield
    finally:
        server.terminate()
        server.wait()
