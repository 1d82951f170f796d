"""Starts the built server for a script, and calls it as its admin."""
import contextlib
import csv
import http.cookiejar
import io
import json
import os
import subprocess
import time
import urllib.error
import urllib.request

URL = os.environ["URL"]
ADMIN = {"email": "admin@example.com", "password": "a-password"}
cookies = http.cookiejar.CookieJar()
browser = urllib.request.build_opener(
    urllib.request.ProxyHandler({}), urllib.request.HTTPCookieProcessor(cookies)
)


def call(name, /, **arguments):
    """Returns the reply's JSON, whether that's a result or a refusal."""
    request = urllib.request.Request(
        f"{URL}/_calls/{name}",
        json.dumps(arguments).encode(),
        {"content-type": "application/json", "origin": URL},
    )
    try:
        body = browser.open(request, timeout=30).read()
    except urllib.error.HTTPError as refusal:
        body = refusal.read()
    return json.loads(body or "null")


def download_leaves(manuscript_id, most_seconds):
    """Returns each row's leaf, with its "After the leaf above"."""
    start = time.monotonic()
    body = browser.open(f"{URL}/downloads/{manuscript_id}/leaves.csv", timeout=30).read()
    seconds = time.monotonic() - start
    print(f"the leaves spreadsheet took {seconds:.3f} s")
    assert seconds < most_seconds
    rows = csv.DictReader(io.StringIO(body.decode("utf-8-sig"), newline=""))
    return [(row["Leaf"], row["After the leaf above"]) for row in rows]


def wait_for_server():
    for _ in range(200):
        try:
            return browser.open(f"{URL}/healthz", timeout=5)
        except OSError:
            time.sleep(0.1)
    raise SystemExit("The server didn't start.")


@contextlib.contextmanager
def running():
    settings = {"ADMIN_EMAIL": ADMIN["email"], "ADMIN_PASSWORD": ADMIN["password"]}
    server = subprocess.Popen(
        [os.environ["PROGRAM"]], env=os.environ | settings, stderr=subprocess.DEVNULL
    )
    try:
        wait_for_server()
        call("account/sign_in", **ADMIN)
        yield
    finally:
        server.terminate()
        server.wait()
