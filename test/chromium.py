"""Drives a real browser for a script, over the DevTools protocol."""
import contextlib
import json
import os
import pathlib
import shutil
import subprocess
import tempfile
import time


class Tab:
    def __init__(self, requests, replies):
        self.requests, self.replies, self.unread = requests, replies, b""
        self.count, self.session = 0, {}
        target = self.send("Target.createTarget", url="about:blank")
        self.session = self.send("Target.attachToTarget", flatten=True, **target)

    def send(self, method, **params):
        self.count += 1
        request = {"id": self.count, "method": method, "params": params} | self.session
        self.requests.write(json.dumps(request).encode() + b"\0")
        self.requests.flush()
        while True:
            while b"\0" not in self.unread:
                more = self.replies.read1()
                assert more, "The browser stopped."
                self.unread += more
            message, self.unread = self.unread.split(b"\0", 1)
            reply = json.loads(message)
            if reply.get("id") == self.count:
                assert "result" in reply, reply
                return reply["result"]

    def run(self, function, *arguments):
        """Calls a JavaScript function in the page until it returns something other than null."""
        for _ in range(300):
            call = f"({function})(...{json.dumps(arguments)})"
            reply = self.send("Runtime.evaluate", expression=call, returnByValue=True)
            assert "exceptionDetails" not in reply, reply
            if reply["result"].get("value") is not None:
                return reply["result"]["value"]
            time.sleep(0.1)
        raise SystemExit(f"The page never had an answer for {arguments}.")


@contextlib.contextmanager
def opened():
    """Skips the script if there's no Chromium."""
    program = shutil.which("chromium") or shutil.which("chromium-browser")
    if program is None:
        pathlib.Path(os.environ["SKIP_FILE"]).write_text("It needs Chromium.")
        raise SystemExit(0)

    with tempfile.TemporaryDirectory(ignore_cleanup_errors=True) as profile:
        # It only opens our own page. Its sandbox can't start as root, or in most containers.
        flags = ["--headless", "--no-sandbox", "--no-proxy-server", "--window-size=1800,1200"]
        flags += ["--remote-debugging-pipe", f"--user-data-dir={profile}"]
        browser = subprocess.Popen(
            ["sh", "-c", 'exec "$@" 3<&0 4>&1 >/dev/null 2>&1', "sh", program, *flags],
            stdin=subprocess.PIPE,
            stdout=subprocess.PIPE,
        )
        try:
            yield Tab(browser.stdin, browser.stdout)
        finally:
            browser.terminate()
            browser.wait()
