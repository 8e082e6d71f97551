"""Drives a real Chromium, for what a scene can't do, such as splitting a page into sheets of paper."""
import base64
import contextlib
import json
import os
import shutil
import subprocess
import tempfile

from built_server import URL, wait_for


class Tab:
    def __init__(self, commands, replies):
        self.commands, self.replies, self.sent, self.session = commands, replies, 0, {}
        self.unread = bytearray()
        target = self.send("Target.createTarget", url="about:blank")
        self.session = self.send("Target.attachToTarget", flatten=True, **target)
        self.send("Emulation.setDeviceMetricsOverride", width=1280, height=900, deviceScaleFactor=1, mobile=False)

    def send(self, method, **params):
        self.sent += 1
        command = {"id": self.sent, "method": method, "params": params, **self.session}
        self.commands.write(json.dumps(command).encode() + b"\0")
        self.commands.flush()
        while True:
            while b"\0" not in self.unread:
                more = self.replies.read1(1 << 20)
                assert more, "Chromium has stopped"
                self.unread += more
            message, self.unread = self.unread.split(b"\0", 1)
            reply = json.loads(message)
            if reply.get("id") == self.sent:
                assert "error" not in reply, reply
                return reply["result"]

    def run(self, script):
        reply = self.send("Runtime.evaluate", expression=script, returnByValue=True, awaitPromise=True)
        assert "exceptionDetails" not in reply, reply
        return reply["result"].get("value")

    def texts(self, selector):
        return self.run(f"[...document.querySelectorAll({json.dumps(selector)})].map(it => it.innerText)")

    def click(self, selector, showing=""):
        """Clicks the first match that shows those words."""
        matches = f"[...document.querySelectorAll({json.dumps(selector)})]"
        self.run(f"{matches}.find(it => it.innerText.includes({json.dumps(showing)})).click()")

    def type(self, selector, text):
        self.run(f"document.querySelector({json.dumps(selector)}).select()")
        self.send("Input.insertText", text=text)

    def visit(self, person, path, selector):
        """Opens the address as that person, and waits until it has drawn a match for `selector`."""
        for cookie in person.cookies:
            name, value = cookie.split("=", 1)
            self.send("Network.setCookie", url=URL, name=name, value=value)
        self.send("Page.navigate", url=URL + path)
        wait_for(selector, lambda: self.texts(selector))

    def print(self, width_cm, height_cm, **margins_cm):
        """Returns a PDF. The margins are named as in marginTop."""
        sizes = {"paperWidth": width_cm, "paperHeight": height_cm, **margins_cm}
        reply = self.send("Page.printToPDF", **{name: cm / 2.54 for name, cm in sizes.items()})
        return base64.b64decode(reply["data"])


@contextlib.contextmanager
def browsing():
    """Gives a tab, or else has the script skipped, on a machine with no Chromium."""
    program = os.environ.get("CHROME_PATH") or shutil.which("chromium") or shutil.which("google-chrome")
    if not program:
        with open(os.environ["SKIP_FILE"], "w") as reason:
            reason.write("There's no Chromium on the PATH.")
        raise SystemExit

    # It takes commands on descriptor 3 and replies on 4. It only ever opens our own server.
    with tempfile.TemporaryDirectory(ignore_cleanup_errors=True) as profile:
        flags = ["--headless", "--no-sandbox", "--remote-debugging-pipe", f"--user-data-dir={profile}"]
        command = ["sh", "-c", 'exec "$@" 3<&0 4>&1 </dev/null >/dev/null 2>&1', "sh", program, *flags]
        with subprocess.Popen(command, stdin=subprocess.PIPE, stdout=subprocess.PIPE) as browser:
            try:
                yield Tab(browser.stdin, browser.stdout)
            finally:
                browser.terminate()
