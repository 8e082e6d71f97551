"""What the scripts share: the built server, a mail relay for it, and people who call it."""
import contextlib
import email
import email.policy
import json
import os
import socketserver
import subprocess
import threading
import time
import urllib.request
import uuid

URL = os.environ["URL"]
ADMIN_EMAIL, PASSWORD = "painter@example.com", "a long test password"
DAY = "2999-01-01"

slowest = {}
emails = []
newest_email_to = {}


def whole_wall(rows, columns=12):
    return [{"row": row, "column": column} for row in range(rows) for column in range(columns)]


def squares(labels):
    return [{"row": int(label[1:]) - 1, "column": ord(label[0]) - ord("A")} for label in labels.split()]


class Relay(socketserver.StreamRequestHandler):
    """Accepts every email."""

    def handle(self):
        self.wfile.write(b"220 ready\r\n")
        for command in self.rfile:
            if command.startswith(b"QUIT"):
                return
            if command.startswith(b"DATA"):
                self.wfile.write(b"354 go on\r\n")
                lines = b"".join(iter(self.rfile.readline, b".\r\n"))
                message = email.message_from_bytes(lines, policy=email.policy.default)
                emails.append(message)
                newest_email_to[message["To"]] = message
            self.wfile.write(b"250 ok\r\n")


class Person:
    def __init__(self):
        self.cookies = []

    def call(self, export, **arguments):
        headers = {
            "Content-Type": "application/json",
            "Origin": URL,
            "Idempotency-Key": str(uuid.uuid4()),
            "Cookie": "; ".join(self.cookies),
        }
        request = urllib.request.Request(f"{URL}/_calls/{export}", json.dumps(arguments).encode(), headers)
        started = time.monotonic()
        with urllib.request.urlopen(request, timeout=20) as reply:
            self.cookies.extend(line.split(";")[0] for line in reply.headers.get_all("Set-Cookie", []))
            body = reply.read()
        slowest[export] = max(slowest.get(export, 0), time.monotonic() - started)
        return json.loads(body or "null")

    def report(self, wall_id, damaged, damage, note=""):
        sightings = [{"square": square, "damage": damage} for square in damaged]
        self.call("reports/send", wall_id=wall_id, sightings=sightings, note=note)

    def plan(self, wall_id, chosen, title, day=DAY, clean_only=()):
        details = {"title": title, "day": day}
        self.call("plans/add", wall_id=wall_id, chosen=chosen, clean_only=clean_only, details=details)


def joined(name):
    person, address = Person(), f"{name}@example.com"
    form = {"name": name, "email": address, "password": PASSWORD}
    person.call("account/join", **form)
    message = wait_for("a code", lambda: newest_email_to.get(address))
    person.call("account/join", **form, code=message.get_content().split()[0])
    return person


def wait_for(what, find, seconds=60):
    """Returns the first true value that `find` gives."""
    deadline = time.monotonic() + seconds
    while not (found := find()):
        assert time.monotonic() < deadline, f"gave up waiting for {what}"
        time.sleep(0.02)
    return found


def is_up():
    try:
        urllib.request.urlopen(f"{URL}/healthz").close()
        return True
    except OSError:
        return False


@contextlib.contextmanager
def serving():
    """Runs the server, with the murals loaded, and gives its admin."""
    relay = socketserver.TCPServer(("127.0.0.1", 0), Relay)
    threading.Thread(target=relay.serve_forever, daemon=True).start()
    settings = {
        **os.environ,
        "ADMIN_EMAIL": ADMIN_EMAIL,
        "ADMIN_PASSWORD": PASSWORD,
        "SMTP": f"127.0.0.1:{relay.server_address[1]}",
        "MAIL_FROM": "murals@example.com",
        "SITE_URL": URL,
    }
    with subprocess.Popen([os.environ["PROGRAM"]], env=settings) as server:
        try:
            wait_for("the server", is_up)
            admin = Person()
            admin.call("account/sign_in", email=ADMIN_EMAIL, password=PASSWORD)
            admin.call("walls/load")
            yield admin
        finally:
            server.terminate()


def print_times():
    for export, seconds in slowest.items():
        print(f"{export}: at most {seconds * 1000:.0f} ms")
