#!/usr/bin/env python3
"""Runs the built server against a mail relay that needs TLS and a login, and filters spam.

A scene's relay can only refuse an address. This one refuses one email, for what it says.
"""
import base64, email, json, os, re, shutil, socketserver, ssl, subprocess, sys, threading, time
import urllib.request
from datetime import datetime, timezone

if not shutil.which("openssl"):
    with open(os.environ["SKIP_FILE"], "w") as reason:
        reason.write("it needs openssl, to make a certificate")
    sys.exit()

TOKEN = "a token for this test alone"
RELAY_PORT = int(os.environ["PORT"]) + 1
YEAR = datetime.now(timezone.utc).year - 1
taken = []  # the limit in each email that the relay takes
message_ids = set()
is_open = threading.Event()  # It keeps its callers waiting until this is set.


class Relay(socketserver.BaseRequestHandler):
    def say(self, line):
        self.request.sendall(line + b"\r\n")

    def handle(self):
        is_open.wait()
        lines, offer, is_signed_in = self.request.makefile("rb"), b"STARTTLS", False
        self.say(b"220 ready")
        while words := lines.readline().split():
            if words[0] == b"EHLO":
                self.say(b"250-relay\r\n250 " + offer)
            elif words[0] == b"STARTTLS":
                self.say(b"220 go on")
                self.request = tls.wrap_socket(self.request, server_side=True)
                lines, offer = self.request.makefile("rb"), b"AUTH PLAIN"
            elif words[0] == b"AUTH":
                is_signed_in = base64.b64decode(words[2]) == b"\0roads\0secret"
                self.say(b"235 welcome" if is_signed_in else b"535 5.7.8 wrong password")
            elif words[0] == b"QUIT":
                return self.say(b"221 bye")
            elif not is_signed_in:
                self.say(b"530 5.7.0 sign in first")
            elif words[0] == b"DATA":
                self.say(b"354 go on")
                self.receive(email.message_from_bytes(b"".join(iter(lines.readline, b".\r\n"))))
            else:
                self.say(b"250 ok")

    def receive(self, mail):
        message_ids.add(mail["Message-ID"])
        text = mail.get_payload(decode=True).decode()
        if "Casino" in text:
            return self.say(b"554 5.7.1 this looks like spam")
        taken.append(re.search(r"now allowed: ([\d,]+) kg", text)[1])
        self.say(b"250 ok")


def call(method, path, body=None):
    request = urllib.request.Request(
        os.environ["URL"] + path, body and json.dumps(body).encode(), method=method,
        headers={"content-type": "application/json", "authorization": f"Bearer {TOKEN}"})
    with urllib.request.urlopen(request, timeout=60) as reply:
        return reply.read()


def add(path, **row):
    return json.loads(call("POST", path, row))["id"]


def wait_until(is_done):
    began = time.monotonic()
    while not is_done():
        assert time.monotonic() - began < 60, f"gave up waiting, and the relay has taken {taken}"
        time.sleep(0.1)


def is_up():
    try:
        call("GET", "/healthz")
        return True
    except OSError:
        return False


def thaw(zone):
    call("PUT", f"/zones/{zone}/readings/{YEAR}-01-15", {"high": -10, "low": -10})
    call("PUT", f"/zones/{zone}/readings/{YEAR}-03-01", {"high": 3, "low": 3})
    call("POST", f"/zones/{zone}/tally")


def run():
    """As three zones thaw, a permit is reissued at 9,000, 7,000 and 4,000 kg."""
    wait_until(is_up)
    zones = [add("/zones", name=name, thaw_fraction=0.3, recovery_days=14) for name in ["North", "South", "West"]]
    structures = [
        add("/structures", zone_id=zone, name=name, kind="bridge", road="Highway 6", posted_limit_kg=limit)
        for zone, name, limit in zip(zones, ["Mill Creek", "Casino Road", "Elk"], [9000, 7000, 4000])]
    permit = add(
        "/permits", hauler_id=add("/accounts", name="Ann", role="hauler", email="ann@example.com"),
        route_id=add("/routes", name="Mine road", structure_ids=structures),
        travel_on=f"{YEAR}-03-05", weight_kg=60000)
    for zone in zones:
        thaw(zone)
        wait_until(lambda: b"review_at" not in call("GET", f"/permits/{permit}"))

    is_open.set()
    wait_until(lambda: len(taken) == 2)
    assert taken == ["9,000", "4,000"], taken
    assert len(message_ids) == 3, "a mailbox would hide an email whose id it has seen"


subprocess.run(
    "openssl req -x509 -newkey rsa:2048 -nodes -days 1 -keyout key.pem -out cert.pem -subj /CN=localhost"
    " -addext subjectAltName=DNS:localhost -addext basicConstraints=CA:FALSE".split(),
    check=True, capture_output=True)
tls = ssl.SSLContext(ssl.PROTOCOL_TLS_SERVER)
tls.load_cert_chain("cert.pem", "key.pem")
socketserver.ThreadingTCPServer.daemon_threads = socketserver.ThreadingTCPServer.allow_reuse_address = True
relay = socketserver.ThreadingTCPServer(("127.0.0.1", RELAY_PORT), Relay)
threading.Thread(target=relay.serve_forever, daemon=True).start()

settings = {"ADMIN_TOKEN": TOKEN, "MAIL_FROM": "permits@roads.example", "SMTP": f"localhost:{RELAY_PORT}",
            "SMTP_LOGIN": "roads:secret@localhost", "SSL_CERT_FILE": os.path.abspath("cert.pem")}
server = subprocess.Popen([os.environ["PROGRAM"]], env={**os.environ, **settings})
try:
    run()
finally:
    server.terminate()
    server.wait()
