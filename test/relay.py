#!/usr/bin/env python3
"""Runs the built server against a mail relay that needs TLS and a login, and filters spam.

It refuses one email, for what that says. Then the server is frozen in the middle of another.
"""
import base64, email, json, os, re, shutil, signal, socketserver, ssl, subprocess, sys, threading, time
import urllib.request
from datetime import datetime, timezone

if not shutil.which("openssl"):
    with open(os.environ["SKIP_FILE"], "w") as reason:
        reason.write("it needs openssl, to make a certificate")
    sys.exit()

TOKEN = "a token for this test alone"
RELAY_PORT = int(os.environ["PORT"]) + 1
YEAR = datetime.now(timezone.utc).year - 1
taken = []  # the limit in each email that the relay takes
message_ids = set()
is_open = threading.Event()  # It keeps its callers waiting until this is set.
to_freeze = []  # It stops this server when it next gets DATA.
servers = []


class Relay(socketserver.BaseRequestHandler):
    def say(self, line):
        self.request.sendall(line + b"\r\n")

    def handle(self):
        is_open.wait()
        lines, offer, is_signed_in = self.request.makefile("rb"), b"STARTTLS", False
        self.say(b"220 ready")
        while words := lines.readline().split():
            if words[0] == b"EHLO":
                self.say(b"250-relay\r\n250 " + offer)
            elif words[0] == b"STARTTLS":
                self.say(b"220 go on")
                self.request = tls.wrap_socket(self.request, server_side=True)
                lines, offer = self.request.makefile("rb"), b"AUTH PLAIN"
            elif words[0] == b"AUTH":
                is_signed_in = base64.b64decode(words[2]) == b"\0roads\0secret"
                self.say(b"235 welcome" if is_signed_in else b"535 5.7.8 wrong password")
            elif words[0] == b"QUIT":
                return self.say(b"221 bye")
            elif not is_signed_in:
                self.say(b"530 5.7.0 sign in first")
            elif words[0] == b"DATA":
                if to_freeze:
                    to_freeze.pop().send_signal(signal.SIGSTOP)
                self.say(b"354 go on")
                self.receive(lines)
            else:
                self.say(b"250 ok")

    def receive(self, lines):
        raw = b""
        while (line := lines.readline()) != b".\r\n":
            if not line:
                return  # The server has hung up, so there's no email.
            raw += line
        mail = email.message_from_bytes(raw)
        message_ids.add(mail["Message-ID"])
        text = mail.get_payload(decode=True).decode()
        if "Casino" in text:
            return self.say(b"554 5.7.1 this looks like spam")
        taken.append(re.search(r"now allowed: ([\d,]+) kg", text)[1])
        self.say(b"250 ok")


def call(method, path, body=None):
    """Calls the server that was started last."""
    request = urllib.request.Request(
        f"http://127.0.0.1:{servers[-1].port}{path}", body and json.dumps(body).encode(), method=method,
        headers={"content-type": "application/json", "authorization": f"Bearer {TOKEN}"})
    with urllib.request.urlopen(request, timeout=60) as reply:
        return reply.read()


def add(path, **row):
    return json.loads(call("POST", path, row))["id"]


def wait_until(is_done):
    began = time.monotonic()
    while not is_done():
        assert time.monotonic() - began < 60, f"gave up waiting, and the relay has taken {taken}"
        time.sleep(0.1)


def is_up():
    try:
        call("GET", "/healthz")
        return True
    except OSError:
        return False


def thaw(zone):
    call("PUT", f"/zones/{zone}/readings/{YEAR}-01-15", {"high": -10, "low": -10})
    call("PUT", f"/zones/{zone}/readings/{YEAR}-03-01", {"high": 3, "low": 3})
    call("POST", f"/zones/{zone}/tally")


def start_server(port):
    settings = {"ADMIN_TOKEN": TOKEN, "MAIL_FROM": "permits@roads.example", "SMTP": f"localhost:{RELAY_PORT}",
                "SMTP_LOGIN": "roads:secret@localhost", "SSL_CERT_FILE": os.path.abspath("cert.pem")}
    servers.append(subprocess.Popen([os.environ["PROGRAM"]], env={**os.environ, **settings, "PORT": str(port)}))
    servers[-1].port = port
    wait_until(is_up)


def add_permit(names, limits):
    """Its route has a bridge in each of some new zones. This returns the permit and those."""
    zones = [add("/zones", name=name, thaw_fraction=0.3, recovery_days=14) for name in names]
    structures = [
        add("/structures", zone_id=zone, name=name, kind="bridge", road="Highway 6", posted_limit_kg=limit)
        for zone, name, limit in zip(zones, names, limits)]
    permit = add(
        "/permits", hauler_id=add("/accounts", name="Ann", role="hauler", email="ann@example.com"),
        route_id=add("/routes", name="Mine road", structure_ids=structures),
        travel_on=f"{YEAR}-03-05", weight_kg=60000)
    return permit, zones


def refuse_one_email():
    """As three zones thaw, a permit is reissued at 9,000, 7,000 and 4,000 kg."""
    permit, zones = add_permit(["Mill Creek", "Casino Road", "Elk"], [9000, 7000, 4000])
    for zone in zones:
        thaw(zone)
        wait_until(lambda: b"review_at" not in call("GET", f"/permits/{permit}"))

    is_open.set()
    wait_until(lambda: len(taken) == 2)
    assert taken == ["9,000", "4,000"], taken
    assert len(message_ids) == 3, "a mailbox would hide an email whose id it has seen"


def freeze_a_server():
    """It wakes up ready to send 12,000 kg, once a second server has sent that and then 9,000 kg."""
    _, zones = add_permit(["Ash", "Oak"], [12000, 9000])
    taken.clear()
    to_freeze.append(servers[0])
    thaw(zones[0])
    wait_until(lambda: not to_freeze)
    start_server(RELAY_PORT + 1)
    thaw(zones[1])
    wait_until(lambda: "9,000" in taken)
    servers[0].send_signal(signal.SIGCONT)
    time.sleep(3)
    assert taken == ["12,000", "9,000"], taken


subprocess.run(
    "openssl req -x509 -newkey rsa:2048 -nodes -days 1 -keyout key.pem -out cert.pem -subj /CN=localhost"
    " -addext subjectAltName=DNS:localhost -addext basicConstraints=CA:FALSE".split(),
    check=True, capture_output=True)
tls = ssl.SSLContext(ssl.PROTOCOL_TLS_SERVER)
tls.load_cert_chain("cert.pem", "key.pem")
socketserver.ThreadingTCPServer.daemon_threads = socketserver.ThreadingTCPServer.allow_reuse_address = True
relay = socketserver.ThreadingTCPServer(("127.0.0.1", RELAY_PORT), Relay)
threading.Thread(target=relay.serve_forever, daemon=True).start()

try:
    start_server(int(os.environ["PORT"]))
    refuse_one_email()
    freeze_a_server()
finally:
    for server in servers:
        server.send_signal(signal.SIGCONT)
        server.terminate()
        server.wait()
