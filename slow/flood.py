#!/usr/bin/env python3
"""Has one researcher save as much as they quickly can, which has to stop at the day's limit. A coordinator
then does the same on their behalf, and Review still has to work.

It saves over 300 MB and may take a minute, so the gate doesn't run it. Run it after `stet build`.
"""
import datetime
import http.client
import json
import os
import pathlib
import re
import socket
import subprocess
import tempfile
import time
import uuid

PROGRAM = pathlib.Path(__file__).resolve().parent.parent / "tmp/main"
PASSWORD = "a-long-password"
LONGEST_NOTE = "😀" * 500


class Client:
    def __init__(self):
        self.connection, self.cookie = http.client.HTTPConnection("127.0.0.1", port, timeout=60), ""

    def send(self, export, status=200, key=None, **arguments):
        headers = {"content-type": "application/json", "origin": f"http://127.0.0.1:{port}", "cookie": self.cookie}
        if key:
            headers["idempotency-key"] = key
        self.connection.request("POST", f"/_calls/{export}", json.dumps(arguments).encode(), headers)
        reply = self.connection.getresponse()
        body = reply.read()
        assert reply.status == status, f"{export}: {reply.status} {body.decode()}"
        self.cookie = reply.getheader("set-cookie", self.cookie).split(";")[0]
        return body

    def call(self, export, **arguments):
        return json.loads(self.send(export, **arguments))


def signed_in(name):
    client = Client()
    client.send("account/sign_in", email=f"{name}@example.com", password=PASSWORD)
    return client


def wait_for(pattern):
    for _ in range(300):
        if found := re.search(pattern, log.read_text()):
            return found
        time.sleep(0.1)
    raise SystemExit(f"the log never had {pattern}")


def bytes_saved():
    return sum(file.stat().st_size for file in pathlib.Path(folder, "data").rglob("*") if file.is_file())


def flood():
    admin = signed_in("admin")
    institute = admin.call("institutes/add", details={"name": "Bern", "short_name": "Bern"})
    post = admin.call("posts/add", name="Leader", rate={"points": 10, "night_bonus": 5})
    person = admin.call("roster/add", name="Mal", institute_id=institute, first_day="1980-01-01")
    admin.send("accounts/invite", name="Mal", email="mal@example.com", role="researcher", person_id=person)
    admin.send("reset/set_password", code=wait_for(r"/reset#(\w+)")[1], password=PASSWORD)
    mal = signed_in("mal")

    slot = {"day": "1980-01-01", "period": "day", "post_id": post}
    mal.send("shifts/hand_in", slot=slot)
    seen = mal.call("shifts/mine")[0]["version"]
    for _ in range(499):
        mal.send("shifts/correct", seen=seen, slot=slot, note=LONGEST_NOTE)
        seen["steps"] += 1

    # Stet remembers some refusals by their keys, but only so many.
    for _ in range(100_000):
        mal.send("shifts/correct", status=400, key=str(uuid.uuid4()), seen=seen, slot=slot, note=LONGEST_NOTE)
    print(f"after 500 changes and 100,000 refusals, the data is {bytes_saved():,} bytes")
    assert bytes_saved() < 50_000_000

    admin = signed_in("admin")
    for _ in range(100_000):
        admin.send("shifts/correct", seen=seen, slot=slot, note=LONGEST_NOTE)
        seen["steps"] += 1

    for fortnight in range(1_200):
        first = datetime.date(1980, 1, 2) + datetime.timedelta(14 * fortnight)
        last = first + datetime.timedelta(13)
        for period in ["day", "evening", "night"]:
            slot = {"day": str(first), "period": period, "post_id": post}
            admin.send("shifts/hand_in", slot=slot, last_day=str(last), note=LONGEST_NOTE, person_id=person)

    for export, arguments in [("review/queue", {}), ("shifts/one", {"id": seen["id"]})]:
        began = time.monotonic()
        size = len(admin.send(export, **arguments))
        print(f"{export} took {time.monotonic() - began:.3f} s, and was {size:,} bytes")
        assert size < 2_000_000

    admin.send("review/send_back", seen=seen, reason="That's enough.")


with socket.create_server(("127.0.0.1", 0)) as free:
    port = free.getsockname()[1]

with tempfile.TemporaryDirectory() as folder:
    log = pathlib.Path(folder, "log")
    settings = {"PORT": str(port), "SMTP": "log", "ADMIN_EMAIL": "admin@example.com", "ADMIN_PASSWORD": PASSWORD}
    with log.open("w") as output:
        server = subprocess.Popen([PROGRAM], cwd=folder, env=os.environ | settings, stdout=output, stderr=output)
    try:
        wait_for("listening on")
        flood()
    finally:
        server.kill()
        server.wait()
