"""What the scripts share: starting the built server, and calling it."""
import contextlib
import csv
import io
import json
import os
import subprocess
import time
import urllib.error
import urllib.request

PASSWORD = "a password for the scripts"
BAND = {"temp_mc": {"min": 0, "max": 80000}}


class Client:
    def __init__(self, port, token="", idempotency_key=None):
        self.port = port
        self.headers = {"content-type": "application/json", "authorization": f"Bearer {token}"}
        if idempotency_key:
            self.headers["idempotency-key"] = idempotency_key

    def send(self, method, path, body=None):
        request = urllib.request.Request(
            f"http://127.0.0.1:{self.port}{path}",
            data=None if body is None else json.dumps(body).encode(),
            headers=self.headers,
            method=method,
        )
        try:
            with urllib.request.urlopen(request, timeout=60) as reply:
                return reply.status, reply.read()
        except urllib.error.HTTPError as refusal:
            return refusal.code, refusal.read()

    def call(self, method, path, body=None):
        status, reply = self.send(method, path, body)
        assert 200 <= status < 300, (method, path, status, reply)
        return json.loads(reply) if reply else None

    def items(self, path):
        """Follows a list to its end. The path has to have a query."""
        after = ""
        while after is not None:
            page = self.call("GET", f"{path}&after={after}")
            yield from page["items"]
            after = page.get("next")

    def add_rack(self, name, slots):
        """Returns the path that the rack posts to, and its key."""
        rack = self.call("POST", "/racks", {"name": name, "slots": slots})["id"]
        key = self.call("POST", f"/racks/{rack}/keys", {"label": "script", "password": PASSWORD})
        return f"/racks/{rack}/readings", key["key"]

    def backlog(self, queue):
        status, sheet = self.send("GET", f"/queues/{queue}/backlog.csv")
        assert status == 200, (status, sheet)
        return list(csv.DictReader(io.StringIO(sheet.decode("utf-8-sig"))))


def wait_until(seconds, is_done):
    deadline = time.monotonic() + seconds
    while not is_done():
        assert time.monotonic() < deadline, f"it took over {seconds} s"
        time.sleep(0.2)


def is_up(port):
    try:
        return Client(port).send("GET", "/healthz")[0] == 200
    except OSError:
        return False


@contextlib.contextmanager
def server(port):
    """Runs a copy of the server, and gives its admin."""
    settings = {"PORT": str(port), "ADMIN_NAME": "admin", "ADMIN_PASSWORD": PASSWORD}
    process = subprocess.Popen([os.environ["PROGRAM"]], env=os.environ | settings)
    try:
        wait_until(60, lambda: is_up(port))
        login = Client(port).call("POST", "/login", {"name": "admin", "password": PASSWORD})
        yield Client(port, login["token"])
    finally:
        process.terminate()
        process.wait()
