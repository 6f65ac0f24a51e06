"""What the scripts share: starting the built server, setting up a lab, and calling it."""
import contextlib
import csv
import dataclasses
import io
import json
import os
import subprocess
import time
import urllib.error
import urllib.parse
import urllib.request

PORT = int(os.environ["PORT"])
PASSWORD = "a password for the scripts"
PRODUCT = "PSU"
HOT = "temp_mc > 85000"
DEFAULT_QUEUE = 1


@dataclasses.dataclass(frozen=True)
class Client:
    """A caller, with a person's token or a rack's key."""

    port: int
    token: str = ""
    idempotency_key: str = ""

    def under(self, header):
        """The same caller, sending this Idempotency-Key with each request."""
        return dataclasses.replace(self, idempotency_key=header)

    def send(self, method, path, body=None):
        headers = {"content-type": "application/json", "authorization": f"Bearer {self.token}"}
        if self.idempotency_key:
            headers["idempotency-key"] = self.idempotency_key
        request = urllib.request.Request(
            f"http://127.0.0.1:{self.port}{path}",
            data=None if body is None else json.dumps(body).encode(),
            headers=headers,
            method=method,
        )
        try:
            with urllib.request.urlopen(request, timeout=60) as reply:
                return reply.status, reply.read()
        except urllib.error.HTTPError as refusal:
            return refusal.code, refusal.read()

    def call(self, method, path, body=None):
        status, reply = self.send(method, path, body)
        assert 200 <= status < 300, (method, path, status, reply)
        return json.loads(reply) if reply else None


class Person(Client):
    def items(self, path):
        """Follows a list to its end. The path has to have a query."""
        after = ""
        while after is not None:
            page = self.call("GET", f"{path}&after={after}")
            yield from page["items"]
            after = page.get("next")

    def add_product(self, name=PRODUCT):
        """Gives it a band of 0 to 80 °C."""
        self.call("PUT", f"/products/{urllib.parse.quote(name)}", {"temp_mc": {"min": 0, "max": 80000}})

    def add_queue(self, name):
        return self.call("POST", "/queues", {"name": name})["id"]

    def add_rule(self, condition, queue_id, priority=0, name="a rule"):
        fields = {"name": name, "condition": condition, "priority": priority, "queue_id": queue_id}
        return Rule(self, self.call("POST", "/rules", fields)["id"], fields)

    def add_rack(self, name, slots):
        return self.add_key(self.call("POST", "/racks", {"name": name, "slots": slots})["id"])

    def add_racks(self, count, slots):
        return [self.add_rack(f"rack {at}", slots) for at in range(count)]

    def add_key(self, rack_id):
        """Returns the rack, posting with a new key."""
        key = self.call("POST", f"/racks/{rack_id}/keys", {"label": "script", "password": PASSWORD})
        return Rack(self.port, key["key"], id=rack_id)

    def close(self, failure_id, **decision):
        return self.call("POST", f"/failures/{failure_id}/close", decision)

    def backlog(self, queue):
        status, sheet = self.send("GET", f"/queues/{queue}/backlog.csv")
        assert status == 200, (status, sheet)
        return list(csv.DictReader(io.StringIO(sheet.decode("utf-8-sig"))))


@dataclasses.dataclass(frozen=True)
class Rack(Client):
    id: int = 0

    def through(self, port):
        """The same rack, posting to another copy of the server."""
        return dataclasses.replace(self, port=port)

    def try_post(self, readings):
        """Returns the status, even if it's a refusal."""
        return self.send("POST", f"/racks/{self.id}/readings", {"readings": list(readings)})[0]

    def post(self, readings):
        return self.call("POST", f"/racks/{self.id}/readings", {"readings": list(readings)})


@dataclasses.dataclass
class Rule:
    lead: Person
    id: int
    fields: dict

    def edit(self, **changes):
        self.fields |= changes
        self.lead.call("PUT", f"/rules/{self.id}", self.fields)


def reading(slot, temp_mc, product=PRODUCT, **more):
    """`more` may have a serial, and the other measures."""
    return {"slot": slot, "product": product, "temp_mc": temp_mc} | more


def whole_rack(serials, temp_mc):
    """A reading of each of these boards, in slots from 1 up."""
    return [reading(at + 1, temp_mc, serial=serial) for at, serial in enumerate(serials)]


def timed(work):
    """Returns the work's result, and the seconds that it took."""
    began = time.monotonic()
    return work(), time.monotonic() - began


def wait_until(seconds, is_done):
    deadline = time.monotonic() + seconds
    while not is_done():
        assert time.monotonic() < deadline, f"it took over {seconds} s"
        time.sleep(0.2)


def is_up(port):
    try:
        return Client(port).send("GET", "/healthz")[0] == 200
    except OSError:
        return False


def sign_in(name, port=PORT):
    return Person(port, Client(port).call("POST", "/login", {"name": name, "password": PASSWORD})["token"])


@contextlib.contextmanager
def server(port=PORT, product=PRODUCT):
    """Runs a copy of the server that has this product, and gives its admin."""
    settings = {"PORT": str(port), "ADMIN_NAME": "admin", "ADMIN_PASSWORD": PASSWORD}
    process = subprocess.Popen([os.environ["PROGRAM"]], env=os.environ | settings)
    try:
        wait_until(60, lambda: is_up(port))
        admin = sign_in("admin", port)
        admin.add_product(product)
        yield admin
    finally:
        process.terminate()
        process.wait()
