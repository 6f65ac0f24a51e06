// A rack repeats its posts, and its keys change in between.
import keys
import server/scenarios { TestClient }
import ./lab { TestRack, healthy, hot, with_key, with_lab }

with scenarios
with keys.Keys, keys.KeyChecks = lab.database_keys()

fn under(rack: TestRack, header: Str) -> TestRack {
  TestRack { ..rack, client: rack.client.with_header("idempotency-key", header) }
}

fn readings_of(admin: TestClient, serial: Str) -> Int {
  admin.get("/readings?serial={serial}").int_at("items.size")
}

test "a post that's repeated with the rack's new key doesn't clear a repaired board" {
  with_lab((admin, a) => {
    first = under(a, "p1").post([healthy(1, "S3")])
    _ = a.post([hot(1, 95_000, serial: "S3")])
    _ = lab.close_as(admin, 1, "rework")
    _ = admin.post("/boards/1/repair", "")
    rekeyed = with_key(admin, a.id, "A")
    expect admin.delete("/racks/{a.id}/keys/{a.key_id}").status() == 204

    again = under(rekeyed, "p1").post([healthy(1, "S3")])
    expect again.status() == 201 and again.body == first.body
    expect admin.get("/boards/1").text_at("status") == "untested" and readings_of(admin, "S3") == 2
    expect under(a, "p1").post([healthy(1, "S3")]).status() == 401
    expect under(lab.add_rack(admin, "B"), "p1").post([healthy(1, "S4")]).status() == 201
    expect readings_of(admin, "S4") == 1
  })
}

test "a different post under a used header is refused with the same key, and logged with another" {
  with_lab((admin, c) => {
    expect under(c, "p2").post([hot(1, 50_000, serial: "S5")]).status() == 201
    expect under(c, "p2").post([hot(1, 60_000, serial: "S5")]).text_at("code") == "key_reused"
    expect under(c, "p2").post([hot(99, 60_000, serial: "S5")]).text_at("code") == "key_reused"

    rekeyed = under(with_key(admin, c.id, "A"), "p2")
    for _ in 0..2 {
      posted = rekeyed.post([hot(1, 60_000, serial: "S5")])
      expect posted.status() == 201 and posted.body == `{"logged":1,"failing":0,"refused":[]}`
      expect readings_of(admin, "S5") == 2
    }
  })
}
