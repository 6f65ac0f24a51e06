import keys
import server/scenarios { anonymous }
import ./lab { hot, signed_in, with_lab, with_server }

with scenarios
with keys.Keys, keys.KeyChecks = lab.database_keys()

const healthy: Str = `{"slot":1,"product":"PSU-1","temp_mc":80000}`

test "each reading is logged with the measures that are out of band" {
  with_server(() => {
    admin = signed_in("admin")
    lab.add_products(admin)
    rack = lab.add_rack(admin, "A")
    posted = rack.post([
      healthy,
      `{"slot":8,"product":"FAN","temp_mc":80001,"current_ma":null,"voltage_mv":10999,"cycles":7}`,
    ])
    expect posted.status() == 201 and posted.body == `{"logged":2,"failing":1,"refused":[]}`

    log = admin.get("/readings")
    expect log.json_at("items.0.out_of_band") == `["temp_mc","voltage_mv"]`
    expect log.json_at("items.0.current_ma") == "null" and log.int_at("items.0.cycles") == 7
    expect log.json_at("items.1.out_of_band") == "[]" and log.int_at("items.1.temp_mc") == 80_000
    expect admin.get("/readings?rack_id={rack.id}&slot=8").int_at("items.size") == 1
    expect admin.get("/readings?rack_id=99").int_at("items.size") == 0
    expect admin.get("/readings?slot=8").status() == 400
  })
}

test "a rack can only write readings for its own slots" {
  with_server(() => {
    admin = signed_in("admin")
    lab.add_products(admin)
    (a, b) = (lab.add_rack(admin, "A"), lab.add_rack(admin, "B", slots: 16))
    (path, body) = ("/racks/{b.id}/readings", "\{\"readings\":[{healthy}]}")
    expect a.client.post(path, body).status() == 403
    expect admin.post(path, body).status() == 401 and anonymous().post(path, body).status() == 401
    expect a.post([healthy, `{"slot":0,"product":"FAN"}`]).status() == 403
    expect a.post([healthy, `{"slot":9,"product":"FAN"}`]).status() == 403
    expect a.post([`{"rack_id":2,"slot":1,"product":"FAN"}`]).status() == 400

    expect admin.delete("/racks/{a.id}/keys/{a.key_id}").status() == 204
    expect a.post([healthy]).status() == 401
    expect admin.get("/readings").int_at("items.size") == 0
    expect b.post([healthy]).status() == 201
  })
}

test "a malformed post logs nothing" {
  with_server(() => {
    admin = signed_in("admin")
    lab.add_products(admin)
    rack = lab.add_rack(admin, "A")
    expect rack.post([healthy, `{"slot":2,"product":"FAN","temp_mc":1.5}`]).status() == 400
    expect rack.post([healthy, `{"slot":2,"product":"FAN","temp":99000}`]).status() == 400
    expect rack.post([healthy, `{"slot":2,"product":"\u0000"}`]).status() == 400
    expect rack.post([healthy, `{"slot":2,"product":"NEW-1","temp_mc":1.5}`]).status() == 400
    expect rack.post(List.filled(1_001, copy healthy)).status() == 400
    expect admin.get("/readings").int_at("items.size") == 0
  })
}

test "a product with no band costs only its own readings, and a repeat gets the same reply" {
  with_lab((admin, rack) => {
    thermal = lab.add_queue(admin, "thermal")
    _ = lab.add_rule(admin, "product starts_with 'PSU' and temp_mc > 85000", 10, thermal)
    retrying = lab.TestRack { ..rack, client: rack.client.with_header("idempotency-key", "k") }
    for _ in 0..2 {
      posted = retrying.post([hot(1, 50_000, "NEW-1"), hot(2, 120_000), hot(3, 50_000)])
      expect posted.status() == 201
      expect posted.body
        == `{"logged":2,"failing":1,"refused":[{"index":0,"slot":1,"product":"NEW-1"}]}`
      expect admin.get("/readings").int_at("items.size") == 2
      expect admin.get("/queues/{thermal}/failures").int_at("items.0.slot") == 2

      // The repeat is the same even though the band has now been set.
      expect admin.put("/products/NEW-1", `{"temp_mc":{"min":0,"max":1}}`).status() == 204
    }
  })
}

test "a post is refused whole if no reading has a band, or if a slot isn't the rack's" {
  with_lab((admin, _) => {
    rack = lab.add_rack(admin, "B", slots: 64)
    unknown = rack.post([hot(1, 50_000, "NEW-1")])
    expect unknown.status() == 400 and unknown.text_at("field") == "readings[0].product"

    stray = hot(65, 50_000, "NEW-1")
    expect rack.post([hot(1, 50_000, "NEW-1"), hot(2, 120_000), stray]).status() == 403
    expect rack.post([hot(1, 50_000, "NEW-1"), stray]).status() == 403

    empty = rack.post([])
    expect empty.status() == 201 and empty.body == `{"logged":0,"failing":0,"refused":[]}`
    expect admin.get("/readings").int_at("items.size") == 0
    expect admin.get("/failures/1").status() == 404
  })
}

test "a reading's serial is logged exactly, and one that's null or empty is none" {
  with_lab((admin, rack) => {
    serials: List<Text> = ["S1", "s1", " S1", "S%", "🔥".repeat(100)]
    _ = rack.post([healthy, `{"slot":1,"product":"FAN","serial":null}`, hot(1, 0, serial: "")])
    for at in 0..3 {
      expect admin.get("/readings").json_at("items.{at}.serial") == "null"
    }

    expect rack.post(serials.map(serial => hot(1, 0, serial: serial))).status() == 201
    for serial in serials {
      found = admin.get("/readings?serial={serial.percent_encode()}")
      expect found.int_at("items.size") == 1 and found.text_at("items.0.serial") == serial
    }

    expect admin.get("/readings?serial=S1&rack_id=2").int_at("items.size") == 0
    expect admin.get("/readings?serial=").int_at("items.size") == 8
  })
}

test "a bad serial makes a post malformed, even in a reading that would be left out" {
  with_lab((admin, rack) => {
    for product in ["PSU-1", "NEW-1"] {
      expect rack.post([healthy, hot(2, 0, product, "x".repeat(101))]).status() == 400
      expect rack.post([healthy, hot(2, 0, product, "S\0")]).status() == 400
    }

    expect rack.post([healthy, `{"slot":2,"product":"FAN","serial":7}`]).status() == 400
    expect admin.get("/readings").int_at("items.size") == 0
  })
}
