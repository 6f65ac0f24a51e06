import keys
import server/scenarios { anonymous }
import ./lab { signed_in, with_server }

with scenarios
with keys.Keys, keys.KeyChecks = lab.database_keys()

const healthy: Str = `{"slot":1,"product":"PSU-1","temp_mc":80000}`

test "each reading is logged with the measures that are out of band" {
  with_server(() => {
    admin = signed_in("admin")
    lab.add_products(admin)
    rack = lab.add_rack(admin, "A")
    posted = rack.post([
      healthy,
      `{"slot":8,"product":"FAN","temp_mc":80001,"current_ma":null,"voltage_mv":10999,"cycles":7}`,
    ])
    expect posted.status() == 201 and posted.body == `{"logged":2,"failing":1}`

    log = admin.get("/readings")
    expect log.json_at("items.0.out_of_band") == `["temp_mc","voltage_mv"]`
    expect log.json_at("items.0.current_ma") == "null" and log.int_at("items.0.cycles") == 7
    expect log.json_at("items.1.out_of_band") == "[]" and log.int_at("items.1.temp_mc") == 80_000
    expect admin.get("/readings?rack_id={rack.id}&slot=8").int_at("items.size") == 1
    expect admin.get("/readings?rack_id=99").int_at("items.size") == 0
    expect admin.get("/readings?slot=8").status() == 400
  })
}

test "a rack can only write readings for its own slots" {
  with_server(() => {
    admin = signed_in("admin")
    lab.add_products(admin)
    (a, b) = (lab.add_rack(admin, "A"), lab.add_rack(admin, "B", slots: 16))
    (path, body) = ("/racks/{b.id}/readings", "\{\"readings\":[{healthy}]}")
    expect a.client.post(path, body).status() == 403
    expect admin.post(path, body).status() == 401 and anonymous().post(path, body).status() == 401
    expect a.post([healthy, `{"slot":0,"product":"FAN"}`]).status() == 403
    expect a.post([healthy, `{"slot":9,"product":"FAN"}`]).status() == 403
    expect a.post([`{"rack_id":2,"slot":1,"product":"FAN"}`]).status() == 400

    expect admin.delete("/racks/{a.id}/keys/{a.key_id}").status() == 204
    expect a.post([healthy]).status() == 401
    expect admin.get("/readings").int_at("items.size") == 0
    expect b.post([healthy]).status() == 201
  })
}

test "a post with a bad reading logs nothing" {
  with_server(() => {
    admin = signed_in("admin")
    lab.add_products(admin)
    rack = lab.add_rack(admin, "A")
    unknown = rack.post([healthy, `{"slot":2,"product":"GPU","temp_mc":1}`])
    expect unknown.status() == 400 and unknown.text_at("field") == "readings[1].product"
    expect rack.post([healthy, `{"slot":2,"product":"FAN","temp_mc":1.5}`]).status() == 400
    expect rack.post([healthy, `{"slot":2,"product":"FAN","temp":99000}`]).status() == 400
    expect rack.post([healthy, `{"slot":2,"product":"\u0000"}`]).status() == 400
    expect rack.post(List.filled(1_001, copy healthy)).status() == 400
    expect admin.get("/readings").int_at("items.size") == 0
  })
}
