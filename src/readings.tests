import keys
import server/scenarios
import ./lab { hot, with_lab }

with scenarios
with keys.Keys, keys.KeyChecks = lab.database_keys()

test "each reading is logged with the measures that are out of band" {
  with_lab((admin, rack) => {
    posted = rack.post([
      hot(1, 80_000),
      `{"slot":8,"product":"FAN","temp_mc":80001,"current_ma":null,"voltage_mv":10999,"cycles":7}`,
    ])
    expect posted.status() == 201 and posted.body == `{"logged":2,"failing":1,"refused":[]}`

    log = admin.get("/readings")
    expect log.json_at("items.0.out_of_band") == `["temp_mc","voltage_mv"]`
    expect log.json_at("items.0.current_ma") == "null" and log.int_at("items.0.cycles") == 7
    expect log.json_at("items.1.out_of_band") == "[]" and log.int_at("items.1.temp_mc") == 80_000
    expect admin.get("/readings?rack_id={rack.id}&slot=8").int_at("items.size") == 1
    expect admin.get("/readings?rack_id=99").int_at("items.size") == 0
    expect admin.get("/readings?slot=8").status() == 400
  })
}

test "a reading's serial is logged exactly, and one that's null or empty is none" {
  with_lab((admin, rack) => {
    serials: List<Text> = ["S1", "s1", " S1", "S%", "🔥".repeat(100)]
    _ = rack.post([
      hot(1, 80_000),
      `{"slot":1,"product":"FAN","serial":null}`,
      hot(1, 0, serial: ""),
    ])
    for at in 0..3 {
      expect admin.get("/readings").json_at("items.{at}.serial") == "null"
    }

    expect rack.post(serials.map(serial => hot(1, 0, serial: serial))).status() == 201
    for serial in serials {
      found = admin.get("/readings?serial={serial.percent_encode()}")
      expect found.int_at("items.size") == 1 and found.text_at("items.0.serial") == serial
    }

    expect admin.get("/readings?serial=S1&rack_id=2").int_at("items.size") == 0
    expect admin.get("/readings?serial=").int_at("items.size") == 8
  })
}
