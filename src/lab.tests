// Helpers for scenes, which run the real server beside an empty database, on a simulated network
// and clock.
import json
import keys { FakeKeys }
import tasks
import server/db { Schema }
import server/scenarios { Reply, TestClient, anonymous, as_user }
import server/test_db
import ./access { Role }
import ./database
import ./main

// The test database accepts any client, so its password is empty.
pub fn database_keys() -> FakeKeys { FakeKeys.with_keys([("DATABASE_URL", "".bytes)]) }

pub const admin_settings: [Str] = ["ADMIN_NAME=admin", "ADMIN_PASSWORD=the password of admin"]

pub fn with_server(scene: fn()) {
  test_db.run(main.main, database.Migrations.steps, settings: admin_settings, scene)
}

// ## People

pub fn password_of(name: Str) -> Text { "the password of {name}" }

pub fn try_login(name: Str, password: Str) -> Reply {
  anonymous().post("/login", json.object().put("name", name).put("password", password).finish())
}

pub fn signed_in(name: Str) -> TestClient {
  as_user(name).with_login(try_login(name, password_of(name)))
}

pub data Colleague { id: Text, client: TestClient }

pub fn add_person(admin: TestClient, name: Str, role: Role) -> Colleague {
  body = json.object().put("name", name).put("role", role).put("password", password_of(name))
  id = admin.post("/people", body.finish()).text_at("id")
  Colleague { id, client: signed_in(name) }
}

pub fn add_reviewer(admin: TestClient, name: Str, queue_id: Int) -> Colleague {
  reviewer = add_person(admin, name, :reviewer)
  expect admin.put("/queues/{queue_id}/reviewers/{reviewer.id}", "").status() == 204
  reviewer
}

// ## Racks

pub const new_key: Str = `{"label":"controller","password":"the password of admin"}`

pub data TestRack { id: Int, key_id: Text, client: TestClient }

pub fn add_rack(admin: TestClient, name: Str, slots: Int = 8) -> TestRack {
  id = admin.post("/racks", json.object().put("name", name).put("slots", slots).finish())
    .int_at("id")
  with_key(admin, id, name)
}

// Makes a key for a rack that's already there.
pub fn with_key(admin: TestClient, id: Int, name: Str) -> TestRack {
  key = admin.post("/racks/{id}/keys", new_key)
  client = as_user("rack {name}").with_header("authorization", "Bearer {key.text_at("key")}")
  TestRack { id, key_id: key.text_at("id"), client }
}

// Each reading is a JSON object.
pub fn TestRack.post(self, readings: [Text]) -> Reply {
  @client.post("/racks/{@id}/readings", "\{\"readings\":[{readings.join(",")}]}")
}

// The same rack and key, sending this Idempotency-Key with each post.
pub fn TestRack.under(self, header: Str) -> TestRack {
  TestRack { ..self, client: @client.with_header("idempotency-key", header) }
}

data Heat is json.Json { slot: Int, product: Text, serial: Text?, temp_mc: Int }

// A reading of the temperature alone.
pub fn hot(slot: Int, temp_mc: Int, product: Str = "PSU-1", serial: Str? = none) -> Text {
  json.encode(Heat { slot, product, serial, temp_mc })
}

// A full pass of a PSU-1.
pub fn healthy(slot: Int, serial: Str) -> Text {
  reading = json.object().put("slot", slot).put("product", "PSU-1").put("serial", serial)
  reading.put("temp_mc", 50_000).put("voltage_mv", 12_000).finish()
}

// ## Products, queues and rules

// Adds PSU-1 and FAN, which pass from 0 to 80 °C and from 11 to 13 V.
pub fn add_products(lead: TestClient) {
  band = `{"temp_mc":{"min":0,"max":80000},"voltage_mv":{"min":11000,"max":13000}}`
  for name in ["PSU-1", "FAN"] { expect lead.put("/products/{name}", band).status() == 204 }
}

pub fn add_queue(lead: TestClient, name: Str) -> Int {
  lead.post("/queues", json.object().put("name", name).finish()).int_at("id")
}

pub fn rule_json(condition: Str, priority: Int, queue_id: Int) -> Text {
  json.object()
    .put("name", "a rule")
    .put("condition", condition)
    .put("priority", priority)
    .put("queue_id", queue_id)
    .finish()
}

pub fn add_rule(lead: TestClient, condition: Str, priority: Int, queue_id: Int) -> Int {
  lead.post("/rules", rule_json(condition, priority, queue_id)).int_at("id")
}

// ## Failures

pub fn close_as(client: TestClient, failure_id: Int, verdict: Str?, version: Int? = none) -> Reply {
  var body = json.object().put("verdict", verdict)
  if version is some(judged) { body = body.put("version", judged) }
  client.post("/failures/{failure_id}/close", body.finish())
}

pub fn reopen(client: TestClient, failure_id: Int) -> Reply {
  client.post("/failures/{failure_id}/reopen", "")
}

// These fields of a failure's record, each as JSON, with spaces between them.
pub fn shown(
  lead: TestClient,
  failure_id: Int,
  fields: [Str] = ["queue_id", "temp_mc", "current_ma"],
) -> Text {
  failure = lead.get("/failures/{failure_id}")
  fields.map(field => failure.json_at(field)).join(" ")
}

pub fn queues_of(lead: TestClient, failure_ids: [Int]) -> List<Int> {
  failure_ids.map(id => lead.get("/failures/{id}").int_at("queue_id"))
}

// ## Boards

fn board_path(lead: TestClient, serial: Str) -> Text {
  "/boards/{lead.get("/boards?product=PSU-1&serial={serial}").int_at("items.0.id")}"
}

// The record of the PSU-1 with this serial.
pub fn board(lead: TestClient, serial: Str = "S1") -> Reply { lead.get(board_path(lead, serial)) }

pub fn board_status(lead: TestClient, serial: Str = "S1") -> Text {
  board(lead, serial).text_at("status")
}

pub fn repair(lead: TestClient, serial: Str = "S1") -> Reply {
  lead.post("{board_path(lead, serial)}/repair", "")
}

// ## Holding a write
//
// A test can add a trigger that takes advisory lock 7, to stop a write of the server's halfway.

// Keeps any such write waiting for this long.
pub fn hold_writes(time: Duration) {
  var no_output = ()  // A long snapshot has to be given one.
  db.long_snapshot(edit no_output, (tx, _) => {
    _ = tx.one<Int>("select 1 from pg_advisory_xact_lock(7)")
    _ = tasks.sleep(time)
  })
}

pub fn is_a_write_held() -> Bool {
  not test_db.rows("select 1 from pg_locks where objid = 7 and not granted").is_empty()
}

// ## Labs that are set up

// Runs a scene with the admin, the two products and the rack "A".
pub fn with_lab(scene: fn(TestClient, TestRack)) {
  with_server(() => {
    admin = signed_in("admin")
    add_products(admin)
    scene(admin, add_rack(admin, "A"))
  })
}

// The ids of the queues and the rule in `with_supplies`.
pub const default_queue = 1
pub const thermal = 2
pub const hot_rule = 1

// Runs a scene with a lead, PSU-1, a rule that sends it to thermal above 85 °C, and the rack "A"
// with 64 slots.
pub fn with_supplies(scene: fn(TestClient, TestRack)) {
  with_server(() => {
    admin = signed_in("admin")
    set_supply_band(admin, 0, 80_000)
    _ = add_rule(
      admin,
      "product starts_with 'PSU' and temp_mc > 85000",
      10,
      add_queue(admin, "thermal"),
    )
    scene(add_person(admin, "lee", :lead).client, add_rack(admin, "A", slots: 64))
  })
}

// PSU-1 then passes between these temperatures, up to 2 A and from 11 to 13 V.
pub fn set_supply_band(lead: TestClient, min_temp: Int, max_temp: Int) {
  band = json
    .object()
    .object("temp_mc", json.object().put("min", min_temp).put("max", max_temp))
    .object("current_ma", json.object().put("min", 0).put("max", 2_000))
    .object("voltage_mv", json.object().put("min", 11_000).put("max", 13_000))
  expect lead.put("/products/PSU-1", band.finish()).status() == 204
}

// A reading for `with_supplies`. With none of its fields changed, it's a full pass of S1.
pub data Sent {
  slot: Int = 1,
  product: Text = "PSU-1",
  serial: Text? = "S1",
  temp_mc: Int? = 50_000,
  current_ma: Int? = 500,
  voltage_mv: Int? = 12_000,
  cycles: Int? = none,
}

pub Sent is json.Json

pub fn send(rack: TestRack, reading: Sent) {
  expect rack.post([json.encode(reading)]).status() == 201
}
