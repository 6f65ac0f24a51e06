import keys
import tasks
import server/scenarios { TestClient, move_clock, wait }
import server/test_db
import ./lab { healthy, hot, with_key, with_lab }

with scenarios
with keys.Keys, keys.KeyChecks = lab.database_keys()

fn readings_of(admin: TestClient, serial: Str) -> Int {
  admin.get("/readings?serial={serial}").int_at("items.size")
}

test "a post that's repeated with the rack's new key doesn't clear a repaired board" {
  with_lab((admin, a) => {
    first = a.under("p1").post([healthy(1, "S3")])
    _ = a.post([hot(1, 95_000, serial: "S3")])
    _ = lab.close_as(admin, 1, "rework")
    _ = admin.post("/boards/1/repair", "")
    rekeyed = with_key(admin, a.id, "A")
    expect admin.delete("/racks/{a.id}/keys/{a.key_id}").status() == 204

    again = rekeyed.under("p1").post([healthy(1, "S3")])
    expect again.status() == 201 and again.body == first.body
    expect admin.get("/boards/1").text_at("status") == "untested" and readings_of(admin, "S3") == 2
    expect a.under("p1").post([healthy(1, "S3")]).status() == 401
    expect lab.add_rack(admin, "B").under("p1").post([healthy(1, "S4")]).status() == 201
    expect readings_of(admin, "S4") == 1
  })
}

test "a different post under a used header is refused with the same key, and logged with another" {
  with_lab((admin, c) => {
    expect c.under("p2").post([hot(1, 50_000, serial: "S5")]).status() == 201
    expect c.under("p2").post([hot(1, 60_000, serial: "S5")]).text_at("code") == "key_reused"
    expect c.under("p2").post([hot(99, 60_000, serial: "S5")]).text_at("code") == "key_reused"

    rekeyed = with_key(admin, c.id, "A").under("p2")
    for _ in 0..2 {
      posted = rekeyed.post([hot(1, 60_000, serial: "S5")])
      expect posted.status() == 201 and posted.body == `{"logged":1,"failing":0,"refused":[]}`
      expect readings_of(admin, "S5") == 2
    }
  })
}

test "a post that's sent with two of a rack's keys at once is logged once" {
  with_lab((admin, rack) => {
    senders = [rack.under("p1"), with_key(admin, rack.id, "A").under("p1")]
    replies = tasks.map_index(4, at => senders[at % 2].post([hot(1, 90_000, serial: "S1")]))
    expect replies.all(reply => reply.status() == 201 and reply.body == replies[0].body)
    expect readings_of(admin, "S1") == 1
  })
}

test "a repeat is known by its readings, however its JSON is laid out" {
  with_lab((admin, rack) => {
    _ = rack.under("p1").post([`{"slot":1,"product":"FAN","serial":"S1"}`])
    respelled = ` { "serial": "S1", "slot": 1, "product": "FAN", "cycles": null }`
    expect with_key(admin, rack.id, "A").under("p1").post([respelled]).status() == 201
    expect readings_of(admin, "S1") == 1
  })
}

test "a receipt is kept for a day, and then swept away" {
  with_lab((_, rack) => {
    _ = rack.under("p1").post([hot(1, 50_000)])
    for (hours, kept) in [(23h, 1), (3h, 0)] {
      move_clock(hours)
      wait(5s)
      expect test_db.rows("select rack_id from receipt").size == kept
    }
  })
}

test "a product with no band costs only its own readings, and a repeat gets the same reply" {
  with_lab((admin, rack) => {
    thermal = lab.add_queue(admin, "thermal")
    _ = lab.add_rule(admin, "product starts_with 'PSU' and temp_mc > 85000", 10, thermal)
    retrying = rack.under("k")
    for _ in 0..2 {
      posted = retrying.post([hot(1, 50_000, "NEW-1"), hot(2, 120_000), hot(3, 50_000)])
      expect posted.status() == 201
      expect posted.body
        == `{"logged":2,"failing":1,"refused":[{"index":0,"slot":1,"product":"NEW-1"}]}`
      expect admin.get("/readings").int_at("items.size") == 2
      expect admin.get("/queues/{thermal}/failures").int_at("items.0.slot") == 2

      // The repeat is the same even though the band has now been set.
      expect admin.put("/products/NEW-1", `{"temp_mc":{"min":0,"max":1}}`).status() == 204
    }
  })
}

test "a post that was refused for having no band can be sent again under the same header" {
  with_lab((admin, rack) => {
    late = hot(4, 50_000, "LATE", "S3")
    expect rack.under("p1").post([late]).status() == 400
    expect admin.put("/products/LATE", `{"temp_mc":{"min":0,"max":80000}}`).status() == 204
    first = rack.under("p1").post([late])
    expect first.status() == 201 and first.int_at("logged") == 1

    again = with_key(admin, rack.id, "A").under("p1").post([late])
    expect again.status() == 201 and again.body == first.body and readings_of(admin, "S3") == 1
  })
}

test "a retry logs nothing twice, even if a reply is lost" {
  set_time_limit(5m)
  with_lab((admin, rack) => {
    retrying = rack.under("k")
    _ = simulate(only: [:lost_reply], () => retrying.post([hot(1, 90_000)]))
    expect retrying.post([hot(1, 90_000)]).body == `{"logged":1,"failing":1,"refused":[]}`
    expect admin.get("/readings").int_at("items.size") == 1
    expect test_db.rows("select id from failure").size == 1
  })
}

test "a post that's repeated after a repair isn't a new pass" {
  with_lab((admin, rack) => {
    retrying = rack.under("k")
    _ = retrying.post([healthy(1, "S1"), hot(1, 90_000, serial: "S1")])
    _ = lab.close_as(admin, 1, "rework")
    _ = admin.post("/boards/1/repair", "")
    expect retrying.post([healthy(1, "S1"), hot(1, 90_000, serial: "S1")]).status() == 201
    expect admin.get("/boards").int_at("items.size") == 1 and lab.board_status(admin) == "untested"
  })
}

// ## Any order of posts

// The first three are rack A's keys, and the last is B's.
type Sender = Int where 0 <= it <= 3
type Header = p1 | p2 | absent

// The two posts differ in one value, and only the hot one's reply has a failing reading.
data Send { sender: Sender, header: Header = :p1, is_hot: Bool = false }
type Turn = send(Send) | hours_pass

data Seen { send: Send, hour: Int }

fn Send.is_repeat_of(self, other: Send) -> Bool {
  (@sender == 3) == (other.sender == 3) and @header == other.header and @is_hot == other.is_hot
}

// Compares each reply and the log with what README.md and NOTES.md say.
fn play(turns: [Turn]) {
  with_lab((admin, a) => {
    senders = [a, with_key(admin, a.id, "A"), with_key(admin, a.id, "A"), lab.add_rack(admin, "B")]

    // What was logged, and the first post that each key had accepted under each header.
    var logged = List<Seen>(), used = List<Seen>(), hour = 0, readings = 0
    for turn in turns {
      :send(send) = turn else {
        move_clock(5h)
        hour += 5
        logged.retain(seen => hour - seen.hour < 24)
        used.retain(seen => hour - seen.hour < 24)
        continue
      }

      use = used.first_where(
        seen => seen.send.sender == send.sender and seen.send.header == send.header
      )?.send
      is_repeat = use == some(send) or logged.any(seen => send.is_repeat_of(seen.send))
      rack = if send.header == :absent {
        senders[send.sender]
      } else {
        senders[send.sender].under(send.header.name)
      }

      reply = rack.post([hot(1, if send.is_hot { 90_000 } else { 50_000 })])
      if use is not none and not is_repeat {
        expect reply.status() == 409 and reply.text_at("code") == "key_reused"
      } else {
        expect reply.status() == 201 and (reply.int_at("failing") == 1) == send.is_hot
        if not is_repeat { readings += 1 }
        if send.header != :absent {
          if not is_repeat { logged.push(Seen { send, hour }) }
          if use is none { used.push(Seen { send, hour }) }
        }
      }

      expect test_db.rows("select id from reading").size == readings
    }
  })
}

test "a rack's post is logged once in 24 hours, whichever keys send it" (turns: [Turn; 24]) {
  set_time_limit(5m)
  play(turns)
}

test "a repeat is answered even with a key that has used its header, until 24 hours have passed" {
  hours_20: List<Turn> = List.filled(4, :hours_pass)
  play(
    [Turn.send(Send { sender: 0 }), :send(Send { sender: 1, is_hot: true })] + hours_20 + [
      :send(Send { sender: 1 }),
      :send(Send { sender: 0, is_hot: true }),
      :send(Send { sender: 2 }),
      :send(Send { sender: 3 }),
      :hours_pass,
      :send(Send { sender: 2, is_hot: true }),
      :send(Send { sender: 2 }),
      :send(Send { sender: 1 }),
      :send(Send { sender: 0 }),
    ]
  )
}
