import keys
import tasks
import server/scenarios { TestClient }
import ./lab { Sent, close_as, hot, send, thermal, with_lab, with_supplies }

with scenarios
with keys.Keys, keys.KeyChecks = lab.database_keys()

// Follows the pages to the end, two boards at a time.
fn listed(lead: TestClient, filters: Str = "") -> List<Text> {
  var found = List<Text>(), after = ""
  loop {
    page = lead.get("/boards?limit=2&after={after}&{filters}")
    for at in 0..page.int_at("items.size") {
      fields = ["product", "serial", "status"].map(field => page.text_at("items.{at}.{field}"))
      found.push(fields.join(" "))
    }

    if not page.contains(`"next":"`) { return found }
    after = page.text_at("next")
  }
}

test "boards are listed once each, in the order first logged, wherever they move" {
  with_lab((admin, a) => {
    _ = a.post([hot(1, 0, serial: "Z"), hot(2, 0, serial: "A"), hot(3, 0, "FAN", "Z")])
    _ = a.post([hot(1, 0), hot(1, 0, serial: ""), hot(1, 0, "NEW-1", "N")])
    _ = a.post([hot(1, 0, serial: "refused"), hot(99, 0)])
    _ = lab.add_rack(admin, "B").post(["z", "A", "B", "z"].map(serial => hot(1, 0, serial: serial)))
    expect listed(admin)
      == ["PSU-1 Z", "PSU-1 A", "FAN Z", "PSU-1 z", "PSU-1 B"].map(board => "{board} untested")

    expect listed(admin, "serial=Z") == ["PSU-1 Z untested", "FAN Z untested"]
    expect listed(admin, "serial=Z&product=FAN") == ["FAN Z untested"]
    expect listed(admin, "product=NEW-1").is_empty()
    expect admin.get("/boards?status=good").status() == 400
    expect admin.get("/boards/99").status() == 404
  })
}

// S1 is clear, and S2 is held.
fn with_two_boards(scene: fn(TestClient)) {
  with_lab((admin, rack) => {
    _ = rack.post([lab.healthy(1, "S1"), hot(2, 90_000, serial: "S2")])
    scene(admin)
  })
}

test "a blank or misspelled filter is refused, and doesn't list other boards" {
  with_two_boards(admin => {
    for (query, field) in [
      ("serial=&status=clear", "serial"),
      ("serial", "serial"),
      ("product=", "product"),
      ("status=", "status"),
      ("serial_no=S9&status=clear", "serial_no"),
      ("Status=clear", "Status"),
    ] {
      refused = admin.get("/boards?{query}")
      expect refused.status() == 400 and refused.text_at("field") == field
    }

    expect admin.get("/boards?serial=S9&status=clear").json_at("items") == "[]"
    expect admin.get("/boards").int_at("items.size") == 2
    first = admin.get("/boards?limit=1")
    second = admin.get("/boards?limit=1&after={first.text_at("next")}")
    expect [first, second].map(page => page.text_at("items.0.serial")) == ["S1", "S2"]
    expect not second.contains(`"next":"`)
    expect admin.get("/readings?serial=&Status=clear").int_at("items.size") == 2
  })
}

type Filter = product | serial | status
type Spelling = exact | escaped | capital | plural | bracketed | nameless
type Given = of_the_clear_board | of_the_held_board | empty | no_sign
data Parameter { filter: Filter, spelling: Spelling, given: Given }

fn Parameter.name(self) -> Text {
  match @spelling {
    :exact | :escaped => @filter.name
    :capital => @filter.name.upper_ascii()
    :plural => "{@filter.name}s"
    :bracketed => "{@filter.name}[]"
    :nameless => ""
  }
}

table value_of(filter: Filter, given: Given) -> Str {
  _        | :empty or :no_sign  => ""
  :product | _                   => "PSU-1"
  :serial  | :of_the_clear_board => "S1"
  :serial  | :of_the_held_board  => "S2"
  :status  | :of_the_clear_board => "clear"
  :status  | :of_the_held_board  => "held"
}

fn Parameter.text(self) -> Text {
  name = if @spelling == :escaped {
    @name().bytes.map(byte => "%{Int(byte).hex(2)}").join("")
  } else {
    @name().percent_encode()
  }

  if @given == :no_sign { name } else { "{name}={value_of(@filter, @given)}" }
}

// The harm: a board is listed for a question that it doesn't answer.
test "a list of boards obeys every parameter, or is refused by the name of one that it can't" (
  queries: [[Parameter; 2]; 30],
) {
  with_two_boards(admin => {
    for pair in queries {
      for size in 1..=2 {
        sent = pair[..size].filter(parameter => parameter.text() != "")
        unusable = sent.filter(parameter => {
          Filter.from_name(parameter.name()) is none
            or value_of(parameter.filter, parameter.given) == ""
            or sent.count(other => other.name() == parameter.name()) > 1
        })

        query = sent.map(parameter => parameter.text()).join("&")
        if unusable.is_empty() {
          boards: List<Text> = ["PSU-1 S1 clear", "PSU-1 S2 held"]
          expect listed(admin, query) == boards.filter(board => {
            sent.all(parameter => board.contains(value_of(parameter.filter, parameter.given)))
          })
        } else {
          refused = admin.get("/boards?{query}")
          expect refused.status() == 400
          expect unusable.any(
            parameter => parameter.name() == "" or parameter.name() == refused.text_at("field")
          )
        }
      }
    }
  })
}

test "a board has all of its own failures, oldest first, even those that wait" {
  with_lab((admin, rack) => {
    _ = rack.post([hot(2, 90_000, serial: "S1"), hot(1, 90_000), hot(3, 90_000, "FAN", "S1")])
    _ = rack.post([hot(1, 90_000, serial: "S1")])
    _ = close_as(admin, 1, "pass")
    expect admin.get("/boards/1").body
      == `{"id":1,"product":"PSU-1","serial":"S1","status":"held","failure_ids":[1,4]}`
  })
}

test "a full pass has every measure that the band then bounds, and passes in all of them" {
  with_lab((admin, rack) => {
    _ = rack.post([
      hot(1, 50_000, serial: "silent"),
      lab.healthy(1, "whole"),
      hot(1, 50_000, serial: "whole"),
      `{"slot":1,"product":"PSU-1","serial":"silent","voltage_mv":12000}`,
      `{"slot":1,"product":"PSU-1","serial":"failed","temp_mc":80001,"voltage_mv":12000}`,
    ])
    _ = close_as(admin, 1, "pass")
    expected: List<Text> = ["PSU-1 silent untested", "PSU-1 whole clear", "PSU-1 failed untested"]
    expect listed(admin) == expected

    // A new band doesn't judge them again, and a partial reading doesn't cancel a full pass.
    _ = admin.put("/products/PSU-1", `{"temp_mc":{"min":0,"max":99000}}`)
    _ = rack.post([`{"slot":1,"product":"PSU-1","serial":"whole"}`])
    expect listed(admin) == expected

    _ = rack.post([hot(1, 50_000, serial: "silent")])
    expect listed(admin, "status=clear") == ["PSU-1 silent clear", "PSU-1 whole clear"]
  })
}

// The bits of a board's serial say which of these have happened to it.
const events: List<Text> = ["scrap", "unclosed", "rework", "full pass"]

test "a status is the first that's true, and the filter and the yield agree" {
  with_lab((admin, _) => {
    rack = lab.add_rack(admin, "B", slots: 64)
    var failure_id = 0
    for bits in 0..16 {
      _ = rack.post([hot(1, 0, serial: "{bits}")])
      for at, event in events {
        if (bits & (8 >> at)) == 0 { continue }
        if event == "full pass" {
          _ = rack.post([lab.healthy(1, "{bits}")])
          continue
        }

        failure_id += 1
        _ = rack.post([hot(failure_id, 90_000, serial: "{bits}")])
        if event != "unclosed" { expect close_as(admin, failure_id, event).status() == 200 }
      }
    }

    all = listed(admin)
    expect all == List.filled_by(16, bits => match bits {
      0 => "PSU-1 0 untested"
      1 => "PSU-1 1 clear"
      2..=3 => "PSU-1 {bits} rework"
      4..=7 => "PSU-1 {bits} held"
      else => "PSU-1 {bits} scrapped"
    })

    for status in Status.all {
      expect listed(admin, "status={status.name}")
        == all.filter(board => board.ends_with(status.name))
    }

    expect admin.get("/yield?product=PSU-1").body
      == `{"boards":16,"scrapped":8,"held":4,"rework":2,"untested":1,"clear":1,"first_pass":1}`
  })
}

test "a repair covers the verdicts before it and none after, and cancels every earlier pass" {
  with_lab((admin, rack) => {
    _ = rack.post([lab.healthy(1, "S1"), lab.healthy(8, "S2")])
    for failure_ids in [[1, 2], [3, 4]] {
      expect admin.post("/boards/1/repair", "").text_at("code") == "not_in_rework"
      _ = rack.post([hot(1, 90_000, serial: "S1"), hot(2, 90_000, serial: "S1")])
      for id in failure_ids { _ = close_as(admin, id, "rework") }
      _ = rack.post([lab.healthy(1, "S1")])
      expect listed(admin, "status=rework") == ["PSU-1 S1 rework"]

      expect admin.post("/boards/1/repair", "").body == admin.get("/boards/1").body
      expect listed(admin, "status=untested") == ["PSU-1 S1 untested"]
      _ = rack.post([lab.healthy(1, "S1")])
      expect listed(admin, "status=clear") == ["PSU-1 S1 clear", "PSU-1 S2 clear"]
    }

    expect admin.post("/boards/99/repair", "").status() == 404
  })
}

test "when two leads record a repair at once, one gets 409" {
  with_lab((admin, rack) => {
    leads = ["lee", "lou"].map(name => lab.add_person(admin, name, :lead).client)
    _ = rack.post([hot(1, 90_000, serial: "S1")])
    _ = close_as(admin, 1, "rework")
    expect tasks.map_index(2, at => leads[at].post("/boards/1/repair", "").status()).sorted()
      == [200, 409]
  })
}

test "a yield counts one product's boards, and needs a product that has a band" {
  with_lab((admin, rack) => {
    _ = rack.post([lab.healthy(1, "S1"), lab.healthy(2, "S2"), lab.healthy(3, "S3"), hot(4, 0)])
    _ = rack.post([hot(1, 90_000, serial: "S1")])
    _ = close_as(admin, 1, "pass")
    expect admin.get("/yield?product=PSU-1").body
      == `{"boards":3,"scrapped":0,"held":0,"rework":0,"untested":0,"clear":3,"first_pass":2}`
    expect admin.get("/yield?product=FAN").body
      == `{"boards":0,"scrapped":0,"held":0,"rework":0,"untested":0,"clear":0,"first_pass":0}`
    expect admin.get("/yield?product=NEW-1").status() == 404
    expect admin.get("/yield").status() == 400
  })
}

test "one post's boards are counted and listed by their own products" {
  with_supplies((lead, rack) => {
    expect lead.put("/products/FAN-1", `{"temp_mc":{"min":0,"max":60000}}`).status() == 204
    sent = [
      Sent {},
      Sent { slot: 2, serial: "S2", temp_mc: 95_000 },
      Sent { slot: 3, serial: "S3", temp_mc: 95_000 },
      Sent { slot: 4, serial: "S4", temp_mc: 95_000 },
      Sent { slot: 5, serial: "S5", temp_mc: none, current_ma: none, voltage_mv: none },
      Sent { slot: 6, product: "FAN-1", temp_mc: 61_000 },
      Sent { slot: 7, product: "NEW-1", serial: "S9" },
    ]
    expect rack.post(sent.map(reading => json.encode(reading))).status() == 201
    expect close_as(lead, 1, "pass").status() == 200
    send(rack, Sent { slot: 2, serial: "S2" })
    expect close_as(lead, 2, "scrap").status() == 200

    expect lead.get("/yield?product=PSU-1").body
      == `{"boards":5,"scrapped":1,"held":1,"rework":0,"untested":1,"clear":2,"first_pass":1}`
    supply = `{"id":1,"product":"PSU-1","serial":"S1","status":"clear","failure_ids":[]}`
    fan = `{"id":6,"product":"FAN-1","serial":"S1","status":"held","failure_ids":[4]}`
    expect lead.get("/boards?serial=S1").json_at("items") == "[{supply},{fan}]"
    expect lead.get("/boards?product=PSU-1&status=held").json_at("items")
      == "[{lab.board(lead, "S4").body}]"
    expect lead.get("/boards?serial=S9").int_at("items.size") == 0
  })
}

test "a reviewer gives verdicts but can't see boards, and bad input is refused" {
  with_supplies((lead, rack) => {
    ann = lab.add_reviewer(lab.signed_in("admin"), "ann", thermal).client
    send(rack, Sent { temp_mc: 95_000 })
    for path in ["/boards/1", "/boards", "/yield?product=PSU-1"] {
      expect ann.get(path).status() == 403
    }

    expect ann.post("/boards/1/repair", "").status() == 403
    expect close_as(ann, 1, "maybe").status() == 400 and close_as(ann, 1, "rework").status() == 200

    expect lead.get("/boards?status=good").status() == 400
    expect lead.get("/yield?product=NEW-1").status() == 404
    expect rack.post([json.encode(Sent { serial: "x".repeat(101) })]).status() == 400
    expect lead.get("/readings").int_at("items.size") == 1
  })
}
