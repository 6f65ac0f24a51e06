import keys
import server/scenarios { Reply }
import ./lab { hot, with_lab }

with scenarios
with keys.Keys, keys.KeyChecks = lab.database_keys()

fn rows_of(sheet: Reply) -> List<List<Text>> {
  csv.rows(
    sheet.body.strip_prefix("\u{feff}") else panic("a sheet begins with a byte-order mark"),
    ',',
  )
}

test "a manager's sheet has a queue's open and claimed failures" {
  with_lab((admin, rack) => {
    manager = lab.add_person(admin, "mia", :manager).client
    ann = lab.add_reviewer(admin, "ann", 1).client
    _ = lab.add_rule(admin, "slot = 4", 0, lab.add_queue(admin, "other"))
    _ = lab.add_rule(admin, "cycles > 5", 0, 1)
    cold = `{"slot":2,"product":"FAN","serial":"L7-01","temp_mc":-1,"current_ma":5,"voltage_mv":6,"cycles":7}`
    _ = rack.post([hot(1, 90_000), cold, hot(3, 90_000), hot(4, 90_000)])
    _ = ann.post("/failures/2/claim", "")
    _ = ann.post("/failures/3/close", "\{}")

    sheet = manager.get("/queues/1/backlog.csv")
    at = ann.get("/failures/1").text_at("opened_at")
    expect sheet.header("content-type") == sheets.content_type
    expect rows_of(sheet).map(row => row.join("|")) == [
      header.join("|"),
      "1|A|1|PSU-1|90000||||temp_mc|{at}|open|||2|",
      "2|A|2|FAN|-1|5|6|7|temp_mc voltage_mv|{at}|claimed|ann|2||L7-01",
    ]

    expect manager.get("/queues/99/backlog.csv").status() == 404
    expect ann.get("/queues/1/backlog.csv").status() == 403
    expect lab.add_person(admin, "lee", :lead).client.get("/queues/1/backlog.csv").status() == 403
  })
}

test "a long backlog has each failure once, and no name runs as a formula" {
  with_lab((admin, _) => {
    expect rows_of(admin.get("/queues/1/backlog.csv")) == [header]
    rack = lab.add_rack(admin, "=1+1", slots: 501)
    _ = rack.post(List.filled_by(501, at => hot(at + 1, 90_000, serial: "=2+2")))
    rows = rows_of(admin.get("/queues/1/backlog.csv"))
    expect rows[1..].map(row => row[2]) == List.filled_by(501, at => "{at + 1}")
    expect rows[1][1] == "'=1+1" and rows[1][14] == "'=2+2"
  })
}
