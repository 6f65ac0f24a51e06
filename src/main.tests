import json
import keys
import server/scenarios { TestClient, anonymous, kill, served_routes, start, wait }
import ./lab { signed_in, try_login, with_server }

with scenarios
with keys.Keys, keys.KeyChecks = lab.database_keys()

test "a new lab has an admin and the default queue" {
  with_server(() => {
    expect anonymous().get("/queues").status() == 401
    expect try_login("admin", "a wrong guess").status() == 401
    expect signed_in("admin").get("/queues").json_at("items") == `[{"id":1,"name":"default"}]`
  })
}

// ## A plain model
// It's written from the spec's words, and shares no code with the server.

type Small = Int where 0 <= it <= 2
type Heat = unreported | on_bound | over | far_over
type Question = anything | very_hot | not_very_hot | low_slot

data RuleText { question: Question, priority: Small, queue: Small }

type Action =
  | post(slot: Small, heat: Heat, is_undervolted: Bool)
  | add_rule(RuleText)
  | edit_rule(Small, RuleText)
  | delete_rule(Small)
  | claim_slot(Small)
  | release_slot(Small)
  | close_slot(Small)
  | crash

type Actions = List<Action> where it.size <= 14

data ModelRule { id: Int, text: RuleText }

data ModelFailure {
  temp_mc: Int?,
  is_claimed: Bool = false,
  queue: Int = 0,
  undecided: List<Int> = [],
}

// The rules are oldest first, and the failures that aren't closed are kept by slot.
data Model { rules: List<ModelRule> = [], failures: Map<Int, ModelFailure> = Map() }

table temp_of(heat: Heat) -> Int? {
  :unreported => none
  :on_bound   => 80_000
  :over       => 80_001
  :far_over   => 90_000
}

table condition_of(question: Question) -> Str {
  :anything     => "true"
  :very_hot     => "temp_mc > 85000"
  :not_very_hot => "not temp_mc > 85000"
  :low_slot     => "slot < 3"
}

fn answer(question: Question, slot: Int, temp_mc: Int?) -> Bool? {
  match question {
    :anything => true
    :very_hot => (try temp_mc) > 85_000
    :not_very_hot => (try temp_mc) <= 85_000
    :low_slot => slot < 3
  }
}

fn Model.route_open(edit self) {
  by_rank = @rules.sorted_by(rule => -rule.text.priority)
  for slot in @failures.keys() {
    edit failure = @failures[slot]
    if failure.is_claimed { continue }
    temp_mc = failure.temp_mc
    winner = by_rank.first_where(rule => answer(rule.text.question, slot, temp_mc) == some(true))
    failure.queue = winner?.text.queue else 0
    undecided = @rules.filter(rule => answer(rule.text.question, slot, temp_mc) is none)
    failure.undecided = undecided.map(rule => rule.id)
  }
}

fn RuleText.body(self) -> Text {
  lab.rule_json(condition_of(@question), @priority, @queue + 1)
}

// Takes a step on the slot's failure, and returns whether it had one.
fn review_slot(admin: TestClient, slot: Int, step: Str) -> Bool {
  latest = admin.get("/readings?rack_id=1&slot={slot}")
  for at in 0..latest.int_at("items.size") {
    id = latest.json_at("items.{at}.failure_id")
    if id != "null" {
      return admin.post("/failures/{id}/{step}", "\{}").status() == 200
    }
  }

  false
}

fn Model.apply(edit self, action: Action, admin: TestClient, rack: lab.TestRack) {
  match action {
    :post(at, heat, is_undervolted) => {
      (slot, temp_mc) = (at + 1, temp_of(heat))
      reading = json.object()
        .put("slot", slot)
        .put("product", "FAN")
        .put("temp_mc", temp_mc)
        .put("voltage_mv", if is_undervolted { 10_999 } else { 11_000 })
      is_failing = is_undervolted or heat is :over | :far_over
      expect rack.post([reading.finish()]).int_at("failing") == if is_failing { 1 } else { 0 }
      if is_failing and not @failures.has(slot) { @failures[slot] = ModelFailure { temp_mc } }
    }
    :add_rule(text) =>
      @rules.push(ModelRule { id: admin.post("/rules", text.body()).int_at("id"), text })
    :edit_rule(at, text) => if at < @rules.size {
      expect admin.put("/rules/{@rules[at].id}", text.body()).status() == 200
      @rules[at].text = text
    }
    :delete_rule(at) => if at < @rules.size {
      expect admin.delete("/rules/{@rules.remove(at).id}").status() == 204
    }
    :claim_slot(at) => {
      expect review_slot(admin, at + 1, "claim") == @failures.has(at + 1)
      if edit @failures.get(at + 1) is some(failure) { failure.is_claimed = true }
    }
    :release_slot(at) => {
      expect review_slot(admin, at + 1, "release") == (@failures.get(at + 1)?.is_claimed else false)
      if edit @failures.get(at + 1) is some(failure) { failure.is_claimed = false }
    }
    :close_slot(at) => {
      expect review_slot(admin, at + 1, "close") == (@failures.swap_remove(at + 1) is not none)
    }
    :crash => {
      kill()
      start([])
    }
  }

  @route_open()
}

fn Model.expect_same_queues(self, admin: TestClient) {
  for queue in 0..3 {
    page = admin.get("/queues/{queue + 1}/failures")
    expect page.int_at("items.size") == @failures.count((_, failure) => failure.queue == queue)
    for at in 0..page.int_at("items.size") {
      failure = @failures[page.int_at("items.{at}.slot")]
      expect failure.queue == queue
      expect page.text_at("items.{at}.status")
        == if failure.is_claimed { "claimed" } else { "open" }
      expect page.json_at("items.{at}.undecided_rule_ids") == json.encode(failure.undecided)
    }
  }
}

test "the queues agree with a plain model" (actions: Actions) {
  set_time_limit(5m)
  lab.with_lab((admin, rack) => {
    for name in ["second", "third"] { _ = lab.add_queue(admin, name) }
    var model = Model {}

    // Two slots are failing from the start, so that even a few actions have something to move.
    first: List<Action> = [:post(0, :far_over, false), :post(1, :unreported, true)]
    for action in first + actions {
      model.apply(action, admin, rack)
      wait(2s)
      model.expect_same_queues(admin)
    }
  })
}

// ## Roles

// This finds the routes by itself, so it covers any that are added later.
test "each route refuses a stranger, and all but one refuse a rack's key" {
  lab.with_lab((admin, rack) => {
    ann = lab.add_person(admin, "ann", :reviewer).client
    for (method, pattern) in served_routes() {
      if pattern is "/login" | "/healthz" { continue }
      path = pattern.split('/')
        .map(part => if part.starts_with(":") { "1" } else { copy part })
        .join("/")
      expect anonymous().call(method, path, "").status() == 401
      if pattern == "/racks/:rack_id/readings" { continue }
      expect rack.client.call(method, path, "").status() == 401

      // A reviewer can change nothing but failures and their own sign-in.
      is_theirs = pattern.starts_with("/failures/") or pattern is "/password" | "/logout"
      if method != "GET" and not is_theirs { expect ann.call(method, path, "").status() == 403 }
    }
  })
}
