import keys
import server/scenarios
import ./lab { signed_in, with_server }

with scenarios
with keys.Keys, keys.KeyChecks = lab.database_keys()

test "a lead sees every queue, and a reviewer only those that they're on" {
  with_server(() => {
    admin = signed_in("admin")
    (lead, ann) =
      (lab.add_person(admin, "lee", :lead).client, lab.add_person(admin, "ann", :reviewer))
    thermal = lab.add_queue(lead, "thermal")
    expect lead.get("/queues").int_at("items.size") == 2
    expect ann.client.get("/queues").int_at("items.size") == 0

    seat = "/queues/{thermal}/reviewers/{ann.id}"
    expect ann.client.put(seat, "").status() == 403
    expect lead.put(seat, "").status() == 204 and lead.put(seat, "").status() == 204
    expect ann.client.get("/queues").json_at("items") == `[{"id":2,"name":"thermal"}]`
    expect lead.get("/queues/{thermal}/reviewers").text_at("items.0.person_id") == ann.id

    expect lead.delete(seat).status() == 204 and lead.delete(seat).status() == 404
    expect ann.client.get("/queues").int_at("items.size") == 0
  })
}

test "a queue needs a new name, and a reviewer has to exist" {
  with_server(() => {
    admin = signed_in("admin")
    ann = lab.add_person(admin, "ann", :reviewer)
    expect ann.client.post("/queues", `{"name":"mine"}`).status() == 403
    expect admin.post("/queues", `{"name":"default"}`).status() == 409
    expect admin.put("/queues/99/reviewers/{ann.id}", "").status() == 404
    expect admin.put("/queues/1/reviewers/nobody", "").status() == 409
  })
}
