import keys
import server/scenarios
import ./lab { signed_in, with_server }

with scenarios
with keys.Keys, keys.KeyChecks = lab.database_keys()

test "a lead sets a product's band, and replaces it" {
  with_server(() => {
    admin = signed_in("admin")
    lead = lab.add_person(admin, "lee", :lead).client
    reviewer = lab.add_person(admin, "ann", :reviewer).client
    band = `{"cycles":{"min":5,"max":5}}`
    expect reviewer.put("/products/AC%2FDC", band).status() == 403
    expect lead.put("/products/AC%2FDC", `{"temp_mc":{"min":0,"max":1}}`).status() == 204
    expect lead.put("/products/AC%2FDC", band).status() == 204
    expect reviewer.get("/products").json_at("items") == "[\{\"name\":\"AC/DC\",\"band\":{band}}]"
  })
}

test "a band that's empty, upside down or misspelled is refused" {
  with_server(() => {
    admin = signed_in("admin")
    for band in [
      `{}`,
      `{"temp_mc":{"min":2,"max":1}}`,
      `{"temp_mc":{"min":2}}`,
      `{"temp_mc":{"min":0.5,"max":1}}`,
      `{"cycles":{"min":0,"max":1},"temp":{"min":0,"max":1}}`,
    ] {
      expect admin.put("/products/PSU", band).status() == 400
    }

    expect admin.get("/products").int_at("items.size") == 0
  })
}
