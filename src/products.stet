// Leads set each product's band.
import error
import json { Json }
import sql { Row }
import server/db { Page, Tx }
import server/http
import server/owned
import server/verbs { Verbs }
import ./access { Lead, Person }
import ./bands { Band }
import ./names { Name }

pub fn add_routes(edit router: http.Router<Text>) {
  router.read("GET /products", list_products)
  router.change("PUT /products/:name*", set_band)
}

pub data Product is Json, Row { name: Text, band: json.AsText<Band> }

fn list_products(person: Person, paging: owned.Wanted<100>) -> Page<Product> {
  db.page<Product>(access.products(person), "name", paging.page())
}

// Adds the product if it's new. Readings that have been logged aren't judged again.
fn set_band(lead: Lead, edit tx: Tx, name: http.WithSlashes, band: Band) {
  product = error.check_field("name", Name.of(name.text), "must have 1 to 100 characters")
  error.check(band != Band {}, "a band needs bounds for at least one measure")
  tx.execute("""
    insert into {access.products_to_edit(lead)} (name, band) values ({product}, {json.AsText(band)})
    on conflict (name) do update set band = excluded.band
    """)
}
