// Listing bodies and premises, and entering, verifying and rejecting certificates.
import ../main
import ./requests {
  Entry, add_body, add_entry, add_party, add_premises, id_of, refused_field, staff, verify,
  with_server,
}

with main

test "staff list bodies, suppliers may list premises too, and neither is listed twice" {
  with_server(() => {
    (supplier, customer) = (add_party("sam", :supplier).client, add_party("ann", :customer).client)
    _ = (add_body("HMC"), id_of(add_premises("Abattoir")))
    expect staff().post("/bodies", `{"name":" hmc"}`).status() == 409
    expect staff().post("/bodies", `{"name":" "}`).status() == 400
    expect supplier.post("/bodies", `{"name":"HFA"}`).status() == 403
    expect supplier.post("/premises", `{"name":"abattoir","address":"Bradford"}`).status() == 409
    expect supplier.post("/premises", `{"name":"Abattoir","address":"Leeds"}`).status() == 201
    expect customer.post("/premises", `{"name":"Kitchen","address":"Leeds"}`).status() == 403
    expect customer.get("/bodies").text_at("items.0.name") == "HMC"
    expect customer.get("/premises").int_at("items.size") == 2
  })
}

test "a supplier may enter a certificate, but only staff verify or reject it" {
  with_server(() => {
    (sam, body_id, premises_id) =
      (add_party("sam", :supplier).client, add_body("HMC"), id_of(add_premises("Abattoir")))
    entry = Entry { body_id, premises_id }
    id = id_of(add_entry(entry.during(1, 9), by: sam))
    forged = id_of(add_entry(entry, by: sam))
    expect verify(id, by: sam).status() == 403
    expect sam.delete("/certificates/{id}").status() == 403
    expect sam.get("/certificates/{id}").json_at("verified_by") == "null"

    expect verify(id).int_at("verified_by") == 1
    expect verify(id, by: add_party("zara", :staff).client).int_at("verified_by") == 1
    expect staff().get("/certificates?is_verified=false").int_at("items.0.id") == forged
    expect staff().delete("/certificates/{id}").text_at("code") == "verified"
    expect staff().delete("/certificates/{forged}").status() == 204
    expect staff().get("/certificates?premises_id={premises_id}").int_at("items.size") == 1
  })
}

test "a certificate is refused if it makes no sense, or is a copy" {
  with_server(() => {
    good = Entry { body_id: add_body("HMC"), premises_id: id_of(add_premises("Abattoir")) }
    for (bad, field) in [
      (Entry { ..good, body_id: 99 }, "body_id"),
      (Entry { ..good, premises_id: 99 }, "premises_id"),
      (good.during(9, 8), "last_day"),
      (good.during(1, 31), "last_day"),
      (Entry { ..good, meats: [] }, "meats"),
      (Entry { ..good, first_day: "0000-01-01" }, "first_day"),
    ] {
      expect refused_field(add_entry(bad)) == field
    }

    expect add_entry(good).status() == 201
    reordered = Entry { ..good, activities: good.activities.reversed(), meats: ["lamb", "lamb"] }
    expect add_entry(reordered).status() == 409
  })
}
