// Tokens, staff members' access, and what a customer says about themselves.
import json
import server/scenarios { anonymous }
import ../access { Role }
import ../main
import ./requests {
  accept, add_body, add_party, conflict, id_of, listed, refused_field, set_contact, staff, suspend,
  with_server, with_token,
}
import ./scene { delivered_order, open_shop }

with main

// ## Tokens

test "only staff hand out tokens, and a new token ends the last one" {
  with_server(() => {
    ann = add_party("ann", each(Role.customer, :supplier))
    expect ann.client.get("/me").text_at("name") == "ann"
    expect anonymous().get("/me").status() == 401
    expect ann.client.get("/accounts").status() == 403
    expect ann.client.post("/accounts", `{"name":"bo","role":"staff"}`).status() == 403
    expect ann.client.post("/accounts/{ann.id}/token", "").status() == 403
    expect staff().get("/accounts").text_at("items.1.contact") == "ann@example.com"
    expect staff().post("/accounts/{ann.id}/token", "").status() == 201
    expect ann.client.get("/me").status() == 401
  })
}

test "the admin gets no second token, which changing ADMIN_TOKEN wouldn't end" {
  with_server(() => {
    refusal = each(staff(), add_party("zara", :staff).client).post("/accounts/1/token", "")
    expect refusal.status() == 409 and refusal.text_at("code") == "admin"
    expect staff().get("/me").int_at("id") == 1
  })
}

test "only the admin gives anyone a staff member's access" {
  with_server(() => {
    (zara, yusuf) = (add_party("zara", :staff), add_party("yusuf", :staff))
    expect zara.client.post("/accounts", `{"name":"spare","role":"staff"}`).status() == 403
    for colleague in [yusuf, zara] {
      expect zara.client.post("/accounts/{colleague.id}/token", "").status() == 403
      expect colleague.client.get("/me").int_at("id") == colleague.id
    }

    expect listed(zara.client.get("/accounts")) == [1, zara.id, yusuf.id]
    for role in [Role.supplier, :customer] {
      added =
        zara.client.post("/accounts", json.object().put("name", "sam").put("role", role).finish())
      issued = zara.client.post("/accounts/{added.int_at("id")}/token", "")
      expect added.status() == 201 and issued.status() == 201
      expect with_token("sam", issued.text_at("token")).get("/me").body == added.body
    }

    expect conflict(zara.client.post("/accounts/1/token", "")) == "admin"
    expect zara.client.post("/accounts/99/token", "").status() == 404
    expect staff().post("/accounts/{zara.id}/token", "").status() == 201
    expect zara.client.get("/me").status() == 401
  })
}

// ## Customers

test "a customer or staff choose which bodies that customer accepts" {
  with_server(() => {
    (ann, bo, hmc, hfa) =
      (add_party("ann", :customer), add_party("bo", :customer), add_body("HMC"), add_body("HFA"))
    path = "/customers/{ann.id}/bodies"
    expect ann.client.get(path).json_at("body_ids") == "[]"
    expect accept(ann, [hfa, hmc, hfa]).json_at("body_ids") == "[{hmc},{hfa}]"
    expect refused_field(accept(ann, [hmc, 99])) == "body_ids"
    expect staff().get(path).json_at("body_ids") == "[{hmc},{hfa}]"
    expect bo.client.get(path).status() == 404
    expect bo.client.put(path, `{"body_ids":[]}`).status() == 404
    expect staff().put("/customers/1/bodies", `{"body_ids":[]}`).status() == 404
    expect staff().put(path, `{"body_ids":[]}`).status() == 200
    expect ann.client.get(path).json_at("body_ids") == "[]"
  })
}

test "a customer or staff can mend that customer's contact details" {
  with_server(() => {
    (shop, bo) = (open_shop(), add_party("bo", :customer))
    _ = delivered_order(shop.noor, shop.slaughter(), 2)
    path = "/suspensions/{id_of(suspend(shop.abattoir.entry, 1))}/customers"
    (by, id) = (each(shop.noor.client, staff()), shop.noor.id)
    expect set_contact(by, id, "x".repeat(2000)).status() == 200
    mended = set_contact(by, id, "01274 496001")
    expect mended.status() == 200 and mended.body == `{"contact":"01274 496001"}`

    expect set_contact(bo.client, id, "").status() == 404
    expect set_contact(staff(), shop.sam.id, "").status() == 404
    expect set_contact(shop.sam.client, id, "").status() == 403
    expect refused_field(set_contact(by, id, "x".repeat(2001))) == "contact"
    expect refused_field(by.put("/customers/{id}/contact", `{}`)) == "contact"
    expect staff().get(path).text_at("items.0.contact") == "01274 496001"
    expect bo.client.get("/me").text_at("contact") == "bo@example.com"
  })
}
