// Which days and entries a suspension reaches, and how it ends.
import ../main
import ./direct_sql { rule_against, rule_against_allocating }
import ./requests {
  Entry, accept, add_body, add_entry, add_premises, allocate, conflict, covered_again, id_of, lift,
  listed, notice, offers, place_order, refused_field, rescind, staff, suspend, suspensions_of,
  verify, with_server,
}
import ./scene { certify, deliver, delivered_order, filled_order, open_shop }

with main

// ## Days

test "a suspension stops the offer and delivery of batches that were handled during it" {
  with_server(() => {
    shop = open_shop()
    (before, during, after) = (shop.add_batch(1, 9), shop.add_batch(5, 10), shop.add_batch(13, 15))
    order = place_order(shop.noor)
    _ = allocate(order, during)
    expect suspend(shop.abattoir.entry, 10, 12, by: shop.sam.client).status() == 403
    expect suspend(shop.abattoir.entry, 10, 12).status() == 201
    expect offers(order) == [before, after]
    expect deliver(order).text_at("code") == "not_covered"

    id = id_of(suspend(shop.abattoir.entry, 14))
    expect offers(order) == [before]
    expect staff().get("/suspensions/{id}").json_at("last_day") == "null"
    expect listed(staff().get("/suspensions?certificate_id={shop.abattoir.entry}")).size == 2

    // The other has a notice, whose foreign key would keep it anyway.
    expect rule_against("delete from suspension where id = {id}") == "suspension_is_kept"
  })
}

test "a suspension has to fall on one of its certificate's days" {
  with_server(() => {
    details = Entry { body_id: add_body("HMC"), premises_id: id_of(add_premises("Abattoir")) }
    entry = certify(details.during(10, 20))
    expect suspend(entry, 1, 9).text_at("code") == "wrong_days"
    expect suspend(entry, 21).text_at("code") == "wrong_days"
    expect refused_field(suspend(entry, 15, 14)) == "last_day"
    expect suspend(99, 15).status() == 404
    expect suspend(entry, 1, 10).status() == 201 and suspend(entry, 20).status() == 201
    open_ended = `{"first_day":"2026-11-20","last_day":null}`
    expect staff().post("/certificates/{entry}/suspensions", open_ended).status() == 201
  })
}

test "lifting or rescinding a suspension gives coverage back, and can't take any" {
  with_server(() => {
    shop = open_shop()
    (early, late) = (shop.add_batch(5, 10), shop.add_batch(11, 15))
    orders = [filled_order(shop.noor, early), filled_order(shop.noor, late)]
    id = id_of(suspend(shop.abattoir.entry, 5))
    expect covered_again(id) == [false, false]

    expect refused_field(lift(id, 4)) == "last_day"
    expect lift(id, 10).text_at("last_day") == "2026-11-10"
    expect offers(orders[0]) == [late] and covered_again(id) == [false, true]
    expect lift(id, 11).text_at("code") == "longer"
    expect rule_against("update suspension set last_day = last_day + 1")
      == "suspension_only_shrinks"
    expect rule_against("update suspension set last_day = null") == "suspension_only_shrinks"

    expect rescind(id).status() == 200
    expect offers(orders[0]) == [early, late] and covered_again(id) == [true, true]
    expect notice(id) == orders
    expect lift(id, 9).text_at("code") == "rescinded"
    expect rule_against("update suspension set rescinded_at = null") == "suspension_only_shrinks"
  })
}

// ## Entries

test "a certificate that was suspended before it was verified can't shed that" {
  with_server(() => {
    shop = open_shop()
    pending = id_of(add_entry(shop.entry(body: shop.hfa)))
    _ = (suspend(pending, 1), accept(shop.noor, [shop.hfa]), shop.add_batch(1, 2))
    expect staff().delete("/certificates/{pending}").text_at("code") == "suspended"
    expect verify(pending).status() == 200
    expect offers(place_order(shop.noor)) == []
  })
}

test "a suspension reaches every entry of its certificate, even a later one" {
  with_server(() => {
    shop = open_shop()
    (first, second) = (shop.abattoir.entry, certify(shop.entry("a-17", ["lamb", "beef"])))
    batch = shop.slaughter()
    order = delivered_order(shop.noor, batch, 2)
    suspension = suspend(first, 1)
    id = suspension.int_at("id")
    expect notice(id) == [order] and offers(order) == []
    expect suspension.status() == 201 and suspension.json_at("entry_only") == "false"
    expect suspensions_of(second) == [id]

    _ = certify(shop.entry(meats: ["lamb", "goat"]))
    expect offers(order) == [] and covered_again(id) == [false]
    expect rescind(id).status() == 200
    expect offers(order) == [batch]
  })
}

test "a suspension reaches a renewal that keeps its number" {
  with_server(() => {
    (shop, yard) = (open_shop(), id_of(add_premises("Yard")))
    entry = shop.entry(premises: yard)
    (expired, _) = (certify(entry.during(1, 10)), certify(entry.during(11, 20)))
    order = delivered_order(shop.noor, shop.slaughter(day: 13, premises: yard), 13)
    expect conflict(suspend(expired, 21)) == "wrong_days"
    expect conflict(suspend(expired, 12, entry_only: true)) == "wrong_days"

    suspension = suspend(expired, 12)
    expect suspension.status() == 201
    id = suspension.int_at("id")
    expect notice(id) == [order] and covered_again(id) == [false]
    expect lift(id, 12).status() == 200
    expect covered_again(id) == [true]
  })
}

test "a suspension reaches no other number, body or premises" {
  with_server(() => {
    (shop, yard) = (open_shop(), id_of(add_premises("Yard")))
    (a17, a18) = (shop.abattoir.entry, certify(shop.entry("A-18")))
    others = [a18, certify(shop.entry(body: shop.hfa)), certify(shop.entry(premises: yard))]
    batch = shop.slaughter()
    (order, _) = (
      delivered_order(shop.noor, batch, 2),
      delivered_order(shop.noor, shop.slaughter(premises: yard), 2),
    )

    expect notice(id_of(suspend(a17, 1))) == []
    expect staff().get("/batches/{batch}/coverage").json_at("steps.0.covering_body_ids")
      == "[{shop.hmc},{shop.hfa}]"
    expect others.all(other => suspensions_of(other) == [])
    expect notice(id_of(suspend(a18, 1))) == [order]
  })
}

test "an entry that's unverified, or for other days, still passes a suspension on" {
  with_server(() => {
    shop = open_shop()
    (batch, order) = (shop.add_batch(10, 11), place_order(shop.noor))
    (last, is_verified) = each((30, false), (9, true))
    entry = shop.entry("a-17").during(2, last)
    id = id_of(add_entry(entry))
    if is_verified { _ = verify(id) }

    expect suspend(id, 11).status() == 201
    expect offers(order) == []
    expect rule_against_allocating(order, batch, [shop.hmc]) == "order_gets_covered_batch"
  })
}

// ## Correcting an entry

test "a mistyped entry can be struck out alone" {
  with_server(() => {
    (shop, yard) = (open_shop(), id_of(add_premises("Yard")))
    entry = shop.entry(premises: yard).during(1, 30)
    wrong = certify(Entry { ..entry, meats: ["lamb", "beef"] })
    (lamb, beef) = (shop.slaughter(premises: yard), shop.slaughter("beef", premises: yard))
    lamb_order = delivered_order(shop.noor, lamb, 2)
    beef_order = delivered_order(shop.noor, beef, 2, "beef")
    right = certify(entry)
    id = id_of(suspend(wrong, 1, entry_only: true))
    expect notice(id) == [beef_order] and offers(lamb_order) == [lamb]
    expect suspensions_of(right) == [] and suspensions_of(wrong) == [id]
    expect staff().get("/suspensions/{id}").json_at("entry_only") == "true"
  })
}

// These are the steps that NOTES.md gives.
test "a certificate can be corrected without shedding its suspension, or alarming anyone" {
  with_server(() => {
    shop = open_shop()
    (clean, spoiled) = (shop.add_batch(1, 2), shop.add_batch(10, 11))
    (_, order) = (filled_order(shop.noor, clean), filled_order(shop.noor, spoiled))
    real = id_of(suspend(shop.abattoir.entry, 10, 12))

    _ = certify(shop.entry().during(1, 30))
    retiring = id_of(suspend(shop.abattoir.entry, 1, entry_only: true))

    expect offers(order) == [clean] and deliver(order).text_at("code") == "not_covered"
    expect covered_again(real) == [false]
    expect [real, retiring].map(id => notice(id)) == [[order], []]
  })
}
