// Offers, allocations, deliveries, cancellations and reports.
import ../main
import ./direct_sql { rule_against }
import ./requests {
  Entry, accept, add_entry, add_party, add_premises, add_steps, allocate, cancel, conflict,
  deliver_on, enter_batch, handled, id_of, listed, notice, november, offers, place_order,
  refused_field, sell_out, staff, suspend, verify, with_server, withdraw,
}
import ./scene { certify, deliver, filled_order, open_shop }

with main

// ## Offers

test "a batch is offered once each of its steps has a verified certificate from an accepted body" {
  with_server(() => {
    (shop, store) = (open_shop(), id_of(add_premises("Store")))
    steps = [handled("slaughter", shop.abattoir.id, 2, 2), handled("storage", store, 3, 9)]
    (batch, order) = (id_of(enter_batch(shop.sam, "L1", steps)), place_order(shop.noor))
    entry = shop.entry(premises: store)
    _ = certify(entry.during(1, 8))
    _ = certify(Entry { ..entry, activities: ["cutting"] })
    _ = certify(Entry { ..entry, meats: ["beef"] })
    renewal = id_of(add_entry(entry.during(9, 9)))
    _ = certify(Entry { ..entry, body_id: shop.hfa })
    expect offers(order) == []

    _ = accept(shop.noor, [shop.hmc, shop.hfa])
    expect offers(order) == [batch]
    _ = accept(shop.noor, [shop.hmc])
    expect offers(order) == []

    // The clock says March 2027, so every one of these certificates has long since expired.
    _ = verify(renewal)
    expect listed(shop.noor.client.get("/orders/{order}/offers")) == [batch]
    expect offers(place_order(shop.noor, "beef")) == []

    _ = staff().post("/batches/{batch}/{each("sell-out", "withdraw")}", "")
    expect offers(order) == []
  })
}

test "offers come in pages, which skip what isn't covered" {
  with_server(() => {
    shop = open_shop()
    (first, second) = (shop.add_batch(1, 2), shop.add_batch(3, 4))
    _ = enter_batch(shop.sam, "L1", [handled("slaughter", id_of(add_premises("Yard")), 2, 2)])
    third = shop.add_batch(5, 6)
    path = "/orders/{place_order(shop.noor)}/offers?limit=2"
    page = staff().get(path)
    expect listed(page) == [first, second]
    last_page = staff().get("{path}&after={page.text_at("next")}")
    expect listed(last_page) == [third] and not last_page.contains(`"next":"`)
    expect refused_field(staff().get("{path}&after=x")) == "after"
  })
}

test "only a customer and staff reach that customer's orders" {
  with_server(() => {
    (shop, bo) = (open_shop(), add_party("bo", :customer))
    (order, _) = (place_order(shop.noor), place_order(bo))
    expect listed(shop.noor.client.get("/orders")) == [order]
    expect listed(staff().get("/orders?customer_id={shop.noor.id}")) == [order]
    expect bo.client.get("/orders/{order}").status() == 404
    expect bo.client.get("/orders/{order}/offers").status() == 404
    expect bo.client.post("/customers/{shop.noor.id}/orders", `{"meat":"lamb"}`).status() == 404
    expect shop.sam.client.get("/orders").status() == 403
  })
}

// ## Filling an order

test "staff can allocate only a batch that would be offered" {
  with_server(() => {
    shop = open_shop()
    (good, sold, order) = (shop.add_batch(1, 2), shop.add_batch(3, 4), place_order(shop.noor))
    uncertified =
      enter_batch(shop.sam, "L1", [handled("slaughter", id_of(add_premises("Yard")), 2, 2)])
    _ = sell_out(sold)
    expect allocate(order, uncertified.int_at("id")).text_at("code") == "not_covered"
    expect allocate(order, sold).text_at("code") == "unavailable"
    expect allocate(place_order(shop.noor, "beef"), good).text_at("code") == "wrong_meat"
    expect refused_field(allocate(order, 99)) == "batch_id"
    expect shop.noor.client.put("/orders/{order}/batch", `{"batch_id":1}`).status() == 403
    expect deliver_on(order, november(2)).text_at("code") == "no_batch"

    expect allocate(order, good).text_at("status") == "allocated"
    expect listed(staff().get("/orders?batch_id={good}&status=allocated")) == [order]
    expect shop.noor.client.get("/orders/{order}").json_at("accepted_body_ids") == "[{shop.hmc}]"
  })
}

test "an allocation is refused for the first reason" {
  with_server(() => {
    shop = open_shop()
    (_, lamb) = shop.stock_store()
    order = filled_order(shop.noor, lamb)
    beef = shop.slaughter("beef", premises: id_of(add_premises("Depot")))
    expect conflict(allocate(order, beef)) == "wrong_meat"
    expect withdraw(beef).status() == 200 and conflict(allocate(order, beef)) == "unavailable"
    expect sell_out(lamb).status() == 200 and conflict(allocate(order, lamb)) == "unavailable"
    expect deliver_on(order, november(5)).status() == 200
    expect conflict(allocate(order, 999)) == "closed"
  })
}

test "a delivery is checked again, and is then final" {
  with_server(() => {
    shop = open_shop()
    (withdrawn, batch, order) = (shop.add_batch(1, 2), shop.add_batch(3, 4), place_order(shop.noor))
    _ = allocate(order, withdrawn)
    _ = withdraw(withdrawn)
    expect deliver(order).text_at("code") == "withdrawn"

    _ = allocate(order, batch)
    _ = sell_out(batch)
    _ = accept(shop.noor, [shop.hfa])
    expect deliver(order).text_at("code") == "not_covered"
    _ = accept(shop.noor, [shop.hmc, shop.hfa])
    expect deliver(order).json_at("accepted_body_ids") == "[{shop.hmc},{shop.hfa}]"

    suitable = shop.add_batch(4, 6)
    expect allocate(order, suitable).text_at("code") == "closed"
    expect cancel(order, by: shop.noor.client).text_at("code") == "closed"
    expect rule_against("update customer_order set batch_id = {suitable}")
      == "closed_order_is_final"
    expect rule_against("delete from customer_order") == "order_is_kept"
  })
}

test "a delivery needs a day that its batch accounts for, and is refused for the first reason" {
  with_server(() => {
    shop = open_shop()
    (withdrawn, batch, order) = (shop.add_batch(1, 2), shop.add_batch(5, 9), place_order(shop.noor))
    expect deliver_on(order, november(10)).text_at("code") == "no_batch"
    _ = (allocate(order, withdrawn), withdraw(withdrawn))
    expect deliver_on(order, november(10)).text_at("code") == "withdrawn"

    expect allocate(order, batch).json_at("delivered_on") == "null"
    for body in ["", `{}`, `{"day":null}`, `{"day":"2027-02-30"}`, `{"day":"0000-01-01"}`] {
      expect staff().post("/orders/{order}/deliver", body).status() == 400
    }

    _ = suspend(shop.abattoir.entry, 6)
    for day in ["0001-01-01", november(4), november(10), "9999-12-31"] {
      expect deliver_on(order, day).text_at("code") == "unaccounted_day"
    }

    expect deliver_on(order, november(6)).text_at("code") == "not_covered"
    expect deliver_on(order, november(5)).text_at("delivered_on") == november(5)
    expect deliver_on(order, november(10)).text_at("code") == "closed"
    expect shop.noor.client.get("/orders").text_at("items.0.delivered_on") == november(5)
  })
}

test "a delivery waits for the steps that lead up to its day" {
  with_server(() => {
    shop = open_shop()
    (store, batch) = shop.stock_store()
    order = filled_order(shop.noor, batch)
    expect staff().get("/orders/{order}").json_at("delivered_on") == "null"
    expect refused_field(staff().post("/orders/{order}/deliver", `{}`)) == "day"
    expect [12, 1].all(day => conflict(deliver_on(order, november(day))) == "unaccounted_day")

    added = add_steps(batch, [store.storage(6, 12)], by: shop.sam.client)
    expect added.status() == 200 and added.int_at("steps.size") == 3
    expect added.body == staff().get("/batches/{batch}").body
    delivery = deliver_on(order, november(12))
    expect delivery.status() == 200 and delivery.text_at("delivered_on") == "2026-11-12"
    expect notice(id_of(suspend(store.entry, 10))) == [order]
  })
}

test "a canceled order gives up its batch" {
  with_server(() => {
    shop = open_shop()
    (batch, order) = (shop.add_batch(1, 2), place_order(shop.noor))
    _ = allocate(order, batch)
    expect add_party("bo", :customer).client.post("/orders/{order}/cancel", "").status() == 404
    expect cancel(order, by: shop.noor.client).text_at("status") == "canceled"
    expect staff().get("/orders/{order}").json_at("batch_id") == "null"
    expect allocate(order, batch).text_at("code") == "closed"
  })
}

// ## Reports

test "a report shows which bodies cover each step" {
  with_server(() => {
    shop = open_shop()
    _ = (certify(shop.entry(body: shop.hfa).during(1, 6)), certify(shop.entry().during(2, 20)))
    (batch, unfilled) = (shop.add_batch(5, 10), place_order(shop.noor))
    path = "/orders/{filled_order(shop.noor, batch)}/coverage"
    report = shop.sam.client.get("/batches/{batch}/coverage")
    expect report.json_at("steps.0.covering_body_ids") == "[{shop.hmc},{shop.hfa}]"
    expect report.json_at("steps.1.covering_body_ids") == "[{shop.hmc}]"
    expect shop.noor.client.get(path).json_at("is_covered") == "true"

    expect add_party("bo", :customer).client.get(path).status() == 404
    expect add_party("tariq", :supplier).client.get("/batches/{batch}/coverage").status() == 404

    _ = suspend(shop.abattoir.entry, 10)
    expect shop.noor.client.get(path).json_at("is_covered") == "false"
    expect shop.noor.client.get(path).json_at("steps.1.covering_body_ids") == "[]"
    expect shop.noor.client.get("/orders/{unfilled}/coverage").text_at("code") == "no_batch"
  })
}
