// Which bodies, days and steps an order goes by, before and after its delivery.
import json
import ../main
import ./requests {
  accept, add_premises, add_steps, conflict, covered_again, covered_now, deliver_on, handled, id_of,
  notice, november, offers, report_on, reported_steps, sell_out, staff, steps_of, suspend,
  take_back, with_server, withdraw,
}
import ./scene { certify, deliver, delivered_order, filled_order, open_shop }

with main

// ## Bodies

test "an order goes by its customer's present bodies until it's delivered" {
  with_server(() => {
    shop = open_shop()
    (by_hmc, by_hfa, batch) =
      (shop.abattoir.entry, certify(shop.entry(body: shop.hfa)), shop.slaughter())
    (allocated, delivered) = (filled_order(shop.noor, batch), delivered_order(shop.noor, batch, 2))
    _ = accept(shop.noor, [shop.hfa])

    hmc_suspension = id_of(suspend(by_hmc, 1))
    expect notice(hmc_suspension) == [delivered]
    expect report_on(allocated).json_at("is_covered") == "true"
    expect report_on(allocated).json_at("accepted_body_ids") == "[{shop.hfa}]"
    expect staff().get("/orders/{allocated}").json_at("accepted_body_ids") == "[{shop.hmc}]"

    expect notice(id_of(suspend(by_hfa, 1))) == [allocated]
    expect report_on(allocated).json_at("is_covered") == "false"
    expect deliver(allocated).status() == 409
  })
}

test "a customer who has since dropped the body is still notified, even if the batch is withdrawn" {
  with_server(() => {
    shop = open_shop()
    batch = shop.add_batch(1, 2)
    order = filled_order(shop.noor, batch)
    _ = (deliver(order), accept(shop.noor, []), withdraw(batch))
    expect notice(id_of(suspend(shop.abattoir.entry, 1))) == [order]
  })
}

// ## Days

test "no day after its delivery counts against an order" {
  with_server(() => {
    shop = open_shop()
    (store, batch) = shop.stock_store()
    expect add_steps(batch, [store.storage(6, 20)], by: shop.sam.client).status() == 200
    (first, second, third) = (
      delivered_order(shop.noor, batch, 8),
      delivered_order(shop.noor, batch, 10),
      filled_order(shop.noor, batch),
    )
    id = id_of(suspend(store.entry, 10))
    expect notice(id) == [second, third] and offers(third) == []
    expect report_on(first).json_at("is_covered") == "true"
    expect report_on(first).json_at("steps.2.step") == json.encode(store.storage(6, 8))

    expect conflict(deliver_on(third, november(10))) == "not_covered"
    expect conflict(deliver_on(third, november(21))) == "unaccounted_day"
    expect deliver_on(third, november(9)).status() == 200
    expect notice(id) == [second, third]
    expect covered_again(id) == [false, false] and covered_now(id) == ["false", "true"]
  })
}

// ## Steps

test "a sold-out batch gains steps, and each delivery keeps those that it had by its day" {
  with_server(() => {
    shop = open_shop()
    (_, batch) = shop.stock_store()
    chiller = shop.add_site("Chiller")
    (first, second, third) = (
      delivered_order(shop.noor, batch, 5),
      filled_order(shop.noor, batch),
      filled_order(shop.noor, batch),
    )
    expect sell_out(batch).status() == 200
    steps = [chiller.storage(5, 7), handled("cutting", chiller.id, 7, 7)]
    expect add_steps(batch, steps).status() == 200
    expect deliver_on(second, november(6)).status() == 200
    expect deliver_on(third, november(7)).status() == 200
    expect [first, second, third].map(order => report_on(order).int_at("steps.size")) == [2, 3, 4]
    expect notice(id_of(suspend(chiller.entry, 1))) == [second, third]
  })
}

test "a waiting order goes by the steps that are left, and then by those added" {
  with_server(() => {
    shop = open_shop()
    (_, batch) = shop.stock_store()
    chiller = shop.add_site("Chiller")
    (start, order) = (steps_of(batch), filled_order(shop.noor, batch))
    expect add_steps(batch, [handled("storage", id_of(add_premises("Depot")), 6, 8)]).status()
      == 200
    expect conflict(deliver_on(order, november(8))) == "not_covered"

    expect take_back(batch, 3).status() == 200
    expect report_on(order).json_at("is_covered") == "true"
    expect reported_steps(report_on(order)) == start
    expect conflict(deliver_on(order, november(8))) == "unaccounted_day"

    expect add_steps(batch, [chiller.storage(6, 8)]).status() == 200
    expect deliver_on(order, november(8)).status() == 200
    expect reported_steps(report_on(order)) == start + [chiller.storage(6, 8)]
  })
}

test "a suspension spares a waiting order whose step there was taken back" {
  with_server(() => {
    shop = open_shop()
    (_, batch) = shop.stock_store()
    chiller = shop.add_site("Chiller")
    order = filled_order(shop.noor, batch)
    expect add_steps(batch, [chiller.storage(6, 6)]).status() == 200
    late = filled_order(shop.noor, batch)
    expect take_back(batch, 3).status() == 200
    expect notice(id_of(suspend(chiller.entry, 1))) == [] and offers(order) == [batch]
    expect report_on(late).json_at("is_covered") == "true"
  })
}

test "each delivery keeps the steps that it went by, whatever takes their place" {
  with_server(() => {
    shop = open_shop()
    (store, batch) = shop.stock_store()
    chiller = shop.add_site("Chiller")
    start = steps_of(batch)
    expect add_steps(batch, [chiller.storage(6, 9)]).status() == 200
    at_chiller = delivered_order(shop.noor, batch, 8)
    expect take_back(batch, 3).status() == 200
    early = delivered_order(shop.noor, batch, 5)
    expect add_steps(batch, [store.storage(6, 8)]).status() == 200
    at_store = delivered_order(shop.noor, batch, 8)
    for number in [3, 2] { expect take_back(batch, number).status() == 200 }

    expect [at_chiller, early, at_store].map(order => reported_steps(report_on(order)))
      == [start + [chiller.storage(6, 8)], start, start + [store.storage(6, 8)]]
    expect [at_chiller, early, at_store].all(
      order => report_on(order).json_at("is_covered") == "true"
    )

    // The batch is now neither at those premises nor anywhere on those days.
    expect notice(id_of(suspend(chiller.entry, 7))) == [at_chiller]
      and notice(id_of(suspend(store.entry, 7))) == [at_store]
    expect notice(id_of(suspend(store.entry, 5))) == [early]
    expect offers(early) == [batch]
  })
}

test "a take-back that's repeated with no key takes the correction, which a delivery keeps" {
  with_server(() => {
    (shop, depot) = (open_shop(), id_of(add_premises("Depot")))
    (store, batch) = shop.stock_store()
    (start, order) = (steps_of(batch), filled_order(shop.noor, batch))
    expect add_steps(batch, [handled("storage", depot, 6, 6)]).status() == 200
    expect take_back(batch, 3).status() == 200
    expect add_steps(batch, [store.storage(6, 6)]).status() == 200
    expect deliver_on(order, november(6)).status() == 200

    repeat = take_back(batch, 3)
    expect repeat.status() == 200 and repeat.json_at("steps") == json.encode(start)
    expect report_on(order).json_at("is_covered") == "true"
    expect reported_steps(report_on(order)) == start + [store.storage(6, 6)]
  })
}

fn field_names(object: Str) -> Text {
  json.decode<Map<Text, json.RawJson>>(object).keys().join(" ")
}

test "no reply shows the counts that say which steps an order goes by" {
  with_server(() => {
    shop = open_shop()
    (store, batch) = shop.stock_store()
    expect field_names(deliver_on(filled_order(shop.noor, batch), november(4)).body)
      == "id customer_id meat details status batch_id accepted_body_ids delivered_on"
    expect field_names(take_back(batch, 2).body) == "id supplier_id reference meat status steps"

    page = staff().get("/suspensions/{id_of(suspend(store.entry, 1))}/notice")
    expect page.int_at("items.size") == 1
    expect field_names(page.json_at("items.0"))
      == "order_id customer_id batch_id batch_reference is_covered_again is_covered_now"
  })
}
