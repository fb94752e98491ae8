// Entering and withdrawing a batch.
import json
import ../main
import ./direct_sql { rule_against }
import ./requests {
  add_party, add_premises, add_steps, allocate, deliver_on, enter_batch, handled, id_of, listed,
  november, refused_field, report_on, sell_out, staff, take_back, with_server, withdraw,
}
import ./scene { delivered_order, filled_order, open_shop }

with main

test "a supplier enters a batch, which only they and staff can reach" {
  with_server(() => {
    (sam, tariq, plant) =
      (add_party("sam", :supplier), add_party("tariq", :supplier), id_of(add_premises("Plant")))
    steps = [handled("slaughter", plant, 2, 2), handled("storage", plant, 2, 5)]
    id = id_of(enter_batch(sam, "L1", steps))
    expect sam.client.get("/batches/{id}").json_at("steps") == json.encode(steps)
    expect staff().get("/batches").int_at("items.0.supplier_id") == sam.id
    expect tariq.client.get("/batches").int_at("items.size") == 0
    expect withdraw(id, by: tariq.client).status() == 404
    expect enter_batch(add_party("ann", :customer), "L1", steps).status() == 403
    expect rule_against("update step set last_day = first_day") == "step_is_final"
    expect rule_against("delete from step") == "batch_keeps_its_slaughter"
  })
}

test "a batch is refused unless its steps tell its whole story" {
  with_server(() => {
    (sam, plant) = (add_party("sam", :supplier), id_of(add_premises("Plant")))
    slaughter = handled("slaughter", plant, 2, 2)
    expect refused_field(enter_batch(sam, "L1", [])) == "steps"
    expect refused_field(enter_batch(sam, "L1", [slaughter, handled("storage", plant, 4, 5)]))
      == "steps"
    expect refused_field(enter_batch(sam, "L1", [slaughter, handled("storage", 99, 3, 5)]))
      == "steps"
    expect refused_field(enter_batch(sam, "L1", [slaughter, handled("storage", plant, 3, 2)]))
      == "steps[1].last_day"
    expect sam.client.get("/batches").int_at("items.size") == 0
  })
}

test "withdrawing a batch is final, and frees its reference for a correction" {
  with_server(() => {
    (sam, steps) =
      (add_party("sam", :supplier), [handled("slaughter", id_of(add_premises("Plant")), 2, 2)])
    id = id_of(enter_batch(sam, "L1", steps))
    expect sell_out(id).text_at("status") == "sold_out"
    expect enter_batch(sam, "L1", steps).status() == 409
    expect withdraw(id, by: sam.client).text_at("status") == "withdrawn"
    expect sell_out(id, by: sam.client).status() == 409
    expect enter_batch(sam, "L1", steps).status() == 201
  })
}

test "a withdrawn batch can be withdrawn again, but not changed or delivered" {
  with_server(() => {
    shop = open_shop()
    (store, batch) = shop.stock_store()
    order = filled_order(shop.noor, batch)
    for _ in 0..2 { expect withdraw(batch).status() == 200 }

    // The added step would leave a gap.
    for reply in [add_steps(batch, [store.storage(9, 9)]), take_back(batch, 2), sell_out(batch)] {
      expect reply.status() == 409
      expect reply.body == `{"error":"that batch has been withdrawn","code":"withdrawn"}`
    }

    delivery = deliver_on(order, november(5))
    expect delivery.status() == 409
    expect delivery.body == `{"error":"its batch has been withdrawn","code":"withdrawn"}`
    expect refused_field(add_steps(batch, [])) == "steps"
  })
}

fn withdrawals() -> List<Int> { listed(staff().get("/withdrawals"), "order_id") }

test "staff can list the orders whose batch has been withdrawn" {
  with_server(() => {
    shop = open_shop()
    batch = shop.slaughter()
    (delivered, allocated) = (delivered_order(shop.noor, batch, 2), filled_order(shop.noor, batch))
    _ = staff().post("/orders/{filled_order(shop.noor, batch)}/cancel", "")
    expect withdrawals() == [] and report_on(delivered).json_at("is_withdrawn") == "false"

    expect withdraw(batch, by: shop.sam.client).status() == 200
    expect withdrawals() == [delivered, allocated]
    page = staff().get("/withdrawals?limit=1")
    expect page.json_at("items.0")
      == json.object()
        .put("order_id", delivered)
        .put("status", "delivered")
        .put("batch_id", batch)
        .put("batch_reference", "lamb {shop.abattoir.id}")
        .put("customer_id", shop.noor.id)
        .put("name", "noor")
        .put("contact", "noor@example.com")
        .finish()
    expect listed(staff().get("/withdrawals?after={page.text_at("next")}"), "order_id")
      == [allocated]
    expect report_on(delivered).json_at("is_withdrawn") == "true"
    expect report_on(delivered).json_at("is_covered") == "true"

    expect allocate(allocated, shop.slaughter()).status() == 200
    expect withdrawals() == [delivered]
    expect [shop.noor, shop.sam].all(party => party.client.get("/withdrawals").status() == 403)
  })
}
