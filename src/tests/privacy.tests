// Pairs of runs that differ only in one business's secret give another business the same replies.
// Ids are given out in turn, so a gap shows that someone has added a row. Both worlds add one, and
// what's in it is the secret.
import server/two_worlds
import ../main
import ./requests {
  accept, add_party, add_premises, add_steps, allocate, enter_batch, handled, id_of, place_order,
  set_contact, suspend, with_server, withdraw,
}
import ./scene { filled_order, open_shop }

with main

// Noor's order and Bo's are in both worlds. The secret is what Noor's second order is for, or which
// batch her first one gets.
test "no other business can tell what a caterer has ordered, or been given" {
  set_time_limit(5m)
  is_allocation = each(true, false)
  two_worlds.run(with_server, worlds => {
    (shop, bo) = (open_shop(), add_party("bo", :customer))
    (common, other) = (shop.add_batch(1, 2), shop.add_batch(3, 4))
    _ = accept(bo, [shop.hmc])
    (order, _) = (place_order(shop.noor), filled_order(bo, common))
    path = "/customers/{shop.noor.id}/orders"
    _ = worlds.secretly_either(
      owner: shop.noor.client,
      outsiders: [bo.client, shop.sam.client],
      () => if is_allocation {
        allocate(order, common)
      } else {
        shop.noor.client.post(path, `{"meat":"lamb","details":"wedding"}`)
      },
      () => if is_allocation {
        allocate(order, other)
      } else {
        shop.noor.client.post(path, `{"meat":"goat","details":"funeral"}`)
      },
    )

    _ = suspend(shop.abattoir.entry, 4)

    // If Noor's order has this batch, that puts it on the notice along with Bo's.
    expect add_steps(common, [handled("storage", shop.abattoir.id, 3, 4)], by: shop.sam.client)
        .status()
      == 200
    worlds.also_get(["/orders?limit=1", "/orders?batch_id={common}", "/orders?status=allocated"])
  })
}

// In one world the batch has no orders at all.
test "a supplier who adds steps can't tell whether that put an order on a notice" {
  set_time_limit(5m)
  two_worlds.run(with_server, worlds => {
    shop = open_shop()
    (_, batch) = shop.stock_store()
    chiller = shop.add_site("Chiller")
    (order, _) = (place_order(shop.noor), id_of(suspend(chiller.entry, 1)))
    _ = worlds.secretly(
      owner: shop.noor.client,
      outsiders: [shop.sam.client],
      () => allocate(order, batch),
    )

    expect add_steps(batch, [chiller.storage(6, 6)], by: shop.sam.client).status() == 200
  })
}

test "no other business can tell what a caterer's contact details are" {
  set_time_limit(5m)
  two_worlds.run(with_server, worlds => {
    (shop, bo) = (open_shop(), add_party("bo", :customer))
    batch = shop.add_batch(1, 2)
    _ = (accept(bo, [shop.hmc]), filled_order(shop.noor, batch), filled_order(bo, batch))
    _ = worlds.secretly_either(
      owner: shop.noor.client,
      outsiders: [bo.client, shop.sam.client],
      () => set_contact(shop.noor.client, shop.noor.id, "01274 496001"),
      () => set_contact(shop.noor.client, shop.noor.id, "ann@example.org"),
    )

    _ = suspend(shop.abattoir.entry, 1)
    _ = add_steps(batch, [handled("storage", shop.abattoir.id, 3, 4)], by: shop.sam.client)
    _ = withdraw(batch)
  })
}

test "no other supplier can tell what a supplier has entered" {
  set_time_limit(5m)
  two_worlds.run(with_server, worlds => {
    (shop, tariq, yard) = (open_shop(), add_party("tariq", :supplier), id_of(add_premises("Yard")))
    steps = [handled("slaughter", shop.abattoir.id, 2, 2)]
    _ = enter_batch(tariq, "T1", steps)
    _ = worlds.secretly_either(
      owner: shop.sam.client,
      outsiders: [tariq.client],
      () => enter_batch(shop.sam, "L1", steps),
      () => enter_batch(shop.sam, "G7", [handled("slaughter", yard, 3, 4)], "goat"),
    )

    // A refusal would show that the reference is taken.
    _ = enter_batch(tariq, "L1", steps)
    worlds.also_get(["/batches?limit=1"])
  })
}
