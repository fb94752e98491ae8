// After a lift, a rescind or a verification, an order that's still uncovered joins the notice of
// the suspension that's then to blame.
import tasks
import ../main
import ./requests {
  accept, add_entry, add_steps, covered_again, customers_on, enter_batch, handled, id_of, lift,
  notice, report_on, rescind, staff, suspend, take_back, verify, with_server,
}
import ./scene { Shop, certify, delivered_order, filled_order, open_shop }

with main

// ## From an earlier notice

test "when a suspension is replaced by a correction, the correction's notice misses nobody" {
  with_server(() => {
    shop = open_shop()
    (early, late) = (
      filled_order(shop.noor, shop.add_batch(1, 2)),
      filled_order(shop.noor, shop.add_batch(11, 15)),
    )
    mistaken = id_of(suspend(shop.abattoir.entry, 1))
    (correct, repeated) =
      (id_of(suspend(shop.abattoir.entry, 10)), id_of(suspend(shop.abattoir.entry, 10)))
    expect notice(mistaken) == [early, late] and notice(correct) == []

    for _ in 0..2 { expect lift(mistaken, 5).status() == 200 }
    expect notice(correct) == [late] and notice(repeated) == []
    expect rescind(correct).status() == 200
    expect notice(repeated) == [late]
  })
}

// A delivered order whose slaughter two bodies cover, and whose storage one does.
data TwiceCovered { shop: Shop, order: Int, slaughter: [Int; 2], storage: Int }

fn deliver_twice_covered() -> TwiceCovered {
  shop = open_shop()
  slaughter = [shop.abattoir.entry, certify(shop.entry(body: shop.hfa))]
  store = shop.add_site("Store")
  _ = accept(shop.noor, [shop.hmc, shop.hfa])
  steps = [handled("slaughter", shop.abattoir.id, 2, 2), store.storage(3, 9)]
  order = delivered_order(shop.noor, id_of(enter_batch(shop.sam, "L1", steps)), 9)
  TwiceCovered { shop, order, slaughter, storage: store.entry }
}

test "an order is handed on even by a suspension whose notice it was never on" {
  with_server(() => {
    TwiceCovered { shop, order, slaughter, storage } = deliver_twice_covered()
    ids = [slaughter[0], slaughter[1], storage].map(id => id_of(suspend(id, 1)))
    expect ids.map(id => notice(id)) == [[], [order], []]

    // The first body covers the slaughter again, so the loss is now owed to the third alone.
    amended = if each(true, false) { rescind(ids[0]) } else { lift(ids[0], 1) }
    expect amended.status() == 200
    expect ids.map(id => notice(id)) == [[], [order], [order]]
    expect customers_on(ids[2]) == [shop.noor.id]
    expect covered_again(ids[1]) == [false] and covered_again(ids[2]) == [false]

    expect rescind(ids[2]).status() == 200
    expect covered_again(ids[1]) == [true] and covered_again(ids[2]) == [true]
  })
}

test "an order is handed on when a new certificate makes up for an earlier suspension" {
  with_server(() => {
    TwiceCovered { shop, order, slaughter, storage } = deliver_twice_covered()
    ids = [slaughter[0], slaughter[1], storage].map(id => id_of(suspend(id, 1)))
    pending = id_of(add_entry(shop.entry("A-18", body: shop.hfa).during(2, 2)))
    expect ids.map(id => notice(id)) == [[], [order], []]

    expect verify(pending).status() == 200
    expect ids.map(id => notice(id)) == [[], [order], [order]]
  })
}

// The database would rather return these by certificate, or with the lifted one last.
test "the first suspension keeps the blame, however the rows are stored" {
  with_server(() => {
    TwiceCovered { order, slaughter, storage, .. } = deliver_twice_covered()
    ids = [storage, slaughter[0], slaughter[1]].map(id => id_of(suspend(id, 1)))
    expect lift(ids[0], 20).status() == 200
    expect ids.map(id => notice(id)) == [[order], [], []]
  })
}

test "a delivered order is handed on by a step that has been taken back" {
  with_server(() => {
    shop = open_shop()
    (_, batch) = shop.stock_store()
    chiller = shop.add_site("Chiller")
    expect add_steps(batch, [chiller.storage(6, 8)]).status() == 200
    order = delivered_order(shop.noor, batch, 8)
    expect take_back(batch, 3).status() == 200
    ids = [1, 7].map(day => id_of(suspend(chiller.entry, day)))
    expect ids.map(id => notice(id)) == [[order], []]
    expect rescind(ids[0]).status() == 200
    expect notice(ids[1]) == [order]
  })
}

test "a suspension that races the return of coverage still lists the order" {
  with_server(() => {
    TwiceCovered { shop, order, slaughter, storage } = deliver_twice_covered()
    earlier = slaughter.map(id => id_of(suspend(id, 1)))
    pending = id_of(add_entry(shop.entry("A-18", body: shop.hfa).during(2, 2)))
    path = each("/suspensions/{earlier[0]}/rescind", "/certificates/{pending}/verify")
    replies = simulate(only: [], () => {
      tasks.map_index(2, i => if i == 0 { staff().post(path, "") } else { suspend(storage, 1) })
    })

    expect replies[0].status() == 200
    expect notice(replies[1].int_at("id")) == [order]
  })
}

// ## From no notice

test "an order that had no coverage to lose joins a notice once a verification would give it some" {
  with_server(() => {
    shop = open_shop()
    order = filled_order(shop.noor, shop.add_batch(1, 2))
    pending = id_of(add_entry(shop.entry(body: shop.hfa)))
    id = id_of(suspend(pending, 1))
    _ = accept(shop.noor, [shop.hfa])
    expect notice(id) == []
    expect verify(pending).status() == 200
    expect notice(id) == [order]
  })
}

test "an order that an added step left uncovered joins a notice once it's owed to a suspension" {
  with_server(() => {
    shop = open_shop()
    (_, batch) = shop.stock_store()
    chiller = shop.add_site("Chiller", is_verified: false)
    (id, order) = (id_of(suspend(chiller.entry, 1)), filled_order(shop.noor, batch))
    expect add_steps(batch, [chiller.storage(6, 6)]).status() == 200
    expect report_on(order).json_at("is_covered") == "false" and notice(id) == []
    expect verify(chiller.entry).status() == 200
    expect notice(id) == [order]
  })
}

test "an order whose step was replaced joins a notice once a verification leaves it owed to one" {
  with_server(() => {
    shop = open_shop()
    (_, batch) = shop.stock_store()
    chiller = shop.add_site("Chiller", is_verified: false)
    (id, order) = (id_of(suspend(chiller.entry, 1)), filled_order(shop.noor, batch))
    expect take_back(batch, 2).status() == 200
    expect add_steps(batch, [chiller.storage(2, 5)]).status() == 200
    expect notice(id) == []
    expect verify(chiller.entry).status() == 200
    expect notice(id) == [order]
  })
}
