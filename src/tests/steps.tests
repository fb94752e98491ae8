// Which steps may be added to a batch or taken back. judging.tests and notices.tests have what that
// does to its orders.
import json
import tasks
import ../main
import ./requests {
  Handled, add_party, add_premises, add_steps, allocate, conflict, enter_batch, handled, id_of,
  offers, place_order, refused_field, reported_steps, sell_out, staff, steps_of, take_back,
  with_server, withdraw,
}
import ./scene { open_shop }

with main

// ## Adding

test "steps are added only if the whole list would pass for a new batch" {
  with_server(() => {
    shop = open_shop()
    (store, batch) = shop.stock_store()
    (sam, sixth) = (shop.sam.client, store.storage(6, 6))
    refused: List<List<Handled>> = [
      [],
      [store.storage(7, 7)],
      [store.storage(1, 6)],
      [handled("slaughter", store.id, 5, 5)],
      [handled("storage", 99, 6, 6)],
      [sixth, store.storage(8, 8)],
      List.filled(99, sixth),
    ]

    for steps in refused {
      expect refused_field(add_steps(batch, steps, by: sam)) == "steps"
    }

    expect refused_field(add_steps(batch, [store.storage(6, 5)], by: sam)) == "steps[0].last_day"
    expect add_steps(batch, [sixth], by: add_party("tariq", :supplier).client).status() == 404
    expect add_steps(batch, [sixth], by: shop.noor.client).status() == 403
    expect steps_of(batch).size == 2

    withdrawn = id_of(enter_batch(shop.sam, "L2", steps_of(batch)))
    _ = withdraw(withdrawn, by: sam)
    expect conflict(add_steps(withdrawn, [sixth], by: sam)) == "withdrawn"

    expect add_steps(batch, List.filled(98, sixth), by: sam).int_at("steps.size") == 100
    expect refused_field(add_steps(batch, [sixth], by: sam)) == "steps"
  })
}

test "two requests at once both add their steps, unless they'd pass the limit between them" {
  with_server(() => {
    shop = open_shop()
    (store, batch) = shop.stock_store()
    chiller = shop.add_site("Chiller")
    count = each(49, 50)
    (by, sites) = ([shop.sam.client, staff()], [store, chiller])
    statuses = simulate(only: [], () => {
      tasks.map_index(
        2,
        i => add_steps(batch, List.filled(count, sites[i].storage(6, 6)), by: by[i]).status(),
      )
    })

    expect statuses.sorted() == if count == 49 { [200, 200] } else { [200, 400] }
    expect steps_of(batch).size == if count == 49 { 100 } else { 52 }
  })
}

// ## Taking back

test "a step that's taken back doesn't keep its batch from being offered, and is taken only once" {
  with_server(() => {
    shop = open_shop()
    (_, batch) = shop.stock_store()
    (start, order) = (steps_of(batch), place_order(shop.noor))
    slip = handled("storage", id_of(add_premises("Depot")), 6, 8)
    expect add_steps(batch, [slip], by: shop.sam.client).status() == 200 and offers(order) == []

    reply = take_back(batch, 3)
    expect reply.status() == 200 and reply.json_at("steps") == json.encode(start)
    expect reply.body == shop.sam.client.get("/batches/{batch}").body
    expect staff().get("/orders/{order}/offers").json_at("items") == "[{reply.body}]"
    expect not reply.contains("taken_back")
    expect reported_steps(staff().get("/batches/{batch}/coverage")) == start
    expect take_back(batch, 3).status() == 404 and steps_of(batch) == start
    expect allocate(order, batch).status() == 200
  })
}

test "a forgotten step goes in once those that began after it have been taken back" {
  with_server(() => {
    shop = open_shop()
    (_, batch) = shop.stock_store()
    chiller = shop.add_site("Chiller")
    (cutting, later) = (handled("cutting", chiller.id, 8, 8), chiller.storage(10, 12))
    for step in [chiller.storage(5, 9), later] { expect add_steps(batch, [step]).status() == 200 }
    expect refused_field(add_steps(batch, [cutting])) == "steps"

    expect take_back(batch, 4).status() == 200
    reply = add_steps(batch, [cutting, later])
    expect reply.status() == 200 and reply.int_at("steps.size") == 5
    expect steps_of(batch)[3..] == [cutting, later]
  })
}

test "only staff take a step back, and only the last, unless it's the slaughter" {
  with_server(() => {
    shop = open_shop()
    (_, batch) = shop.stock_store()
    start = steps_of(batch)
    expect conflict(take_back(batch, 1)) == "not_last"
    for number in [0, 3, -1, Int.min_value(), Int.max_value()] {
      expect take_back(batch, number).status() == 404
    }

    expect take_back(99, 2).status() == 404
    expect staff().delete("/batches/{batch}/steps/last").status() == 404
    expect [shop.sam, shop.noor].all(by => take_back(batch, 2, by.client).status() == 403)
    expect steps_of(batch) == start

    reply = take_back(batch, 2, add_party("zara", :staff).client)
    expect reply.status() == 200 and reply.json_at("steps") == json.encode(start[..1])
    expect conflict(take_back(batch, 1)) == "only_step" and steps_of(batch) == start[..1]
  })
}

test "a sold-out batch may lose a step, and a withdrawn one may not" {
  with_server(() => {
    shop = open_shop()
    (_, batch) = shop.stock_store()
    start = steps_of(batch)
    [withdrawn, bare] = [2, 1].map(
      count => id_of(enter_batch(shop.sam, "W{count}", start[..count]))
    ) else panic("each count makes a batch")

    _ = sell_out(batch)
    reply = take_back(batch, 2)
    expect reply.status() == 200 and reply.text_at("status") == "sold_out"
    expect reply.body == staff().get("/batches/{batch}").body

    _ = (withdraw(withdrawn), withdraw(bare))
    expect [1, 2].all(number => conflict(take_back(withdrawn, number)) == "withdrawn")
    expect take_back(withdrawn, 3).status() == 404 and steps_of(withdrawn) == start
    expect conflict(take_back(bare, 1)) == "withdrawn"
  })
}

test "only the steps that are left count toward the limit" {
  with_server(() => {
    shop = open_shop()
    (store, batch) = shop.stock_store()
    sixth = store.storage(6, 6)
    expect add_steps(batch, List.filled(98, sixth)).status() == 200
    expect refused_field(add_steps(batch, [sixth])) == "steps"
    expect take_back(batch, 100).int_at("steps.size") == 99
    expect add_steps(batch, [sixth]).int_at("steps.size") == 100
  })
}

test "a request that's repeated with its key spares the step that has since taken its number" {
  with_server(() => {
    shop = open_shop()
    (_, batch) = shop.stock_store()
    chiller = shop.add_site("Chiller")
    retrying = staff().with_header("idempotency-key", "k")
    first = take_back(batch, 2, retrying)
    expect add_steps(batch, [chiller.storage(2, 5)]).status() == 200
    expect first.status() == 200 and take_back(batch, 2, retrying).body == first.body
    expect steps_of(batch).size == 2
  })
}

test "of two requests at once for one step, only one takes it" {
  with_server(() => {
    shop = open_shop()
    (_, batch) = shop.stock_store()
    chiller = shop.add_site("Chiller")
    start = steps_of(batch)
    expect add_steps(batch, [chiller.storage(6, 6)]).status() == 200
    statuses = simulate(only: [], () => tasks.map_index(2, _ => take_back(batch, 3).status()))
    expect statuses.sorted() == [200, 404] and steps_of(batch) == start
  })
}

test "a step that's added while another is taken back is never taken instead, or left after a gap" {
  with_server(() => {
    shop = open_shop()
    (store, batch) = shop.stock_store()
    chiller = shop.add_site("Chiller")
    (start, slip, next) = (steps_of(batch), chiller.storage(6, 6), store.storage(7, 7))
    expect add_steps(batch, [slip]).status() == 200
    replies = simulate(only: [], () => {
      tasks.map_index(2, i => if i == 0 {
        take_back(batch, 3)
      } else {
        add_steps(batch, [next], by: shop.sam.client)
      })
    })

    if replies[0].status() == 200 {
      expect refused_field(replies[1]) == "steps" and steps_of(batch) == start
    } else {
      expect conflict(replies[0]) == "not_last" and steps_of(batch) == start + [slip, next]
    }
  })
}
