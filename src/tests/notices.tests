// Which orders are on a notice, and what their lines say. handing_on.tests has those that join one
// when coverage is given back.
import json
import tasks
import ../main
import ./direct_sql { rule_against }
import ./requests {
  accept, add_party, add_premises, add_steps, allocate, cancel, conflict, covered_again,
  covered_now, customers_on, deliver_on, enter_batch, handled, id_of, listed, notice, november,
  offers, place_order, report_on, reported_steps, rescind, staff, steps_of, suspend, take_back,
  with_server,
}
import ./scene { certify, deliver, delivered_order, filled_order, open_shop }

with main

// ## Who is listed

test "a backdated suspension's notice has exactly the orders that lost their coverage" {
  with_server(() => {
    (shop, bo) = (open_shop(), add_party("bo", :customer))
    _ = (accept(bo, [shop.hmc, shop.hfa]), certify(shop.entry(body: shop.hfa)))
    (ends_on_it, begins_on_it) = (shop.add_batch(5, 10), shop.add_batch(12, 15))
    (delivered, allocated) =
      (filled_order(shop.noor, ends_on_it), filled_order(shop.noor, begins_on_it))
    expect deliver(delivered).status() == 200

    // None of these is affected. Bo's is still covered by HFA.
    _ = (
      filled_order(shop.noor, shop.add_batch(5, 9)),
      filled_order(shop.noor, shop.add_batch(13, 15)),
    )
    _ = (place_order(shop.noor), filled_order(bo, ends_on_it))
    _ = cancel(filled_order(shop.noor, ends_on_it))

    id = id_of(suspend(shop.abattoir.entry, 10, 12))
    expect notice(id) == [delivered, allocated]
    expect staff().get("/suspensions/{id}/notice").text_at("items.0.batch_reference") == "L5-10"
    customers = staff().get("/suspensions/{id}/customers")
    expect listed(customers) == [shop.noor.id]
    expect customers.text_at("items.0.contact") == "noor@example.com"
    expect shop.noor.client.get("/suspensions/{id}/notice").status() == 403
    expect staff().get("/suspensions/99/notice").status() == 404

    // They can't lose it twice, and giving one another batch doesn't rewrite the notice.
    expect notice(id_of(suspend(shop.abattoir.entry, 10, 12))) == []
    expect allocate(allocated, shop.add_batch(20, 21)).status() == 200
    expect listed(staff().get("/suspensions/{id}/notice"), "batch_id") == [ends_on_it, begins_on_it]
    expect rule_against("update notice set batch_id = 1") == "notice_is_final"
    expect rule_against("delete from notice") == "notice_is_kept"
  })
}

test "a change of bodies puts an order on the notice of the suspension that's then to blame" {
  with_server(() => {
    shop = open_shop()
    by_hfa = certify(shop.entry(body: shop.hfa))
    order = filled_order(shop.noor, shop.slaughter())
    id = id_of(suspend(by_hfa, 1))
    expect notice(id) == []

    _ = accept(shop.noor, [])
    expect report_on(order).json_at("is_covered") == "false" and notice(id) == []

    by = each(shop.noor.client, staff())
    expect by.put(
      "/customers/{shop.noor.id}/bodies",
      json.object().put("body_ids", [shop.hfa]).finish(),
    ).status() == 200
    expect notice(id) == [order]
    expect customers_on(id) == [shop.noor.id]

    // The line keeps the bodies that it was judged by.
    _ = accept(shop.noor, [shop.hmc])
    expect report_on(order).json_at("is_covered") == "true"
    expect notice(id) == [order] and covered_again(id) == [false]
    expect deliver(order).status() == 200
  })
}

test "an added step puts an allocated order on a standing notice, and spares a delivered one" {
  with_server(() => {
    shop = open_shop()
    (_, batch) = shop.stock_store()
    chiller = shop.add_site("Chiller")
    (_, allocated) = (delivered_order(shop.noor, batch, 5), filled_order(shop.noor, batch))
    id = id_of(suspend(chiller.entry, 1))
    expect notice(id) == []

    expect add_steps(batch, [chiller.storage(6, 6)], by: shop.sam.client).status() == 200
    expect notice(id) == [allocated] and offers(allocated) == [] and covered_again(id) == [false]
    expect customers_on(id) == [shop.noor.id]
    expect rescind(id).status() == 200
    expect covered_again(id) == [true] and covered_now(id) == ["true"]
    expect offers(allocated) == [batch]
  })
}

// A step at the Depot leaves it no coverage to lose, and one at the Chiller loses it that first.
test "taking a step back puts an order on the notice of the suspension that's then to blame" {
  with_server(() => {
    shop = open_shop()
    (store, batch) = shop.stock_store()
    chiller = shop.add_site("Chiller")
    (order, earlier) = (filled_order(shop.noor, batch), id_of(suspend(chiller.entry, 1)))
    premises = each(id_of(add_premises("Depot")), chiller.id)
    expect add_steps(batch, [handled("storage", premises, 6, 6)]).status() == 200
    (id, listed_before) = (id_of(suspend(store.entry, 4)), notice(earlier))
    expect notice(id) == []

    expect take_back(batch, 3).status() == 200
    expect notice(id) == [order] and notice(earlier) == listed_before
    expect customers_on(id) == [shop.noor.id]
    expect rescind(id).status() == 200
    expect covered_again(id) == [true]
  })
}

// ## What a line says

test "a line keeps its steps, and also says whether its order is covered now" {
  with_server(() => {
    shop = open_shop()
    (store, batch) = shop.stock_store()
    (order, steps) = (filled_order(shop.noor, batch), steps_of(batch))
    id = id_of(suspend(store.entry, 4))
    expect notice(id) == [order]
    depot = id_of(add_premises("Depot"))
    expect add_steps(batch, [handled("storage", depot, 6, 6)]).status() == 200
    expect rescind(id).status() == 200
    expect covered_again(id) == [true] and covered_now(id) == ["false"]

    if each(false, true) {
      expect allocate(order, id_of(enter_batch(shop.sam, "L2", steps))).status() == 200
      expect covered_now(id) == ["true"]
    }

    expect cancel(order).status() == 200
    expect covered_again(id) == [true] and covered_now(id) == ["null"]
  })
}

test "a line keeps a step that's taken back, and says that its order is covered now" {
  with_server(() => {
    shop = open_shop()
    (store, batch) = shop.stock_store()
    chiller = shop.add_site("Chiller")
    (order, id) = (filled_order(shop.noor, batch), id_of(suspend(chiller.entry, 1)))
    expect add_steps(batch, [chiller.storage(6, 6)]).status() == 200
    expect take_back(batch, 3).status() == 200
    if each(false, true) {
      expect add_steps(batch, [store.storage(6, 6)]).status() == 200
    }

    expect notice(id) == [order] and covered_again(id) == [false] and covered_now(id) == ["true"]
    expect rescind(id).status() == 200
    expect covered_again(id) == [true]
  })
}

test "an order keeps its one line, even if it loses its coverage there again with another batch" {
  with_server(() => {
    shop = open_shop()
    (store, first) = shop.stock_store()
    (order, second) = (filled_order(shop.noor, first), shop.slaughter())
    id = id_of(suspend(store.entry, 1))
    path = "/suspensions/{id}/notice"
    expect allocate(order, second).status() == 200
    expect listed(staff().get(path), "batch_id") == [first]
    expect covered_again(id) == [false] and covered_now(id) == ["true"]

    expect add_steps(second, [store.storage(3, 3)]).status() == 200
    expect listed(staff().get(path), "batch_id") == [first]
    expect covered_again(id) == [false] and covered_now(id) == ["false"]
  })
}

test "a line and its customer outlast both the order and the suspension" {
  with_server(() => {
    shop = open_shop()
    (_, batch) = shop.stock_store()
    order = filled_order(shop.noor, batch)
    _ = accept(shop.noor, [shop.hfa])
    expect conflict(deliver_on(order, november(5))) == "not_covered"
    id = id_of(suspend(shop.abattoir.entry, 1))
    expect notice(id) == []
    _ = accept(shop.noor, [shop.hmc])
    expect notice(id) == [order]

    expect cancel(order).status() == 200 and rescind(id).status() == 200
    expect covered_again(id) == [true] and covered_now(id) == ["null"]
    expect customers_on(id) == [shop.noor.id]
  })
}

// ## Races and failures

test "an allocation that races a suspension is either refused or on its notice" {
  with_server(() => {
    shop = open_shop()
    (batch, order) = (shop.add_batch(1, 2), place_order(shop.noor))
    replies = simulate(only: [], () => {
      tasks.map_index(2, i => if i == 0 {
        allocate(order, batch)
      } else {
        suspend(shop.abattoir.entry, 1)
      })
    })

    expect replies[0].status() == 200 or replies[0].text_at("code") == "not_covered"
    expect notice(replies[1].int_at("id")) == if replies[0].status() == 200 { [order] } else { [] }
  })
}

test "if two suspensions at once take an order's coverage between them, the later one lists it" {
  with_server(() => {
    shop = open_shop()
    _ = accept(shop.noor, [shop.hmc, shop.hfa])
    certificates = [shop.abattoir.entry, certify(shop.entry(body: shop.hfa))]
    order = filled_order(shop.noor, shop.add_batch(1, 2))
    ids = simulate(only: [], () => tasks.map_index(2, i => id_of(suspend(certificates[i], 1))))
    expect ids.sorted().map(id => notice(id)) == [[], [order]]
  })
}

test "a change of bodies that races a suspension or an allocation leaves no order off the notice" {
  with_server(() => {
    shop = open_shop()
    (by_hfa, batch) = (certify(shop.entry(body: shop.hfa)), shop.slaughter())
    (order, late) = (filled_order(shop.noor, batch), place_order(shop.noor))
    replies = simulate(only: [], () => {
      tasks.map_index(3, i => match i {
        0 => suspend(by_hfa, 1)
        1 => accept(shop.noor, [shop.hfa])
        else => allocate(late, batch)
      })
    })

    expect replies[1].status() == 200
    expect replies[2].status() == 200 or replies[2].text_at("code") == "not_covered"
    expect notice(replies[0].int_at("id"))
      == if replies[2].status() == 200 { [order, late] } else { [order] }
  })
}

test "a step that races a suspension, an allocation and a delivery leaves no order off the notice" {
  set_time_limit(5m)
  with_server(() => {
    shop = open_shop()
    (_, batch) = shop.stock_store()
    chiller = shop.add_site("Chiller")
    (held, leaving, late) =
      (filled_order(shop.noor, batch), filled_order(shop.noor, batch), place_order(shop.noor))
    replies = simulate(only: [], () => {
      tasks.map_index(4, i => match i {
        0 => add_steps(batch, [chiller.storage(5, 6)], by: shop.sam.client)
        1 => suspend(chiller.entry, 1)
        2 => allocate(late, batch)
        else => deliver_on(leaving, november(5))
      })
    })

    expect replies[0].status() == 200
    expect replies[2..].all(reply => reply.status() == 200 or conflict(reply) == "not_covered")

    // Only a delivery that came before the step is spared.
    affected = [held, leaving, late].filter(order => {
      report_on(order).status() == 200 and report_on(order).int_at("steps.size") == 3
    })

    expect affected.has(held) and affected.has(late) == (replies[2].status() == 200)
    expect notice(replies[1].int_at("id")) == affected
  })
}

test "a delivery that races a step's taking back and a suspension is refused, or keeps the step" {
  set_time_limit(5m)
  with_server(() => {
    shop = open_shop()
    (store, batch) = shop.stock_store()
    chiller = shop.add_site("Chiller")
    expect add_steps(batch, [chiller.storage(6, 8)]).status() == 200
    (steps, leaving, late) =
      (steps_of(batch), filled_order(shop.noor, batch), place_order(shop.noor))
    replies = simulate(only: [], () => {
      tasks.map_index(4, i => match i {
        0 => take_back(batch, 3)
        1 => suspend(store.entry, 1)
        2 => allocate(late, batch)
        else => deliver_on(leaving, november(8))
      })
    })

    (is_allocated, is_delivered) = (replies[2].status() == 200, replies[3].status() == 200)
    expect replies[0].status() == 200
    expect is_allocated or conflict(replies[2]) == "not_covered"
    expect is_delivered or conflict(replies[3]) is "not_covered" | "unaccounted_day"
    expect reported_steps(report_on(leaving)) == if is_delivered { steps } else { steps[..2] }
    expect notice(replies[1].int_at("id")) == if is_allocated { [leaving, late] } else { [leaving] }
  })
}

test "whatever fails, a retried suspension is saved once, with its notice" {
  set_time_limit(5m)
  with_server(() => {
    shop = open_shop()
    order = filled_order(shop.noor, shop.add_batch(1, 2))
    retrying = staff().with_header("idempotency-key", "k")
    _ = simulate(() => suspend(shop.abattoir.entry, 1, by: retrying))
    id = id_of(suspend(shop.abattoir.entry, 1, by: retrying))
    expect listed(staff().get("/suspensions")) == [id]
    expect notice(id) == [order]
  })
}
