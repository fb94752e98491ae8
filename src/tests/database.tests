// What the database refuses by itself, whichever program writes to it.
import server/test_db
import ../main
import ./direct_sql { rule_against, rule_against_allocating, rule_against_delivering }
import ./requests {
  add_steps, allocate, handled, id_of, november, place_order, sell_out, suspend, take_back,
  with_server, withdraw,
}
import ./scene { filled_order, open_shop }

with main

// ## Records that are kept

test "the database keeps a verified certificate as it is" {
  with_server(() => {
    _ = open_shop()
    expect rule_against("update account set contact = ''") is none
    expect rule_against("update certificate set last_day = first_day")
      == "verified_certificate_is_final"
    expect rule_against("delete from certificate") == "verified_certificate_is_kept"
  })
}

test "the database keeps the record that an order was judged on" {
  with_server(() => {
    shop = open_shop()
    _ = allocate(place_order(shop.noor), shop.add_batch(1, 2))
    expect rule_against("update batch set meat = 'beef'") == "batch_is_final"
    expect rule_against("update batch set reference = 'other'") == "batch_is_final"
    expect rule_against("update batch set supplier_id = 1") == "batch_is_final"
    expect rule_against("update premises set name = 'Yard'") == "premises_are_final"
    expect rule_against("update premises set address = 'Leeds'") == "premises_are_final"
    expect rule_against("update customer_order set meat = 'beef'")
      == "order_keeps_customer_and_meat"
    expect rule_against("update customer_order set customer_id = 1")
      == "order_keeps_customer_and_meat"
  })
}

test "the database never lets a batch go back to an earlier status" {
  with_server(() => {
    _ = open_shop().add_batch(1, 2)
    expect rule_against("update batch set status = 'sold_out'") is none
    expect rule_against("update batch set status = 'available'") == "batch_never_returns"
    expect rule_against("update batch set status = 'withdrawn'") is none
    expect rule_against("update batch set status = 'withdrawn'") is none
    expect rule_against("update batch set status = 'sold_out'") == "batch_never_returns"
    expect rule_against("update batch set status = 'available'") == "batch_never_returns"
  })
}

// ## Steps

fn rule_against_step_at(position: Int) -> Text? {
  rule_against("""
    insert into step (batch_id, position, activity, premises_id, first_day, last_day)
    select batch_id, {position}::int, 'cutting', premises_id, first_day, last_day from step where position = 1
    """)
}

test "the database adds a step only after the others, and not to a withdrawn batch" {
  with_server(() => {
    batch = open_shop().add_batch(1, 2)
    expect [-1, 3].all(position => rule_against_step_at(position) == "steps_are_added_at_the_end")
    expect rule_against_step_at(2) is none
    _ = withdraw(batch)
    expect rule_against_step_at(3) == "withdrawn_batch_gains_no_step"
  })
}

fn rule_against_deleting_step(position: Int) -> Text? {
  rule_against("delete from step where position = {position}")
}

test "the database lets only the last step go, and keeps it for the orders that went by it" {
  with_server(() => {
    batch = open_shop().add_batch(1, 2)
    expect rule_against_step_at(2) is none
    expect rule_against_deleting_step(1) == "steps_are_taken_from_the_end"
    expect [2, 1].all(position => rule_against_deleting_step(position) is none)
    expect rule_against_deleting_step(0) == "batch_keeps_its_slaughter"
    expect test_db.rows("select turn, position, activity from taken_back_step order by turn")
      == [["0", "2", "cutting"], ["1", "1", "storage"]]

    expect rule_against("update taken_back_step set position = 1") == "taken_back_step_is_final"
    expect rule_against("delete from taken_back_step") == "taken_back_step_is_kept"
    expect rule_against("""
        insert into taken_back_step
        select batch_id, 2, 1, 'cutting', premises_id, first_day, last_day from step
        """)
      == "taken_back_step_was_a_step"

    expect add_steps(batch, [handled("storage", 1, 2, 2)]).status() == 200
    _ = withdraw(batch)
    expect rule_against_deleting_step(1) == "withdrawn_batch_loses_no_step"
  })
}

// ## Filling an order

test "the database gives an order only a batch on offer, judged by its customer's bodies" {
  with_server(() => {
    shop = open_shop()
    (sold, withdrawn, good) = (shop.add_batch(1, 2), shop.add_batch(3, 4), shop.add_batch(5, 6))
    (order, beef, pending) =
      (place_order(shop.noor), place_order(shop.noor, "beef"), filled_order(shop.noor, withdrawn))
    _ = sell_out(sold)
    _ = withdraw(withdrawn)
    for (id, batch) in [(order, sold), (order, withdrawn), (beef, good)] {
      expect rule_against_allocating(id, batch, [shop.hmc]) == "order_gets_batch_on_offer"
    }

    expect rule_against_delivering(pending, november(4)) == "order_gets_batch_on_offer"
    expect rule_against_allocating(order, good, [shop.hmc, shop.hfa])
      == "order_gets_accepted_bodies"
    expect rule_against_allocating(order, good, [shop.hmc]) is none
    expect rule_against("update customer_order set step_count = 1 where id = {order}")
      == "order_gets_every_step"

    _ = suspend(shop.abattoir.entry, 6)
    expect rule_against_delivering(order, november(6)) == "order_gets_covered_batch"
    expect rule_against("""
        insert into customer_order
          (customer_id, meat, details, status, batch_id, accepted_body_ids, step_count)
        select customer_id, meat, details, status, batch_id, accepted_body_ids, step_count
        from customer_order where id = {order}
        """)
      == "order_gets_covered_batch"
  })
}

test "the database delivers only on a day that's accounted for, and keeps that day" {
  with_server(() => {
    shop = open_shop()
    order = filled_order(shop.noor, shop.add_batch(5, 9))
    _ = suspend(shop.abattoir.entry, 8)
    for day in [none, some(november(4)), some(november(10))] {
      expect rule_against_delivering(order, day) == "order_gets_accounted_day"
    }

    expect rule_against_delivering(order, november(8)) == "order_gets_covered_batch"
    expect rule_against_delivering(order, november(7)) is none
    expect rule_against_delivering(order, november(6)) == "closed_order_is_final"
  })
}

test "the database checks an order again if its batch has as many steps, but other ones" {
  with_server(() => {
    shop = open_shop()
    (_, batch) = shop.stock_store()
    chiller = shop.add_site("Chiller")
    order = filled_order(shop.noor, batch)
    expect take_back(batch, 2).status() == 200
    expect add_steps(batch, [chiller.storage(2, 5)]).status() == 200
    expect rule_against_delivering(order, november(5)) == "order_gets_every_step"
    _ = id_of(suspend(chiller.entry, 1))
    expect rule_against("update customer_order set taken_back_count = 1")
      == "order_gets_covered_batch"
  })
}
