#!/usr/bin/env python3
"""Runs two copies of the built server on one database, with lists longer than the server's chunks,
the largest batch that it takes, and allocations that race a suspension."""
import json
import threading
from concurrent.futures import ThreadPoolExecutor
from contextlib import contextmanager

from shop import (
    Shop, add_account, add_body, call, day, listed, notice, notice_size, send, serving, sql, suspend,
)

ORDERS = 450  # The server checks 200 at a time.


def long_lists(shop):
    batches = [shop.add_batch("lamb", [(day(n), day(n))]) for n in range(ORDERS)]
    orders = [shop.order("lamb") for _ in batches]
    for order, batch in zip(orders, batches):
        call("PUT", f"/orders/{order}/batch", {"batch_id": batch})
    assert listed(f"/orders/{orders[0]}/offers") == batches

    suspension = suspend(shop.certificate, day(5), day(ORDERS - 6))
    assert notice(suspension) == orders[5:-5]
    assert listed(f"/suspensions/{suspension}/customers") == [shop.customer]
    assert listed(f"/orders/{orders[0]}/offers") == batches[:5] + batches[-5:]

    correction = suspend(shop.certificate, day(9), day(ORDERS - 6))
    assert notice(correction) == []
    call("POST", f"/suspensions/{suspension}/rescind")
    assert notice(correction) == orders[9:-5]
    call("POST", f"/suspensions/{correction}/rescind")


def largest_batch(shop):
    periods = [(f"{n * 100 + 1:04}-01-01", f"{min(n * 100 + 100, 9999):04}-12-31") for n in range(100)]
    batch, order = shop.add_batch("beef", periods), shop.order("beef")
    call("PUT", f"/orders/{order}/batch", {"batch_id": batch})
    suspension = suspend(shop.certificate, "9999-12-31")
    assert notice(suspension) == [order]
    steps = call("GET", f"/orders/{order}/coverage")["steps"]
    assert [bool(step["covering_body_ids"]) for step in steps] == [True] * 99 + [False]


def race(shop, when):
    """One copy allocates a batch while the other suspends it. No allocation may miss the notice."""
    batch = shop.add_batch("goat", [(when, when)])
    orders = [shop.order("goat") for _ in range(24)]

    def allocate(order):
        status, reply = send("PUT", f"/orders/{order}/batch", {"batch_id": batch}, copy=1)
        assert status == 200 or json.loads(reply).get("code") == "not_covered", (status, reply)
        return status == 200

    with ThreadPoolExecutor(4) as pool:
        allocations = [pool.submit(allocate, order) for order in orders]
        allocations[3].result()
        suspension = suspend(shop.certificate, when, when)
    allocated = [order for order, done in zip(orders, allocations) if done.result()]
    assert notice(suspension) == allocated


@contextmanager
def trading(shop):
    """Has two of the staff take, allocate and deliver orders without a pause, on the other copy,
    while another caterer keeps changing the bodies that their allocated order goes by, and the
    supplier keeps adding steps to the batches that a notice would come to last."""
    is_closing = threading.Event()
    caterer = add_account("Bo", "customer")
    bodies = [shop.body, add_body(f"HFA {shop.body}")]
    call("PUT", f"/customers/{caterer}/bodies", {"body_ids": bodies})
    pending = call("POST", f"/customers/{caterer}/orders", {"meat": "beef"})["id"]
    call("PUT", f"/orders/{pending}/batch", {"batch_id": shop.add_batch("beef", [(day(0), day(0))])})

    def trade(when):
        batch = shop.add_batch("goat", [(when, when)])
        while not is_closing.is_set():
            order = shop.order("goat")
            call("PUT", f"/orders/{order}/batch", {"batch_id": batch}, copy=1)
            call("POST", f"/orders/{order}/deliver", {"day": when}, copy=1)

    def change_bodies():
        while not is_closing.is_set():
            for count in (1, 2):
                call("PUT", f"/customers/{caterer}/bodies", {"body_ids": bodies[:count]}, copy=1)

    def add_steps():
        latest = sql(f"""
            select id, last_day from batch join step on batch_id = id and position = 1
            where supplier_id = {shop.supplier} and status = 'sold_out' order by id desc limit 500""")
        for batch, when in [row.split("|") for row in latest.split()] * 98:
            if is_closing.is_set():
                return
            shop.add_steps(batch, shop.storage([(when, when)]), copy=1)

    with ThreadPoolExecutor(4) as pool:
        traders = [pool.submit(trade, day(number)) for number in (2000, 2001)]
        traders += [pool.submit(change_bodies), pool.submit(add_steps)]
        try:
            yield
        finally:
            is_closing.set()
    for trader in traders:
        trader.result()


def long_notice_while_trading(shop):
    """A notice that takes seconds to draw up or hand on is saved, and no other write is refused."""
    orders = 100_000
    shop.add_history(orders)
    with trading(shop):
        mistaken = suspend(shop.certificate, day(0), day(999))
        correction = suspend(shop.certificate, day(0), day(699))
        call("POST", f"/suspensions/{mistaken}/rescind")
    assert notice_size(mistaken) == notice_size(correction) == orders + 1


def many_later_suspensions(shop):
    """Coverage can be given back, however many suspensions have come since a long notice."""
    orders = 40_000
    shop.add_history(orders)
    first = suspend(shop.certificate, day(0))

    # Each begins a day earlier than the last, and all of their notices are empty for now.
    sql(f"""
        insert into suspension (id, certificate_id, first_day, reason, recorded_by)
        select {first} + n, {shop.certificate}, date '{day(200)}' - n, '', 1
        from generate_series(1, 200) n""")
    call("POST", f"/certificates/{shop.certificate}/verify")
    assert notice_size(first + 1) == 0

    call("POST", f"/suspensions/{first}/rescind")
    blamed = sql(f"""
        select count(*), count(*) filter (
          where suspension_id = {first} + greatest(1, date '{day(200)}' - first_day))
        from notice join step using (batch_id) where suspension_id > {first} and position = 0""")
    assert blamed == f"{orders}|{orders}", blamed


def many_allocated(shop):
    """A customer's own change of bodies puts all of their allocated orders on a notice."""
    orders = 20_000
    shop.add_history(orders, "allocated")
    token = call("POST", f"/accounts/{shop.customer}/token")["token"]
    shop.accept([], token=token)
    suspension = suspend(shop.certificate, day(0))
    assert notice_size(suspension) == 0
    shop.accept([shop.body], token=token)
    assert notice_size(suspension) == orders


def many_on_one_batch(shop):
    """The most steps that a batch can gain put all of its allocated orders on a notice, while the
    shop goes on trading."""
    orders = 10_000
    batch = shop.add_batch("lamb", [(day(100), day(100))])
    shop.fill_in_bulk(orders, ["allocated"])
    suspension = suspend(shop.certificate, day(199), day(199))
    with trading(shop):
        grown = shop.add_steps(batch, shop.storage([(day(n), day(n)) for n in range(101, 200)]))
    assert len(grown["steps"]) == 100 and notice_size(suspension) == orders

    path = f"/suspensions/{suspension}/notice"
    first = call("GET", path)["items"][0]["order_id"]
    call("POST", f"/orders/{first}/deliver", {"day": day(198)})
    assert len(call("GET", f"/orders/{first}/coverage")["steps"]) == 99
    assert [line["is_covered_now"] for line in call("GET", path)["items"]] == [True] + [False] * 99


def many_taken_back(shop):
    """The longest batch loses a step while it has many orders and the shop goes on trading. Those
    that were delivered keep all of its steps, even once it has lost a thousand."""
    orders = 5_000
    periods = [(day(n), day(n)) for n in range(100, 200)]
    batch = shop.add_batch("lamb", periods)
    shop.fill_in_bulk(orders, ["allocated", "delivered"])
    last = suspend(shop.certificate, day(199), day(199))
    second = suspend(shop.certificate, day(101), day(101))
    with trading(shop):
        assert len(call("DELETE", f"/batches/{batch}/steps/100")["steps"]) == 99
    assert (notice_size(last), notice_size(second)) == (2 * orders, orders)

    sql(f"""
        do $$ begin
          for at in reverse 98..1 loop
            delete from step where batch_id = {batch} and position = at;
          end loop;
          for slip in 1..901 loop
            insert into step values ({batch}, 1, 'cutting', {shop.plant}, '{day(101)}', '{day(101)}');
            delete from step where batch_id = {batch} and position = 1;
          end loop;
        end $$""")
    assert batch in listed(f"/orders/{shop.order('lamb')}/offers")
    for mistaken in (second, last):
        call("POST", f"/suspensions/{mistaken}/rescind")
    middle = suspend(shop.certificate, day(150), day(150))
    assert notice_size(middle) == orders
    first = call("GET", f"/suspensions/{middle}/notice")["items"][0]["order_id"]
    steps = [report["step"] for report in call("GET", f"/orders/{first}/coverage")["steps"]]
    assert [(step["first_day"], step["last_day"]) for step in steps] == periods


def many_withdrawals(shop):
    """The withdrawals are found among all the other orders, with the longest contact details."""
    contact = "\U0001F411" * 2000
    shop.add_history(1000)
    call("PUT", f"/customers/{shop.customer}/contact", {"contact": contact})
    assert listed("/withdrawals") == []
    sql(f"update batch set status = 'withdrawn' where supplier_id = {shop.supplier}")
    orders = sql(f"select id from customer_order where customer_id = {shop.customer} order by id")
    assert listed("/withdrawals", "order_id") == [int(order) for order in orders.split()]
    assert set(listed("/withdrawals", "contact")) == {contact}


def piles_of_rows(shop):
    """No kind of row that another business may add, with no check by staff, stops the shop's work."""
    shop.add_history(2000)
    batch, order = shop.add_batch("veal", [(day(n), day(n)) for n in range(100)]), shop.order("veal")
    rival = add_account("Tariq", "supplier")
    caterer = add_account("Bo", "customer")
    sql(f"""
        insert into certificate (body_id, premises_id, number, activities, meats, first_day, last_day)
        select body_id, premises_id, n || repeat('x', 190), activities, meats, first_day, last_day
        from certificate, generate_series(1, 300000) n where id = {shop.certificate};
        insert into certificate (body_id, premises_id, number, activities, meats, first_day, last_day)
        select body_id, premises_id, number, activities, meats, first_day + n, last_day
        from certificate, generate_series(1, 100000) n where id = {shop.certificate};
        insert into premises (name, address) select n, 'Leeds' from generate_series(1, 50000) n;
        insert into customer_order (customer_id, meat, details)
        select {caterer}, 'veal', '' from generate_series(1, 50000);
        with added as (
          insert into batch (supplier_id, reference, meat)
          select {rival}, n, 'veal' from generate_series(1, 20000) n returning id)
        insert into step
        select id, at, (array['slaughter', 'cutting'])[at + 1], {shop.plant}, '{day(0)}', '{day(0)}'
        from added, generate_series(0, 1) at;
        analyze certificate, premises, customer_order, batch, step""")

    assert listed(f"/orders/{order}/offers") == [batch]
    call("PUT", f"/orders/{order}/batch", {"batch_id": batch})
    call("POST", f"/orders/{order}/deliver", {"day": day(99)})
    assert call("GET", f"/orders/{order}/coverage")["is_covered"]
    suspension = suspend(shop.certificate, day(0))
    assert len(notice(suspension)) == 2001
    call("POST", f"/suspensions/{suspension}/rescind")
    assert listed(f"/orders/{order}/offers") == [batch]


def main():
    with serving():
        shop = Shop("Dales")
        long_lists(shop)
        largest_batch(shop)
        for number in range(10):
            race(shop, day(1000 + number))
        long_notice_while_trading(Shop("Pennine"))
        many_later_suspensions(Shop("Aire"))
        many_allocated(Shop("Calder"))
        many_on_one_batch(Shop("Swale"))
        many_taken_back(Shop("Ure"))
        many_withdrawals(Shop("Nidd"))
        piles_of_rows(Shop("Wharfe"))


main()
