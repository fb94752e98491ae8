#!/usr/bin/env python3
"""Judges batches of many long steps against a large register, within a request's CPU time."""
import json

from shop import Shop, add_body, add_premises, call, day, listed, notice, send, serving, sql, step, suspend

DAYS = 4000
ALL_MEATS = ["beef", "veal", "lamb", "mutton", "goat", "chicken", "turkey", "duck"]


def add_units(name, count):
    return [add_premises(f"{name}, unit {n}") for n in range(count)]


def certify_in_bulk(premises, bodies, entries, days_each, numbers=("R-1",)):
    """Each body renews each number at each of the premises, from day 0. The entries aren't recorded
    in the order of their days."""
    sql(f"""
        insert into certificate
          (body_id, premises_id, number, activities, meats, first_day, last_day, verified_by, verified_at)
        select body, premises, number, array['slaughter', 'cutting', 'storage'], array{ALL_MEATS},
          date '{day(0)}' + n * {days_each}, date '{day(0)}' + (n + 1) * {days_each} - 1, 1, now()
        from unnest(array{premises}) premises, unnest(array{bodies}) body,
          unnest(array{list(numbers)}) number, generate_series(0, {entries - 1}) n
        order by md5(premises || ' ' || number || ' ' || n)""")


def entry_at(premises, body):
    return sql(f"select min(id) from certificate where premises_id = {premises} and body_id = {body}")


def conflict(method, path, body):
    status, reply = send(method, path, body)
    assert status == 409, (method, path, status, reply)
    return json.loads(reply)["code"]


def steps_added_to_one_batch(shop):
    other_body = add_body(f"HFA {shop.body}")
    first, *others = premises = add_units("Five years", 50)
    certify_in_bulk(premises, [shop.body, other_body], 5, 365)
    for suspended in premises[:30]:
        suspend(entry_at(suspended, other_body), day(5), day(6))
    batch = shop.enter_batch("L1", [step("slaughter", first, day(0), day(0))])
    orders = [shop.filled_order(batch) for _ in range(200)]
    added = [step("storage", store, day(0), day(1824)) for store in others * 2]
    shop.add_steps(batch, added + [step("storage", first, day(1), day(2))])

    assert notice(suspend(entry_at(first, shop.body), day(1))) == orders
    assert conflict("POST", f"/orders/{orders[0]}/deliver", {"day": day(2)}) == "not_covered"


def an_entry_for_each_day(shop):
    [plant] = add_units("Daily", 1)
    certify_in_bulk([plant], [shop.body], 730, 1)
    for _ in range(20):
        suspend(entry_at(plant, shop.body), day(0), day(0))
    orders = []
    for n in range(1, 201):
        steps = [step("slaughter", plant, day(n), day(n)), step("storage", plant, day(n), day(n + 365))]
        batch = shop.enter_batch(n, steps)
        orders.append(shop.filled_order(batch))
        call("POST", f"/orders/{orders[-1]}/deliver", {"day": day(n + 365)})

    assert notice(suspend(entry_at(plant, shop.body), day(0))) == orders
    assert conflict("PUT", f"/orders/{shop.order('lamb')}/batch", {"batch_id": batch}) == "not_covered"


def offers_among_long_batches(shop):
    other_body = add_body(f"HFA {shop.body}")
    premises = add_units("Ten years", 100)
    certify_in_bulk(premises, [shop.body, other_body], 10, 365)
    covered = [step(activity, premises[-1], day(0), day(3649)) for activity in ["slaughter"] + ["storage"] * 98]
    for n in range(200):
        shop.enter_batch(n, covered + [step("storage", premises[n % 100], day(0), day(3650))])
    batch = shop.enter_batch("short", [step("slaughter", premises[0], day(2), day(2))])

    assert listed(f"/orders/{shop.order('lamb')}/offers") == [batch]


def lay_out_register(shop, premises, renewals):
    """Each of the premises has two certificates for all of the days, with that many entries each.
    The 1,000 suspensions are of one or the other, and never of both on one day. Neither entries nor
    suspensions are recorded in the order of their days."""
    certify_in_bulk(premises, [shop.body], renewals, DAYS // renewals, numbers=("0", "1"))
    each = 1000 // len(premises)
    sql(f"""
        insert into suspension (id, certificate_id, entry_only, first_day, last_day, reason, recorded_by)
        select (select coalesce(max(id), 0) from suspension)
            + row_number() over (order by md5(premises || ' ' || n)),
          (select min(id) from certificate where premises_id = premises and number = (n % 2)::text),
          false, date '{day(0)}' + n * {DAYS // each}, date '{day(0)}' + n * {DAYS // each}, '', 1
        from unnest(array{premises}) premises, generate_series(0, {each - 1}) n;
        analyze certificate, suspension""")


def every_route_that_judges(premises_count, renewals, first_day):
    """Each of a chunk of orders has a batch of its own, whose 100 steps last from `first_day` to the
    end. Only the last step is at the plant, so a check has to get through all of the others."""
    shop = Shop(f"{premises_count} by {renewals} from {first_day}")
    premises = add_units(f"Shop {shop.body}", premises_count)
    lay_out_register(shop, premises, renewals)
    sql(f"""
        with added as (
          insert into batch (supplier_id, reference, meat)
          select {shop.supplier}, n, 'lamb' from generate_series(1, 200) n returning id)
        insert into step
        select id, at, case at when 0 then 'slaughter' else 'storage' end,
          case at when 99 then {shop.plant} else (array{premises})[(id * 99 + at) % {premises_count} + 1] end,
          '{day(first_day)}', '{day(DAYS - 1)}'
        from added, generate_series(0, 99) at""")
    shop.fill_in_bulk(1, ["allocated"])
    filled = sql(f"select id, batch_id from customer_order where customer_id = {shop.customer} order by id")
    orders, batches = map(list, zip(*[map(int, row.split("|")) for row in filled.split()]))
    assert listed(f"/orders/{orders[0]}/offers") == batches
    assert call("GET", f"/orders/{orders[0]}/coverage")["is_covered"]

    mistaken, correction = [suspend(shop.certificate, day(0)) for _ in range(2)]
    assert notice(mistaken) == orders and notice(correction) == []
    assert listed(f"/orders/{orders[0]}/offers") == []
    assert conflict("POST", f"/orders/{orders[0]}/deliver", {"day": day(DAYS - 1)}) == "not_covered"
    steps = call("GET", f"/batches/{batches[0]}/coverage")["steps"]
    assert [step["covering_body_ids"] for step in steps] == [[shop.body]] * 99 + [[]]

    shop.accept([shop.body])
    call("POST", f"/certificates/{shop.certificate}/verify")
    call("DELETE", f"/batches/{batches[0]}/steps/100")
    shop.add_steps(batches[0], shop.storage([(day(first_day), day(DAYS - 1))]))
    call("POST", f"/suspensions/{mistaken}/lift", {"last_day": day(0)})
    call("POST", f"/suspensions/{mistaken}/rescind")
    assert notice(correction) == orders

    call("POST", f"/suspensions/{correction}/rescind")
    call("PUT", f"/orders/{shop.order('lamb')}/batch", {"batch_id": batches[0]})
    sql(f"update batch set status = 'withdrawn' where supplier_id = {shop.supplier}")


def main():
    with serving():
        steps_added_to_one_batch(Shop("Dales"))
        an_entry_for_each_day(Shop("Pennine"))
        offers_among_long_batches(Shop("Aire"))
        for premises, renewals in [(1000, 5), (50, 100), (1, 4000), (1, 1)]:
            for first_day in [0, DAYS - 1]:
                every_route_that_judges(premises, renewals, first_day)


main()
