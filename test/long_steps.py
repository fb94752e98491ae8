#!/usr/bin/env python3
"""Judges batches of many long steps against a large register, within a request's CPU time."""
import json

from shop import Shop, call, day, listed, send, serving, sql

DAYS = 4000


def add_premises(name, count):
    return [call("POST", "/premises", {"name": name, "address": f"Unit {n}"})["id"] for n in range(count)]


def certify(premises, bodies, entries, days_each):
    """Each body renews one certificate at each of the premises, from day 0."""
    sql(f"""
        insert into certificate
          (body_id, premises_id, number, activities, meats, first_day, last_day, verified_by, verified_at)
        select body, premises, 'R-1', array['slaughter', 'cutting', 'storage'], array['lamb'],
          date '{day(0)}' + n * {days_each}, date '{day(0)}' + (n + 1) * {days_each} - 1, 1, now()
        from unnest(array{premises}) premises, unnest(array{bodies}) body, generate_series(0, {entries - 1}) n""")


def entry_at(premises, body):
    return sql(f"select min(id) from certificate where premises_id = {premises} and body_id = {body}")


def suspend(premises, body, first, last=None):
    period = {"first_day": day(first), "last_day": None if last is None else day(last)}
    return call("POST", f"/certificates/{entry_at(premises, body)}/suspensions", period)["id"]


def step(activity, premises, first, last):
    return {"activity": activity, "premises_id": premises, "first_day": day(first), "last_day": day(last)}


def enter(shop, reference, steps):
    batch = {"reference": str(reference), "meat": "lamb", "steps": steps}
    return call("POST", "/batches", batch, token=shop.supplier_token)["id"]


def conflict(method, path, body):
    status, reply = send(method, path, body)
    assert status == 409, (method, path, status, reply)
    return json.loads(reply)["code"]


def notice(suspension):
    return listed(f"/suspensions/{suspension}/notice", "order_id")


def steps_added_to_one_batch(shop):
    other_body = call("POST", "/bodies", {"name": f"HFA {shop.body}"})["id"]
    first, *others = premises = add_premises("Five years", 50)
    certify(premises, [shop.body, other_body], 5, 365)
    for suspended in premises[:30]:
        suspend(suspended, other_body, 5, 6)
    batch = enter(shop, "L1", [step("slaughter", first, 0, 0)])
    orders = [shop.filled_order(batch) for _ in range(200)]
    added = [step("storage", store, 0, 1824) for store in others * 2] + [step("storage", first, 1, 2)]
    call("POST", f"/batches/{batch}/steps", {"steps": added}, token=shop.supplier_token)

    assert notice(suspend(first, shop.body, 1)) == orders
    assert conflict("POST", f"/orders/{orders[0]}/deliver", {"day": day(2)}) == "not_covered"


def an_entry_for_each_day(shop):
    [plant] = add_premises("Daily", 1)
    certify([plant], [shop.body], 730, 1)
    for _ in range(20):
        suspend(plant, shop.body, 0, 0)
    orders = []
    for n in range(1, 201):
        batch = enter(shop, n, [step("slaughter", plant, n, n), step("storage", plant, n, n + 365)])
        orders.append(shop.filled_order(batch))
        call("POST", f"/orders/{orders[-1]}/deliver", {"day": day(n + 365)})

    assert notice(suspend(plant, shop.body, 0)) == orders
    assert conflict("PUT", f"/orders/{shop.order('lamb')}/batch", {"batch_id": batch}) == "not_covered"


def offers_among_long_batches(shop):
    other_body = call("POST", "/bodies", {"name": f"HFA {shop.body}"})["id"]
    premises = add_premises("Ten years", 100)
    certify(premises, [shop.body, other_body], 10, 365)
    covered = [step(activity, premises[-1], 0, 3649) for activity in ["slaughter"] + ["storage"] * 98]
    for n in range(200):
        enter(shop, n, covered + [step("storage", premises[n % 100], 0, 3650)])
    batch = enter(shop, "short", [step("slaughter", premises[0], 2, 2)])

    assert listed(f"/orders/{shop.order('lamb')}/offers") == [batch]


def lay_out_register(shop, premises, renewals):
    """Each of the premises has two certificates for all of the days, with that many entries each.
    The 1,000 suspensions are of one or the other, and never of both on one day. Neither entries nor
    suspensions are recorded in the order of their days."""
    length, each = DAYS // renewals, 1000 // len(premises)
    sql(f"""
        insert into certificate
          (body_id, premises_id, number, activities, meats, first_day, last_day, verified_by, verified_at)
        select {shop.body}, premises, number, array['slaughter', 'cutting', 'storage'],
          array['beef', 'veal', 'lamb', 'mutton', 'goat', 'chicken', 'turkey', 'duck'],
          date '{day(0)}' + n * {length}, date '{day(0)}' + (n + 1) * {length} - 1, 1, now()
        from unnest(array{premises}) premises, generate_series(0, 1) number,
          generate_series(0, {renewals - 1}) n
        order by md5(premises || ' ' || number || ' ' || n);
        insert into suspension (id, certificate_id, entry_only, first_day, last_day, reason, recorded_by)
        select (select coalesce(max(id), 0) from suspension)
            + row_number() over (order by md5(premises || ' ' || n)),
          (select min(id) from certificate where premises_id = premises and number = (n % 2)::text),
          false, date '{day(0)}' + n * {DAYS // each}, date '{day(0)}' + n * {DAYS // each}, '', 1
        from unnest(array{premises}) premises, generate_series(0, {each - 1}) n;
        analyze certificate, suspension""")


def every_route_that_judges(premises_count, renewals, first_day):
    """Each of a chunk of orders has a batch of its own, whose 100 steps last from `first_day` to the
    end. Only the last step is at the plant, so a check has to get through all of the others."""
    shop = Shop(f"{premises_count} by {renewals} from {first_day}")
    premises = add_premises(f"Shop {shop.body}", premises_count)
    lay_out_register(shop, premises, renewals)
    sql(f"""
        with added as (
          insert into batch (supplier_id, reference, meat)
          select {shop.supplier}, n, 'lamb' from generate_series(1, 200) n returning id)
        insert into step
        select id, at, case at when 0 then 'slaughter' else 'storage' end,
          case at when 99 then {shop.plant} else (array{premises})[(id * 99 + at) % {premises_count} + 1] end,
          '{day(first_day)}', '{day(DAYS - 1)}'
        from added, generate_series(0, 99) at;
        alter table customer_order disable trigger order_is_added_filled;
        insert into customer_order
          (customer_id, meat, details, status, batch_id, accepted_body_ids, step_count)
        select {shop.customer}, meat, '', 'allocated', id, array[{shop.body}], 100
        from batch where supplier_id = {shop.supplier} order by id;
        alter table customer_order enable trigger order_is_added_filled;
        analyze batch, step, customer_order""")
    filled = sql(f"select id, batch_id from customer_order where customer_id = {shop.customer} order by id")
    orders, batches = map(list, zip(*[map(int, row.split("|")) for row in filled.split()]))
    assert listed(f"/orders/{orders[0]}/offers") == batches
    assert call("GET", f"/orders/{orders[0]}/coverage")["is_covered"]

    mistaken, correction = [shop.suspend(day(0), None) for _ in range(2)]
    assert notice(mistaken) == orders and notice(correction) == []
    assert listed(f"/orders/{orders[0]}/offers") == []
    assert conflict("POST", f"/orders/{orders[0]}/deliver", {"day": day(DAYS - 1)}) == "not_covered"
    steps = call("GET", f"/batches/{batches[0]}/coverage")["steps"]
    assert [step["covering_body_ids"] for step in steps] == [[shop.body]] * 99 + [[]]

    shop.accept([shop.body])
    call("POST", f"/certificates/{shop.certificate}/verify")
    call("DELETE", f"/batches/{batches[0]}/steps/100")
    shop.add_storage(batches[0], [(day(first_day), day(DAYS - 1))])
    call("POST", f"/suspensions/{mistaken}/lift", {"last_day": day(0)})
    call("POST", f"/suspensions/{mistaken}/rescind")
    assert notice(correction) == orders

    call("POST", f"/suspensions/{correction}/rescind")
    call("PUT", f"/orders/{shop.order('lamb')}/batch", {"batch_id": batches[0]})
    sql(f"update batch set status = 'withdrawn' where supplier_id = {shop.supplier}")


def main():
    with serving():
        steps_added_to_one_batch(Shop("Dales"))
        an_entry_for_each_day(Shop("Pennine"))
        offers_among_long_batches(Shop("Aire"))
        for premises, renewals in [(1000, 5), (50, 100), (1, 4000), (1, 1)]:
            for first_day in [0, DAYS - 1]:
                every_route_that_judges(premises, renewals, first_day)


main()
