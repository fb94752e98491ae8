#!/usr/bin/env python3
"""Judges batches of many long steps against a large register, within a request's CPU time."""
import json

from shop import Shop, call, day, listed, send, serving, sql


def add_premises(name, count):
    return [call("POST", "/premises", {"name": name, "address": f"Unit {n}"})["id"] for n in range(count)]


def certify(premises, bodies, entries, days_each):
    """Each body renews one certificate at each of the premises, from day 0."""
    sql(f"""
        insert into certificate
          (body_id, premises_id, number, activities, meats, first_day, last_day, verified_by, verified_at)
        select body, premises, 'R-1', array['slaughter', 'cutting', 'storage'], array['lamb'],
          date '{day(0)}' + n * {days_each}, date '{day(0)}' + (n + 1) * {days_each} - 1, 1, now()
        from unnest(array{premises}) premises, unnest(array{bodies}) body, generate_series(0, {entries - 1}) n""")


def entry_at(premises, body):
    return sql(f"select min(id) from certificate where premises_id = {premises} and body_id = {body}")


def suspend(premises, body, first, last=None):
    period = {"first_day": day(first), "last_day": None if last is None else day(last)}
    return call("POST", f"/certificates/{entry_at(premises, body)}/suspensions", period)["id"]


def step(activity, premises, first, last):
    return {"activity": activity, "premises_id": premises, "first_day": day(first), "last_day": day(last)}


def enter(shop, reference, steps):
    batch = {"reference": str(reference), "meat": "lamb", "steps": steps}
    return call("POST", "/batches", batch, token=shop.supplier_token)["id"]


def filled_order(shop, batch):
    order = shop.order("lamb")
    call("PUT", f"/orders/{order}/batch", {"batch_id": batch})
    return order


def conflict(method, path, body):
    status, reply = send(method, path, body)
    assert status == 409, (method, path, status, reply)
    return json.loads(reply)["code"]


def notice(suspension):
    return listed(f"/suspensions/{suspension}/notice", "order_id")


def steps_added_to_one_batch(shop):
    other_body = call("POST", "/bodies", {"name": f"HFA {shop.body}"})["id"]
    first, *others = premises = add_premises("Five years", 50)
    certify(premises, [shop.body, other_body], 5, 365)
    for suspended in premises[:30]:
        suspend(suspended, other_body, 5, 6)
    batch = enter(shop, "L1", [step("slaughter", first, 0, 0)])
    orders = [filled_order(shop, batch) for _ in range(200)]
    added = [step("storage", store, 0, 1824) for store in others * 2] + [step("storage", first, 1, 2)]
    call("POST", f"/batches/{batch}/steps", {"steps": added}, token=shop.supplier_token)

    assert notice(suspend(first, shop.body, 1)) == orders
    assert conflict("POST", f"/orders/{orders[0]}/deliver", {"day": day(2)}) == "not_covered"


def an_entry_for_each_day(shop):
    [plant] = add_premises("Daily", 1)
    certify([plant], [shop.body], 730, 1)
    for _ in range(20):
        suspend(plant, shop.body, 0, 0)
    orders = []
    for n in range(1, 201):
        batch = enter(shop, n, [step("slaughter", plant, n, n), step("storage", plant, n, n + 365)])
        orders.append(filled_order(shop, batch))
        call("POST", f"/orders/{orders[-1]}/deliver", {"day": day(n + 365)})

    assert notice(suspend(plant, shop.body, 0)) == orders
    assert conflict("PUT", f"/orders/{shop.order('lamb')}/batch", {"batch_id": batch}) == "not_covered"


def offers_among_long_batches(shop):
    other_body = call("POST", "/bodies", {"name": f"HFA {shop.body}"})["id"]
    premises = add_premises("Ten years", 100)
    certify(premises, [shop.body, other_body], 10, 365)
    covered = [step(activity, premises[-1], 0, 3649) for activity in ["slaughter"] + ["storage"] * 98]
    for n in range(200):
        enter(shop, n, covered + [step("storage", premises[n % 100], 0, 3650)])
    batch = enter(shop, "short", [step("slaughter", premises[0], 2, 2)])

    assert listed(f"/orders/{shop.order('lamb')}/offers") == [batch]


def main():
    with serving():
        steps_added_to_one_batch(Shop("Dales"))
        an_entry_for_each_day(Shop("Pennine"))
        offers_among_long_batches(Shop("Aire"))


main()
