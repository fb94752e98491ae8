#!/usr/bin/env python3
"""Saves a long notice while the rest of the shop is at work. The register is small and its statistics
are up to date, so the database reads whole tables, and any write to one may conflict."""
import os
import subprocess
import threading
import time
from concurrent.futures import ThreadPoolExecutor
from contextlib import contextmanager

from shop import (
    Shop, add_body, add_entry, add_premises, call, day, entry, notice_size, send, serving, sql, step,
    suspend,
)

ORDERS = 200_000


@contextmanager
def rejecting(entries):
    """Has a colleague reject one of the entries every 3 s, whether or not the last is done."""
    is_over = threading.Event()

    def reject_in_turn():
        rejections = []
        while entries and not is_over.wait(3 if rejections else 0):
            rejections.append(pool.submit(send, "DELETE", f"/certificates/{entries.pop()}", copy=1))
        return rejections

    with ThreadPoolExecutor(16) as pool:
        rejecter = pool.submit(reject_in_turn)
        try:
            yield
        finally:
            is_over.set()
            statuses = [rejection.result()[0] for rejection in rejecter.result()]
    assert set(statuses) == {204}, statuses


def long_notice_while_rejecting(shop):
    store, depot = add_premises("Store"), add_premises("Depot")
    at_store = add_entry(shop.body, store, "S-1")
    call("POST", f"/certificates/{at_store}/verify")
    other_body = add_body("HFA")
    unverified = [add_entry(other_body, depot, f"D-{n}") for n in range(40)]
    sql(f"""
        with added as (
          insert into batch (supplier_id, reference, meat)
          select {shop.supplier}, n, 'lamb' from generate_series(1, {ORDERS // 4}) n returning id)
        insert into step select id, at, activity, premises, '{day(2)}', last_day::date
        from added, (values (0, 'slaughter', {shop.plant}, '{day(2)}'), (1, 'storage', {store}, '{day(5)}'))
          handled (at, activity, premises, last_day)""")
    shop.fill_in_bulk(4, ["delivered"])
    sql("analyze")

    with rejecting(unverified):
        first = suspend(shop.certificate, day(1))
    second = suspend(at_store, day(1))
    assert (notice_size(first), notice_size(second)) == (ORDERS, 0)

    sql("analyze")
    with rejecting(unverified):
        call("POST", f"/suspensions/{first}/rescind")
    assert notice_size(second) == ORDERS


def waiting_for(kind):
    """The transactions that are waiting for that kind of lock."""
    return sql(f"""
        select coalesce(backend_xid::text, 'none') from pg_stat_activity
        where datname = current_database() and wait_event = '{kind}'""").split()


def wait_until(is_so):
    deadline = time.monotonic() + 20
    while not is_so():
        assert time.monotonic() < deadline, "that never came about"
        time.sleep(0.01)


@contextmanager
def notices_held_up():
    """Stops any change just as it comes to save a line, so that a short notice stands for a long one."""
    command = ["psql", os.environ["DATABASE_URL"], "-XqAt"]
    with subprocess.Popen(command, stdin=subprocess.PIPE, stdout=subprocess.PIPE, text=True) as holder:
        print("begin; lock table notice in share mode; select 'held';", file=holder.stdin, flush=True)
        assert holder.stdout.readline() == "held\n"
        yield


def every_write(name):
    """A request that succeeds for each route that writes, in whatever order they're done."""
    shop = Shop(name)
    batches = [shop.add_batch("lamb", [(day(n), day(n))] * 2) for n in range(5)]
    to_deliver, to_cancel = shop.filled_order(batches[0]), shop.filled_order(batches[0])
    to_verify, to_reject = [add_entry(shop.body, shop.plant, number) for number in "VR"]
    to_lift, to_rescind = [suspend(shop.certificate, day(100)) for _ in range(2)]
    slaughter, storage = [step(activity, shop.plant, day(1), day(1)) for activity in ("slaughter", "storage")]
    return [
        ("POST", "/accounts", {"name": name, "role": "staff"}),
        ("POST", f"/accounts/{shop.customer}/token"),
        ("POST", "/bodies", {"name": f"{name} too"}),
        ("POST", "/premises", {"name": name, "address": "Leeds"}),
        ("POST", "/certificates", entry(shop.body, shop.plant, "N")),
        ("POST", f"/certificates/{to_verify}/verify"),
        ("DELETE", f"/certificates/{to_reject}"),
        ("POST", "/batches", {"reference": "N", "meat": "lamb", "steps": [slaughter]}, shop.supplier_token),
        ("POST", f"/batches/{batches[1]}/steps", {"steps": [storage]}),
        ("DELETE", f"/batches/{batches[2]}/steps/2"),
        ("POST", f"/batches/{batches[3]}/sell-out"),
        ("POST", f"/batches/{batches[4]}/withdraw"),
        ("PUT", f"/customers/{shop.customer}/bodies", {"body_ids": [shop.body]}),
        ("PUT", f"/customers/{shop.customer}/contact", {"contact": name}),
        ("POST", f"/customers/{shop.customer}/orders", {"meat": "lamb"}),
        ("PUT", f"/orders/{shop.order('lamb')}/batch", {"batch_id": batches[0]}),
        ("POST", f"/orders/{to_deliver}/deliver", {"day": day(0)}),
        ("POST", f"/orders/{to_cancel}/cancel"),
        ("POST", f"/certificates/{shop.certificate}/suspensions", {"first_day": day(200)}),
        ("POST", f"/suspensions/{to_lift}/lift", {"last_day": day(100)}),
        ("POST", f"/suspensions/{to_rescind}/rescind"),
    ]


def nothing_makes_it_start_again(change):
    """Whatever colleagues send while a notice is being drawn up, it's saved at its first try."""
    shop, writes = Shop(change), every_write(f"Not {change}")
    shop.filled_order(shop.add_batch("lamb", [(day(2), day(2))]))
    if change == "suspend":
        request = (f"/certificates/{shop.certificate}/suspensions", {"first_day": day(1)})
    else:
        mistaken, _ = [suspend(shop.certificate, day(1)) for _ in range(2)]
        request = (f"/suspensions/{mistaken}/{change}", {"last_day": day(1)} if change == "lift" else None)

    # Every request has an idempotency key. This is a quiet day, when the earlier keys have expired.
    sql("delete from acted_once")
    sql("vacuum analyze")

    with ThreadPoolExecutor(len(writes) + 1) as pool:
        with notices_held_up():
            changing = pool.submit(call, "POST", *request)
            wait_until(lambda: waiting_for("relation"))
            [first_try] = waiting_for("relation")
            sent = []
            for write in writes:
                sent.append(pool.submit(send, *write, copy=1))
                wait_until(lambda: sum(not reply.done() for reply in sent) <= len(waiting_for("advisory")))
    changing.result()
    assert sql(f"select pg_xact_status('{first_try}')") == "committed", f"the {change} started again"
    for write, reply in zip(writes, sent):
        assert reply.result()[0] in (200, 201, 204), (write, reply.result())


def main():
    with serving():
        for change in ["suspend", "lift", "rescind"]:
            nothing_makes_it_start_again(change)
        long_notice_while_rejecting(Shop("Abattoir"))


main()
