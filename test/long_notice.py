#!/usr/bin/env python3
"""Saves a long notice while the rest of the shop is at work. The register is small and its statistics
are up to date, so the database reads whole tables, and any write to one may conflict."""
import threading
from concurrent.futures import ThreadPoolExecutor
from contextlib import contextmanager

from shop import Shop, call, day, notice_size, send, serving, sql

ORDERS = 200_000


def add_premises(name):
    return call("POST", "/premises", {"name": name, "address": "Bradford"})["id"]


def enter_certificate(body, premises, number):
    return call("POST", "/certificates", {
        "body_id": body, "premises_id": premises, "number": number,
        "activities": ["slaughter", "cutting", "storage"], "meats": ["lamb"],
        "first_day": day(0), "last_day": day(364),
    })["id"]


def suspend(certificate):
    return call("POST", f"/certificates/{certificate}/suspensions", {"first_day": day(1)})["id"]


@contextmanager
def rejecting(entries):
    """Has a colleague reject one of the entries every 3 s, whether or not the last is done."""
    is_over = threading.Event()

    def reject_in_turn():
        rejections = []
        while entries and not is_over.wait(3 if rejections else 0):
            rejections.append(pool.submit(send, "DELETE", f"/certificates/{entries.pop()}", copy=1))
        return rejections

    with ThreadPoolExecutor(16) as pool:
        rejecter = pool.submit(reject_in_turn)
        try:
            yield
        finally:
            is_over.set()
            statuses = [rejection.result()[0] for rejection in rejecter.result()]
    assert set(statuses) == {204}, statuses


def long_notice_while_rejecting(shop):
    store, depot = add_premises("Store"), add_premises("Depot")
    at_store = enter_certificate(shop.body, store, "S-1")
    call("POST", f"/certificates/{at_store}/verify")
    other_body = call("POST", "/bodies", {"name": "HFA"})["id"]
    unverified = [enter_certificate(other_body, depot, f"D-{n}") for n in range(40)]
    sql(f"""
        with added as (
          insert into batch (supplier_id, reference, meat)
          select {shop.supplier}, n, 'lamb' from generate_series(1, {ORDERS // 4}) n returning id)
        insert into step select id, at, activity, premises, '{day(2)}', last_day::date
        from added, (values (0, 'slaughter', {shop.plant}, '{day(2)}'), (1, 'storage', {store}, '{day(5)}'))
          handled (at, activity, premises, last_day);
        alter table customer_order disable trigger user;
        insert into customer_order
          (customer_id, meat, details, status, batch_id, accepted_body_ids, step_count, delivered_on)
        select {shop.customer}, meat, '', 'delivered', id, array[{shop.body}], 2, '{day(5)}'
        from batch, generate_series(1, 4) where supplier_id = {shop.supplier};
        alter table customer_order enable trigger user;
        analyze""")

    with rejecting(unverified):
        first = suspend(shop.certificate)
    second = suspend(at_store)
    assert (notice_size(first), notice_size(second)) == (ORDERS, 0)

    sql("analyze")
    with rejecting(unverified):
        call("POST", f"/suspensions/{first}/rescind")
    assert notice_size(second) == ORDERS


def main():
    with serving():
        long_notice_while_rejecting(Shop("Abattoir"))


main()
