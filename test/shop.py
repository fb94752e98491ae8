"""What the scripts share. They need psql, to add more rows than there's time to send."""
import http.client
import json
import os
import subprocess
import time
import uuid
from contextlib import contextmanager
from datetime import date, timedelta

ADMIN = "the-admin-token-for-this-script"
PORTS = [int(os.environ["PORT"]), int(os.environ["PORT"]) + 1]


def send(method, path, body=None, token=ADMIN, copy=0):
    connection = http.client.HTTPConnection("127.0.0.1", PORTS[copy], timeout=60)
    try:
        headers = {"authorization": f"Bearer {token}", "content-type": "application/json",
                   "idempotency-key": str(uuid.uuid4())}
        connection.request(method, path, None if body is None else json.dumps(body), headers)
        reply = connection.getresponse()
        return reply.status, reply.read()
    finally:
        connection.close()


def call(method, path, body=None, **options):
    status, reply = send(method, path, body, **options)
    assert status in (200, 201), (method, path, status, reply)
    return json.loads(reply)


def listed(path, field="id"):
    found, after = [], ""
    while after is not None:
        page = call("GET", f"{path}?after={after}")
        found += [item[field] for item in page["items"]]
        after = page.get("next")
    return found


def sql(statements):
    command = ["psql", os.environ["DATABASE_URL"], "-XqAt", "-c", statements]
    return subprocess.run(command, check=True, stdout=subprocess.PIPE, text=True).stdout.strip()


def notice_size(suspension):
    return int(sql(f"select count(*) from notice where suspension_id = {suspension}"))


def wait_until_up(copy):
    for _ in range(600):
        try:
            if send("GET", "/healthz", copy=copy)[0] == 200:
                return
        except OSError:
            pass
        time.sleep(0.1)
    raise SystemExit("the server didn't start")


@contextmanager
def serving():
    """Runs two copies of the built server on one database."""
    servers = []
    try:
        for port in PORTS:
            settings = {**os.environ, "PORT": str(port), "ADMIN_TOKEN": ADMIN}
            servers.append(subprocess.Popen([os.environ["PROGRAM"]], env=settings))
        for copy in range(len(PORTS)):
            wait_until_up(copy)
        yield
    finally:
        for server in servers:
            server.terminate()
        for server in servers:
            server.wait()


def day(number):
    return str(date(2025, 1, 1) + timedelta(number))


class Shop:
    """One supplier, one caterer, one body, and a plant whose certificate is for all time."""

    def __init__(self, name):
        self.supplier = call("POST", "/accounts", {"name": "Sam", "role": "supplier"})["id"]
        self.supplier_token = call("POST", f"/accounts/{self.supplier}/token")["token"]
        self.customer = call("POST", "/accounts", {"name": "Ann", "role": "customer"})["id"]
        self.body = call("POST", "/bodies", {"name": name})["id"]
        self.accept([self.body])
        self.plant = call("POST", "/premises", {"name": name, "address": "Bradford"})["id"]
        self.certificate = call("POST", "/certificates", {
            "body_id": self.body, "premises_id": self.plant, "number": "C-1",
            "activities": ["slaughter", "storage"], "meats": ["lamb", "beef", "goat", "veal"],
            "first_day": "0001-01-01", "last_day": "9999-12-31",
        })["id"]
        call("POST", f"/certificates/{self.certificate}/verify")

    def add_batch(self, meat, periods):
        steps = [
            {"activity": "storage" if at else "slaughter", "premises_id": self.plant,
             "first_day": first, "last_day": last}
            for at, (first, last) in enumerate(periods)
        ]
        batch = {"reference": f"{meat} {periods[0][0]}", "meat": meat, "steps": steps}
        return call("POST", "/batches", batch, token=self.supplier_token)["id"]

    def add_storage(self, batch, periods, **options):
        steps = [
            {"activity": "storage", "premises_id": self.plant, "first_day": first, "last_day": last}
            for first, last in periods
        ]
        return call("POST", f"/batches/{batch}/steps", {"steps": steps},
                    token=self.supplier_token, **options)

    def order(self, meat):
        return call("POST", f"/customers/{self.customer}/orders", {"meat": meat})["id"]

    def filled_order(self, batch):
        order = self.order("lamb")
        call("PUT", f"/orders/{order}/batch", {"batch_id": batch})
        return order

    def accept(self, bodies, **options):
        call("PUT", f"/customers/{self.customer}/bodies", {"body_ids": bodies}, **options)

    def add_history(self, orders, status="delivered"):
        """Fills this many orders of lamb, four to a batch, over the first 700 days."""
        sql(f"""
            with added as (
              insert into batch (supplier_id, reference, meat, status)
              select {self.supplier}, n, 'lamb', 'sold_out' from generate_series(1, {orders // 4}) n
              returning id, date '{day(0)}' + reference::int % 700 as day)
            insert into step select id, at, (array['slaughter', 'storage'])[at + 1], {self.plant}, day, day
            from added, generate_series(0, 1) at;
            alter table customer_order disable trigger order_is_added_filled;
            insert into customer_order
              (customer_id, meat, details, status, batch_id, accepted_body_ids, step_count, delivered_on)
            select {self.customer}, meat, '', '{status}', id, array[{self.body}], 2,
              case when '{status}' = 'delivered' then date '{day(0)}' + reference::int % 700 end
            from batch, generate_series(1, 4) where supplier_id = {self.supplier};
            alter table customer_order enable trigger order_is_added_filled;
            analyze batch, step, customer_order""")

    def suspend(self, first, last):
        period = {"first_day": first, "last_day": last}
        return call("POST", f"/certificates/{self.certificate}/suspensions", period)["id"]
