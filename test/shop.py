"""What the scripts share. They need psql, to add more rows than there's time to send."""
import http.client
import json
import os
import subprocess
import time
import uuid
from contextlib import contextmanager
from datetime import date, timedelta

ADMIN = "the-admin-token-for-this-script"
PORTS = [int(os.environ["PORT"]), int(os.environ["PORT"]) + 1]


def send(method, path, body=None, token=ADMIN, copy=0):
    connection = http.client.HTTPConnection("127.0.0.1", PORTS[copy], timeout=60)
    try:
        headers = {"authorization": f"Bearer {token}", "content-type": "application/json",
                   "idempotency-key": str(uuid.uuid4())}
        connection.request(method, path, None if body is None else json.dumps(body), headers)
        reply = connection.getresponse()
        return reply.status, reply.read()
    finally:
        connection.close()


def call(method, path, body=None, **options):
    status, reply = send(method, path, body, **options)
    assert status in (200, 201), (method, path, status, reply)
    return json.loads(reply)


def listed(path, field="id"):
    found, after = [], ""
    while after is not None:
        page = call("GET", f"{path}?after={after}")
        found += [item[field] for item in page["items"]]
        after = page.get("next")
    return found


def sql(statements):
    command = ["psql", os.environ["DATABASE_URL"], "-XqAt", "-c", statements]
    return subprocess.run(command, check=True, stdout=subprocess.PIPE, text=True).stdout.strip()


def wait_until_up(copy):
    for _ in range(600):
        try:
            if send("GET", "/healthz", copy=copy)[0] == 200:
                return
        except OSError:
            pass
        time.sleep(0.1)
    raise SystemExit("the server didn't start")


@contextmanager
def serving():
    """Runs two copies of the built server on one database."""
    servers = []
    try:
        for port in PORTS:
            settings = {**os.environ, "PORT": str(port), "ADMIN_TOKEN": ADMIN}
            servers.append(subprocess.Popen([os.environ["PROGRAM"]], env=settings))
        for copy in range(len(PORTS)):
            wait_until_up(copy)
        yield
    finally:
        for server in servers:
            server.terminate()
        for server in servers:
            server.wait()


def day(number):
    return str(date(2025, 1, 1) + timedelta(number))


def add_account(name, role):
    return call("POST", "/accounts", {"name": name, "role": role})["id"]


def add_body(name):
    return call("POST", "/bodies", {"name": name})["id"]


def add_premises(name):
    return call("POST", "/premises", {"name": name, "address": "Bradford"})["id"]


def entry(body, premises, number):
    """The details of a certificate that's for all time."""
    return {
        "body_id": body, "premises_id": premises, "number": number,
        "activities": ["slaughter", "storage"], "meats": ["lamb", "beef", "goat", "veal"],
        "first_day": "0001-01-01", "last_day": "9999-12-31",
    }


def add_entry(body, premises, number):
    return call("POST", "/certificates", entry(body, premises, number))["id"]


def step(activity, premises, first, last):
    return {"activity": activity, "premises_id": premises, "first_day": first, "last_day": last}


def suspend(certificate, first, last=None):
    period = {"first_day": first, "last_day": last}
    return call("POST", f"/certificates/{certificate}/suspensions", period)["id"]


def notice(suspension):
    return listed(f"/suspensions/{suspension}/notice", "order_id")


def notice_size(suspension):
    return int(sql(f"select count(*) from notice where suspension_id = {suspension}"))


class Shop:
    """One supplier, one caterer, one body, and a plant that it certifies for all but cutting."""

    def __init__(self, name):
        self.supplier = add_account("Sam", "supplier")
        self.supplier_token = call("POST", f"/accounts/{self.supplier}/token")["token"]
        self.customer = add_account("Ann", "customer")
        self.body = add_body(name)
        self.accept([self.body])
        self.plant = add_premises(name)
        self.certificate = add_entry(self.body, self.plant, "C-1")
        call("POST", f"/certificates/{self.certificate}/verify")

    def enter_batch(self, reference, steps, meat="lamb"):
        batch = {"reference": str(reference), "meat": meat, "steps": steps}
        return call("POST", "/batches", batch, token=self.supplier_token)["id"]

    def add_batch(self, meat, periods):
        """Enters one that's slaughtered at the plant in the first period, and stored in the rest."""
        steps = [step("slaughter", self.plant, *periods[0])] + self.storage(periods[1:])
        return self.enter_batch(f"{meat} {periods[0][0]}", steps, meat)

    def storage(self, periods):
        return [step("storage", self.plant, first, last) for first, last in periods]

    def add_steps(self, batch, steps, **options):
        return call("POST", f"/batches/{batch}/steps", {"steps": steps},
                    token=self.supplier_token, **options)

    def order(self, meat):
        return call("POST", f"/customers/{self.customer}/orders", {"meat": meat})["id"]

    def filled_order(self, batch):
        order = self.order("lamb")
        call("PUT", f"/orders/{order}/batch", {"batch_id": batch})
        return order

    def accept(self, bodies, **options):
        call("PUT", f"/customers/{self.customer}/bodies", {"body_ids": bodies}, **options)

    def fill_in_bulk(self, per_batch, statuses):
        """Gives each of the supplier's batches that many orders of each status. A delivery is on
        its batch's last day.

        The trigger order_is_added_filled is off meanwhile. It works out each new order's coverage,
        which is slow for so many, and it refuses a batch that has since sold out."""
        sql(f"""
            analyze batch, step;
            alter table customer_order disable trigger order_is_added_filled;
            insert into customer_order
              (customer_id, meat, details, status, batch_id, accepted_body_ids, step_count, delivered_on)
            select {self.customer}, meat, '', status, id, array[{self.body}], step_count,
              case when status = 'delivered' then last_day end
            from (
                select id, meat, count(*) as step_count, max(last_day) as last_day
                from batch join step on batch_id = id where supplier_id = {self.supplier} group by id
              ) handled, generate_series(1, {per_batch}) n, unnest(array{statuses}) status
            order by n, id;
            alter table customer_order enable trigger order_is_added_filled;
            analyze customer_order""")

    def add_history(self, orders, status="delivered"):
        """Fills this many orders of lamb, four to a batch, over the first 700 days."""
        sql(f"""
            with added as (
              insert into batch (supplier_id, reference, meat, status)
              select {self.supplier}, n, 'lamb', 'sold_out' from generate_series(1, {orders // 4}) n
              returning id, date '{day(0)}' + reference::int % 700 as day)
            insert into step select id, at, (array['slaughter', 'storage'])[at + 1], {self.plant}, day, day
            from added, generate_series(0, 1) at""")
        self.fill_in_bulk(4, [status])
