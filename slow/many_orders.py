#!/usr/bin/env python3
"""Lets a batch slip under 100,000 split orders, and times the requests that recover from it.

Run `stet build` first. It takes a few minutes, nearly all for the bookings and shipments.
"""
import contextlib
import datetime
import json
import os
import socket
import subprocess
import sys
import tempfile
import time

PROGRAM = os.path.abspath(os.environ.get("PROGRAM", "tmp/main"))
ADDRESS = ("127.0.0.1", int(os.environ.get("PORT", 9001)))
STOREFRONT, WAREHOUSE = "storefront-token-for-tests", "warehouse-token-for-tests"
WEEKDAYS = ["mon", "tue", "wed", "thu", "fri", "sat", "sun"]
ITEMS = ["queen", "base", "pillow"]
ORDERS = 100_000
TODAY = datetime.datetime.now(datetime.timezone.utc).date()
ZONE = "America/Los_Angeles"


@contextlib.contextmanager
def server(folder, stops, transit_days=1):
    network = {
        "horizon_days": 1000,
        "items": ITEMS,
        "warehouses": {"reno": {"time_zone": ZONE, "cutoff": "12:00"}},
        "depots": {
            "oakland": {
                "time_zone": ZONE,
                "postal_prefixes": ["9"],
                "trucks": [{"from": "reno", "days": WEEKDAYS, "transit_days": transit_days}],
                "crew": {"week": {day: {"stops": stops, "collections": 1000} for day in WEEKDAYS}},
            }
        },
    }
    with open(f"{folder}/network.json", "w") as file:
        json.dump(network, file)
    with open(f"{folder}/stderr", "w") as log, subprocess.Popen(
        [PROGRAM, "--listen", "%s:%d" % ADDRESS, "--network", "network.json"],
        cwd=folder,
        env={**os.environ, "STOREFRONT_TOKEN": STOREFRONT, "WAREHOUSE_TOKEN": WAREHOUSE},
        stdout=subprocess.PIPE,
        stderr=log,
    ) as process:
        try:
            assert process.stdout.readline().startswith(b"listening")
            yield
        except Exception:
            # The log would bury the timings, so it's only shown if something goes wrong.
            with open(log.name) as lines:
                sys.stderr.writelines(line for line in lines if not line.startswith("overbooked: "))
            raise
        finally:
            process.kill()


def day(number):
    return str(TODAY + datetime.timedelta(number))


def ask_all(token, requests):
    """Sends the requests at once, and again until each has its reply."""
    replies = {}
    with socket.socket(socket.AF_INET, socket.SOCK_DGRAM) as client:
        client.settimeout(5)
        for _ in range(5):
            for at, request in enumerate(requests):
                if at not in replies:
                    message = {"id": str(at), "token": token, **request}
                    client.sendto(json.dumps(message).encode(), ADDRESS)
            try:
                while len(replies) < len(requests):
                    reply = json.loads(client.recv(65536))
                    replies[int(reply["id"])] = reply
                return [replies[at] for at in range(len(requests))]
            except TimeoutError:
                pass
    raise AssertionError("no reply")


def timed(label, **request):
    """Takes the best of three tries, since the machine may be busy."""
    times = []
    for _ in range(3):
        began = time.monotonic()
        [reply] = ask_all(STOREFRONT, [request])
        times.append(time.monotonic() - began)
    print(f"{min(times):.3f} to {max(times):.3f} s  {request['op']}, {label}", flush=True)
    assert min(times) < 1, label
    return reply


def supply(item, version, on_hand, batches):
    shelf = dict(warehouse="reno", item=item, version=version, on_hand=on_hand, batches=batches)
    assert ask_all(WAREHOUSE, [dict(op="supply", **shelf)])[0]["result"] == "shelf"


def booking(number):
    visits = [
        dict(date=day(10 + number % 500), basket={"pillow": 1}, collect=False),
        dict(date=day(20 + number % 500), basket={item: 1 for item in ITEMS}, collect=True),
    ]
    return dict(op="book", order=f"{number:064}", postal_code="94110", visits=visits)


def book_orders():
    for item in ITEMS:
        supply(item, 0, 2 * ORDERS, [])
    for first in range(0, ORDERS, 100):
        replies = ask_all(STOREFRONT, [booking(number) for number in range(first, first + 100)])
        assert all(reply["result"] == "booked" for reply in replies)


def check_recovery():
    assert timed("with nothing at risk", op="at_risk")["visits"] == []
    supply("queen", 1, ORDERS - 1, [{"ready": day(990), "units": 1}])
    visits = timed("with 200 visits short of a queen", op="at_risk")["visits"]
    orders = [f"{number:064}" for number in range(499, ORDERS, 500)]
    assert visits == [dict(order=order, date=day(519), causes=["stock"]) for order in orders]

    visit = {"order": orders[0], "from": day(519)}
    assert timed("for one of those visits", op="requote", **visit)["date"] == day(991)
    assert timed("to that date", op="move", revision=0, to=day(991), **visit)["revision"] == 1
    moved = timed("for the order that moved", op="order", order=orders[0])
    assert moved["visits"][1]["date"] == day(991)
    assert timed("once that move has saved the rest", op="at_risk")["visits"] == []

    supply("queen", 2, ORDERS - 2, [{"ready": day(990), "units": 2}])
    visit = {"order": orders[1], "from": day(519)}
    assert timed("without a date", op="move", revision=0, **visit)["date"] == day(991)
    assert timed("once the second move has saved the rest", op="at_risk")["visits"] == []


def check_every_visit_at_risk():
    supply("pillow", 1, 0, [])
    visits = timed("with every visit short and overbooked", op="at_risk")["visits"]
    assert [visit["causes"] for visit in visits] == [["stock", "crew"]] * 200


def ship_first_visits():
    supply("pillow", 2, 2 * ORDERS, [])
    for first in range(0, ORDERS, 100):
        loads = [
            dict(op="ship", order=f"{number:064}", warehouse="reno", truck=day(9 + number % 500))
            for number in range(first, first + 100)
        ]
        assert all(reply["result"] == "shipped" for reply in ask_all(WAREHOUSE, loads))
    assert timed("with 100,000 shipped loads in time", op="at_risk")["visits"] == []


def check_every_collection_at_risk():
    # The page starts after thousands of late loads, whose collections are on it.
    cursor = f"{day(500)}/0"
    visits = timed("with 100,000 shipped loads late", op="at_risk", cursor=cursor)["visits"]
    assert len(visits) == 200
    assert {tuple(visit["causes"]) for visit in visits} == {("truck",), ("goods",)}


if __name__ == "__main__":
    with tempfile.TemporaryDirectory() as folder:
        with server(folder, stops=1000):
            book_orders()
            check_recovery()
        with server(folder, stops=1):
            check_every_visit_at_risk()
        with server(folder, stops=1000):
            ship_first_visits()
        with server(folder, stops=1000, transit_days=2):
            check_every_collection_at_risk()
