#!/usr/bin/env python3
"""Runs the built server on real sockets, with the largest requests and many clients at once."""
import concurrent.futures
import datetime
import json
import os
import socket
import subprocess
import time

PORT = int(os.environ["PORT"])
STOREFRONT, WAREHOUSE = "storefront-token-for-tests", "warehouse-token-for-tests"
WEEKDAYS = ["mon", "tue", "wed", "thu", "fri", "sat", "sun"]
MAX_REQUEST_SIZE = 8192

# The most products that a basket can have, with the longest names, each a bundle of four items.
ITEMS = [f"item-{i:059}" for i in range(200)]
BUNDLES = {f"{i:064}": {item: 1 for item in ITEMS[4 * i : 4 * i + 4]} for i in range(50)}
WAREHOUSES = [f"warehouse-{i}" for i in range(5)]


def write_network(depot="d" * 64, transit_days=1, stops=1000):
    network = {
        "horizon_days": 1000,
        "items": ITEMS + ["mattress"],
        "bundles": BUNDLES,
        "warehouses": {name: {"time_zone": "UTC", "cutoff": "12:00"} for name in WAREHOUSES},
        "depots": {
            depot: {
                "time_zone": "UTC",
                "postal_prefixes": ["9"],
                "trucks": [
                    {"from": w, "days": WEEKDAYS, "transit_days": transit_days} for w in WAREHOUSES
                ],
                "crew": {"week": {day: {"stops": stops, "collections": 1000} for day in WEEKDAYS}},
            }
        },
    }
    with open("network.json", "w") as file:
        json.dump(network, file)


def start(stderr=None):
    return subprocess.Popen(
        [os.environ["PROGRAM"], "--listen", f"127.0.0.1:{PORT}", "--network", "network.json"],
        env={**os.environ, "STOREFRONT_TOKEN": STOREFRONT, "WAREHOUSE_TOKEN": WAREHOUSE},
        stdout=subprocess.PIPE,
        stderr=stderr,
    )


def ask(token, tries=10, padded_size=0, **request):
    """Returns the reply, or None if there wasn't one."""
    datagram = json.dumps({"id": "1", "token": token, **request}, separators=(",", ":")).encode()
    with socket.socket(socket.AF_INET, socket.SOCK_DGRAM) as client:
        client.settimeout(2)
        for _ in range(tries):
            client.sendto(datagram.ljust(padded_size), ("127.0.0.1", PORT))
            try:
                return json.loads(client.recv(65536))
            except TimeoutError:
                pass


def days_from_now(days):
    return str(datetime.datetime.now(datetime.timezone.utc).date() + datetime.timedelta(days))


def quote(basket, **options):
    return ask(STOREFRONT, op="quote", postal_code="94110", basket=basket, collect=True, **options)


def book(order, visits):
    return ask(STOREFRONT, op="book", order=order, postal_code="94110", visits=visits)


def supply(warehouse, item, on_hand, batches, version=0):
    shelf = {"warehouse": warehouse, "item": item, "on_hand": on_hand, "batches": batches}
    assert ask(WAREHOUSE, op="supply", version=version, **shelf)["result"] == "shelf"


def timed(label, work):
    began = time.monotonic()
    result = work()
    print(f"{label}: {time.monotonic() - began:.3f} s")
    return result


def check_largest_basket(pool):
    # Every item needs all five warehouses, and half of its units come at the end of the horizon.
    batches = [{"ready": days_from_now(day), "units": 10} for day in range(891, 991)]
    shelves = [(warehouse, item) for warehouse in WAREHOUSES for item in ITEMS]
    list(pool.map(lambda shelf: supply(*shelf, 1000, batches), shelves))

    basket = {bundle: 9999 for bundle in BUNDLES}
    offer = timed("the largest quote", lambda: quote(basket, padded_size=MAX_REQUEST_SIZE))
    assert offer["date"] == batches_arrive(batches), offer
    assert [set(visit["basket"].values()) for visit in offer["split"]] == [{5000}, {4999}]
    order = "o" * 64
    assert timed("the largest booking", lambda: book(order, offer["split"]))["result"] == "booked"
    page = ask(WAREHOUSE, op="picks", warehouse=WAREHOUSES[0], through=offer["date"])
    assert [pick["item"] for pick in page["picks"]] == ITEMS and "next" in page
    assert quote(basket)["result"] == "unavailable"
    check_largest_move(order, batches, *[visit["date"] for visit in offer["split"]])
    assert ask(STOREFRONT, op="cancel", order=order)["result"] == "canceled"
    assert quote(basket, padded_size=MAX_REQUEST_SIZE + 1, tries=1) is None


def check_largest_move(order, batches, first, last):
    def send(op, date, **members):
        request = {"op": op, "order": order, "from": date, **members}
        return timed(f"the largest {op}", lambda: ask(STOREFRONT, **request))

    assert send("move", first, revision=0)["date"] == first

    # Only the last item slips, so the search looks at every item on every day.
    late = [{"ready": days_from_now(989), "units": 2000}]
    for warehouse in WAREHOUSES:
        supply(warehouse, ITEMS[-1], 0, late, version=1)
    slipped = batches_arrive(late)
    assert send("move", first, revision=1)["date"] == slipped
    for warehouse in WAREHOUSES:
        supply(warehouse, ITEMS[-1], 1000, batches, version=2)

    assert send("move", slipped, revision=2, to=last)["revision"] == 3
    assert send("requote", last)["date"] == last
    assert send("move", last, revision=3, to=days_from_now(999))["revision"] == 4
    assert len(ask(STOREFRONT, op="order", order=order)["visits"]) == 2

    # A later order is short of the last item, so the visit has to keep every pick that it has.
    date = days_from_now(999)
    rival = {"date": days_from_now(1000), "basket": {ITEMS[-1]: 1}, "collect": False}
    assert book("rival", [rival])["result"] == "booked"
    supply(WAREHOUSES[-1], ITEMS[-1], 999, batches, version=3)
    assert send("requote", date)["date"] == date
    assert send("move", date, revision=4)["date"] == date
    assert [visit["order"] for visit in visits_at_risk()] == ["rival"]
    assert ask(STOREFRONT, op="cancel", order="rival")["result"] == "canceled"
    supply(WAREHOUSES[-1], ITEMS[-1], 1000, batches, version=4)


def batches_arrive(batches):
    return str(datetime.date.fromisoformat(batches[-1]["ready"]) + datetime.timedelta(1))


def check_rush(pool):
    def buy(number):
        visit = {"date": days_from_now(3 + number % 60), "basket": {"mattress": 1}, "collect": True}
        return book(f"order-{number}", [visit])

    supply(WAREHOUSES[0], "mattress", 2000, [])
    replies = timed("3,000 bookings", lambda: list(pool.map(buy, range(3000))))
    outcomes = [reply.get("error", reply["result"]) for reply in replies]
    assert (outcomes.count("booked"), outcomes.count("date_gone")) == (2000, 1000)
    timed("3,000 quotes", lambda: list(pool.map(lambda _: quote({"mattress": 1}), range(3000))))


def restart(**schedules):
    """Returns the words of each line that names orders."""
    global server
    server.terminate()
    assert server.wait(10) == 0
    write_network(**schedules)
    server = start(stderr=subprocess.STDOUT)
    lines = []
    for line in server.stdout:
        if line.startswith(b"listening"):
            return lines
        if line.startswith((b"stranded: ", b"overbooked: ")):
            lines.append(line.decode().split())
    raise AssertionError("the server didn't start")


def check_new_schedules():
    largest, date = "z" * 64, days_from_now(300)
    visit = {"date": date, "basket": {bundle: 5000 for bundle in BUNDLES}, "collect": False}
    assert book(largest, [visit])["result"] == "booked"
    supply(WAREHOUSES[1], "mattress", 999, [])
    others = [f"{number:064}" for number in range(999)]
    for order in others:
        assert book(order, [{**visit, "basket": {"mattress": 1}}])["result"] == "booked"

    assert timed("picking 3,000 orders again", lambda: restart(transit_days=2)) == []
    page = ask(WAREHOUSE, op="picks", warehouse=WAREHOUSES[4], through=date)
    truck = str(datetime.date.fromisoformat(date) - datetime.timedelta(2))
    assert [(pick["truck"], pick["units"]) for pick in page["picks"]] == [(truck, 1000)] * 200

    # No line is dropped or cut short, and no name is quoted.
    lines = timed("naming 3,000 orders", lambda: restart(transit_days=365, stops=999))
    assert len(lines) == 3001 and lines[-2] == ["stranded:", largest]
    assert lines[-1] == ["overbooked:", "d" * 64, date, *others, largest]

    at_risk = timed("listing 3,000 visits at risk", visits_at_risk)
    assert [visit["order"] for visit in at_risk] == [line[1] for line in lines[:-1]]
    assert at_risk[-1] == {"order": largest, "date": date, "causes": ["truck", "crew"]}
    receipt = ask(WAREHOUSE, op="ship", order=largest, warehouse=WAREHOUSES[4], truck=truck)
    assert receipt["items"] == {item: 1000 for item in ITEMS}

    # It's just as late once all of it has shipped.
    for warehouse in WAREHOUSES[:4]:
        assert "items" in ask(WAREHOUSE, op="ship", order=largest, warehouse=warehouse, truck=truck)
    assert visits_at_risk() == at_risk


def visits_at_risk():
    visits, cursor = [], ""
    while cursor is not None:
        page = ask(STOREFRONT, op="at_risk", cursor=cursor)
        visits += page["visits"]
        cursor = page.get("next")
    return visits


write_network()
server = start()
try:
    assert server.stdout.readline().startswith(b"listening")
    with concurrent.futures.ThreadPoolExecutor(32) as pool:
        check_largest_basket(pool)
        check_rush(pool)

    # The orders outlast a kill.
    server.kill()
    server.wait()
    server = start()
    assert server.stdout.readline().startswith(b"listening")
    assert ask(WAREHOUSE, op="stock", warehouse=WAREHOUSES[0], item="mattress")["promised"] == 2000
    check_new_schedules()
    server.terminate()
    assert server.wait(10) == 0

    # It won't start on a network that would hide them.
    write_network(depot="renamed")
    server = start()
    assert server.wait(30) == 2
finally:
    server.kill()
