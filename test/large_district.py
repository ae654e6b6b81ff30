#!/usr/bin/env python3
"""Runs two copies of the built program on one database, for a district of 1,000 cooperatives.

It divides the largest lot, has clerks and officers write at once, and then counts every bag.
It does the same with several of the largest lots announced. Last, it leaves many of them at the
depot, and starts a valley's next season.
"""
import datetime
import json
import os
import subprocess
import time
import urllib.error
import urllib.request
from concurrent.futures import ThreadPoolExecutor

TOKEN = "the admin's token for this script"
PORTS = [int(os.environ["PORT"]), int(os.environ["PORT"]) + 1]
VALLEYS, COOPERATIVES, LARGEST_LOT = 50, 1000, 1_000_000
WAITING_LOTS = 210  # more than a page of any list


def call(method, path, body=None, copy=0):
    request = urllib.request.Request(
        f"http://127.0.0.1:{PORTS[copy]}{path}",
        method=method,
        data=None if body is None else json.dumps(body).encode(),
        headers={"authorization": f"Bearer {TOKEN}", "content-type": "application/json"},
    )
    try:
        with urllib.request.urlopen(request, timeout=60) as reply:
            return json.load(reply)
    except urllib.error.HTTPError as refusal:
        raise AssertionError(f"{method} {path}: {refusal.code} {refusal.read()}") from None


def timed(method, path, body=None):
    began = time.monotonic()
    reply = call(method, path, body)
    print(f"{method} {path}: {time.monotonic() - began:.2f} s", flush=True)
    return reply


def wait_until_up(port):
    for _ in range(300):
        try:
            return urllib.request.urlopen(f"http://127.0.0.1:{port}/healthz", timeout=5).close()
        except OSError:
            time.sleep(0.1)
    raise AssertionError("the server didn't start")


def in_days(days):
    return str(datetime.date.today() + datetime.timedelta(days=days))


def valley(number, days_to_planting):
    return {"name": f"valley {number}", "plants_on": in_days(days_to_planting)}


def set_up():
    for name, nitrogen, phosphorus in [("Urea", 46, 0), ("DAP", 18, 46)]:
        label = {"bag_kg": 50, "nitrogen_percent": nitrogen, "phosphorus_percent": phosphorus}
        call("POST", "/products", {"name": name, **label})
    call("POST", "/crops", {"name": "Maize", "nitrogen_kg_per_ha": 92, "phosphorus_kg_per_ha": 46})
    for number in range(1, VALLEYS + 1):
        call("POST", "/valleys", valley(number, 20 + number))
    for number in range(1, COOPERATIVES + 1):
        details = {"name": f"store {number}", "valley_id": number % VALLEYS + 1, "travel_days": 3}
        call("POST", "/cooperatives", details)
        call("PUT", f"/cooperatives/{number}/areas/1", {"hectares": 500 + number})


def total(items, field="bags"):
    return sum(item[field] for item in items)


def shares(items):
    return [(each["cooperative_id"], each["bags"]) for each in items]


def kg_in_district(nutrient):
    parts = [each[nutrient] for each in timed("GET", "/coverage")["valleys"]]
    return sum(total(parts, field) for field in ["on_hand_kg", "sold_kg", "in_transit_kg"])


def receive_and_sell(shipment):
    path, copy = f"/cooperatives/{shipment['cooperative_id']}/entries", shipment["id"] % 2
    receipt = {"kind": "received", "shipment_id": shipment["id"], "bags": shipment["bags"]}
    call("POST", path, receipt, copy)
    call("POST", path, {"kind": "sold", "product_id": 1, "bags": 10}, copy)


def recall_and_restore(shipment):
    coverage, path = call("GET", "/coverage"), f"/shipments/{shipment['id']}"
    assert call("POST", f"{path}/recall", copy=1)["recalled"] == shipment["bags"]
    assert timed("POST", f"{path}/restore") == shipment
    assert call("GET", "/coverage") == coverage


def make_first_suggestions(listed):
    transfers = timed("GET", "/spare-bags")["transfers"]
    assert len(transfers) == listed and total(transfers) == total(transfers, "spare_bags")

    for suggested in transfers[:3]:
        asked = {field: suggested[field] for field in ["cooperative_id", "product_id", "bags"]}
        made = timed("POST", "/transfers", asked)["shipments"]
        assert shares(made) == shares(suggested["allocations"])
        recall_and_restore(made[0])


def run():
    set_up()
    timed("GET", f"/lots/preview?product_id=1&bags={LARGEST_LOT}")
    sent = timed("POST", "/lots", {"reference": "A", "product_id": 1, "bags": LARGEST_LOT})
    assert total(sent["shipments"]) == LARGEST_LOT and len(sent["shipments"]) == COOPERATIVES
    recall_and_restore(sent["shipments"][-1])

    # The district needs 4,002,000 bags, so everyone should now have about a quarter.
    covered = [each["bags"] / (4 * (500 + each["cooperative_id"])) for each in sent["shipments"]]
    assert max(covered) - min(covered) <= 1 / 2004

    with ThreadPoolExecutor(8) as clerks, ThreadPoolExecutor(2) as officers:
        entries = [clerks.submit(receive_and_sell, each) for each in sent["shipments"]]
        lots = [{"reference": f"B{n}", "product_id": 2, "bags": 50_000} for n in range(4)]
        divisions = [officers.submit(call, "POST", "/lots", lot, n % 2) for n, lot in enumerate(lots)]
        assert all(total(each.result()["shipments"]) == 50_000 for each in divisions)
        for each in entries:
            each.result()

    nitrogen = LARGEST_LOT * 23 + 200_000 * 9
    assert kg_in_district("nitrogen") == nitrogen

    # Half of the valleys plant, and their unsold bags can all help the rest.
    for number in range(1, VALLEYS // 2 + 1):
        call("PUT", f"/valleys/{number}", valley(number, -2))
    make_first_suggestions(COOPERATIVES // 2)
    assert kg_in_district("nitrogen") == nitrogen

    # What's still on the road to those that have planted is late, and nothing else is.
    for each in call("GET", "/coverage")["valleys"]:
        late = each["nitrogen"]["in_transit_kg"] if each["days_to_planting"] < 0 else 0
        assert each["nitrogen"]["late_kg"] == late
    assert len(timed("GET", "/shipments?is_late=true&limit=200")["items"]) == 200

    move = {"name": "store 1", "valley_id": VALLEYS, "travel_days": 3, "new_season": True}
    timed("PUT", "/cooperatives/1", move)
    assert kg_in_district("nitrogen") == nitrogen - 10 * 23

    preview = timed("GET", f"/lots/preview?product_id=2&bags={LARGEST_LOT}&nutrient=nitrogen")
    lot = {"reference": "D", "product_id": 2, "bags": LARGEST_LOT, "nutrient": "nitrogen"}
    made = timed("POST", "/lots", lot)["shipments"]
    assert total(made) == LARGEST_LOT and shares(made) == shares(preview["allocations"])


def run_with_announcements():
    # With ten times the nitrogen recommended, every announced bag is needed.
    maize = {"name": "Maize", "nitrogen_kg_per_ha": 920, "phosphorus_kg_per_ha": 46}
    call("PUT", "/crops/1", maize)
    nitrogen = kg_in_district("nitrogen")
    for number in range(6):
        letter = {"reference": f"letter {number}", "product_id": 1, "bags": LARGEST_LOT}
        timed("POST", "/announcements", {**letter, "expected_on": in_days(10 * number)})
    timed("PATCH", "/announcements/6", {"expected_on": in_days(55)})
    listed = timed("GET", "/announcements")["items"]
    assert [total(each["allocations"]) for each in listed] == [LARGEST_LOT] * 6
    parts = [each["nitrogen"] for each in timed("GET", "/coverage")["valleys"]]
    assert total(parts, "expected_kg") == 6 * LARGEST_LOT * 23

    # The first three givers have already sent theirs.
    make_first_suggestions(COOPERATIVES // 2 - 3)

    preview = timed("GET", f"/lots/preview?product_id=1&bags={LARGEST_LOT}&announcement_id=1")
    lot = {"reference": "E", "product_id": 1, "bags": LARGEST_LOT, "announcement_id": 1}
    made = timed("POST", "/lots", lot)["shipments"]
    assert total(made) == LARGEST_LOT and shares(made) == shares(preview["allocations"])
    assert total(call("GET", "/announcements")["items"], "outstanding") == 5 * LARGEST_LOT
    assert kg_in_district("nitrogen") == nitrogen + LARGEST_LOT * 23


def run_with_lots_waiting():
    # The lots come while no phosphorus is recommended, so they all stay at the depot.
    maize = {"name": "Maize", "nitrogen_kg_per_ha": 920}
    call("PUT", "/crops/1", {**maize, "phosphorus_kg_per_ha": 0})
    lots = [{"reference": f"F{n}", "product_id": 2, "bags": LARGEST_LOT} for n in range(WAITING_LOTS)]
    ids = [call("POST", "/lots", lot)["lot"]["id"] for lot in lots]
    call("PUT", "/crops/1", {**maize, "phosphorus_kg_per_ha": 460})

    shown = timed("GET", "/spare-bags")["lots"]
    assert [(each["lot_id"], each["bags"]) for each in shown] == [(id, LARGEST_LOT) for id in ids]
    made = timed("POST", f"/lots/{ids[-1]}/divide")["shipments"]
    assert shares(made) == shares(shown[-1]["allocations"])


def run_with_next_season():
    # Each cooperative sold 10 bags of urea, and store 50 is in the first valley, which has planted.
    nitrogen, entries = kg_in_district("nitrogen"), "/cooperatives/50/entries"
    timed("PUT", "/valleys/1", {**valley(1, 300), "new_season": True})
    nitrogen -= COOPERATIVES // VALLEYS * 10 * 23
    assert kg_in_district("nitrogen") == nitrogen

    sale = next(each for each in call("GET", entries)["items"] if each["kind"] == "sold")
    timed("POST", f"{entries}/{sale['id']}/void")
    timed("POST", entries, {"kind": "sold", "product_id": 1, "bags": 9, "season": 1})
    assert kg_in_district("nitrogen") == nitrogen + 23


servers = []
try:
    for port in PORTS:
        with open(f"{port}.log", "w") as log:
            settings = {**os.environ, "PORT": str(port), "ADMIN_TOKEN": TOKEN}
            servers.append(subprocess.Popen([os.environ["PROGRAM"]], env=settings, stderr=log))
        wait_until_up(port)
    run()
    run_with_announcements()
    run_with_lots_waiting()
    run_with_next_season()
finally:
    for server in servers:
        server.terminate()
        server.wait()
