#!/usr/bin/env python3
"""Runs two copies of the built program on one database, for a district of 1,000 cooperatives.

The stages share that district, in the order that check_district gives. Each says what it checks,
and what it needs the earlier ones to have left.
"""
import datetime
import json
import os
import subprocess
import time
import urllib.error
import urllib.parse
import urllib.request
from concurrent.futures import ThreadPoolExecutor

TOKEN = "the admin's token for this script"
PORTS = [int(os.environ["PORT"]), int(os.environ["PORT"]) + 1]
VALLEYS, COOPERATIVES, LARGEST_LOT = 50, 1000, 1_000_000
STORES = range(1, COOPERATIVES + 1)  # the cooperatives' ids
PAGE = 200  # the most items in one reply of a list

UREA, DAP, MAIZE = 1, 2, 1  # their ids
NITROGEN_KG = {UREA: 23, DAP: 9}  # in one bag
NITROGEN_KG_PER_HA, PHOSPHORUS_KG_PER_HA = 92, 46  # for maize, until a stage changes them
BAGS_SOLD = 10  # of urea, by each cooperative


def call(method, path, body=None, copy=0):
    request = urllib.request.Request(
        f"http://127.0.0.1:{PORTS[copy]}{path}",
        method=method,
        data=None if body is None else json.dumps(body).encode(),
        headers={"authorization": f"Bearer {TOKEN}", "content-type": "application/json"},
    )
    try:
        with urllib.request.urlopen(request, timeout=60) as reply:
            return json.load(reply)
    except urllib.error.HTTPError as refusal:
        raise AssertionError(f"{method} {path}: {refusal.code} {refusal.read()}") from None


def timed(method, path, body=None):
    began = time.monotonic()
    reply = call(method, path, body)
    print(f"{method} {path}: {time.monotonic() - began:.2f} s", flush=True)
    return reply


def wait_until_up(port):
    for _ in range(300):
        try:
            return urllib.request.urlopen(f"http://127.0.0.1:{port}/healthz", timeout=5).close()
        except OSError:
            time.sleep(0.1)
    raise AssertionError("the server didn't start")


def in_days(days):
    return str(datetime.date.today() + datetime.timedelta(days=days))


def valley(number, days_to_planting):
    return {"name": f"valley {number}", "plants_on": in_days(days_to_planting)}


def valley_of(store):
    return store % VALLEYS + 1


def cooperative(store, valley_id):
    return {"name": f"store {store}", "valley_id": valley_id, "travel_days": 3}


def hectares(store):
    return 500 + store


def urea_needed(store):
    return hectares(store) * NITROGEN_KG_PER_HA / NITROGEN_KG[UREA]


def maize(nitrogen, phosphorus):
    return {"name": "Maize", "nitrogen_kg_per_ha": nitrogen, "phosphorus_kg_per_ha": phosphorus}


def total(items, field="bags"):
    return sum(item[field] for item in items)


def shares(items):
    return [(each["cooperative_id"], each["bags"]) for each in items]


def nitrogen_in_district():
    parts = [each["nitrogen"] for each in timed("GET", "/coverage")["valleys"]]
    return sum(total(parts, field) for field in ["on_hand_kg", "sold_kg", "in_transit_kg"])


def receive_and_sell(shipment):
    path, copy = f"/cooperatives/{shipment['cooperative_id']}/entries", shipment["id"] % 2
    receipt = {"kind": "received", "shipment_id": shipment["id"], "bags": shipment["bags"]}
    call("POST", path, receipt, copy)
    call("POST", path, {"kind": "sold", "product_id": UREA, "bags": BAGS_SOLD}, copy)


def recall_and_restore(shipment):
    coverage, path = call("GET", "/coverage"), f"/shipments/{shipment['id']}"
    assert call("POST", f"{path}/recall", copy=1)["recalled"] == shipment["bags"]
    assert timed("POST", f"{path}/restore") == shipment
    assert call("GET", "/coverage") == coverage


def send_largest_lot(reference, **fields):
    """Previews a lot and enters it. Checks that all of it is sent, just as the preview showed."""
    fields["bags"] = LARGEST_LOT
    preview = timed("GET", f"/lots/preview?{urllib.parse.urlencode(fields)}")
    shipments = timed("POST", "/lots", {"reference": reference, **fields})["shipments"]
    assert total(shipments) == LARGEST_LOT and shares(shipments) == shares(preview["allocations"])
    return shipments


def make_first_suggestions(givers):
    """Checks that just these givers are listed, and that all of their spare bags could help.

    The first three then send theirs, as was shown. Returns the givers that are left.
    """
    transfers = timed("GET", "/spare-bags")["transfers"]
    assert [each["cooperative_id"] for each in transfers] == givers
    assert total(transfers) == total(transfers, "spare_bags")

    first = transfers[:3]
    for suggested in first:
        asked = {field: suggested[field] for field in ["cooperative_id", "product_id", "bags"]}
        made = timed("POST", "/transfers", asked)["shipments"]
        assert shares(made) == shares(suggested["allocations"])
        recall_and_restore(made[0])
    return givers[len(first):]


def set_up():
    """Adds a district with no bags, where any valley can be reached in time."""
    for name, nitrogen, phosphorus in [("Urea", 46, 0), ("DAP", 18, 46)]:
        label = {"bag_kg": 50, "nitrogen_percent": nitrogen, "phosphorus_percent": phosphorus}
        call("POST", "/products", {"name": name, **label})
    call("POST", "/crops", maize(NITROGEN_KG_PER_HA, PHOSPHORUS_KG_PER_HA))
    for number in range(1, VALLEYS + 1):
        call("POST", "/valleys", valley(number, 20 + number))
    for store in STORES:
        call("POST", "/cooperatives", cooperative(store, valley_of(store)))
        call("PUT", f"/cooperatives/{store}/areas/{MAIZE}", {"hectares": hectares(store)})


def check_largest_lot_is_shared_evenly():
    """Starts with no bags. The largest lot of urea is about a quarter of the district's need.

    Checks that it covers everyone equally, to within a bag, and that a recall of one shipment can
    be undone. Returns its shipments, which are all on the road.
    """
    shipments = send_largest_lot("A", product_id=UREA)
    assert len(shipments) == COOPERATIVES
    recall_and_restore(shipments[-1])

    covered = [each["bags"] / urea_needed(each["cooperative_id"]) for each in shipments]
    assert max(covered) - min(covered) <= 1 / min(map(urea_needed, STORES))
    return shipments


def check_writes_at_once_lose_no_bag(shipments):
    """Starts with no bags but these shipments of urea.

    Clerks receive them and sell BAGS_SOLD each, while officers enter lots of DAP, on both copies.
    Checks that every bag is counted. The DAP stays on the road.
    """
    lots = [{"reference": f"B{n}", "product_id": DAP, "bags": 50_000} for n in range(4)]
    with ThreadPoolExecutor(8) as clerks, ThreadPoolExecutor(2) as officers:
        entries = [clerks.submit(receive_and_sell, each) for each in shipments]
        divisions = [officers.submit(call, "POST", "/lots", lot, n % 2) for n, lot in enumerate(lots)]
        for lot, division in zip(lots, divisions):
            assert total(division.result()["shipments"]) == lot["bags"]
        for each in entries:
            each.result()

    sent = total(shipments) * NITROGEN_KG[UREA] + total(lots) * NITROGEN_KG[DAP]
    assert nitrogen_in_district() == sent


def check_planted_valleys_help_the_rest(planted):
    """Starts with unsold urea in every store, and everyone short.

    These valleys plant. Checks that each of their cooperatives is suggested as a giver, and that
    transfers lose no bag. Returns those that still have their spare bags.
    """
    nitrogen = nitrogen_in_district()
    for number in planted:
        call("PUT", f"/valleys/{number}", valley(number, -2))
    givers = make_first_suggestions([store for store in STORES if valley_of(store) in planted])
    assert nitrogen_in_district() == nitrogen
    return givers


def check_bags_for_planted_valleys_are_late():
    """Starts with no bag overdue, and over a page of shipments on the road to planted valleys.

    Checks that all of those bags are late, and no others.
    """
    for each in call("GET", "/coverage")["valleys"]:
        late = each["nitrogen"]["in_transit_kg"] if each["days_to_planting"] < 0 else 0
        assert each["nitrogen"]["late_kg"] == late
    assert len(timed("GET", f"/shipments?is_late=true&limit={PAGE}")["items"]) == PAGE


def check_move_starts_a_season(store, to_valley):
    """Starts with BAGS_SOLD sold by this store. Checks that just those stop counting."""
    nitrogen = nitrogen_in_district()
    timed("PUT", f"/cooperatives/{store}", {**cooperative(store, to_valley), "new_season": True})
    assert nitrogen_in_district() == nitrogen - BAGS_SOLD * NITROGEN_KG[UREA]


def check_lot_by_its_other_nutrient():
    """Starts with enough nitrogen lacking. Checks that the largest lot of DAP can go by that."""
    send_largest_lot("D", product_id=DAP, nutrient="nitrogen")


def check_largest_announcements(givers):
    """Starts with nothing announced, and spare bags at these givers alone.

    Checks that several of the largest lots are all expected, that suggestions still hold, and that
    a lot comes off its announcement.
    """
    # With ten times the nitrogen recommended, every announced bag is needed.
    call("PUT", f"/crops/{MAIZE}", maize(10 * NITROGEN_KG_PER_HA, PHOSPHORUS_KG_PER_HA))
    nitrogen, ids = nitrogen_in_district(), []
    for number in range(6):
        letter = {"reference": f"letter {number}", "product_id": UREA, "bags": LARGEST_LOT}
        made = timed("POST", "/announcements", {**letter, "expected_on": in_days(10 * number)})
        ids.append(made["id"])
    timed("PATCH", f"/announcements/{ids[-1]}", {"expected_on": in_days(55)})
    listed = timed("GET", "/announcements")["items"]
    assert [total(each["allocations"]) for each in listed] == [LARGEST_LOT] * len(ids)
    parts = [each["nitrogen"] for each in timed("GET", "/coverage")["valleys"]]
    assert total(parts, "expected_kg") == len(ids) * LARGEST_LOT * NITROGEN_KG[UREA]

    make_first_suggestions(givers)

    send_largest_lot("E", product_id=UREA, announcement_id=ids[0])
    outstanding = total(call("GET", "/announcements")["items"], "outstanding")
    assert outstanding == (len(ids) - 1) * LARGEST_LOT
    assert nitrogen_in_district() == nitrogen + LARGEST_LOT * NITROGEN_KG[UREA]


def check_waiting_lots_are_all_shown():
    """Starts with nothing at the depot, and leaves more than a page of the largest lots there.

    Checks that /spare-bags shows each of them, and that a divide sends what it showed.
    """
    # The lots come while no phosphorus is recommended, so they all stay at the depot.
    call("PUT", f"/crops/{MAIZE}", maize(10 * NITROGEN_KG_PER_HA, 0))
    lots = [{"reference": f"F{n}", "product_id": DAP, "bags": LARGEST_LOT} for n in range(PAGE + 10)]
    ids = [call("POST", "/lots", lot)["lot"]["id"] for lot in lots]
    call("PUT", f"/crops/{MAIZE}", maize(10 * NITROGEN_KG_PER_HA, 10 * PHOSPHORUS_KG_PER_HA))

    shown = timed("GET", "/spare-bags")["lots"]
    assert [(each["lot_id"], each["bags"]) for each in shown] == [(id, LARGEST_LOT) for id in ids]
    made = timed("POST", f"/lots/{ids[-1]}/divide")["shipments"]
    assert shares(made) == shares(shown[-1]["allocations"])


def check_corrected_sale_stays_in_its_season(number):
    """Starts with this valley planted, and BAGS_SOLD sold by each cooperative that began in it.

    Checks that its next season stops those counting. One sale is then corrected to a bag fewer,
    and only that bag counts again.
    """
    stores = [store for store in STORES if valley_of(store) == number]
    nitrogen = nitrogen_in_district() - len(stores) * BAGS_SOLD * NITROGEN_KG[UREA]
    timed("PUT", f"/valleys/{number}", {**valley(number, 300), "new_season": True})
    assert nitrogen_in_district() == nitrogen

    entries = f"/cooperatives/{stores[0]}/entries"
    sale = next(each for each in call("GET", entries)["items"] if each["kind"] == "sold")
    timed("POST", f"{entries}/{sale['id']}/void")
    timed("POST", entries, {"kind": "sold", "product_id": UREA, "bags": BAGS_SOLD - 1, "season": 1})
    assert nitrogen_in_district() == nitrogen + NITROGEN_KG[UREA]


def check_district():
    set_up()
    shipments = check_largest_lot_is_shared_evenly()
    check_writes_at_once_lose_no_bag(shipments)
    planted = range(1, VALLEYS // 2 + 1)
    givers = check_planted_valleys_help_the_rest(planted)
    check_bags_for_planted_valleys_are_late()

    # The move mustn't change who the later stages find as givers, or in the first valley.
    mover = next(store for store in STORES if store not in givers and valley_of(store) in planted[1:])
    check_move_starts_a_season(mover, to_valley=VALLEYS)
    check_lot_by_its_other_nutrient()
    check_largest_announcements(givers)
    check_waiting_lots_are_all_shown()
    check_corrected_sale_stays_in_its_season(planted[0])


servers = []
try:
    for port in PORTS:
        with open(f"{port}.log", "w") as log:
            settings = {**os.environ, "PORT": str(port), "ADMIN_TOKEN": TOKEN}
            servers.append(subprocess.Popen([os.environ["PROGRAM"]], env=settings, stderr=log))
        wait_until_up(port)
    check_district()
finally:
    for server in servers:
        server.terminate()
        server.wait()
