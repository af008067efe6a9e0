#!/usr/bin/env python3
"""Fills the built server with a large depot, and has several benches race for the same repairs.

It takes over a minute, so the gate leaves it out. Run `stet build && slow/large_depot.py`.
"""
import os
import pathlib
import random
import sys
import tempfile
import time
import urllib.error
from concurrent.futures import ThreadPoolExecutor

PROJECT = pathlib.Path(__file__).resolve().parent.parent
sys.path.insert(0, str(PROJECT / "test"))
from support.benches import PARTS, add_model, race_for, try_to_claim
from support.client import call, serving

LAPTOPS = 10_000
NEW_LAPTOPS = 4
DELIVERIES = 2_000
REPORTS = 20


def random_laptop(dice, number, models):
    condition = {
        "parts": {part: "faulty" if dice.random() < 0.4 else "working" for part in PARTS},
        "is_wiped": dice.random() < 0.5,
        "is_beyond_repair": dice.random() < 0.1,
    }
    model_id = dice.choice(models)
    return {"serial": f"S{number}", "model_id": model_id, "crate": "C1", "condition": condition}


def check_shortages():
    started = time.monotonic()
    cards = call("shortages/list")
    print(f"The shortages took {time.monotonic() - started:.2f} s.")
    assert all(0 < card["short"] == len(card["waiting"]) - card["spare"] for card in cards)
    named = {laptop["id"] for card in cards for laptop in card["waiting"]}
    assert len(named) == call("bench/list", search="", page=1)["totals"]["waiting"] > 0


def finish_and_hold_back(ticket):
    laptop_id = ticket["laptop"]["id"]
    if ticket["needs_wiping"]:
        call("laptops/mark_wiped", seen=call("inventory/sheet", id=laptop_id)["record"])
    call("repairs/finish", seen=ticket["claimed"])
    repaired = call("holds/repaired", id=laptop_id)
    was = repaired["condition"]
    change = {"was": was, "now": {**was, "is_wiped": False}}
    started = time.monotonic()
    call("holds/hold_back", seen=repaired["claimed"], change=change)
    took = time.monotonic() - started
    assert call("inventory/sheet", id=laptop_id)["status"] == "needs_wiping"
    return took


def timed(export, **arguments):
    started = time.monotonic()
    answer = call(export, **arguments)
    print(f"{export} took {time.monotonic() - started:.2f} s.")
    return answer


def deliver(number):
    details = {"part": PARTS[number % 4], "part_type": "Type 0", "count": 500, "crate": f"L{number}"}
    return call("deliveries/record", details={**details, "is_wiped": True, "note": "n" * 500})


def use_loose_parts(benches):
    """The laptops of a new model have no salvage, and have to share 500 screens."""
    list(benches.map(deliver, range(DELIVERIES)))
    model_id = add_model(99)
    details = {"part": "screen", "part_type": "Type 99", "count": 500, "crate": "NEW"}
    delivery_id = timed("deliveries/record", details=details)
    parts = {part: "faulty" if part == "screen" else "working" for part in PARTS}
    condition = {"parts": parts, "is_wiped": True, "is_beyond_repair": False}
    for number in range(NEW_LAPTOPS):
        laptop = {"serial": f"N{number}", "model_id": model_id, "crate": "NEW", "condition": condition}
        call("laptops/check_in", details=laptop)

    offers = timed("bench/list", search="new", page=1)["offers"]
    assert sum(benches.map(try_to_claim, offers * 2)) == NEW_LAPTOPS
    claimed = call("tickets/for_laptop", id=offers[0]["laptop"]["id"])["claimed"]
    timed("bad_parts/report", seen=claimed, part="screen", problem="faulty")
    for so_far in range(1, 500 - NEW_LAPTOPS):
        seen = {"delivery_id": delivery_id, "so_far": so_far}
        call("deliveries/write_off", seen=seen, count=1, reason="r" * 500)

    tally = timed("deliveries/sheet", id=delivery_id)["delivery"]["tally"]
    assert tally == {"free": 0, "promised": NEW_LAPTOPS, "fitted": 0, "written_off": 500 - NEW_LAPTOPS}
    assert timed("deliveries/list", asked={"page_size": 1000})["total"] == DELIVERIES + 1 + len(PARTS)
    check_shortages()


def stop_drives():
    """A laptop of a new model is given one drive after another, and only the last of 500 is wiped."""
    model_id = add_model(999)
    details = {"part": "storage", "part_type": "Type 999", "count": 500, "crate": "c" * 40}
    delivery_id = call("deliveries/record", details={**details, "is_wiped": True})
    parts = {part: "faulty" if part == "storage" else "working" for part in PARTS}
    condition = {"parts": parts, "is_wiped": True, "is_beyond_repair": False}
    serial = "UY\u200bñ\x1d1"
    laptop = {"serial": serial, "model_id": model_id, "crate": "C1", "condition": condition}
    laptop_id = call("laptops/check_in", details=laptop)
    assert timed("inventory/list", asked={"search": serial})["total"] == 1
    [offer] = timed("bench/list", search=serial, page=1)["offers"]
    assert try_to_claim(offer)

    for _ in range(REPORTS):
        claimed = call("tickets/for_laptop", id=laptop_id)["claimed"]
        call("bad_parts/report", seen=claimed, part="storage", problem="not_wiped")

    assert len(timed("tickets/for_laptop", id=laptop_id)["unwiped"]) == REPORTS
    for so_far in range(REPORTS, 499):
        call("deliveries/report_unwiped", seen={"delivery_id": delivery_id, "so_far": so_far})

    tally = call("deliveries/sheet", id=delivery_id)["delivery"]["tally"]
    assert tally == {"free": 0, "promised": 1, "fitted": 0, "written_off": 499}


def try_to_take_out(laptop_id, part):
    try:
        return call("take_outs/take_out", id=laptop_id, part=part, crate="c" * 40)
    except urllib.error.HTTPError as refusal:
        reason = refusal.read().decode()
        assert "has already been taken out" in reason, reason
        return None


def strip_a_laptop(benches, laptop_id):
    """Two benches go for each part but the screen."""
    timed("take_outs/take_out", id=laptop_id, part="screen", crate="S1")
    made = list(filter(None, benches.map(try_to_take_out, [laptop_id] * 6, PARTS[1:] * 2)))
    assert sorted(call("deliveries/sheet", id=it)["delivery"]["part"] for it in made) == sorted(PARTS[1:])
    sheet = timed("inventory/sheet", id=laptop_id)
    assert [line["state"] for line in sheet["parts"].values()] == ["missing"] * 4
    assert sum("loose" in deed for deed in timed("inventory/history", id=laptop_id)) == 4


def run(benches):
    dice, models = random.Random(1), [add_model(number) for number in range(6)]
    laptops = [random_laptop(dice, number, models) for number in range(LAPTOPS - NEW_LAPTOPS - 2)]
    list(benches.map(lambda details: call("laptops/check_in", details=details), laptops))

    started = time.monotonic()
    offers = call("bench/list", search="", page=1)["offers"]
    print(f"The bench list for {len(laptops)} laptops took {time.monotonic() - started:.2f} s.")

    tickets = race_for(benches, offers)
    assert len(tickets) == 20

    print(f"The slowest hold took {max(map(finish_and_hold_back, tickets)):.2f} s.")
    assert call("bench/list", search="", page=1)["totals"]["repaired"] == 20
    check_shortages()
    condition = {"parts": dict.fromkeys(PARTS, "working"), "is_wiped": True, "is_beyond_repair": True}
    wreck = {"serial": "WRECK", "model_id": models[0], "crate": "C1", "condition": condition}
    strip_a_laptop(benches, call("laptops/check_in", details=wreck))
    use_loose_parts(benches)
    stop_drives()


port = os.environ.setdefault("PORT", "8089")
os.environ.update(PROGRAM=str(PROJECT / "tmp/main"), URL=f"http://127.0.0.1:{port}")
with tempfile.TemporaryDirectory() as folder:
    os.chdir(folder)
    os.environ["DATA"] = "data"
    with serving(), ThreadPoolExecutor(8) as pool:
        run(pool)
