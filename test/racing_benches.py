#!/usr/bin/env python3
"""Has several benches race for the same repairs on the built server, in a small depot.

Every laptop needs a screen and storage, and there are only enough for the first 20, so the same
repairs are proposed whichever claim comes first. slow/large_depot.py races in the largest depot.
"""
from concurrent.futures import ThreadPoolExecutor

from support.benches import PARTS, add_model, race_for
from support.client import call, serving

NEEDED = ["screen", "storage"]
PATIENTS, WRECKS, LOOSE = 25, 15, 5


def check_in(serial, model_id, faults=(), is_wiped=True, is_beyond_repair=False):
    parts = {part: "faulty" if part in faults else "working" for part in PARTS}
    condition = {"parts": parts, "is_wiped": is_wiped, "is_beyond_repair": is_beyond_repair}
    details = {"serial": serial, "model_id": model_id, "crate": "C1", "condition": condition}
    call("laptops/check_in", details=details)


def deliver(part):
    details = {"part": part, "part_type": "Type 0", "count": LOOSE, "crate": "S1", "is_wiped": True}
    return call("deliveries/record", details=details)


with serving(), ThreadPoolExecutor(8) as benches:
    model = add_model(0)
    for number in range(PATIENTS):
        check_in(f"A{number}", model, faults=NEEDED)
    for number in range(WRECKS):
        check_in(f"D{number}", model, is_beyond_repair=True)
    check_in("UNWIPED", model, faults=["screen"], is_wiped=False, is_beyond_repair=True)
    deliveries = [deliver(part) for part in NEEDED]

    race_for(benches, call("bench/list", search="", page=1)["offers"])

    totals = call("bench/list", search="", page=1)["totals"]
    assert totals == {"proposed": 0, "on_benches": 20, "waiting": 5, "repaired": 0}, totals
    for delivery_id in deliveries:
        tally = call("deliveries/sheet", id=delivery_id)["delivery"]["tally"]
        assert tally == {"free": 0, "promised": LOOSE, "fitted": 0, "written_off": 0}, tally
