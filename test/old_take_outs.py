#!/usr/bin/env python3
"""Opens a depot that was saved by the last release in which only its technician could stop a drive.

A's repair is open, with E's storage. D has storage to spare, and F's has been taken out. Three more
laptops wait for storage, whose cards that release gave as NVMe, eMMC 32 and mSATA.
"""
from support.client import call, restore, serving


def shortages():
    return [(it["part_type"], it["short"]) for it in call("shortages/list")]


restore("old_take_outs.tar.gz")

with serving():
    assert shortages() == [("eMMC 32", 1), ("mSATA", 1), ("NVMe", 1)]
    [ticket] = call("tickets/open")
    assert ticket["unwiped"] == []
    call("bad_parts/report", seen=ticket["claimed"], part="storage", problem="not_wiped")
    call("deliveries/report_unwiped", seen={"delivery_id": 1, "so_far": 0})

with serving():
    [ticket] = call("tickets/open")
    assert [(it["who"], it["drive"]) for it in ticket["unwiped"]] == [("Admin", {"donor": "E"})]
    assert ticket["moves"][0]["origin"]["laptop"]["serial"] == "D"
    assert call("deliveries/sheet", id=1)["delivery"]["tally"]["written_off"] == 1
