#!/usr/bin/env python3
"""Opens a depot that was saved by the last release in which no part could be taken out.

Four screens were delivered: one is fitted in DONE, one is promised to OPEN, and one is written off.
WRECK is beyond repair. BARE was checked in with no screen or battery, and STUCK needs every part.
"""
from support.client import call, restore, serving

WRECK = 3


def source(move):
    origin = move["origin"]
    return origin["loose"]["crate"] if "loose" in origin else origin["laptop"]["serial"]


def check_plan():
    """These are the answers that the release which saved it gave."""
    offers = call("bench/list", search="", page=1)["offers"]
    assert [(it["laptop"]["serial"], list(map(source, it["moves"]))) for it in offers] == [
        ("BARE", ["S1", "WRECK"])
    ]
    assert [(it["part"], it["short"], it["spare"]) for it in call("shortages/list")] == [
        ("screen", 1, 0),
        ("battery", 1, 0),
        ("storage", 1, 0),
    ]


restore("old_deliveries.tar.gz")

with serving():
    check_plan()
    sheet = call("deliveries/sheet", id=1)
    assert sheet["delivery"]["tally"] == {"free": 1, "promised": 1, "fitted": 1, "written_off": 1}
    assert [it["event"] for it in sheet["history"][1:]] == ["promised", "fitted", "promised", "recorded"]
    assert call("take_outs/take_out", id=WRECK, part="keyboard", crate="k1") == 2

with serving():
    check_plan()
    assert call("inventory/sheet", id=WRECK)["parts"]["keyboard"]["state"] == "missing"
    assert call("deliveries/sheet", id=2)["history"][0]["laptop"]["serial"] == "WRECK"
