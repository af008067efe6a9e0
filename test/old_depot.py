#!/usr/bin/env python3
"""Opens a depot that was saved by the last release without loose parts, and goes on working in it.

WRECK is beyond repair. Its storage went to HELD, which was then held back, and its keyboard went
to DONE. Its screen is promised to OPEN. NEXT needs a battery and storage, and FIX a battery.
"""
from support.client import call, restore, serving

WRECK, OPEN = 1, 4


def donors(repair):
    return [(move["part"], move["origin"]["laptop"]["serial"]) for move in repair["moves"]]


def fates():
    lines = call("inventory/sheet", id=WRECK)["parts"].values()
    return [(line["state"], line["other"]["laptop"]["serial"]) for line in lines if line.get("other")]


def check_plan():
    """These are the answers that the release which saved it gave."""
    offers = call("bench/list", search="", page=1)["offers"]
    assert [(it["laptop"]["serial"], donors(it)) for it in offers] == [("HELD", [("storage", "FIX")])]
    assert [(it["part"], it["short"], it["spare"]) for it in call("shortages/list")] == [
        ("storage", 1, 0)
    ]


restore("old_depot.tar.gz")

with serving():
    check_plan()
    assert fates() == [("promised", "OPEN"), ("given", "DONE"), ("given", "HELD")]
    [ticket] = call("tickets/open")
    assert (ticket["laptop"]["id"], donors(ticket)) == (OPEN, [("screen", "WRECK")])
    call("repairs/finish", seen=ticket["claimed"])

with serving():
    check_plan()
    assert fates() == [("given", "OPEN"), ("given", "DONE"), ("given", "HELD")]
