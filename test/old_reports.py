#!/usr/bin/env python3
"""Opens a depot that was saved by the last release before spelling moved to share/spelling.stet.

Ñ1's repair is open, with D's storage, since E's was reported as not wiped. D's screen has been taken
out, and B needs a screen.
"""
import urllib.error

from support.client import call, restore, serving

restore("old_reports.tar.gz")

with serving():
    [offer] = call("bench/list", search="", page=1)["offers"]
    assert (offer["laptop"]["serial"], offer["moves"][0]["origin"]["laptop"]["serial"]) == ("B", "E")
    [ticket] = call("tickets/open")
    assert [(it["who"], it["drive"]) for it in ticket["unwiped"]] == [("Admin", {"donor": "E"})]

    details = call("inventory/sheet", id=ticket["laptop"]["id"])["record"]["details"]
    try:
        call("laptops/check_in", details={**details, "serial": "ñ1"})
        raise SystemExit("Ñ1 was checked in twice.")
    except urllib.error.HTTPError as refusal:
        assert "Ñ1 is already checked in, in crate RÍO 1." in refusal.read().decode()

    call("repairs/finish", seen=ticket["claimed"])

with serving():
    parts = call("inventory/sheet", id=2)["parts"]
    assert (parts["screen"]["state"], parts["storage"]["state"]) == ("missing", "given")
