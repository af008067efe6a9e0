"""What the scripts share in which several benches claim the same repairs at once."""
import urllib.error

from support.client import call

PARTS = ["screen", "keyboard", "battery", "storage"]


def add_model(number):
    types = {part: f"Type {number // (1 + index % 3)}" for index, part in enumerate(PARTS)}
    return call("models/add", details={"name": f"Model {number}", "types": types})


def try_to_claim(offer):
    job = {"laptop_id": offer["laptop"]["id"], "faults": [move["part"] for move in offer["moves"]]}
    try:
        call("repairs/claim_repair", seen=job)
        return True
    except urllib.error.HTTPError as refusal:
        reason = refusal.read().decode()
        assert "has already claimed" in reason, reason
        return False


def check_tickets(tickets):
    moves = [move for ticket in tickets for move in ticket["moves"]]
    taken = [(it["origin"]["laptop"], it["part"]) for it in moves if "laptop" in it["origin"]]
    assert len({(donor["id"], part) for donor, part in taken}) == len(taken)
    assert not {donor["id"] for donor, _ in taken} & {it["laptop"]["id"] for it in tickets}
    assert all(donor["condition"]["is_wiped"] for donor, part in taken if part == "storage")


def race_for(benches, offers):
    """Three benches go for each offer, and just one gets it. Returns the tickets."""
    wins = sum(benches.map(try_to_claim, [offer for offer in offers for _ in range(3)]))
    tickets = call("tickets/open")
    assert wins == len(tickets) == len(offers)
    check_tickets(tickets)
    return tickets
