"""What the largest_ scripts share. Each takes one stage to the limits, on a database of its own."""
from client import ADMIN, all_items, call, sign_up

MOST_CENTS = 10_000_000_000
LONGEST_TEXT = "\x01" * 2000  # JSON spells each of these characters in six bytes.

LARGEST_TERMS = {
    "price_cents": MOST_CENTS,
    "included_rounds": 1000,
    "extra_round_cents": MOST_CENTS,
    "cancel_percent_before_delivery": 100,
    "cancel_percent_after_delivery": 100,
}

# The flat price is low, so that it can't be mistaken for a quote.
QUOTED_TERMS = {**LARGEST_TERMS, "extra_round_cents": 1, "change_orders": True}


class Stage:
    """The first stage of the largest bid, and the people who work on it."""

    def __init__(self, terms):
        vendor_id = call(ADMIN, "/vendors", {"name": "Kite"})["id"]
        self.producer, self.supervisor = sign_up("producer"), sign_up("supervisor")
        self.vendor = sign_up("vendor", vendor_id=vendor_id)

        sequence_id = call(self.producer, "/sequences", {"name": "Chase"})["id"]
        self.sequence_path = f"/sequences/{sequence_id}"
        call(self.producer, f"{self.sequence_path}/shots", {"code": "ch_010"})

        stages = [{"name": f"{n:064}", "terms": terms} for n in range(100)]
        awarded = call(self.producer, "/bids", {"shot": "ch_010", "vendor_id": vendor_id, "stages": stages})
        self.name = stages[0]["name"]
        self.path = f"/stages/{awarded['stage_ids'][0]}"

    def delivery(self, answers=()):
        return {"shot": "ch_010", "stage": self.name, "media": "m" * 1000, "answers": list(answers)}

    def deliver(self, answers=()):
        return call(self.vendor, "/deliveries", self.delivery(answers))

    def give_notes(self, version, kind, count=1, text="Fix it"):
        notes = [{"kind": kind, "text": text}] * count
        return call(self.supervisor, f"{self.path}/notes", {"version": version, "notes": notes})

    def mark(self, note, kind):
        return call(self.supervisor, f"{self.path}/notes/{note}/kind", {"kind": kind})


def count_items(token, path):
    return len(all_items(token, path))
