#!/usr/bin/env python3
"""A vendor that has just been given a new sequence of a large film lists its open notes."""
from concurrent.futures import ThreadPoolExecutor

from client import ADMIN, PORTS, all_items, call, call_promptly, serving, sign_up
from film import add_work, sql

TERMS = {
    "price_cents": 800_000,
    "included_rounds": 1,
    "extra_round_cents": 40_000,
    "cancel_percent_before_delivery": 10,
    "cancel_percent_after_delivery": 50,
}


def play():
    for name in ["Kite", "Lark"]:
        call(ADMIN, "/vendors", {"name": name})
    producer, supervisor = sign_up("producer"), sign_up("supervisor")
    vendor = sign_up("vendor", vendor_id=2)

    add_work("Chase", vendor_id=1, shots=4000, stages=5, notes=3)
    sql("analyze")  # as autovacuum would within a minute. What follows is too little to bring it back.

    call(producer, "/sequences", {"name": "Finale"})
    names = ["layout", "comp"]
    stages = [{"name": name, "terms": TERMS} for name in names]
    review = {"version": 1, "notes": [{"kind": "refinement", "text": "Fix it"}] * 9}
    for number in range(330):
        shot = f"fi_{number}"
        call(producer, "/sequences/2/shots", {"code": shot})
        awarded = call(producer, "/bids", {"shot": shot, "vendor_id": 2, "stages": stages})
        for name, stage_id in zip(names, awarded["stage_ids"]):
            call(vendor, "/deliveries", {"shot": shot, "stage": name, "media": "a.mov"})
            call(supervisor, f"/stages/{stage_id}/notes", review)

    path = "/open-notes?sequence_id=2"
    page = call_promptly(vendor, path)
    assert len(page["items"]) == 100 and page == call(vendor, "/open-notes")
    listed = [(note["stage_id"], note["number"]) for note in all_items(vendor, path)]
    assert listed == [(stage, number) for stage in range(20_001, 20_661) for number in range(1, 10)]

    with ThreadPoolExecutor(16) as pool:
        pages = pool.map(lambda _: call(vendor, path), range(16))
        call_promptly(producer, "/stages/1")
    assert list(pages) == [page] * 16


with serving(PORTS[:1]):
    play()
