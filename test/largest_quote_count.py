#!/usr/bin/env python3
"""Makes each of a stage's 1,000 notes a change order of its own. Cancelling withdraws the last."""
from client import PORTS, call, serving
from full_size import MOST_CENTS, QUOTED_TERMS, Stage, count_items

with serving(PORTS[:1]):
    stage = Stage(QUOTED_TERMS)
    producer, vendor, path = stage.producer, stage.vendor, stage.path
    stage.deliver()
    for number in range(1, 1001):
        stage.give_notes(1, "change_of_direction")
        call(vendor, f"{path}/rounds/{number}/quote", {"cents": MOST_CENTS, "notes": [number]})
        if number < 1000:
            call(producer, f"{path}/rounds/{number}/approve", {"cents": MOST_CENTS})

    assert stage.mark(1000, "refinement")["cost"] == "included"
    assert stage.mark(1000, "change_of_direction")["charge_cents"] == 1
    call(vendor, f"{path}/rounds/1000/quote", {"cents": MOST_CENTS, "notes": [1000]})

    assert count_items(vendor, f"{path}/rounds") == 1000
    assert count_items(producer, "/open-notes") == count_items(vendor, "/open-notes") == 1000
    call(producer, f"{path}/cancel", {})
    call(vendor, f"{path}/invoice", {"total_cents": 1000 * MOST_CENTS})
