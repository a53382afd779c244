#!/usr/bin/env python3
"""Quotes, approves and answers one change order that has all 1,000 notes of its stage."""
from client import PORTS, call, send, serving
from full_size import LONGEST_TEXT, MOST_CENTS, QUOTED_TERMS, Stage, count_items

with serving(PORTS[:1]):
    stage = Stage(QUOTED_TERMS)
    producer, vendor, path = stage.producer, stage.vendor, stage.path
    numbers = list(range(1000, 0, -1))
    stage.deliver()
    for _ in range(10):
        stage.give_notes(1, "change_of_direction", 100, LONGEST_TEXT)

    too_many = {"cents": 1, "notes": [1, 2] * 10_000}
    assert send(vendor, f"{path}/rounds/1/quote", too_many)[1]["code"] == "wrong_notes"
    call(vendor, f"{path}/rounds/1/quote", {"cents": MOST_CENTS, "notes": numbers})
    assert stage.mark(1000, "refinement")["quote_cents"] == MOST_CENTS
    assert call(vendor, "/open-notes")["items"][0]["waiting_for"] == "approval"
    assert count_items(vendor, "/open-notes") == 1000
    assert send(vendor, "/deliveries", stage.delivery(numbers))[1]["code"] == "not_approved"

    call(producer, f"{path}/rounds/1/approve", {"cents": MOST_CENTS})
    stage.deliver(numbers)
    assert call(producer, f"{path}/cancel", {})["approved_cents"] == MOST_CENTS
