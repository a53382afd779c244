#!/usr/bin/env python3
"""Gives a round back on a full stage. Cancelling checks each of that round's refinements, nearly 500,
against every version and every later round."""
from client import PORTS, call, serving
from full_size import LARGEST_TERMS, MOST_CENTS, Stage

with serving(PORTS[:1]):
    stage = Stage(LARGEST_TERMS)
    stage.deliver()
    stage.give_notes(1, "vendor_error")
    for _ in range(5):
        stage.give_notes(1, "refinement", 100)
    stage.deliver([1])
    for version in range(2, 500):
        stage.deliver(stage.give_notes(version, "change_of_direction")["notes"])

    assert stage.mark(501, "vendor_error")["cost"] == "included"
    call(stage.producer, f"{stage.path}/cancel", {"fee_cents": MOST_CENTS})
    assert call(stage.vendor, f"{stage.path}/rounds")["items"][0]["cost"] == "free"
    standing = call(stage.vendor, f"{stage.path}/waive-fee", {})
    assert (standing["base_cents"], standing["pending_rounds"]) == (0, 498), standing
