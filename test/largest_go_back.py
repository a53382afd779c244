#!/usr/bin/env python3
"""Goes back from the last version that a stage can hold to its first, and invoices that."""
from client import PORTS, call, serving
from full_size import LARGEST_TERMS, MOST_CENTS, Stage

with serving(PORTS[:1]):
    stage = Stage(LARGEST_TERMS)
    stage.deliver()
    call(stage.supervisor, f"{stage.path}/accept", {"version": 1})
    for _ in range(499):
        stage.deliver()
    call(stage.supervisor, f"{stage.path}/accept", {"version": 1, "instead_of": 500})
    call(stage.vendor, f"{stage.path}/invoice", {"total_cents": MOST_CENTS})
