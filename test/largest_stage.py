#!/usr/bin/env python3
"""Takes the largest stage that the limits allow from its bid to its payment. Two copies of the server
share the database, and at the end they race to invoice and to pay it."""
from concurrent.futures import ThreadPoolExecutor

from client import PORTS, call, send, serving
from full_size import LARGEST_TERMS, LONGEST_TEXT, MOST_CENTS, Stage, count_items


def race(token, path, body):
    with ThreadPoolExecutor(6) as pool:
        statuses = pool.map(lambda i: send(token, path, body, PORTS[i % 2])[0], range(6))
    statuses = sorted(statuses)
    assert statuses == [201] + [409] * 5, (path, statuses)


with serving(PORTS):
    stage = Stage(LARGEST_TERMS)
    producer, vendor, path = stage.producer, stage.vendor, stage.path
    for _ in range(499):
        stage.deliver()

    for number in range(1, 11):
        stage.give_notes(499, "change_of_direction", 100, LONGEST_TEXT)
        if number < 10:
            call(producer, f"{path}/rounds/{number}/approve", {})
    stage.deliver(range(1, 1001))
    assert send(vendor, "/deliveries", stage.delivery())[1]["code"] == "too_many_versions"
    assert stage.mark(1000, "vendor_error")["cost"] == "chargeable"

    assert count_items(producer, "/open-notes") == 1000
    assert count_items(vendor, f"{path}/notes") == 1000
    assert count_items(vendor, f"{path}/versions") == 500
    assert count_items(vendor, "/stages") == 100

    call(producer, f"{path}/cancel", {})
    call(producer, f"{path}/rounds/10/decline", {})
    race(vendor, f"{path}/invoice", {"total_cents": 10 * MOST_CENTS})
    race(producer, f"{path}/payment", {"reference": "wire 1"})
    forecast = call(producer, f"{stage.sequence_path}/forecast")
    assert forecast["paid_cents"] == 10 * MOST_CENTS, forecast
    assert forecast["likely_final_cents"] == 109 * MOST_CENTS, forecast
