#!/usr/bin/env python3
"""Runs two copies of the built server on one database, and takes the largest stage that the limits
allow from its bid to its payment. At the end, the copies race to invoice and to pay it. Two more
full stages give a round back and go back to their first version, and two have the largest change
order and many change orders. Notes are re-marked along the way."""
from concurrent.futures import ThreadPoolExecutor

from client import ADMIN, PORTS, all_items, call, send, serving, sign_up

MOST_CENTS = 10_000_000_000


def count_items(token, path):
    return len(all_items(token, path))


def race(token, path, body):
    with ThreadPoolExecutor(6) as pool:
        statuses = pool.map(lambda i: send(token, path, body, PORTS[i % 2])[0], range(6))
    statuses = sorted(statuses)
    assert statuses == [201] + [409] * 5, (path, statuses)


def mark(supervisor, path, note, kind):
    return call(supervisor, f"{path}/notes/{note}/kind", {"kind": kind})


def give_back(producer, supervisor, vendor, delivery):
    """Cancelling checks each of 500 refinements against every version and every later round."""
    def give(version, kind, count):
        notes = [{"kind": kind, "text": "Fix it"}] * count
        return call(supervisor, "/stages/2/notes", {"version": version, "notes": notes})

    call(vendor, "/deliveries", delivery)
    give(1, "vendor_error", 1)
    for _ in range(5):
        give(1, "refinement", 100)
    call(vendor, "/deliveries", {**delivery, "answers": [1]})
    for version in range(2, 500):
        answers = give(version, "change_of_direction", 1)["notes"]
        call(vendor, "/deliveries", {**delivery, "answers": answers})

    assert mark(supervisor, "/stages/2", 501, "vendor_error")["cost"] == "included"
    call(producer, "/stages/2/cancel", {"fee_cents": MOST_CENTS})
    assert call(vendor, "/stages/2/rounds")["items"][0]["cost"] == "free"
    standing = call(vendor, "/stages/2/waive-fee", {})
    assert (standing["base_cents"], standing["pending_rounds"]) == (0, 498), standing


def go_back(supervisor, vendor, delivery):
    call(vendor, "/deliveries", delivery)
    call(supervisor, "/stages/3/accept", {"version": 1})
    for _ in range(499):
        call(vendor, "/deliveries", delivery)
    call(supervisor, "/stages/3/accept", {"version": 1, "instead_of": 500})
    call(vendor, "/stages/3/invoice", {"total_cents": MOST_CENTS})


def quote_every_note(producer, supervisor, vendor, delivery):
    """One change order has all 1,000 notes."""
    path, numbers = "/stages/101", list(range(1000, 0, -1))
    call(vendor, "/deliveries", delivery)
    notes = [{"kind": "change_of_direction", "text": "\x01" * 2000}] * 100
    for _ in range(10):
        call(supervisor, f"{path}/notes", {"version": 1, "notes": notes})

    too_many = {"cents": 1, "notes": [1, 2] * 10_000}
    assert send(vendor, f"{path}/rounds/1/quote", too_many)[1]["code"] == "wrong_notes"
    call(vendor, f"{path}/rounds/1/quote", {"cents": MOST_CENTS, "notes": numbers})
    assert mark(supervisor, path, 1000, "refinement")["quote_cents"] == MOST_CENTS
    assert call(vendor, "/open-notes")["items"][0]["waiting_for"] == "approval"
    assert count_items(vendor, "/open-notes") == 1000
    assert send(vendor, "/deliveries", {**delivery, "answers": numbers})[1]["code"] == "not_approved"
    call(producer, f"{path}/rounds/1/approve", {"cents": MOST_CENTS})
    call(vendor, "/deliveries", {**delivery, "answers": numbers})
    assert call(producer, f"{path}/cancel", {})["approved_cents"] == MOST_CENTS


def quote_every_round(producer, supervisor, vendor, delivery):
    """Each note is a change order of its own, and cancelling withdraws the last."""
    path, note = "/stages/102", {"kind": "change_of_direction", "text": "Exit left"}
    call(vendor, "/deliveries", delivery)
    for number in range(1, 1001):
        call(supervisor, f"{path}/notes", {"version": 1, "notes": [note]})
        call(vendor, f"{path}/rounds/{number}/quote", {"cents": MOST_CENTS, "notes": [number]})
        if number < 1000:
            call(producer, f"{path}/rounds/{number}/approve", {"cents": MOST_CENTS})

    assert mark(supervisor, path, 1000, "refinement")["cost"] == "included"
    assert mark(supervisor, path, 1000, "change_of_direction")["charge_cents"] == 1
    call(vendor, f"{path}/rounds/1000/quote", {"cents": MOST_CENTS, "notes": [1000]})

    assert count_items(vendor, f"{path}/rounds") == 1000
    assert count_items(producer, "/open-notes") == count_items(vendor, "/open-notes") == 1000
    call(producer, f"{path}/cancel", {})
    call(vendor, f"{path}/invoice", {"total_cents": 1000 * MOST_CENTS})


def play():
    vendor_id = call(ADMIN, "/vendors", {"name": "Kite"})["id"]
    producer, supervisor = sign_up("producer"), sign_up("supervisor")
    vendor = sign_up("vendor", vendor_id=vendor_id)
    call(producer, "/sequences", {"name": "Chase"})
    call(producer, "/sequences/1/shots", {"code": "ch_010"})
    terms = {
        "price_cents": MOST_CENTS,
        "included_rounds": 1000,
        "extra_round_cents": MOST_CENTS,
        "cancel_percent_before_delivery": 100,
        "cancel_percent_after_delivery": 100,
    }
    stages = [{"name": f"{n:064}", "terms": terms} for n in range(100)]
    call(producer, "/bids", {"shot": "ch_010", "vendor_id": vendor_id, "stages": stages})

    delivery = {"shot": "ch_010", "stage": stages[0]["name"], "media": "m" * 1000}
    for _ in range(499):
        call(vendor, "/deliveries", delivery)

    # JSON spells each of these characters in six bytes.
    notes = [{"kind": "change_of_direction", "text": "\x01" * 2000}] * 100
    for number in range(1, 11):
        call(supervisor, "/stages/1/notes", {"version": 499, "notes": notes})
        if number < 10:
            call(producer, f"/stages/1/rounds/{number}/approve", {})
    call(vendor, "/deliveries", {**delivery, "answers": list(range(1, 1001))})
    assert send(vendor, "/deliveries", delivery)[1]["code"] == "too_many_versions"
    assert mark(supervisor, "/stages/1", 1000, "vendor_error")["cost"] == "chargeable"

    assert count_items(producer, "/open-notes") == 1000
    assert count_items(vendor, "/stages/1/notes") == 1000
    assert count_items(vendor, "/stages/1/versions") == 500
    assert count_items(vendor, "/stages") == 100

    call(producer, "/stages/1/cancel", {})
    call(producer, "/stages/1/rounds/10/decline", {})
    race(vendor, "/stages/1/invoice", {"total_cents": 10 * MOST_CENTS})
    race(producer, "/stages/1/payment", {"reference": "wire 1"})
    forecast = call(producer, "/sequences/1/forecast")
    assert forecast["paid_cents"] == 10 * MOST_CENTS, forecast
    assert forecast["likely_final_cents"] == 109 * MOST_CENTS, forecast

    give_back(producer, supervisor, vendor, {**delivery, "stage": stages[1]["name"]})
    go_back(supervisor, vendor, {**delivery, "stage": stages[2]["name"]})

    terms = {**terms, "extra_round_cents": 1, "change_orders": True}
    stages = [{"name": name, "terms": terms} for name in ["one", "many"]]
    call(producer, "/bids", {"shot": "ch_010", "vendor_id": vendor_id, "stages": stages})
    quote_every_note(producer, supervisor, vendor, {**delivery, "stage": "one"})
    quote_every_round(producer, supervisor, vendor, {**delivery, "stage": "many"})


with serving(PORTS):
    play()
