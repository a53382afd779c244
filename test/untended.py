#!/usr/bin/env python3
"""Every list has to come promptly, with any filters, however wrong Postgres is about the tables.
For each past below, Postgres takes its statistics and plans each request. Then the film grows by
over 22,000 stages, with autovacuum off, and the requests are timed."""
from itertools import product

from client import ADMIN, PORTS, all_items, call, call_promptly, next_path, serving, sign_up
from film import add_work, sql

TABLES = ["sequence", "shot", "stage", "version", "round", "note"]


def never_analyzed():
    add_work("Pilot", vendor_id=1, shots=1, stages=1, notes=1)


def one_stage():
    never_analyzed()
    sql("analyze")


def no_notes():
    add_work("Pilot", vendor_id=1, shots=1, stages=100, notes=0)
    sql("vacuum analyze")


def one_vendor():
    add_work("Pilot", vendor_id=1, shots=1000, stages=5, notes=3)
    sql("analyze")


def all_settled():
    add_work("Pilot", vendor_id=1, shots=50, stages=5, notes=3, sequences=20)
    sql("update note set status = 'resolved'; update stage set status = 'paid'; vacuum analyze")


def grow():
    add_work("Chase", vendor_id=1, shots=4000, stages=5, notes=3)
    add_work("Finale", vendor_id=2, shots=330, stages=2, notes=9)
    add_work("Montage", vendor_id=3, shots=10, stages=2, notes=1, sequences=100)
    add_work("Epic", vendor_id=1, shots=1, stages=1, notes=1000)


def with_filters(path, *choices):
    """The path with every combination of one or none of each list's filters."""
    for chosen in product(*([None] + filters for filters in choices)):
        yield f"{path}?{'&'.join(filter(None, chosen))}"


def requests(producer, vendors, sequence_ids, stage_id):
    # Nothing has the id 999, or a pending charge, or is payable. Those are the longest searches.
    by_sequence = [f"sequence_id={id}" for id in sequence_ids + [999]]
    by_vendor = ["vendor_id=1", "vendor_id=2"]
    by_shot = [f"shot={sequence_ids[-1]}_1"]
    by_status = ["status=payable", "status=in_revision&status=paid"]
    paths = [
        *with_filters("/open-notes", by_sequence, by_vendor),
        *with_filters("/stages", by_sequence, by_vendor, by_shot, by_status, ["has_pending_charge=true"]),
    ]
    yield from product([producer] + vendors, paths)

    of_stage = [f"/stages/{stage_id}{part}" for part in ["", "/versions", "/rounds", "/notes"]]
    yield from product([producer, vendors[0]], of_stage)

    of_sequences = [f"/sequences/{id}/{part}" for id in sequence_ids for part in ["shots", "forecast"]]
    yield from product([producer], ["/sequences", "/forecasts"] + of_sequences)


def play():
    sql("".join(f"alter table {table} set (autovacuum_enabled = off);" for table in TABLES))
    for name in ["Kite", "Lark", "Wren"]:
        call(ADMIN, "/vendors", {"name": name})
    producer = sign_up("producer")
    vendors = [sign_up("vendor", vendor_id=id) for id in [1, 2]]

    for past in [never_analyzed, one_stage, no_notes, one_vendor, all_settled]:
        print(f"After {past.__name__}:", flush=True)
        sql("set client_min_messages = warning; truncate sequence restart identity cascade")
        past()

        # Postgres may keep a statement's plan from its sixth use on.
        for token, path in requests(producer, vendors, [1], 1):
            for _ in range(6):
                call(token, path)

        grow()
        ids = {sequence["name"]: sequence["id"] for sequence in all_items(producer, "/sequences")}
        sequence_ids = [ids["Chase 1"], ids["Finale 1"]]
        [epic] = call(producer, f"/stages?sequence_id={ids['Epic 1']}")["items"]
        for token, path in requests(producer, vendors, sequence_ids, epic["id"]):
            page = call_promptly(token, path)
            if page.get("next"):
                call_promptly(token, next_path(path, page))

        for vendor, id in zip(vendors, sequence_ids):
            call_promptly(vendor, "/deliveries", {"shot": f"{id}_1", "stage": "stage_1", "media": "b.mov"})


with serving(PORTS[:1]):
    play()
