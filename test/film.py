"""Fills the database with a large film by SQL, which takes a second where requests take minutes."""
import os
import subprocess


def sql(statements):
    command = ["psql", "-qX", "-v", "ON_ERROR_STOP=1", os.environ["DATABASE_URL"]]
    subprocess.run(command, input=statements, text=True, check=True)


def add_work(name, vendor_id, shots, stages, notes, sequences=1):
    """Adds new sequences, with so many shots in each, stages on each shot and open refinements on
    each stage. Every stage has been delivered once."""
    sql(f"""
        create temporary table added (id bigint);
        with new_sequence as (
          insert into sequence (name) select '{name} ' || n from generate_series(1, {sequences}) n
          returning id),
        new_shot as (
          insert into shot (sequence_id, code)
          select id, id || '_' || n from new_sequence, generate_series(1, {shots}) n order by id, n
          returning id),
        new_stage as (
          insert into stage (
            shot_id, name, vendor_id, awarded_by, price_cents, included_rounds, extra_round_cents,
            cancel_percent_before_delivery, cancel_percent_after_delivery, status, open_notes,
            answered_notes, pending_rounds, base_cents, approved_cents, pending_cents)
          select id, 'stage_' || n, {vendor_id}, 1, 800000, 1, 40000, 10, 50, 'in_revision', {notes},
            0, 0, 800000, 0, 0
          from new_shot, generate_series(1, {stages}) n order by id, n
          returning id)
        insert into added select id from new_stage;
        insert into version (stage_id, number, media, answers, delivered_by)
        select id, 1, 'a.mov', '[]', 1 from added;
        insert into round (stage_id, number, cost, is_closed) select id, 1, 'included', false from added;
        insert into note (stage_id, number, round, version, kind, text, status, is_withdrawn, given_by)
        select id, n, 1, 1, 'refinement', 'Fix it', 'open', false, 1
        from added, generate_series(1, {notes}) n order by id, n;
        """)
