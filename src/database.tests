// Starts the server on rows that an earlier build saved.
import sql
import server/scenarios
import ./helpers {
  accept, approve_for, conflict, deliver, give_notes, give_up_fee, go_back, invoice, mark, on_note,
  pay, quote, with_rows_saved_before, with_server_after, with_token,
}

with scenarios

const people_and_shot: Sql = """
  insert into vendor (name) values ('Kite');
  insert into account (name, role, vendor_id, token_hash) values
    ('Pat', 'producer', null, sha256('token for Pat')),
    ('Sue', 'supervisor', null, sha256('token for Sue')),
    ('Vi', 'vendor', 1, sha256('token for Vi'));
  insert into sequence (name) values ('Chase');
  insert into shot (sequence_id, code) values (1, 'ch_010')
  """

// Version 2 fixed only the vendor's error, and was accepted once the refinement had been waived.
// Version 3 followed. Stage 2 is cancelled.
const saved_before_going_back: Sql = """
  {people_and_shot};
  insert into stage values
    (1, 1, 'animation', 1, 2, now(), 100000, 1, 15000, 10, 50, 2, 3, null, 'in_review', 0, 0, 0, 100000, 0, 0),
    (2, 1, 'comp', 1, 2, now(), 100000, 1, 15000, 10, 50, null, null, 2, 'payable', 0, 0, 0, 10000, 0, 0);
  insert into version values (1, 1, 'a.mov', '[]', 4), (1, 2, 'b.mov', '[1]', 4), (1, 3, 'c.mov', '[]', 4);
  insert into round values (1, 1, 'included', true);
  insert into note values
    (1, 1, 1, 1, 'vendor_error', 'Fix it', 'resolved', false, 3, 3),
    (1, 2, 1, 1, 'refinement', 'Fix it', 'waived', false, 3, 3)
  """

test "an earlier build's stages can go back or waive a fee, and their waived notes still count" {
  with_rows_saved_before(:add_accepted_instead_of, [saved_before_going_back], () => {
    (sue, vi) = (with_token("sue", "token for Sue"), with_token("vi", "token for Vi"))
    expect give_notes(sue, 3, ["refinement"]).text_at("cost") == "chargeable"
    expect on_note(sue, "waive", 3).status() == 204
    expect vi.get("/stages/1/rounds").text_at("items.0.cost") == "included"
    expect vi.get("/stages/1/notes").json_at("items.1.is_withdrawn") == "false"
    expect go_back(sue, 2, instead_of: 3).status() == 204 and invoice(vi, 100_000).status() == 201

    expect vi.get("/stages/2").int_at("standing.base_cents") == 10_000
    expect give_up_fee(vi, stage_id: 2).int_at("base_cents") == 0
  })
}

// Round 1 is approved, and round 2 is open. Each has a change of direction.
const saved_before_change_orders: Sql = """
  {people_and_shot};
  insert into stage values
    (1, 1, 'animation', 1, 2, now(), 800000, 1, 40000, 10, 50, null, null, null, 'in_revision', 2, 0, 1, 800000, 40000, 40000);
  insert into version values (1, 1, 'a.mov', '[]', 4);
  insert into round values (1, 1, 'chargeable', true, 'approved', 2), (1, 2, 'chargeable', false, null, null);
  insert into note values
    (1, 1, 1, 1, 'change_of_direction', 'Exit left', 'open', false, null, 3),
    (1, 2, 2, 1, 'change_of_direction', 'Exit right', 'open', false, null, 3)
  """

test "an earlier build's stage has no change orders, and keeps its rules and sums" {
  with_rows_saved_before(:add_change_orders, [saved_before_change_orders], () => {
    (pat, vi) = (with_token("pat", "token for Pat"), with_token("vi", "token for Vi"))
    (stage, rounds) = (vi.get("/stages/1"), vi.get("/stages/1/rounds"))
    expect stage.json_at("terms.change_orders") == "false"
    expect stage.json_at("standing")
      == `{"status":"in_revision","open_notes":2,"answered_notes":0,"pending_rounds":1,`
        + `"unquoted_rounds":0,"base_cents":800000,"approved_cents":40000,"pending_cents":40000}`
    for at in 0..2 {
      expect rounds.int_at("items.{at}.charge_cents") == 40_000
      expect rounds.json_at("items.{at}.is_change_order") == "false"
    }

    expect vi.get("/open-notes").text_at("items.1.waiting_for") == "approval"
    expect conflict(quote(vi, 2, 300_000, [2])) == "not_change_order"
    expect deliver(vi, [1, 2]).status() == 201
    expect approve_for(pat, 2, 40_000).status() == 204
    expect vi.get("/stages/1").int_at("standing.approved_cents") == 80_000
  })
}

test "an earlier build's notes show no re-marking, and can be re-marked" {
  with_rows_saved_before(:add_marking, [saved_before_change_orders], () => {
    (sue, vi) = (with_token("sue", "token for Sue"), with_token("vi", "token for Vi"))
    stored = vi.get("/stages/1/notes")
    expect not stored.contains("original_kind") and not stored.contains("marked_by")

    expect conflict(mark(sue, 1, "vendor_error")) == "round_closed"
    expect mark(sue, 2, "refinement").text_at("cost") == "included"
    notes = vi.get("/stages/1/notes")
    expect notes.json_at("items.0") == stored.json_at("items.0")
    expect notes.text_at("items.1.original_kind") == "change_of_direction"
  })
}

// Notes 1 and 3 were answered as refinements, and both were then re-marked as vendor errors.
// So was note 2, which gave round 1 back. Note 4 still keeps round 2 included.
const saved_with_worked_rounds_re_marked: Sql = """
  {people_and_shot};
  insert into stage values
    (1, 1, 'animation', 1, 2, now(), 800000, 1, 40000, 10, 50, null, null, null, 'in_revision', 2, 2, 0, 800000, 0, 0);
  insert into version values (1, 1, 'a.mov', '[]', 4), (1, 2, 'b.mov', '[1]', 4), (1, 3, 'c.mov', '[3]', 4);
  insert into round values (1, 1, 'free', true), (1, 2, 'included', true);
  insert into note values
    (1, 1, 1, 1, 'vendor_error', 'Fix it', 'answered', false, null, 3, now(), 'refinement', 3),
    (1, 2, 1, 1, 'vendor_error', 'Fix it', 'open', false, null, 3, now(), 'refinement', 3),
    (1, 3, 2, 2, 'vendor_error', 'Fix it', 'answered', false, null, 3, now(), 'refinement', 3),
    (1, 4, 2, 2, 'refinement', 'Fix it', 'open', false, null, 3, now(), null, null)
  """

test "worked rounds that an earlier build let a supervisor re-mark go by the kinds that they show" {
  with_server_after([saved_with_worked_rounds_re_marked], () => {
    (sue, vi) = (with_token("sue", "token for Sue"), with_token("vi", "token for Vi"))
    rounds = vi.get("/stages/1/rounds")
    expect rounds.text_at("items.0.cost") == "free" and rounds.text_at("items.1.cost") == "included"
    expect conflict(mark(sue, 1, "refinement")) == "round_closed"
    expect mark(sue, 4, "vendor_error").text_at("cost") == "free"

    for number in 1..=4 { expect on_note(sue, "waive", number).status() == 204 }
    expect accept(sue, 3).status() == 204 and invoice(vi, 800_000).status() == 201
    expect pay(with_token("pat", "token for Pat")).status() == 201
  })
}

// Note 1 was a vendor error when its round was declined.
const saved_with_declined_work: Sql = """
  {people_and_shot};
  insert into stage values
    (1, 1, 'animation', 1, 2, now(), 800000, 1, 40000, 10, 50, null, null, null, 'in_revision', 1, 0, 0, 800000, 0, 0);
  insert into version values (1, 1, 'a.mov', '[]', 4);
  insert into round values (1, 1, 'chargeable', true, 'declined', 2);
  insert into note values
    (1, 1, 1, 1, 'change_of_direction', 'Fix it', 'open', false, null, 3, now(), 'vendor_error', 3),
    (1, 2, 1, 1, 'change_of_direction', 'Exit left', 'waived', false, 2, 3, now(), null, null)
  """

const as_change_order: Sql =
  "update stage set change_orders = true; update round set is_change_order = true"

test "a declined round that an earlier build gave work can still be finished and paid" {
  (is_change_order, is_waived) = (each(false, true), each(false, true))
  var inserts: List<Sql> = [saved_with_declined_work]
  if is_change_order { inserts.push(as_change_order) }
  with_server_after(inserts, () => {
    (sue, vi) = (with_token("sue", "token for Sue"), with_token("vi", "token for Vi"))
    expect vi.get("/open-notes").text_at("items.0.kind") == "change_of_direction"
    if is_waived {
      expect on_note(sue, "waive", 1).status() == 204 and accept(sue, 1).status() == 204
    } else {
      if is_change_order {
        expect conflict(deliver(vi, [1])) == "not_approved"
        expect mark(sue, 1, "vendor_error").status() == 200
      }

      expect deliver(vi, [1]).status() == 201
      expect on_note(sue, "resolve", 1).status() == 204 and accept(sue, 2).status() == 204
    }

    expect invoice(vi, 800_000).status() == 201
    expect pay(with_token("pat", "token for Pat")).status() == 201
  })
}
