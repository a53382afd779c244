import tasks
import server/scenarios
import ./helpers {
  accept, add_vendor, bid, cancel_for, cancel_stage, conflict, deliver, forecast_of, give_notes,
  give_up_fee, go_back, invoice, on_note, on_round, status, usual_terms, with_cast, with_cast_on,
}
import ./pricing { Terms }

with scenarios

test "a stage is payable once its notes are settled, it's accepted and its charges are decided" {
  with_cast(cast => {
    expect status(cast) == "awaiting_delivery"
    expect deliver(cast.vendor).status() == 201 and status(cast) == "in_review"
    expect give_notes(cast.supervisor, 1, ["change_of_direction"]).status() == 201
    expect cast.vendor.get("/stages/1").json_at("standing")
      == `{"status":"in_revision","open_notes":1,"answered_notes":0,"pending_rounds":1,`
        + `"unquoted_rounds":0,"base_cents":100000,"approved_cents":0,"pending_cents":15000}`
    expect conflict(accept(cast.supervisor, 1)) == "notes_unsettled"

    expect deliver(cast.vendor, [1]).status() == 201 and status(cast) == "in_review"
    expect conflict(accept(cast.supervisor, 2)) == "notes_unsettled"
    expect on_note(cast.supervisor, "resolve", 1).status() == 204 and status(cast) == "in_review"
    expect accept(cast.supervisor, 2).status() == 204 and status(cast) == "awaiting_approval"
    expect cast.producer.get("/stages?status=payable").int_at("items.size") == 0
    expect cast.producer.get("/stages?has_pending_charge=true").int_at("items.size") == 1
    expect cast.producer.get("/stages?has_pending_charge=false").int_at("items.size") == 0

    expect on_round(cast.producer, "approve", 1).status() == 204
    payable = cast.producer.get("/stages?status=payable&status=in_review&has_pending_charge=false")
    expect payable.json_at("items.0.standing")
      == `{"status":"payable","open_notes":0,"answered_notes":0,"pending_rounds":0,`
        + `"unquoted_rounds":0,"base_cents":100000,"approved_cents":15000,"pending_cents":0}`
  })
}

test "only a supervisor accepts, and only the latest version unless they go back" {
  with_cast(cast => {
    expect conflict(accept(cast.supervisor, 0)) == "not_latest_version"
    expect deliver(cast.vendor).status() == 201 and deliver(cast.vendor).status() == 201
    expect conflict(accept(cast.supervisor, 1)) == "not_latest_version"
    expect accept(cast.vendor, 2).status() == 403 and accept(cast.producer, 2).status() == 403
    expect status(cast) == "in_review"
  })
}

test "a late note or a new version takes an accepted stage back" {
  with_cast(cast => {
    expect deliver(cast.vendor).status() == 201 and accept(cast.supervisor, 1).status() == 204
    expect give_notes(cast.supervisor, 1, ["vendor_error"]).status() == 201
    expect status(cast) == "in_revision"
    expect on_note(cast.producer, "waive", 1).status() == 204 and status(cast) == "payable"
    expect deliver(cast.vendor).status() == 201 and status(cast) == "in_review"
  })
}

test "a supervisor goes back to the accepted version, when a vendor leaves after a bad one" {
  with_cast(cast => {
    sue = cast.supervisor
    expect deliver(cast.vendor).status() == 201 and accept(sue, 1).status() == 204
    expect deliver(cast.vendor).status() == 201
    expect conflict(accept(sue, 1)) == "not_latest_version"
    expect go_back(sue, 1, instead_of: 2).status() == 204 and status(cast) == "payable"
    expect cast.vendor.get("/stages/1").int_at("accepted_version") == 1

    expect deliver(cast.vendor).status() == 201 and status(cast) == "in_review"
    expect conflict(go_back(sue, 1, instead_of: 2)) == "not_latest_version"
    expect conflict(go_back(sue, 2, instead_of: 3)) == "not_last_accepted"
    expect go_back(sue, 1, instead_of: 3).status() == 204 and status(cast) == "payable"
    expect invoice(cast.vendor, 100_000).status() == 201
  })
}

test "only a supervisor goes back, and only from a later version to the one last accepted" {
  with_cast(cast => {
    sue = cast.supervisor
    expect deliver(cast.vendor).status() == 201 and deliver(cast.vendor).status() == 201
    expect conflict(go_back(sue, 1, instead_of: 2)) == "not_last_accepted"
    expect accept(sue, 2).status() == 204
    expect conflict(go_back(sue, 2, instead_of: 2)) == "not_last_accepted"
    expect deliver(cast.vendor).status() == 201 and accept(sue, 3).status() == 204
    expect deliver(cast.vendor).status() == 201
    expect conflict(go_back(sue, 2, instead_of: 4)) == "not_last_accepted"
    expect conflict(go_back(sue, 3, instead_of: 5)) == "not_latest_version"
    expect [cast.vendor, cast.producer].all(client => go_back(client, 3, 4).status() == 403)
    expect status(cast) == "in_review"
  })
}

test "going back counts as any acceptance does" {
  with_cast(cast => {
    sue = cast.supervisor
    expect deliver(cast.vendor).status() == 201 and accept(sue, 1).status() == 204
    expect give_notes(sue, 1, ["change_of_direction"]).status() == 201
    expect deliver(cast.vendor, [1]).status() == 201
    expect conflict(go_back(sue, 1, instead_of: 2)) == "notes_unsettled"
    expect on_note(sue, "waive", 1).status() == 204
    expect go_back(sue, 1, instead_of: 2).status() == 204 and status(cast) == "awaiting_approval"
    expect on_round(cast.producer, "approve", 1).status() == 204 and status(cast) == "payable"

    expect conflict(give_notes(sue, 1, ["vendor_error"])) == "not_latest_version"
    expect give_notes(sue, 2, ["vendor_error"]).status() == 201 and status(cast) == "in_revision"
    expect on_note(sue, "waive", 2).status() == 204 and status(cast) == "payable"
    expect conflict(cancel_stage(cast.producer)) == "already_accepted"
    expect invoice(cast.vendor, 115_000).status() == 201
  })
}

test "when going back races another version, the stage isn't left payable" {
  with_cast(cast => {
    expect deliver(cast.vendor).status() == 201 and accept(cast.supervisor, 1).status() == 204
    expect deliver(cast.vendor).status() == 201
    statuses = simulate(
      only: [],
      () => tasks.all(
        () => go_back(cast.supervisor, 1, instead_of: 2).status(),
        () => deliver(cast.vendor).status(),
      ),
    )
    expect statuses is (204, 201) | (409, 201)
    expect conflict(invoice(cast.vendor, 100_000)) == "not_accepted"
  })
}

test "a stage that's cancelled before any delivery costs the smaller fee, and takes no more work" {
  with_cast(cast => {
    expect cancel_stage(cast.vendor).status() == 403
    expect cancel_stage(cast.supervisor).status() == 403
    cancelled = cancel_stage(cast.producer)
    expect cancelled.int_at("base_cents") == 10_000 and cancelled.text_at("status") == "payable"
    expect conflict(deliver(cast.vendor)) == "cancelled"
    expect conflict(cancel_stage(cast.producer)) == "cancelled"
  })
}

test "cancelling waives the notes, and keeps the charges for work that was approved or begun" {
  with_cast(cast => {
    expect deliver(cast.vendor).status() == 201
    expect give_notes(cast.supervisor, 1, ["change_of_direction"]).status() == 201
    expect on_round(cast.producer, "approve", 1).status() == 204
    expect give_notes(cast.supervisor, 1, ["change_of_direction"]).status() == 201
    expect deliver(cast.vendor, [2]).status() == 201
    expect give_notes(cast.supervisor, 2, ["change_of_direction"]).int_at("round") == 3

    expect cancel_stage(cast.producer).body
      == `{"status":"awaiting_approval","open_notes":0,"answered_notes":0,"pending_rounds":1,`
        + `"unquoted_rounds":0,"base_cents":50000,"approved_cents":15000,"pending_cents":15000}`
    expect conflict(give_notes(cast.supervisor, 2, ["refinement"])) == "cancelled"
    expect conflict(accept(cast.supervisor, 2)) == "cancelled"
    expect on_round(cast.producer, "decline", 2).status() == 204 and status(cast) == "payable"
  })
}

test "a late note doesn't let the studio cancel work that it accepted" {
  with_cast(cast => {
    expect deliver(cast.vendor).status() == 201 and accept(cast.supervisor, 1).status() == 204
    expect give_notes(cast.supervisor, 1, ["refinement"]).status() == 201
    expect deliver(cast.vendor, [1]).status() == 201
    expect conflict(cancel_stage(cast.producer)) == "already_accepted"
  })
}

test "a cancelled stage can be awarded again, and deliveries go to the new award" {
  with_cast(cast => {
    (rival_id, rival) = add_vendor("rival")
    expect cancel_stage(cast.producer).status() == 200
    expect cast.producer.post("/bids", bid("ch_010", rival_id, ["animation"])).status() == 201
    expect conflict(deliver(cast.vendor)) == "cancelled" and deliver(rival).int_at("stage_id") == 2

    expect cancel_stage(cast.producer, stage_id: 2).status() == 200
    expect cast.producer.post("/bids", bid("ch_010", cast.vendor_id, ["animation"])).status() == 201
    expect deliver(cast.vendor).int_at("stage_id") == 3
  })
}

test "the vendor, and nobody else, waives the fee for a mistyped bid" {
  with_cast_on(Terms { ..usual_terms, price_cents: 10_000_000 }, cast => {
    expect conflict(give_up_fee(cast.vendor)) == "not_cancelled"
    expect cancel_stage(cast.producer).int_at("base_cents") == 1_000_000
    for client in [cast.producer, cast.supervisor, helpers.admin()] {
      expect give_up_fee(client).status() == 403
    }

    expect give_up_fee(add_vendor("rival").1).status() == 404
    expect not cast.producer.get("/stages/1").contains("fee_waived_by")

    waived = give_up_fee(cast.vendor)
    expect waived.status() == 200 and waived.int_at("base_cents") == 0
    expect forecast_of(cast, "cancellation_cents") == 0
    expect forecast_of(cast, "likely_final_cents") == 0
    expect cast.producer.get("/stages/1").int_at("fee_waived_by") == 4
    expect conflict(give_up_fee(cast.vendor)) == "fee_already_waived"
    expect conflict(invoice(cast.vendor, 1_000_000)) == "wrong_total"
    expect invoice(cast.vendor, 0).status() == 201
  })
}

test "waiving the fee leaves approved charges owed, and the others to be decided" {
  with_cast(cast => {
    expect deliver(cast.vendor).status() == 201
    expect give_notes(cast.supervisor, 1, ["change_of_direction"]).status() == 201
    expect on_round(cast.producer, "approve", 1).status() == 204
    expect give_notes(cast.supervisor, 1, ["change_of_direction"]).status() == 201
    expect deliver(cast.vendor, [2]).status() == 201
    expect cancel_stage(cast.producer).status() == 200

    expect give_up_fee(cast.vendor).body
      == `{"status":"awaiting_approval","open_notes":0,"answered_notes":0,"pending_rounds":1,`
        + `"unquoted_rounds":0,"base_cents":0,"approved_cents":15000,"pending_cents":15000}`
    expect conflict(invoice(cast.vendor, 15_000)) == "charges_undecided"
    expect on_round(cast.producer, "approve", 2).status() == 204
    expect invoice(cast.vendor, 30_000).int_at("base_cents") == 0
  })
}

test "when waiving the fee races its invoice, only one of them is taken" {
  with_cast(cast => {
    expect cancel_stage(cast.producer).status() == 200
    (waived, invoiced) = simulate(
      only: [],
      () => tasks.all(
        () => give_up_fee(cast.vendor).status(),
        () => invoice(cast.vendor, 10_000).status(),
      ),
    )
    expect (waived, invoiced, forecast_of(cast, "likely_final_cents")) is (200, 409, 0)
      | (409, 201, 10_000)
    expect conflict(give_up_fee(cast.vendor))
      == if waived == 200 { "fee_already_waived" } else { "already_invoiced" }
  })
}

test "cancelling for another fee than the real one changes nothing" {
  with_cast(cast => {
    expect deliver(cast.vendor).status() == 201
    expect give_notes(cast.supervisor, 1, ["change_of_direction"]).status() == 201
    expect on_round(cast.producer, "approve", 1).status() == 204
    before = cast.producer.get("/stages/1").body
    for fee in [10_000, 65_000, 0, -1] {
      expect conflict(cancel_for(cast.producer, fee)) == "wrong_fee"
    }

    expect cast.producer.get("/stages/1").body == before
    expect cast.producer.get("/stages/1/notes").text_at("items.0.status") == "open"

    expect cancel_for(cast.producer, 50_000).int_at("base_cents") == 50_000
    expect conflict(cancel_for(cast.producer, 10_000)) == "cancelled"
    expect give_up_fee(cast.vendor).status() == 200
    invoiced = invoice(cast.vendor, 15_000)
    expect invoiced.int_at("base_cents") == 0 and invoiced.int_at("extra_cents") == 15_000
  })
}

test "a body with no fee cancels as an empty one does, and a bad or unknown field gets 400" {
  with_cast(cast => {
    for body in [`{"fee_cents":1`, `{"fee_cents":"1"}`, `{"fee_cents":1.5}`, "fee_cents=1"] {
      expect cast.producer.post("/stages/1/cancel", body).status() == 400
    }

    for body in [`{"fee_cent":10000}`, `{"reason":"Cut"}`, `{"fee_cents":10000,"reason":"Cut"}`] {
      expect cast.producer.post("/stages/1/cancel", body).status() == 400
    }

    for at, body in ["", "\n", `{}`, `{"fee_cents":null}`] {
      expect cast.producer.post("/stages/{at + 1}/cancel", body).int_at("base_cents") == 10_000
      expect cast.producer.post("/bids", bid("ch_010", cast.vendor_id, ["animation"])).status()
        == 201
    }
  })
}

test "when a delivery races a cancellation, the producer owes the fee that they stated or none" {
  with_cast(cast => {
    (delivered, cancelled) = simulate(
      only: [],
      () => tasks.all(
        () => deliver(cast.vendor).status(),
        () => cancel_for(cast.producer, 10_000).status(),
      ),
    )
    expect (delivered, cancelled, forecast_of(cast, "cancellation_cents")) is (201, 409, 0)
      | (409, 200, 10_000)
  })
}
