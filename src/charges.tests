import tasks
import server/scenarios
import ./helpers {
  accept, approve_for, conflict, deliver, flat_terms, forecast_of, give_notes, invoice, on_note,
  on_round, round, standing_of, with_cast, with_notes,
}

with scenarios

test "only a producer decides on a charge, only if there is one, and only once" {
  with_cast(cast => {
    expect deliver(cast.vendor).status() == 201
    expect give_notes(cast.supervisor, 1, ["refinement"]).status() == 201
    expect conflict(on_round(cast.producer, "approve", 1)) == "not_chargeable"
    expect on_round(cast.producer, "approve", 2).status() == 404

    expect give_notes(cast.supervisor, 1, ["change_of_direction"]).status() == 201
    for verb in ["approve", "decline"] {
      expect on_round(cast.vendor, verb, 1).status() == 403
      expect on_round(cast.supervisor, verb, 1).status() == 403
    }

    expect on_round(cast.producer, "approve", 1).status() == 204
    expect conflict(on_round(cast.producer, "decline", 1)) == "already_decided"
    expect cast.vendor.get("/stages/1/rounds").json_at("items.0")
      == `{"number":1,"cost":"chargeable","is_change_order":false,"charge_cents":15000,`
        + `"is_closed":true,"decision":"approved","decided_by":2}`
  })
}

test "an approval may state the flat price, and any other sum or field changes nothing" {
  with_cast(cast => {
    (pat, path) = (cast.producer, "/stages/1/rounds/1/approve")
    expect deliver(cast.vendor).status() == 201
    expect give_notes(cast.supervisor, 1, ["change_of_direction"]).status() == 201
    for cents in [1, 0, -1, 15_001] {
      expect conflict(approve_for(pat, 1, cents)) == "wrong_amount"
    }

    for body in [`{"cent":1}`, `{"cents":15000,"why":"Yes"}`, `{"cents":"15000"}`, `{"cents":1`] {
      expect pat.post(path, body).status() == 400
    }

    expect forecast_of(cast, "approved_cents") == 0

    for at, body in ["", "\n", `{}`, `{"cents":null}`, `{"cents":15000}`] {
      expect pat.post("/stages/1/rounds/{at + 1}/approve", body).status() == 204
      expect give_notes(cast.supervisor, 1, ["change_of_direction"]).status() == 201
    }

    expect conflict(approve_for(pat, 1, 1)) == "already_decided"
    expect forecast_of(cast, "approved_cents") == 75_000
  })
}

test "an approval doesn't cover later notes, and outlasts its own" {
  with_cast(cast => {
    expect deliver(cast.vendor).status() == 201
    expect give_notes(cast.supervisor, 1, ["change_of_direction"]).status() == 201
    expect on_round(cast.producer, "approve", 1).status() == 204
    expect on_note(cast.supervisor, "waive", 1).status() == 204
    expect give_notes(cast.supervisor, 1, ["change_of_direction"]).int_at("round") == 2

    rounds = cast.vendor.get("/stages/1/rounds")
    expect rounds.text_at("items.0.cost") == "chargeable"
    expect rounds.json_at("items.1")
      == `{"number":2,"cost":"chargeable","is_change_order":false,"charge_cents":15000,`
        + `"is_closed":false}`
  })
}

test "declining a round waives what it asked for, but not the vendor's errors" {
  with_cast(cast => {
    expect deliver(cast.vendor).status() == 201
    expect give_notes(cast.supervisor, 1, ["refinement", "refinement"]).status() == 201
    expect deliver(cast.vendor, [1]).status() == 201
    kinds = ["change_of_direction", "refinement", "vendor_error"]
    expect give_notes(cast.supervisor, 2, kinds).status() == 201
    expect on_round(cast.producer, "decline", 2).status() == 204

    notes = cast.vendor.get("/stages/1/notes")
    expect List.filled_by(5, i => notes.text_at("items.{i}.status"))
      == ["answered", "open", "waived", "waived", "open"]
  })
}

test "declining ignores its body" {
  body = each(`{"reason": "Too dear"}`, "not json")
  with_notes(flat_terms, ["change_of_direction"], cast => {
    expect cast.producer.post("/stages/1/rounds/1/decline", body).status() == 204
    expect cast.vendor.get("/stages/1/notes").text_at("items.0.status") == "waived"
    expect standing_of(cast, "pending_cents") == 0
  })
}

test "a change that's waived after its round has closed leaves the charge to the producer" {
  (verb, total) = each(("approve", 840_000), ("decline", 800_000))
  with_notes(flat_terms, ["refinement", "change_of_direction"], cast => {
    expect deliver(cast.vendor, [1]).int_at("version") == 2
    expect on_note(cast.supervisor, "resolve", 1).status() == 204
    expect on_note(cast.supervisor, "waive", 2).status() == 204
    expect cast.vendor.get("/stages/1/notes").json_at("items.1.is_withdrawn") == "false"
    expect round(cast, 1).contains(`"cost":"chargeable"`)
    expect standing_of(cast, "pending_cents") == 40_000

    expect on_round(cast.producer, verb, 1).status() == 204
    expect accept(cast.supervisor, 2).status() == 204
    expect invoice(cast.vendor, total).status() == 201
  })
}

test "when a charge is approved and declined at once, one decision stands" {
  with_cast(cast => {
    expect deliver(cast.vendor).status() == 201
    expect give_notes(cast.supervisor, 1, ["change_of_direction"]).status() == 201
    statuses =
      tasks.map_index(2, i => on_round(cast.producer, ["approve", "decline"][i], 1).status())
    expect statuses.sorted() == [204, 409]
    expect cast.vendor.get("/stages/1/rounds").text_at("items.0.decision")
      == if statuses[0] == 204 { "approved" } else { "declined" }
  })
}
