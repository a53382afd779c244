// A change order, from its note to its invoice.
import server/scenarios
import ./helpers {
  Cast, bid, conflict, deliver, give_notes, invoice, on_note, on_round, with_cast_on,
}
import ./pricing { Terms }

with scenarios

const terms = Terms {
  price_cents: 800_000,
  included_rounds: 1,
  extra_round_cents: 40_000,
  cancel_percent_before_delivery: 10,
  cancel_percent_after_delivery: 50,
  change_orders: true,
}

// Starts with version 1 delivered, and a note of each of these kinds on it.
fn with_notes(kinds: [Str], scene: fn(Cast)) {
  with_cast_on(terms, cast => {
    expect deliver(cast.vendor).status() == 201
    expect give_notes(cast.supervisor, 1, kinds).status() == 201
    scene(cast)
  })
}

fn round(cast: Cast, number: Int) -> Text {
  cast.vendor.get("/stages/1/rounds").json_at("items.{number - 1}")
}

test "a round is a change order while it has a change of direction that counts" {
  with_notes(["refinement", "change_of_direction"], cast => {
    expect cast.vendor.get("/stages/1").json_at("terms.change_orders") == "true"
    expect round(cast, 1)
      == `{"number":1,"cost":"chargeable","is_change_order":true,"charge_cents":40000,`
        + `"is_closed":false}`

    expect on_note(cast.supervisor, "waive", 2).status() == 204
    expect round(cast, 1)
      == `{"number":1,"cost":"included","is_change_order":false,"charge_cents":0,"is_closed":false}`
  })
}

test "a bid that leaves the term out has no change orders" {
  with_cast_on(terms, cast => {
    expect cast.producer.post("/stages/1/cancel", "").status() == 200
    body = bid("ch_010", cast.vendor_id, ["animation"], terms).replace(`,"change_orders":true`, "")
    expect cast.producer.post("/bids", body).status() == 201
    expect cast.vendor.get("/stages/2").json_at("terms.change_orders") == "false"
  })
}

test "only a change order's vendor errors are answered before it's approved, and it stays open" {
  with_notes(["vendor_error", "refinement", "change_of_direction", "vendor_error"], cast => {
    for answers in [[1, 2], [3, 1]] {
      expect conflict(deliver(cast.vendor, copy answers[..])) == "not_approved"
    }

    expect cast.vendor.get("/stages/1/versions").int_at("items.size") == 1
    expect deliver(cast.vendor, [1]).int_at("version") == 2
    expect give_notes(cast.supervisor, 2, ["refinement"]).int_at("round") == 1
    expect conflict(deliver(cast.vendor, [5])) == "not_approved"

    expect on_round(cast.producer, "decline", 1).status() == 204
    expect conflict(deliver(cast.vendor, [3])) == "note_not_open"
    expect deliver(cast.vendor, [4]).status() == 201
  })
}

test "cancelling leaves nothing to decide on a change order, even if its errors were answered" {
  with_notes(["vendor_error", "change_of_direction"], cast => {
    expect deliver(cast.vendor, [1]).status() == 201
    expect cast.producer.post("/stages/1/cancel", "").text_at("status") == "payable"
    expect round(cast, 1)
      == `{"number":1,"cost":"free","is_change_order":false,"charge_cents":0,"is_closed":false}`
    expect invoice(cast.vendor, 400_000).status() == 201
  })
}
