// A change order, from its note to its invoice.
import server/scenarios
import ./helpers { Cast, bid, deliver, give_notes, on_note, with_cast_on }
import ./pricing { Terms }

with scenarios

const terms = Terms {
  price_cents: 800_000,
  included_rounds: 1,
  extra_round_cents: 40_000,
  cancel_percent_before_delivery: 10,
  cancel_percent_after_delivery: 50,
  change_orders: true,
}

// Starts with version 1 delivered, and a note of each of these kinds on it.
fn with_notes(kinds: [Str], scene: fn(Cast)) {
  with_cast_on(terms, cast => {
    expect deliver(cast.vendor).status() == 201
    expect give_notes(cast.supervisor, 1, kinds).status() == 201
    scene(cast)
  })
}

fn round(cast: Cast, number: Int) -> Text {
  cast.vendor.get("/stages/1/rounds").json_at("items.{number - 1}")
}

test "a round is a change order while it has a change of direction that counts" {
  with_notes(["refinement", "change_of_direction"], cast => {
    expect cast.vendor.get("/stages/1").json_at("terms.change_orders") == "true"
    expect round(cast, 1)
      == `{"number":1,"cost":"chargeable","is_change_order":true,"charge_cents":40000,`
        + `"is_closed":false}`

    expect on_note(cast.supervisor, "waive", 2).status() == 204
    expect round(cast, 1)
      == `{"number":1,"cost":"included","is_change_order":false,"charge_cents":0,"is_closed":false}`
  })
}

test "a bid that leaves the term out has no change orders" {
  with_cast_on(terms, cast => {
    expect cast.producer.post("/stages/1/cancel", "").status() == 200
    body = bid("ch_010", cast.vendor_id, ["animation"], terms).replace(`,"change_orders":true`, "")
    expect cast.producer.post("/bids", body).status() == 201
    expect cast.vendor.get("/stages/2").json_at("terms.change_orders") == "false"
  })
}
