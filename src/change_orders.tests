// A change order, from its note to its invoice.
import tasks
import server/scenarios
import ./helpers {
  accept, add_vendor, approve_for, bid, cancel_for, cancel_stage, conflict, deliver, flat_terms,
  forecast_of, give_notes, invoice, on_note, on_round, quote, quoted_terms, round, standing_of,
  waits, with_cast_on, with_notes,
}

with scenarios

test "a change order is quoted, approved, made and invoiced at its quote" {
  with_notes(quoted_terms, ["vendor_error", "change_of_direction"], cast => {
    expect standing_of(cast, "pending_cents") == 40_000
    expect standing_of(cast, "unquoted_rounds") == 1 and forecast_of(cast, "unquoted_rounds") == 1
    expect waits(cast) == ["nothing", "quote"]
    expect conflict(approve_for(cast.producer, 1, 40_000)) == "not_quoted"

    expect quote(cast.vendor, 1, 300_000, [2]).status() == 200
    expect standing_of(cast, "unquoted_rounds") == 0 and forecast_of(cast, "unquoted_rounds") == 0
    expect forecast_of(cast, "likely_final_cents") == 1_100_000
    expect waits(cast) == ["nothing", "approval"]
    expect conflict(deliver(cast.vendor, [1, 2])) == "not_approved"
    expect cast.vendor.get("/stages/1/versions").int_at("items.size") == 1

    expect approve_for(cast.producer, 1, 300_000).status() == 204
    expect waits(cast) == ["nothing", "nothing"]
    expect deliver(cast.vendor, [1, 2]).int_at("version") == 2
    for note in 1..=2 {
      expect on_note(cast.supervisor, "resolve", note).status() == 204
    }

    expect accept(cast.supervisor, 2).status() == 204
    expect conflict(invoice(cast.vendor, 840_000)) == "wrong_total"
    expect invoice(cast.vendor, 1_100_000).int_at("extra_cents") == 300_000
  })
}

test "other chargeable rounds cost the flat price, and a declined quote costs nothing" {
  with_notes(quoted_terms, ["refinement"], cast => {
    (pat, sue) = (cast.producer, cast.supervisor)
    expect deliver(cast.vendor, [1]).status() == 201
    expect give_notes(sue, 2, ["refinement"]).text_at("cost") == "chargeable"
    expect waits(cast) == ["nothing", "approval"]
    expect conflict(quote(cast.vendor, 2, 50_000, [2])) == "not_change_order"
    expect deliver(cast.vendor, [2]).status() == 201 and waits(cast) == ["nothing", "approval"]
    expect conflict(approve_for(pat, 2, 1)) == "wrong_amount"
    expect on_round(pat, "approve", 2).status() == 204

    expect give_notes(sue, 3, ["change_of_direction"]).status() == 201
    expect quote(cast.vendor, 3, 125_000, [3]).status() == 200
    expect approve_for(pat, 3, 125_000).status() == 204
    expect give_notes(sue, 3, ["change_of_direction"]).status() == 201
    expect quote(cast.vendor, 4, 90_000, [4]).status() == 200
    expect on_round(pat, "decline", 4).status() == 204
    expect pat.get("/stages/1/notes").text_at("items.3.status") == "waived"

    rounds = pat.get("/stages/1/rounds")
    expect List.filled_by(4, at => rounds.int_at("items.{at}.charge_cents"))
      == [0, 40_000, 125_000, 0]
    expect rounds.int_at("items.3.quote_cents") == 90_000
    expect standing_of(cast, "approved_cents") == 165_000
  })
}

test "a round is a change order while it has a change of direction that counts" {
  with_notes(quoted_terms, ["refinement", "change_of_direction"], cast => {
    expect cast.vendor.get("/stages/1").json_at("terms.change_orders") == "true"
    expect round(cast, 1)
      == `{"number":1,"cost":"chargeable","is_change_order":true,"charge_cents":40000,`
        + `"is_closed":false}`

    expect on_note(cast.supervisor, "waive", 2).status() == 204
    expect round(cast, 1)
      == `{"number":1,"cost":"included","is_change_order":false,"charge_cents":0,"is_closed":false}`
  })
}

test "a bid that leaves the term out has no change orders" {
  with_cast_on(quoted_terms, cast => {
    (pat, path) = (cast.producer, "/stages/2")
    expect cancel_stage(pat).status() == 200
    body = bid("ch_010", cast.vendor_id, ["animation"], quoted_terms)
      .replace(`,"change_orders":true`, "")
    expect pat.post("/bids", body).status() == 201
    expect pat.get(path).json_at("terms.change_orders") == "false"

    expect deliver(cast.vendor).status() == 201
    expect give_notes(cast.supervisor, 1, ["change_of_direction"], stage_id: 2).status() == 201
    expect waits(cast) == ["approval"] and pat.get(path).int_at("standing.unquoted_rounds") == 0
    expect conflict(quote(cast.vendor, 1, 1, [1], stage_id: 2)) == "not_change_order"

    expect deliver(cast.vendor, [1]).int_at("version") == 2
    expect pat.get("{path}/rounds").json_at("items.0.is_closed") == "true"
    expect pat.post("{path}/rounds/1/approve", `{"cent":1}`).status() == 400
    expect on_round(pat, "approve", 1, stage_id: 2).status() == 204
    expect pat.get(path).int_at("standing.approved_cents") == 40_000
  })
}

test "only a change order's vendor errors are answered before it's approved, and it stays open" {
  with_notes(
    quoted_terms,
    ["vendor_error", "refinement", "change_of_direction", "vendor_error"],
    cast => {
      for answers in [[1, 2], [3, 1]] {
        expect conflict(deliver(cast.vendor, copy answers[..])) == "not_approved"
      }

      expect cast.vendor.get("/stages/1/versions").int_at("items.size") == 1
      expect deliver(cast.vendor, [1]).int_at("version") == 2
      expect give_notes(cast.supervisor, 2, ["refinement"]).int_at("round") == 1
      expect conflict(deliver(cast.vendor, [5])) == "not_approved"

      expect on_round(cast.producer, "decline", 1).status() == 204
      expect conflict(deliver(cast.vendor, [3])) == "note_not_open"
      expect deliver(cast.vendor, [4]).status() == 201
    },
  )
}

test "cancelling leaves nothing to decide on a change order, even if its errors were answered" {
  with_notes(quoted_terms, ["vendor_error", "change_of_direction"], cast => {
    expect deliver(cast.vendor, [1]).status() == 201
    expect cancel_stage(cast.producer).text_at("status") == "payable"
    expect round(cast, 1)
      == `{"number":1,"cost":"free","is_change_order":false,"charge_cents":0,"is_closed":false}`
    expect invoice(cast.vendor, 400_000).status() == 201
  })
}

test "only the stage's vendor quotes, and a quote of nothing is a quote" {
  with_notes(quoted_terms, ["change_of_direction"], cast => {
    for client in [cast.producer, cast.supervisor, helpers.admin()] {
      expect quote(client, 1, 100, [1]).status() == 403
    }

    expect quote(add_vendor("rival").1, 1, 100, [1]).status() == 404
    expect quote(cast.vendor, 2, 100, [1]).status() == 404
    for cents in [-1, 10_000_000_001] { expect quote(cast.vendor, 1, cents, [1]).status() == 400 }

    quoted = quote(cast.vendor, 1, 0, [1])
    expect quoted.status() == 200 and quoted.body == round(cast, 1)
    expect quoted.body
      == `{"number":1,"cost":"chargeable","is_change_order":true,"charge_cents":0,`
        + `"is_closed":false,"quote_cents":0,"quoted_by":4}`
    expect standing_of(cast, "unquoted_rounds") == 0
    expect approve_for(cast.producer, 1, 0).status() == 204
    expect standing_of(cast, "approved_cents") == 0 and deliver(cast.vendor, [1]).status() == 201
  })
}

test "a new quote replaces the last, and an approved one is final" {
  with_notes(quoted_terms, ["change_of_direction"], cast => {
    for cents in [300_000, 250_000] { expect quote(cast.vendor, 1, cents, [1]).status() == 200 }
    expect conflict(approve_for(cast.producer, 1, 300_000)) == "wrong_amount"
    expect conflict(on_round(cast.producer, "approve", 1)) == "wrong_amount"
    expect approve_for(cast.producer, 1, 250_000).status() == 204
    expect conflict(quote(cast.vendor, 1, 300_000, [1])) == "already_decided"

    expect on_note(cast.supervisor, "waive", 1).status() == 204
    expect standing_of(cast, "approved_cents") == 250_000
    expect cast.vendor.get("/stages/1/rounds").int_at("items.0.quote_cents") == 250_000
  })
}

test "a quote lapses for good when a refinement joins its round or is withdrawn" {
  with_notes(quoted_terms, ["change_of_direction"], cast => {
    expect quote(cast.vendor, 1, 10_000, [1]).status() == 200
    expect give_notes(cast.supervisor, 1, ["vendor_error"]).status() == 201
    expect standing_of(cast, "pending_cents") == 10_000
    expect give_notes(cast.supervisor, 1, ["refinement"]).status() == 201
    expect standing_of(cast, "pending_cents") == 40_000
    expect conflict(approve_for(cast.producer, 1, 10_000)) == "not_quoted"

    wrong: List<List<Int>> = [[1], [1, 2, 3], [1, 3, 3], [1, 1], [1, 9], []]
    for notes in wrong {
      expect conflict(quote(cast.vendor, 1, 20_000, notes)) == "wrong_notes"
    }

    expect quote(cast.vendor, 1, 20_000, [3, 1]).status() == 200
    expect on_note(cast.supervisor, "waive", 2).status() == 204
    expect standing_of(cast, "pending_cents") == 20_000

    expect on_note(cast.supervisor, "waive", 3).status() == 204
    expect not round(cast, 1).contains("quote") and standing_of(cast, "pending_cents") == 40_000
    expect conflict(approve_for(cast.producer, 1, 10_000)) == "not_quoted"
    expect conflict(quote(cast.vendor, 1, 20_000, [3, 1])) == "wrong_notes"
  })
}

test "a lapsed quote is approved once it's made again, and no quote follows the decision" {
  with_notes(quoted_terms, ["change_of_direction"], cast => {
    expect quote(cast.vendor, 1, 90_000, [1]).status() == 200
    expect give_notes(cast.supervisor, 1, ["refinement"]).int_at("round") == 1
    expect conflict(approve_for(cast.producer, 1, 90_000)) == "not_quoted"
    expect quote(cast.vendor, 1, 90_000, [1, 2]).status() == 200
    expect approve_for(cast.producer, 1, 90_000).status() == 204
    expect standing_of(cast, "approved_cents") == 90_000

    expect conflict(quote(cast.vendor, 1, 90_000, [9])) == "already_decided"
    expect deliver(cast.vendor, [1, 2]).int_at("version") == 2
    for note in 1..=2 {
      expect on_note(cast.supervisor, "resolve", note).status() == 204
    }

    expect accept(cast.supervisor, 2).status() == 204
    expect invoice(cast.vendor, 890_000).status() == 201
    expect conflict(quote(cast.vendor, 1, 90_000, [9])) == "already_invoiced"
  })
}

test "a quote is told first that its round is no change order, even if that's decided" {
  with_notes(flat_terms, ["change_of_direction"], cast => {
    expect on_round(cast.producer, "approve", 1).status() == 204
    expect conflict(quote(cast.vendor, 1, 90_000, [9])) == "not_change_order"
  })
}

test "a round whose last change of direction is withdrawn is priced and closed as any other" {
  with_notes(quoted_terms, ["vendor_error", "refinement", "change_of_direction"], cast => {
    expect quote(cast.vendor, 1, 300_000, [2, 3]).status() == 200
    quoted = round(cast, 1)
    expect conflict(deliver(cast.vendor, [2])) == "not_approved"
    expect deliver(cast.vendor, [1]).int_at("version") == 2
    expect round(cast, 1) == quoted and quoted.contains(`"is_closed":false,"quote_cents":300000`)

    expect on_note(cast.supervisor, "waive", 3).status() == 204
    expect cast.vendor.get("/stages/1/notes").json_at("items.2.is_withdrawn") == "true"
    expect round(cast, 1)
      == `{"number":1,"cost":"included","is_change_order":false,"charge_cents":0,"is_closed":false}`
    expect standing_of(cast, "pending_cents") == 0
    expect deliver(cast.vendor, [2]).int_at("version") == 3
    expect round(cast, 1).contains(`"is_closed":true`)
  })
}

test "giving a round back leaves a quote standing, and cancelling withdraws an undecided one" {
  with_notes(quoted_terms, ["vendor_error", "refinement"], cast => {
    expect deliver(cast.vendor, [1]).status() == 201
    expect give_notes(cast.supervisor, 2, ["change_of_direction"]).int_at("round") == 2
    expect quote(cast.vendor, 2, 70_000, [3]).status() == 200
    expect on_note(cast.supervisor, "waive", 2).status() == 204
    expect round(cast, 1).contains(`"cost":"free"`)
    expect approve_for(cast.producer, 2, 70_000).status() == 204

    expect give_notes(cast.supervisor, 2, ["change_of_direction"]).int_at("round") == 3
    expect quote(cast.vendor, 3, 500_000, [4]).status() == 200
    expect cast.producer.post("/stages/1/cancel", `{"fee_cent":400000}`).status() == 400
    expect cancel_for(cast.producer, 400_000).int_at("pending_cents") == 0
    expect round(cast, 3).contains(`"cost":"free"`)
    expect conflict(quote(cast.vendor, 3, 500_000, [4])) == "cancelled"
    expect invoice(cast.vendor, 470_000).status() == 201
  })
}

test "when an approval races a new quote, only the sum that the producer stated is owed" {
  with_notes(quoted_terms, ["change_of_direction"], cast => {
    expect quote(cast.vendor, 1, 100_000, [1]).status() == 200
    (approved, quoted) = simulate(
      only: [],
      () => tasks.all(
        () => approve_for(cast.producer, 1, 100_000).status(),
        () => quote(cast.vendor, 1, 900_000, [1]).status(),
      ),
    )
    expect (approved, quoted, standing_of(cast, "approved_cents")) is (204, 409, 100_000)
      | (409, 200, 0)
  })
}

test "when a quote, its approval and a new note race, no quote covers that note" {
  with_notes(quoted_terms, ["change_of_direction"], cast => {
    (quoted, approved, joined) = simulate(
      only: [],
      () => tasks.all(
        () => quote(cast.vendor, 1, 100_000, [1]).status(),
        () => approve_for(cast.producer, 1, 100_000).status(),
        () => give_notes(cast.supervisor, 1, ["change_of_direction"]).int_at("round"),
      ),
    )
    expect (quoted, approved, joined) is (200, 204, 2) | (200, 409, 1) | (409, 409, 1)
    expect waits(cast) == [if approved == 204 { "nothing" } else { "quote" }, "quote"]
  })
}

test "when a delivery races a change of direction, it's never an unapproved change order's work" {
  with_notes(quoted_terms, ["refinement"], cast => {
    statuses = simulate(
      only: [],
      () => tasks.all(
        () => deliver(cast.vendor, [1]).status(),
        () => give_notes(cast.supervisor, 1, ["change_of_direction"]).status(),
      ),
    )
    expect statuses is (201, 409) | (409, 201)
  })
}
