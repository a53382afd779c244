import tasks
import server/scenarios
import ./helpers {
  accept, bid, cancel_stage, conflict, deliver, give_notes, invoice, on_note, on_round, pay, status,
  with_cast,
}

with scenarios

test "an invoice has the price and the approved charges, and leaves out those that were declined" {
  with_cast(cast => {
    expect deliver(cast.vendor).status() == 201
    for round in 1..=2 {
      expect give_notes(cast.supervisor, round, ["change_of_direction"]).status() == 201
      expect deliver(cast.vendor, [round]).status() == 201
      expect on_note(cast.supervisor, "resolve", round).status() == 204
    }

    expect accept(cast.supervisor, 3).status() == 204
    expect on_round(cast.producer, "approve", 1).status() == 204
    expect conflict(invoice(cast.vendor, 130_000)) == "charges_undecided"
    expect on_round(cast.producer, "decline", 2).status() == 204
    for total in [130_000, 100_000] {
      expect conflict(invoice(cast.vendor, total)) == "wrong_total"
    }

    expect cast.vendor.get("/stages/1/invoice").status() == 404
    expect invoice(cast.vendor, 115_000).body
      == `{"base_cents":100000,"extra_cents":15000,"total_cents":115000,"invoiced_by":4}`
    expect status(cast) == "invoiced"
    expect pay(cast.producer).int_at("total_cents") == 115_000 and status(cast) == "paid"
    expect cast.vendor.get("/stages/1/invoice").text_at("reference") == "wire 17"
  })
}

test "nothing is invoiced or paid until it's accepted, and its notes are resolved or waived" {
  with_cast(cast => {
    expect conflict(invoice(cast.vendor, 100_000)) == "not_accepted"
    expect deliver(cast.vendor).status() == 201
    expect conflict(invoice(cast.vendor, 100_000)) == "not_accepted"
    expect accept(cast.supervisor, 1).status() == 204
    expect give_notes(cast.supervisor, 1, ["vendor_error"]).status() == 201
    expect conflict(invoice(cast.vendor, 100_000)) == "notes_unsettled"
    expect conflict(pay(cast.producer)) == "not_invoiced"

    expect on_note(cast.supervisor, "waive", 1).status() == 204
    expect [cast.producer, cast.supervisor].all(client => invoice(client, 100_000).status() == 403)
    expect invoice(cast.vendor, 100_000).status() == 201
    expect [cast.vendor, cast.supervisor].all(client => pay(client).status() == 403)
  })
}

test "an invoiced stage takes nothing but its payment, and can't be awarded again" {
  with_cast(cast => {
    expect deliver(cast.vendor).status() == 201 and accept(cast.supervisor, 1).status() == 204
    expect invoice(cast.vendor, 100_000).status() == 201
    expect conflict(deliver(cast.vendor)) == "already_invoiced"
    expect conflict(give_notes(cast.supervisor, 1, ["vendor_error"])) == "already_invoiced"
    expect conflict(cancel_stage(cast.producer)) == "already_invoiced"
    expect pay(cast.producer).status() == 201
    expect conflict(cast.producer.post("/bids", bid("ch_010", cast.vendor_id, ["animation"])))
      == "stage_taken"
  })
}

test "a cancellation fee is invoiced once and paid once, however many try at a time" {
  with_cast(cast => {
    expect cancel_stage(cast.producer).status() == 200
    invoices = tasks.map_index(3, _ => invoice(cast.vendor, 10_000).status())
    payments = tasks.map_index(3, _ => pay(cast.producer).status())
    expect invoices.sorted() == [201, 409, 409] and payments.sorted() == [201, 409, 409]
    expect conflict(pay(cast.producer)) == "already_paid"
  })
}

test "when a note races an invoice, only one of them is taken" {
  with_cast(cast => {
    expect deliver(cast.vendor).status() == 201 and accept(cast.supervisor, 1).status() == 204
    (noted, invoiced) = simulate(
      only: [],
      () => tasks.all(
        () => give_notes(cast.supervisor, 1, ["vendor_error"]).status(),
        () => invoice(cast.vendor, 100_000).status(),
      ),
    )
    expect (noted, invoiced, status(cast)) is (201, 409, "in_revision") | (409, 201, "invoiced")
  })
}

test "a payment that's sent again after a lost reply gets its first answer" {
  with_cast(cast => {
    expect deliver(cast.vendor).status() == 201 and accept(cast.supervisor, 1).status() == 204
    expect invoice(cast.vendor, 100_000).status() == 201
    producer = cast.producer.with_header("idempotency-key", "k")
    _ = simulate(only: [:lost_reply], () => pay(producer))
    expect pay(producer).int_at("total_cents") == 100_000
    expect conflict(pay(cast.producer)) == "already_paid"
  })
}
