import json
import server/scenarios { TestClient }
import ./helpers {
  accept, add_vendor, award, bid, cancel_stage, deliver, give_notes, invoice, on_note, on_round,
  pay, with_cast,
}

with scenarios

test "open notes are listed until they're settled, and a vendor sees only its own" {
  with_cast(cast => {
    (_, rival) = add_vendor("rival")
    expect deliver(cast.vendor).status() == 201
    expect give_notes(cast.supervisor, 1, List<Str>.filled(4, "refinement")).status() == 201
    expect deliver(cast.vendor, [1, 2]).status() == 201
    expect on_note(cast.supervisor, "resolve", 1).status() == 204
    expect on_note(cast.supervisor, "waive", 3).status() == 204

    for client in [cast.producer, cast.supervisor, cast.vendor] {
      first = client.get("/open-notes?sequence_id=1&vendor_id=1&limit=1")
      expect first.int_at("items.0.number") == 2 and first.text_at("items.0.status") == "answered"
      expect first.text_at("items.0.shot") == "ch_010"
      rest = client.get("/open-notes?after={first.text_at("next")}")
      expect rest.int_at("items.size") == 1 and rest.int_at("items.0.number") == 4
    }

    expect rival.get("/open-notes").int_at("items.size") == 0
    for filter in ["sequence_id=2", "vendor_id=2"] {
      expect cast.producer.get("/open-notes?{filter}").int_at("items.size") == 0
    }
  })
}

test "pages of any size have each open note once, however the notes are spread over stages" {
  counts: List<Int> = each([1, 1, 1, 1, 1, 1], [3, 0, 0, 0, 0, 1], [0, 1, 4, 1, 2, 0])
  with_cast(cast => {
    var given = List<(Int, Int)>()
    for at, count in counts {
      name = "stage_{at}"
      id = award(cast, name)
      expect deliver(cast.vendor, stage: name).status() == 201
      for number in 1..=count {
        expect give_notes(cast.supervisor, 1, ["refinement"], stage_id: id).status() == 201
        given.push((id, number))
      }
    }

    for limit in 1..=4 {
      var after: Text? = ""
      for wanted in given.chunks(limit) {
        cursor = after else panic("the list ended early")
        page = json.decode<Page<OpenNote>>(
          cast.vendor.get("/open-notes?limit={limit}&after={cursor}").body
        )
        expect page.items.map(note => (note.stage_id, note.number)) == wanted
        after = page.next
      }

      expect after is none
    }
  })
}

fn forecast(client: TestClient) -> Forecast {
  json.decode<Forecast>(client.get("/sequences/1/forecast").body)
}

test "a forecast adds up a sequence's prices, fees and charges" {
  with_cast(cast => {
    pat = cast.producer
    expect pat.post("/sequences", `{"name":"Finale"}`).status() == 201
    for body in [`{"code":"ch_020"}`, `{"code":"ch_030"}`] {
      expect pat.post("/sequences/1/shots", body).status() == 201
    }

    expect pat.post("/bids", bid("ch_010", cast.vendor_id, ["comp"])).status() == 201
    expect pat.post("/bids", bid("ch_020", cast.vendor_id, ["comp"])).status() == 201
    expect cancel_stage(pat, stage_id: 3).status() == 200

    expect deliver(cast.vendor).status() == 201
    expect give_notes(cast.supervisor, 1, ["change_of_direction"]).status() == 201
    expect on_round(pat, "approve", 1).status() == 204
    expect give_notes(cast.supervisor, 1, ["change_of_direction", "refinement"]).status() == 201
    expect deliver(cast.vendor, [1]).status() == 201

    expect forecast(pat) == Forecast {
      id: 1,
      name: "Chase",
      unawarded_shots: 2,
      open_notes: 2,
      answered_notes: 1,
      unquoted_rounds: 0,
      payable_stages: 1,
      bid_cents: 200_000,
      cancellation_cents: 10_000,
      approved_cents: 15_000,
      pending_cents: 15_000,
      likely_final_cents: 240_000,
      payable_cents: 10_000,
      invoiced_cents: 0,
      paid_cents: 0,
    }

    expect on_round(pat, "decline", 2).status() == 204
      and forecast(pat).likely_final_cents == 225_000
    expect on_note(cast.supervisor, "resolve", 1).status() == 204
    expect accept(cast.supervisor, 2).status() == 204 and forecast(pat).payable_cents == 125_000
    expect invoice(cast.vendor, 115_000).status() == 201
    expect forecast(pat)
      is Forecast { payable_cents: 10_000, invoiced_cents: 115_000, paid_cents: 0, .. }
    expect pay(pat).status() == 201
    expect forecast(pat)
      is Forecast { invoiced_cents: 0, paid_cents: 115_000, likely_final_cents: 225_000, .. }

    all = pat.get("/forecasts")
    expect all.int_at("items.0.likely_final_cents") == 225_000
    expect all.int_at("items.1.likely_final_cents") == 0
      and all.int_at("items.1.unawarded_shots") == 0
  })
}

test "only producers see forecasts" {
  with_cast(cast => {
    for path in ["/forecasts", "/sequences/1/forecast"] {
      expect cast.vendor.get(path).status() == 403 and cast.supervisor.get(path).status() == 403
    }

    expect cast.producer.get("/sequences/2/forecast").status() == 404
  })
}
