import json
import tasks
import server/scenarios
import ./helpers {
  Cast, add_vendor, cancel_stage, conflict, deliver, flat_terms, forecast_of, give_notes, on_note,
  on_round, one_round_terms, with_cast, with_cast_on,
}

with scenarios

test "rounds of vendor errors are free, and refinements are charged once two have been included" {
  with_cast(cast => {
    expect deliver(cast.vendor).status() == 201
    rounds: List<(List<Str>, Str)> = [
      (["vendor_error"], "free"),
      (["refinement", "vendor_error"], "included"),
      (["change_of_direction", "refinement"], "chargeable"),
      (["vendor_error", "vendor_error"], "free"),
      (["refinement"], "included"),
      (["refinement"], "chargeable"),
      (["vendor_error"], "free"),
    ]

    for index, (kinds, cost) in rounds {
      given = give_notes(cast.supervisor, index + 1, kinds)
      expect given.int_at("round") == index + 1 and given.text_at("cost") == cost
      expect deliver(cast.vendor, json.decode<List<Int>>(given.json_at("notes"))).status() == 201
    }

    listed = cast.vendor.get("/stages/1/rounds")
    for index, (_, cost) in rounds { expect listed.text_at("items.{index}.cost") == cost }
    expect cast.producer.get("/stages/1/versions").json_at("items.2.answers") == "[2,3]"
  })
}

test "a round takes more notes until a version answers one of them" {
  with_cast(cast => {
    expect deliver(cast.vendor).status() == 201
    expect give_notes(cast.supervisor, 1, ["vendor_error"]).body
      == `{"round":1,"cost":"free","notes":[1]}`

    // A vendor can't use up the rounds by sending versions that answer nothing.
    expect deliver(cast.vendor).status() == 201
    expect give_notes(cast.supervisor, 2, ["refinement", "refinement"]).body
      == `{"round":1,"cost":"included","notes":[2,3]}`

    expect deliver(cast.vendor, [2]).status() == 201
    expect give_notes(cast.supervisor, 3, ["vendor_error"]).body
      == `{"round":2,"cost":"free","notes":[4]}`

    notes = cast.vendor.get("/stages/1/notes")
    expect notes.text_at("items.0.status") == "open"
      and notes.text_at("items.1.status") == "answered"
  })
}

test "only a supervisor gives notes, and only on the latest version" {
  with_cast(cast => {
    expect conflict(give_notes(cast.supervisor, 0, ["refinement"])) == "not_latest_version"
    expect deliver(cast.vendor).status() == 201 and deliver(cast.vendor).status() == 201
    for version in [1, 3] {
      expect conflict(give_notes(cast.supervisor, version, ["refinement"])) == "not_latest_version"
    }

    expect give_notes(cast.supervisor, 2, []).status() == 400
    expect give_notes(cast.supervisor, 2, ["nitpick"]).status() == 400
    expect give_notes(cast.vendor, 2, ["change_of_direction"]).status() == 403
    expect give_notes(cast.producer, 2, ["refinement"]).status() == 403
    expect give_notes(add_vendor("rival").1, 2, ["refinement"]).status() == 404
    expect cast.producer.get("/stages/1/rounds").int_at("items.size") == 0
  })
}

test "a request gives up to 100 notes, each of 1 to 2,000 bytes" {
  with_cast_on(flat_terms, cast => {
    (sue, longest) = (cast.supervisor, "é".repeat(1_000))
    expect deliver(cast.vendor).status() == 201
    expect give_notes(sue, 1, ["refinement"], text: longest + "a").status() == 400
    expect give_notes(sue, 1, ["refinement"], text: "").status() == 400
    expect give_notes(sue, 1, List<Str>.filled(101, "refinement")).status() == 400
    expect sue.get("/stages/1/rounds").int_at("items.size") == 0

    expect give_notes(sue, 1, ["refinement"], text: longest).json_at("notes") == "[1]"
  })
}

test "a version that answers a note which isn't open is refused whole" {
  with_cast(cast => {
    expect deliver(cast.vendor).status() == 201
    expect give_notes(cast.supervisor, 1, ["refinement"]).status() == 201
    expect deliver(cast.vendor, [1, 2]).status() == 404
    expect conflict(deliver(cast.vendor, [1, 1])) == "note_not_open"
    expect deliver(cast.vendor, [1]).int_at("version") == 2
    expect conflict(deliver(cast.vendor, [1])) == "note_not_open"
  })
}

test "notes that are given at the same time share one round" {
  with_cast(cast => {
    expect deliver(cast.vendor).status() == 201
    replies = tasks.map_index(3, _ => give_notes(cast.supervisor, 1, ["refinement"]))
    expect replies.all(reply => reply.int_at("round") == 1)
    expect replies.map(reply => reply.int_at("notes.0")).sorted() == [1, 2, 3]
  })
}

test "a supervisor reopens or resolves an answered note, and that costs no new round" {
  with_cast(cast => {
    expect deliver(cast.vendor).status() == 201
    expect give_notes(cast.supervisor, 1, ["refinement"]).status() == 201
    for verb in ["resolve", "reopen"] {
      expect conflict(on_note(cast.supervisor, verb, 1)) == "note_not_answered"
      expect on_note(cast.supervisor, verb, 2).status() == 404
    }

    expect deliver(cast.vendor, [1]).status() == 201
    for verb in ["resolve", "reopen", "waive"] {
      expect on_note(cast.vendor, verb, 1).status() == 403
    }

    for verb in ["resolve", "reopen"] { expect on_note(cast.producer, verb, 1).status() == 403 }

    expect on_note(cast.supervisor, "reopen", 1).status() == 204
    expect deliver(cast.vendor, [1]).int_at("version") == 3
    expect on_note(cast.supervisor, "resolve", 1).status() == 204
    expect conflict(on_note(cast.supervisor, "reopen", 1)) == "note_not_answered"
    expect conflict(on_note(cast.supervisor, "waive", 1)) == "note_settled"

    expect cast.vendor.get("/stages/1/notes").text_at("items.0.status") == "resolved"
    expect cast.vendor.get("/stages/1/rounds").int_at("items.size") == 1
  })
}

test "waiving a note lowers a chargeable round's cost only while the round is open" {
  with_cast(cast => {
    expect deliver(cast.vendor).status() == 201
    kinds = ["change_of_direction", "refinement", "vendor_error"]
    expect give_notes(cast.supervisor, 1, kinds).text_at("cost") == "chargeable"
    expect on_note(cast.producer, "waive", 1).status() == 204
    expect cast.vendor.get("/stages/1/rounds").text_at("items.0.cost") == "included"
    expect on_note(cast.supervisor, "waive", 2).status() == 204
    expect cast.vendor.get("/stages/1/rounds").text_at("items.0.cost") == "free"
    expect conflict(deliver(cast.vendor, [1])) == "note_not_open"

    expect give_notes(cast.supervisor, 1, ["change_of_direction"]).int_at("round") == 1
    expect deliver(cast.vendor, [4]).status() == 201
    expect on_note(cast.supervisor, "waive", 4).status() == 204
    expect cast.vendor.get("/stages/1/rounds").text_at("items.0.cost") == "chargeable"
  })
}

// ## Giving a round back

fn costs(cast: Cast) -> List<Text> {
  rounds = cast.producer.get("/stages/1/rounds")
  List.filled_by(rounds.int_at("items.size"), at => rounds.text_at("items.{at}.cost"))
}

fn is_withdrawn(cast: Cast, note: Int) -> Bool {
  notes = cast.producer.get("/stages/1/notes")
  expect notes.text_at("items.{note - 1}.status") == "waived"
  notes.json_at("items.{note - 1}.is_withdrawn") == "true"
}

// The one included round is closed by a version that fixes only the vendor's error, and leaves the
// refinement in note 2 open. Note 3 has this kind, and starts a chargeable round.
fn with_unanswered_refinement(next_kind: Str, scene: fn(Cast)) {
  with_cast_on(one_round_terms, cast => {
    expect deliver(cast.vendor).status() == 201
    expect give_notes(cast.supervisor, 1, ["vendor_error", "refinement"]).status() == 201
    expect deliver(cast.vendor, [1]).status() == 201
    expect on_note(cast.supervisor, "resolve", 1).status() == 204
    expect give_notes(cast.supervisor, 2, [next_kind]).status() == 201
    expect costs(cast) == ["included", "chargeable"]
      and forecast_of(cast, "pending_cents") == 15_000
    scene(cast)
  })
}

test "a round in which the vendor only fixed its own error is given back" {
  with_unanswered_refinement("refinement", cast => {
    expect on_note(cast.supervisor, "waive", 2).status() == 204
    expect costs(cast) == ["free", "included"] and is_withdrawn(cast, 2)
    expect forecast_of(cast, "pending_cents") == 0
    expect forecast_of(cast, "likely_final_cents") == 100_000
  })
}

test "a round isn't given back once a later one's refinement has been charged" {
  with_unanswered_refinement("refinement", cast => {
    expect on_round(cast.producer, "approve", 2).status() == 204
    expect on_note(cast.supervisor, "waive", 2).status() == 204
    expect costs(cast) == ["included", "chargeable"] and not is_withdrawn(cast, 2)
    expect forecast_of(cast, "approved_cents") == 15_000
  })
}

test "a charge for a change of direction doesn't keep a round from being given back" {
  with_unanswered_refinement("change_of_direction", cast => {
    expect on_round(cast.producer, "approve", 2).status() == 204
    expect on_note(cast.supervisor, "waive", 2).status() == 204
    expect costs(cast) == ["free", "chargeable"] and forecast_of(cast, "approved_cents") == 15_000
    expect give_notes(cast.supervisor, 2, ["refinement"]).body
      == `{"round":3,"cost":"included","notes":[4]}`
  })
}

test "a refinement that was answered keeps its round, even if it's reopened and waived" {
  with_cast_on(one_round_terms, cast => {
    expect deliver(cast.vendor).status() == 201
    expect give_notes(cast.supervisor, 1, ["vendor_error", "refinement"]).status() == 201
    expect deliver(cast.vendor, [1, 2]).status() == 201
    for verb in ["reopen", "waive"] { expect on_note(cast.supervisor, verb, 2).status() == 204 }
    expect costs(cast) == ["included"] and not is_withdrawn(cast, 2)
  })
}

test "cancelling gives back a round whose refinement was never answered" {
  with_unanswered_refinement("refinement", cast => {
    expect cancel_stage(cast.producer).int_at("pending_cents") == 0
    expect costs(cast) == ["free", "free"] and is_withdrawn(cast, 2)
  })
}

test "when a waiver races the approval of the next round, that round is included or it's owed" {
  with_unanswered_refinement("refinement", cast => {
    (waived, approved) = simulate(
      only: [],
      () => tasks.all(
        () => on_note(cast.supervisor, "waive", 2).status(),
        () => on_round(cast.producer, "approve", 2).status(),
      ),
    )
    expect (waived, approved, forecast_of(cast, "likely_final_cents")) is (204, 409, 100_000)
      | (204, 204, 115_000)
    expect costs(cast)
      == if approved == 204 { ["included", "chargeable"] } else { ["free", "included"] }
  })
}
