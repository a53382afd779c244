import json
import tasks
import server/scenarios
import ./helpers { add_vendor, conflict, deliver, give_notes, on_note, with_cast }

with scenarios

test "rounds of vendor errors are free, and refinements are charged once two have been included" {
  with_cast(cast => {
    expect deliver(cast.vendor).status() == 201
    rounds: List<(List<Str>, Str)> = [
      (["vendor_error"], "free"),
      (["refinement", "vendor_error"], "included"),
      (["change_of_direction", "refinement"], "chargeable"),
      (["vendor_error", "vendor_error"], "free"),
      (["refinement"], "included"),
      (["refinement"], "chargeable"),
      (["vendor_error"], "free"),
    ]

    for index, (kinds, cost) in rounds {
      given = give_notes(cast.supervisor, index + 1, kinds)
      expect given.int_at("round") == index + 1 and given.text_at("cost") == cost
      expect deliver(cast.vendor, json.decode<List<Int>>(given.json_at("notes"))).status() == 201
    }

    listed = cast.vendor.get("/stages/1/rounds")
    for index, (_, cost) in rounds { expect listed.text_at("items.{index}.cost") == cost }
    expect cast.producer.get("/stages/1/versions").json_at("items.2.answers") == "[2,3]"
  })
}

test "a round takes more notes until a version answers one of them" {
  with_cast(cast => {
    expect deliver(cast.vendor).status() == 201
    expect give_notes(cast.supervisor, 1, ["vendor_error"]).body
      == `{"round":1,"cost":"free","notes":[1]}`

    // A vendor can't use up the rounds by sending versions that answer nothing.
    expect deliver(cast.vendor).status() == 201
    expect give_notes(cast.supervisor, 2, ["refinement", "refinement"]).body
      == `{"round":1,"cost":"included","notes":[2,3]}`

    expect deliver(cast.vendor, [2]).status() == 201
    expect give_notes(cast.supervisor, 3, ["vendor_error"]).body
      == `{"round":2,"cost":"free","notes":[4]}`

    notes = cast.vendor.get("/stages/1/notes")
    expect notes.text_at("items.0.status") == "open"
      and notes.text_at("items.1.status") == "answered"
  })
}

test "only a supervisor gives notes, and only on the latest version" {
  with_cast(cast => {
    expect conflict(give_notes(cast.supervisor, 0, ["refinement"])) == "not_latest_version"
    expect deliver(cast.vendor).status() == 201 and deliver(cast.vendor).status() == 201
    for version in [1, 3] {
      expect conflict(give_notes(cast.supervisor, version, ["refinement"])) == "not_latest_version"
    }

    expect give_notes(cast.supervisor, 2, []).status() == 400
    expect give_notes(cast.supervisor, 2, ["nitpick"]).status() == 400
    expect give_notes(cast.vendor, 2, ["change_of_direction"]).status() == 403
    expect give_notes(cast.producer, 2, ["refinement"]).status() == 403
    expect give_notes(add_vendor("rival").1, 2, ["refinement"]).status() == 404
    expect cast.producer.get("/stages/1/rounds").int_at("items.size") == 0
  })
}

test "a version that answers a note which isn't open is refused whole" {
  with_cast(cast => {
    expect deliver(cast.vendor).status() == 201
    expect give_notes(cast.supervisor, 1, ["refinement"]).status() == 201
    expect deliver(cast.vendor, [1, 2]).status() == 404
    expect conflict(deliver(cast.vendor, [1, 1])) == "note_not_open"
    expect deliver(cast.vendor, [1]).int_at("version") == 2
    expect conflict(deliver(cast.vendor, [1])) == "note_not_open"
  })
}

test "notes that are given at the same time share one round" {
  with_cast(cast => {
    expect deliver(cast.vendor).status() == 201
    replies = tasks.map_index(3, _ => give_notes(cast.supervisor, 1, ["refinement"]))
    expect replies.all(reply => reply.int_at("round") == 1)
    expect replies.map(reply => reply.int_at("notes.0")).sorted() == [1, 2, 3]
  })
}

test "a supervisor reopens or resolves an answered note, and that costs no new round" {
  with_cast(cast => {
    expect deliver(cast.vendor).status() == 201
    expect give_notes(cast.supervisor, 1, ["refinement"]).status() == 201
    for verb in ["resolve", "reopen"] {
      expect conflict(on_note(cast.supervisor, verb, 1)) == "note_not_answered"
      expect on_note(cast.supervisor, verb, 2).status() == 404
    }

    expect deliver(cast.vendor, [1]).status() == 201
    for verb in ["resolve", "reopen", "waive"] {
      expect on_note(cast.vendor, verb, 1).status() == 403
    }

    for verb in ["resolve", "reopen"] { expect on_note(cast.producer, verb, 1).status() == 403 }

    expect on_note(cast.supervisor, "reopen", 1).status() == 204
    expect deliver(cast.vendor, [1]).int_at("version") == 3
    expect on_note(cast.supervisor, "resolve", 1).status() == 204
    expect conflict(on_note(cast.supervisor, "reopen", 1)) == "note_not_answered"
    expect conflict(on_note(cast.supervisor, "waive", 1)) == "note_settled"

    expect cast.vendor.get("/stages/1/notes").text_at("items.0.status") == "resolved"
    expect cast.vendor.get("/stages/1/rounds").int_at("items.size") == 1
  })
}

test "waiving a note lowers its round's cost only while the round is open" {
  with_cast(cast => {
    expect deliver(cast.vendor).status() == 201
    kinds = ["change_of_direction", "refinement", "vendor_error"]
    expect give_notes(cast.supervisor, 1, kinds).text_at("cost") == "chargeable"
    expect on_note(cast.producer, "waive", 1).status() == 204
    expect cast.vendor.get("/stages/1/rounds").text_at("items.0.cost") == "included"
    expect on_note(cast.supervisor, "waive", 2).status() == 204
    expect cast.vendor.get("/stages/1/rounds").text_at("items.0.cost") == "free"
    expect conflict(deliver(cast.vendor, [1])) == "note_not_open"

    expect give_notes(cast.supervisor, 1, ["change_of_direction"]).int_at("round") == 1
    expect deliver(cast.vendor, [4]).status() == 201
    expect on_note(cast.supervisor, "waive", 4).status() == 204
    expect cast.vendor.get("/stages/1/rounds").text_at("items.0.cost") == "chargeable"
  })
}
