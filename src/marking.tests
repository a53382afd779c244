// Re-marking a note's kind.
import tasks
import server/scenarios
import ./helpers {
  Cast, accept, add_staff, add_vendor, approve_for, cancel_stage, conflict, deliver, flat_terms,
  forecast_of, give_notes, invoice, mark, on_note, on_round, quote, quoted_terms, round,
  standing_of, waits, with_notes,
}
import ./pricing { Terms }
import ./work { Kind }

with scenarios

fn note(cast: Cast, number: Int) -> Text {
  cast.vendor.get("/stages/1/notes").json_at("items.{number - 1}")
}

fn is_unmarked(cast: Cast, number: Int) -> Bool {
  seen = note(cast, number)
  not seen.contains("original_kind") and not seen.contains("marked_by")
}

fn whole_stage(cast: Cast) -> List<Text> {
  ["", "/notes", "/rounds"].map(part => cast.vendor.get("/stages/1{part}").body)
}

// The code that a re-marking is refused with. It has to change nothing.
fn refusal(cast: Cast, number: Int, kind: Str) -> Text {
  before = whole_stage(cast)
  code = conflict(mark(cast.supervisor, number, kind))
  expect whole_stage(cast) == before
  code
}

test "a refinement that's re-marked as a vendor error uses no included round" {
  with_notes(flat_terms, ["refinement"], cast => {
    given = note(cast, 1)
    expect round(cast, 1).contains(`"cost":"included"`)
    marked = mark(cast.supervisor, 1, "vendor_error")
    expect marked.status() == 200 and marked.body == round(cast, 1)
    expect marked.body
      == `{"number":1,"cost":"free","is_change_order":false,"charge_cents":0,"is_closed":false}`
    expect note(cast, 1)
      == given.replace("refinement", "vendor_error").trim_suffix("}")
        + `,"original_kind":"refinement","marked_by":3}`

    expect deliver(cast.vendor, [1]).int_at("version") == 2
    next = give_notes(cast.supervisor, 2, ["refinement"])
    expect next.int_at("round") == 2 and next.text_at("cost") == "included"
  })
}

test "a vendor error that's re-marked as a change of direction is charged and invoiced" {
  with_notes(flat_terms, ["vendor_error"], cast => {
    marked = mark(cast.supervisor, 1, "change_of_direction")
    expect marked.text_at("cost") == "chargeable" and marked.int_at("charge_cents") == 40_000
    expect standing_of(cast, "pending_cents") == 40_000
    expect forecast_of(cast, "likely_final_cents") == 840_000
    expect cast.producer.get("/open-notes").text_at("items.0.kind") == "change_of_direction"
    expect waits(cast) == ["approval"]

    expect on_round(cast.producer, "approve", 1).status() == 204
    expect deliver(cast.vendor, [1]).status() == 201
    expect on_note(cast.supervisor, "resolve", 1).status() == 204
    expect refusal(cast, 1, "change_of_direction") == "note_settled"
    expect accept(cast.supervisor, 2).status() == 204
    expect invoice(cast.vendor, 840_000).status() == 201
    expect refusal(cast, 1, "refinement") == "already_invoiced"
  })
}

test "a re-marked note shows its first kind and its last supervisor, and no other note changes" {
  with_notes(flat_terms, ["change_of_direction", "change_of_direction"], cast => {
    other = note(cast, 2)
    expect mark(cast.supervisor, 1, "refinement").text_at("cost") == "chargeable"
    expect note(cast, 2) == other and is_unmarked(cast, 2)
    expect mark(cast.supervisor, 2, "vendor_error").text_at("cost") == "included"
    expect standing_of(cast, "pending_cents") == 0

    expect mark(add_staff("sam", "supervisor"), 1, "vendor_error").text_at("cost") == "free"
    expect note(cast, 1).ends_with(`"original_kind":"change_of_direction","marked_by":5}`)

    before = whole_stage(cast)
    expect mark(cast.supervisor, 1, "vendor_error").status() == 200 and whole_stage(cast) == before
  })
}

test "a note that's re-marked as a refinement is charged once the included rounds are used up" {
  with_notes(flat_terms, ["refinement"], cast => {
    expect deliver(cast.vendor, [1]).status() == 201
    expect give_notes(cast.supervisor, 2, ["vendor_error"]).text_at("cost") == "free"
    marked = mark(cast.supervisor, 2, "refinement")
    expect marked.int_at("number") == 2 and marked.text_at("cost") == "chargeable"
    expect round(cast, 1).contains(`"cost":"included"`)
    expect cast.producer.get("/stages?has_pending_charge=true").int_at("items.0.id") == 1
  })
}

test "re-marking makes a change order, and unmakes it" {
  with_notes(quoted_terms, ["refinement"], cast => {
    expect mark(cast.supervisor, 1, "change_of_direction").json_at("is_change_order") == "true"
    expect standing_of(cast, "unquoted_rounds") == 1 and waits(cast) == ["quote"]
    expect conflict(deliver(cast.vendor, [1])) == "not_approved"

    marked = mark(cast.supervisor, 1, "refinement")
    expect marked.text_at("cost") == "included" and marked.json_at("is_change_order") == "false"
    expect note(cast, 1).contains(`"original_kind":"refinement"`)
    expect standing_of(cast, "unquoted_rounds") == 0
    expect deliver(cast.vendor, [1]).int_at("version") == 2
  })
}

test "only a supervisor re-marks, with a known kind, and only an unsettled note" {
  with_notes(flat_terms, ["refinement"], cast => {
    for client in [cast.producer, cast.vendor, helpers.admin()] {
      expect mark(client, 1, "vendor_error").status() == 403
    }

    expect mark(add_vendor("rival").1, 1, "vendor_error").status() == 404
    for body in ["", `{}`, `{"kind":"polish"}`, `{"kind":"refinement","text":"x"}`] {
      expect cast.supervisor.post("/stages/1/notes/1/kind", body).status() == 400
    }

    expect mark(cast.supervisor, 2, "vendor_error").status() == 404
    expect mark(cast.supervisor, 1, "refinement").status() == 200 and is_unmarked(cast, 1)

    expect on_note(cast.supervisor, "waive", 1).status() == 204
    expect refusal(cast, 1, "vendor_error") == "note_settled"
    expect cancel_stage(cast.producer).status() == 200
    expect refusal(cast, 1, "vendor_error") == "cancelled"
  })
}

test "re-marking ends a quote just if it changes which notes that's for, or ends the change order" {
  with_notes(quoted_terms, ["change_of_direction", "refinement", "vendor_error"], cast => {
    sue = cast.supervisor
    expect quote(cast.vendor, 1, 9_000, [1, 2]).status() == 200
    expect mark(sue, 2, "change_of_direction").int_at("quote_cents") == 9_000
    expect mark(sue, 1, "refinement").int_at("quote_cents") == 9_000

    expect not mark(sue, 3, "refinement").body.contains("quote")
    expect conflict(approve_for(cast.producer, 1, 9_000)) == "not_quoted"
    expect quote(cast.vendor, 1, 9_000, [1, 2, 3]).status() == 200
    expect mark(sue, 3, "vendor_error").int_at("charge_cents") == 40_000

    expect quote(cast.vendor, 1, 9_000, [1, 2]).status() == 200
    expect mark(sue, 2, "refinement").text_at("cost") == "included"
    expect mark(sue, 2, "change_of_direction").int_at("charge_cents") == 40_000
  })
}

test "an answered vendor error is never re-marked as a change order's work, even if it's reopened" {
  is_reopened = each(false, true)
  with_notes(quoted_terms, ["vendor_error", "change_of_direction"], cast => {
    sue = cast.supervisor
    expect deliver(cast.vendor, [1]).status() == 201
    if is_reopened { expect on_note(sue, "reopen", 1).status() == 204 }
    expect refusal(cast, 1, "refinement") == "already_answered"

    expect on_note(sue, "waive", 2).status() == 204
    expect refusal(cast, 1, "change_of_direction") == "already_answered"
    expect mark(sue, 1, "refinement").body
      == `{"number":1,"cost":"included","is_change_order":false,"charge_cents":0,"is_closed":true}`
    expect give_notes(sue, 2, ["change_of_direction"]).int_at("round") == 2
  })
}

// ## Closed rounds

test "re-marking never changes the cost of a round whose notes a version has answered" {
  (first, second, is_reopened) = (each(Kind.all).name, each(Kind.all).name, each(false, true))
  with_notes(flat_terms, [first], cast => {
    expect deliver(cast.vendor, [1]).status() == 201
    if is_reopened { expect on_note(cast.supervisor, "reopen", 1).status() == 204 }
    if first == second {
      expect mark(cast.supervisor, 1, second).body == round(cast, 1) and is_unmarked(cast, 1)
    } else {
      expect refusal(cast, 1, second) == "round_closed"
    }
  })
}

test "an approved round's notes are re-marked just while it stays chargeable" {
  with_notes(flat_terms, ["change_of_direction", "vendor_error"], cast => {
    expect deliver(cast.vendor, [2]).status() == 201
    expect on_round(cast.producer, "approve", 1).status() == 204
    expect refusal(cast, 1, "refinement") == "round_closed"

    decided = round(cast, 1)
    expect mark(cast.supervisor, 2, "refinement").body == decided
    expect note(cast, 2).contains(`"kind":"refinement","text":"Fix the tail","status":"answered"`)
  })
}

test "an approved change order stays one, for just the notes that were quoted" {
  with_notes(quoted_terms, ["change_of_direction", "refinement", "vendor_error"], cast => {
    expect quote(cast.vendor, 1, 9_000, [1, 2]).status() == 200
    expect approve_for(cast.producer, 1, 9_000).status() == 204
    for (number, kind) in [(1, "refinement"), (2, "vendor_error"), (3, "refinement")] {
      expect refusal(cast, number, kind) == "round_closed"
    }

    approved = round(cast, 1)
    expect mark(cast.supervisor, 2, "change_of_direction").body == approved
    expect mark(cast.supervisor, 1, "refinement").body == approved
  })
}

test "a round that closed at the flat price never becomes a change order" {
  with_notes(Terms { ..quoted_terms, included_rounds: 0 }, ["refinement"], cast => {
    expect on_round(cast.producer, "approve", 1).status() == 204
    expect refusal(cast, 1, "change_of_direction") == "round_closed"
  })
}

test "a closed change of direction becomes a refinement only if earlier rounds used up the bid's" {
  with_notes(flat_terms, ["change_of_direction"], cast => {
    for (version, kind) in [(2, "refinement"), (3, "change_of_direction")] {
      expect deliver(cast.vendor, [version - 1]).status() == 201
      expect give_notes(cast.supervisor, version, [kind]).status() == 201
    }

    expect deliver(cast.vendor, [3]).status() == 201
    expect refusal(cast, 1, "refinement") == "round_closed"
    expect mark(cast.supervisor, 3, "refinement").text_at("cost") == "chargeable"
  })
}

test "re-marking an unanswered refinement gives its round back, unless a later charge has closed" {
  is_too_late = each(false, true)
  with_notes(flat_terms, ["vendor_error", "refinement"], cast => {
    expect deliver(cast.vendor, [1]).status() == 201
    expect give_notes(cast.supervisor, 2, ["refinement"]).text_at("cost") == "chargeable"
    expect refusal(cast, 2, "change_of_direction") == "round_closed"
    if is_too_late {
      expect deliver(cast.vendor, [3]).status() == 201
      expect refusal(cast, 2, "vendor_error") == "round_closed"
    } else {
      expect mark(cast.supervisor, 2, "vendor_error").body
        == `{"number":1,"cost":"free","is_change_order":false,"charge_cents":0,"is_closed":true}`
      expect round(cast, 2).contains(`"cost":"included"`)
      expect standing_of(cast, "pending_cents") == 0
    }
  })
}

test "re-marking a later charge as a change of direction lets an earlier round be given back" {
  with_notes(flat_terms, ["vendor_error", "refinement"], cast => {
    sue = cast.supervisor
    expect deliver(cast.vendor, [1]).status() == 201
    expect give_notes(sue, 2, ["refinement"]).text_at("cost") == "chargeable"
    expect on_round(cast.producer, "approve", 2).status() == 204

    expect mark(sue, 3, "change_of_direction").status() == 200
    expect on_note(sue, "waive", 2).status() == 204
    expect note(cast, 2).contains(`"is_withdrawn":true`)
    expect round(cast, 1).contains(`"cost":"free"`)
    expect standing_of(cast, "approved_cents") == 40_000

    expect refusal(cast, 3, "refinement") == "round_closed"
    expect give_notes(sue, 2, ["refinement"]).body == `{"round":3,"cost":"included","notes":[4]}`
  })
}

// ## Rounds that the vendor has worked

test "a round isn't given back once the vendor has made one of its refinements" {
  with_notes(flat_terms, ["refinement", "refinement"], cast => {
    expect deliver(cast.vendor, [1]).status() == 201
    expect refusal(cast, 1, "vendor_error") == "round_closed" and is_unmarked(cast, 1)
    expect mark(cast.supervisor, 2, "vendor_error").text_at("cost") == "included"

    expect give_notes(cast.supervisor, 2, ["refinement"]).text_at("cost") == "chargeable"
    expect on_round(cast.producer, "approve", 2).status() == 204
    expect deliver(cast.vendor, [2, 3]).status() == 201
    for number in 1..=3 {
      expect on_note(cast.supervisor, "resolve", number).status() == 204
    }

    expect accept(cast.supervisor, 3).status() == 204
    expect invoice(cast.vendor, 840_000).status() == 201
  })
}

test "nor is it if that refinement is reopened, and a vendor error is re-marked to take its place" {
  with_notes(flat_terms, ["refinement", "vendor_error"], cast => {
    expect deliver(cast.vendor, [1]).status() == 201
    expect on_note(cast.supervisor, "reopen", 1).status() == 204
    expect mark(cast.supervisor, 2, "refinement").status() == 200
    expect refusal(cast, 1, "vendor_error") == "round_closed"
    for number in 1..=2 {
      expect on_note(cast.supervisor, "waive", number).status() == 204
    }

    expect round(cast, 1).contains(`"cost":"included"`)
  })
}

test "an answered refinement can be re-marked if its round keeps another, even a settled one" {
  verb = each("resolve", "waive", "reopen")
  with_notes(flat_terms, ["refinement", "refinement"], cast => {
    expect deliver(cast.vendor, [1, 2]).status() == 201
    expect on_note(cast.supervisor, verb, 2).status() == 204
    expect mark(cast.supervisor, 1, "vendor_error").text_at("cost") == "included"
  })
}

test "a refinement that was made in another round doesn't stand in for this round's last" {
  with_notes(Terms { ..flat_terms, included_rounds: 2 }, ["refinement", "refinement"], cast => {
    expect deliver(cast.vendor, [1]).status() == 201
    expect give_notes(cast.supervisor, 2, ["refinement"]).text_at("cost") == "included"
    expect deliver(cast.vendor, [3]).status() == 201
    expect refusal(cast, 1, "vendor_error") == "round_closed"
  })
}

// ## Declined rounds

test "a declined round's vendor error stays one, and is answered and resolved as one" {
  with_notes(each(flat_terms, quoted_terms), ["vendor_error", "change_of_direction"], cast => {
    expect on_round(cast.producer, "decline", 1).status() == 204
    expect refusal(cast, 1, "change_of_direction") == "round_closed"
    expect refusal(cast, 1, "refinement") == "round_closed"
    expect mark(cast.supervisor, 1, "vendor_error").status() == 200 and is_unmarked(cast, 1)

    expect deliver(cast.vendor, [1]).status() == 201
    expect refusal(cast, 1, "refinement") == "round_closed"
    expect on_note(cast.supervisor, "resolve", 1).status() == 204
    expect accept(cast.supervisor, 2).status() == 204
    expect invoice(cast.vendor, 800_000).status() == 201
  })
}

test "so does one that was answered before the round was declined, and it can be waived" {
  with_notes(each(flat_terms, quoted_terms), ["change_of_direction", "vendor_error"], cast => {
    expect deliver(cast.vendor, [2]).status() == 201
    expect on_round(cast.producer, "decline", 1).status() == 204
    expect refusal(cast, 1, "refinement") == "note_settled"
    expect refusal(cast, 2, "refinement") == "round_closed"
    expect on_note(cast.supervisor, "waive", 2).status() == 204
  })
}

// ## Races

test "when a re-marking races a decline, the vendor is left no unpaid work" {
  with_notes(flat_terms, ["vendor_error", "change_of_direction"], cast => {
    (marked, declined) = simulate(
      only: [],
      () => tasks.all(
        () => mark(cast.supervisor, 1, "refinement").status(),
        () => on_round(cast.producer, "decline", 1).status(),
      ),
    )
    expect (marked, declined, standing_of(cast, "open_notes")) is (200, 204, 0) | (409, 204, 1)
  })
}

test "when a re-marking races an approval, the quote is owed only for the notes that it named" {
  with_notes(quoted_terms, ["change_of_direction", "vendor_error"], cast => {
    expect quote(cast.vendor, 1, 9_000, [1]).status() == 200
    (marked, approved) = simulate(
      only: [],
      () => tasks.all(
        () => mark(cast.supervisor, 2, "refinement").status(),
        () => approve_for(cast.producer, 1, 9_000).status(),
      ),
    )
    expect (marked, approved, standing_of(cast, "approved_cents")) is (200, 409, 0)
      | (409, 204, 9_000)
  })
}

test "when two supervisors re-mark a round's notes at once, its cost follows both" {
  with_notes(flat_terms, ["change_of_direction", "change_of_direction"], cast => {
    sam = add_staff("sam", "supervisor")
    costs = simulate(
      only: [],
      () => tasks.all(
        () => mark(cast.supervisor, 1, "vendor_error").text_at("cost"),
        () => mark(sam, 2, "vendor_error").text_at("cost"),
      ),
    )
    expect costs is ("chargeable", "free") | ("free", "chargeable")
    expect round(cast, 1).contains(`"cost":"free"`) and standing_of(cast, "pending_cents") == 0
  })
}
