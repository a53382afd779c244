// What the scenes share. A scene runs the real server beside an empty database, on a simulated
// network and clock.
import json
import sql
import server/db { Schema }
import server/scenarios { Reply, TestClient, as_user }
import server/test_db
import ./database
import ./main
import ./pricing { Terms }

pub const admin_token: Str = "the admin's token for tests"

pub fn with_server(scene: fn()) { with_server_after([], scene) }

// Sends these statements to the database before the server starts.
pub fn with_server_after(inserts: [Sql], scene: fn()) {
  run_on(database.Migrations.steps, inserts, scene)
}

// Some of the steps in database.stet, by their names. New ones go at the end, so these never move.
pub table Migration       | position: Int {
  store_no_admin_token    | 13
  add_accepted_instead_of | 14
  add_change_orders       | 16
  add_marking             | 20
}

// Sends the statements to a database that hasn't had this migration, or any later one. The server
// then runs those as it starts.
pub fn with_rows_saved_before(migration: Migration, inserts: [Sql], scene: fn()) {
  run_on(database.Migrations.steps[..migration.position], inserts, scene)
}

fn run_on(steps: [db.Step], inserts: [Sql], scene: fn()) {
  test_db.run(main.main, steps, settings: ["ADMIN_TOKEN={admin_token}"], inserts: inserts, scene)
}

pub fn with_token(name: Str, token: Str) -> TestClient {
  as_user(name).with_header("authorization", "Bearer {token}")
}

pub fn admin() -> TestClient { with_token("admin", admin_token) }

fn sign_up(name: Str, body: Str) -> TestClient {
  id = admin().post("/accounts", body).int_at("id")
  with_token(name, admin().post("/accounts/{id}/token", "").text_at("token"))
}

pub fn add_staff(name: Str, role: Str) -> TestClient {
  sign_up(name, json.object().put("name", name).put("role", role).finish())
}

// Returns the new vendor's id, and someone who works there.
pub fn add_vendor(name: Str) -> (Int, TestClient) {
  id = admin().post("/vendors", json.object().put("name", name).finish()).int_at("id")
  body = json.object().put("name", name).put("role", "vendor").put("vendor_id", id).finish()
  (id, sign_up(name, body))
}

pub fn succeed(reply: Reply) { expect reply.status() < 300 }

// The code of a 409.
pub fn conflict(reply: Reply) -> Text {
  expect reply.status() == 409
  reply.text_at("code")
}

// A stage costs $1,000 with two rounds included, and $150 for each extra one.
pub const usual_terms = Terms {
  price_cents: 100_000,
  included_rounds: 2,
  extra_round_cents: 15_000,
  cancel_percent_before_delivery: 10,
  cancel_percent_after_delivery: 50,
}

pub const one_round_terms = Terms { ..usual_terms, included_rounds: 1 }

// A stage costs $8,000 with one round included, and $400 for an extra one.
pub const flat_terms = Terms { ..one_round_terms, price_cents: 800_000, extra_round_cents: 40_000 }

pub const quoted_terms = Terms { ..flat_terms, change_orders: true }

pub fn bid(shot: Str, vendor_id: Int, names: [Str], terms: Terms = usual_terms) -> Text {
  stages = names.map(name => json.object().put("name", name).put("terms", terms).finish())
  "\{\"shot\":\"{shot}\",\"vendor_id\":{vendor_id},\"stages\":[{stages.join(",")}]}"
}

pub data Cast {
  producer: TestClient,
  supervisor: TestClient,
  vendor: TestClient,
  vendor_id: Int,
  shot: Text = "ch_010",
}

// Starts with stage 1, the animation of shot ch_010 in sequence 1, awarded to the cast's vendor.
pub fn with_cast(scene: fn(Cast)) { with_cast_on(usual_terms, scene) }

pub fn with_cast_on(terms: Terms, scene: fn(Cast)) {
  with_server(() => {
    (producer, supervisor) = (add_staff("pat", "producer"), add_staff("sue", "supervisor"))
    (vendor_id, vendor) = add_vendor("kite")
    add_shot(producer, sequence: "Chase", shot: "ch_010")
    cast = Cast { producer, supervisor, vendor, vendor_id }
    expect award(cast, "animation", terms) == 1
    scene(cast)
  })
}

// Adds a vendor with a producer, a supervisor, a sequence and a shot of its own, but no stage.
pub fn add_cast(name: Str, shot: Str) -> Cast {
  (vendor_id, vendor) = add_vendor(name)
  producer = add_staff("producer of {name}", "producer")
  supervisor = add_staff("supervisor of {name}", "supervisor")
  add_shot(producer, sequence: name, shot: shot)
  Cast { producer, supervisor, vendor, vendor_id, shot }
}

// The shot goes in a new sequence.
pub fn add_shot(producer: TestClient, sequence: Str, shot: Str) {
  added = producer.post("/sequences", json.object().put("name", sequence).finish())
  expect added.status() == 201
  body = json.object().put("code", shot).finish()
  expect producer.post("/sequences/{added.int_at("id")}/shots", body).status() == 201
}

// Awards a stage of the cast's shot to its vendor, and returns the stage's id.
pub fn award(cast: Cast, stage: Str, terms: Terms = usual_terms) -> Int {
  awarded = cast.producer.post("/bids", bid(cast.shot, cast.vendor_id, [stage], terms))
  expect awarded.status() == 201
  awarded.int_at("stage_ids.0")
}

// Starts with version 1 delivered, and a note of each of these kinds on it.
pub fn with_notes(terms: Terms, kinds: [Str], scene: fn(Cast)) {
  with_cast_on(terms, cast => {
    expect deliver(cast.vendor).status() == 201
    expect give_notes(cast.supervisor, 1, kinds).status() == 201
    scene(cast)
  })
}

// ## Actions

// Each of these acts on stage 1, unless it's given another. A delivery names its shot and stage,
// and the others take the stage's id.

pub fn delivery(
  answers: List<Int> = [],
  shot: Str = "ch_010",
  stage: Str = "animation",
  media: Str = "anim.mov",
) -> Text {
  body = json.object().put("shot", shot).put("stage", stage).put("media", media)
  body.put("answers", answers).finish()
}

pub fn deliver(
  client: TestClient,
  answers: List<Int> = [],
  shot: Str = "ch_010",
  stage: Str = "animation",
  media: Str = "anim.mov",
) -> Reply {
  client.post("/deliveries", delivery(answers, shot, stage, media))
}

// A note of each of these kinds.
pub fn review(version: Int, kinds: [Str], text: Str = "Fix the tail") -> Text {
  notes = kinds.map(kind => json.object().put("kind", kind).put("text", text).finish())
  "\{\"version\":{version},\"notes\":[{notes.join(",")}]}"
}

pub fn give_notes(
  client: TestClient,
  version: Int,
  kinds: [Str],
  text: Str = "Fix the tail",
  stage_id: Int = 1,
) -> Reply {
  client.post("/stages/{stage_id}/notes", review(version, kinds, text))
}

// Resolves, reopens or waives a note.
pub fn on_note(client: TestClient, verb: Str, note: Int, stage_id: Int = 1) -> Reply {
  client.post("/stages/{stage_id}/notes/{note}/{verb}", "")
}

pub fn mark(client: TestClient, note: Int, kind: Str, stage_id: Int = 1) -> Reply {
  client.post("/stages/{stage_id}/notes/{note}/kind", json.object().put("kind", kind).finish())
}

// Approves or declines a round.
pub fn on_round(client: TestClient, verb: Str, round: Int, stage_id: Int = 1) -> Reply {
  client.post("/stages/{stage_id}/rounds/{round}/{verb}", "")
}

pub fn quote(
  client: TestClient,
  round: Int,
  cents: Int,
  notes: List<Int>,
  stage_id: Int = 1,
) -> Reply {
  body = json.object().put("cents", cents).put("notes", notes)
  client.post("/stages/{stage_id}/rounds/{round}/quote", body.finish())
}

pub fn approve_for(client: TestClient, round: Int, cents: Int, stage_id: Int = 1) -> Reply {
  client.post(
    "/stages/{stage_id}/rounds/{round}/approve",
    json.object().put("cents", cents).finish(),
  )
}

pub fn accept(client: TestClient, version: Int, stage_id: Int = 1) -> Reply {
  client.post("/stages/{stage_id}/accept", json.object().put("version", version).finish())
}

pub fn go_back(client: TestClient, version: Int, instead_of: Int, stage_id: Int = 1) -> Reply {
  body = json.object().put("version", version).put("instead_of", instead_of)
  client.post("/stages/{stage_id}/accept", body.finish())
}

pub fn cancel_stage(client: TestClient, stage_id: Int = 1) -> Reply {
  client.post("/stages/{stage_id}/cancel", "")
}

pub fn cancel_for(client: TestClient, fee_cents: Int, stage_id: Int = 1) -> Reply {
  client.post("/stages/{stage_id}/cancel", json.object().put("fee_cents", fee_cents).finish())
}

pub fn give_up_fee(client: TestClient, stage_id: Int = 1) -> Reply {
  client.post("/stages/{stage_id}/waive-fee", "")
}

pub fn invoice(client: TestClient, total_cents: Int, stage_id: Int = 1) -> Reply {
  client.post("/stages/{stage_id}/invoice", json.object().put("total_cents", total_cents).finish())
}

pub fn pay(client: TestClient, reference: Str = "wire 17", stage_id: Int = 1) -> Reply {
  client.post("/stages/{stage_id}/payment", json.object().put("reference", reference).finish())
}

// ## Reading the cast's work

// These three read stage 1.

pub fn status(cast: Cast) -> Text { cast.producer.get("/stages/1").text_at("standing.status") }

pub fn round(cast: Cast, number: Int) -> Text {
  cast.vendor.get("/stages/1/rounds").json_at("items.{number - 1}")
}

pub fn standing_of(cast: Cast, amount: Str) -> Int {
  cast.vendor.get("/stages/1").int_at("standing.{amount}")
}

// What each open note is waiting for.
pub fn waits(cast: Cast) -> List<Text> {
  page = json.parse(cast.vendor.get("/open-notes").body)
  page.at("items").items().map(note => note.at("waiting_for").opt_text() else "nothing")
}

// An amount in the forecast for sequence 1.
pub fn forecast_of(cast: Cast, amount: Str) -> Int {
  cast.producer.get("/sequences/1/forecast").int_at(amount)
}
