// The proof in awards.stet takes the database's keys on trust, so these try them.
import sql
import tasks
import server/db { Db }
import server/scenarios
import server/test_db
import ./helpers {
  accept, add_vendor, bid, cancel_stage, conflict, deliver, invoice, pay, with_cast,
}

with scenarios

test "a stage that's awarded three times is paid two fees and one price" {
  with_cast(cast => {
    (pat, (rival_id, rival)) = (cast.producer, add_vendor("rival"))
    expect cancel_stage(pat).status() == 200
    expect pat.post("/bids", bid("ch_010", rival_id, ["animation"])).status() == 201
    expect deliver(rival).status() == 201 and cancel_stage(pat, stage_id: 2).status() == 200
    expect pat.post("/bids", bid("ch_010", cast.vendor_id, ["animation"])).status() == 201
    expect deliver(cast.vendor).status() == 201

    for id in 1..=2 {
      expect conflict(accept(cast.supervisor, 1, id)) == "cancelled"
    }

    expect accept(cast.supervisor, 1, stage_id: 3).status() == 204
    expect conflict(invoice(cast.vendor, 100_000)) == "wrong_total"
    for (id, vendor, cents) in [
      (3, cast.vendor, 100_000),
      (1, cast.vendor, 10_000),
      (2, rival, 50_000),
    ] {
      expect invoice(vendor, cents, id).status() == 201
      expect pay(pat, stage_id: id).int_at("total_cents") == cents
    }

    expect conflict(pat.post("/bids", bid("ch_010", rival_id, ["animation"]))) == "stage_taken"
    expect pat.get("/sequences/1/forecast").int_at("paid_cents") == 160_000
  })
}

test "when an acceptance races a cancellation and a new bid, only one award can earn the price" {
  with_cast(cast => {
    expect deliver(cast.vendor).status() == 201
    statuses = simulate(
      only: [],
      () => tasks.all(
        () => accept(cast.supervisor, 1).status(),
        () => cancel_stage(cast.producer).status(),
        () => cast.producer.post("/bids", bid("ch_010", cast.vendor_id, ["animation"])).status(),
      ),
    )
    expect statuses is (204, 409, 409) | (409, 200, 201) | (409, 200, 409)
    expect invoice(cast.vendor, if statuses.0 == 204 { 100_000 } else { 50_000 }).status() == 201
  })
}

// Sends a statement past the server, and returns the database's reason if it's refused.
fn refusal_of(statement: Sql) -> Text {
  with db.Pool = db.new_pool(), Db = test_db.of_scene() {
    db.transaction(tx => tx.execute(db.unchecked(statement))) catch e { return "{e.detail()}" }
  }

  "none"
}

test "the database refuses a second live award, invoice or payment, whoever sends it" {
  with_cast(cast => {
    expect cancel_stage(cast.producer).status() == 200
    expect cast.producer.post("/bids", bid("ch_010", cast.vendor_id, ["animation"])).status() == 201
    expect invoice(cast.vendor, 10_000).status() == 201 and pay(cast.producer).status() == 201

    expect refusal_of("update stage set cancelled_by = null").contains("stage_awarded_once")
    expect refusal_of("insert into invoice select * from invoice").contains("invoice_pkey")
    expect refusal_of("insert into payment select * from payment").contains("payment_pkey")
    expect refusal_of("insert into payment values (2, 'wire', 2)").contains("payment_stage_id_fkey")
  })
}
