// Reading, accepting and cancelling stages, and waiving their fees. The studio sees them all, and a
// vendor only its own.
import error
import json { Json }
import sql { Row }
import server/db { Page, Tx }
import server/http
import server/verbs { Verbs }
import ./access { Login, Party }
import ./actions { Acceptance }
import ./lookups
import ./parameters { Listing, filtered }
import ./pricing { Terms }
import ./standing { Standing, Status }
import ./store
import ./wire { Code, Paging }

pub fn add_routes(edit router: http.Router<Login>) {
  router.query("GET /stages", list_stages)
  router.query("GET /stages/:id", show_stage)
  router.change("POST /stages/:id/accept", accept_version)
  router.change("POST /stages/:id/cancel", cancel)
  router.change("POST /stages/:id/waive-fee", waive_fee)
}

// Only these routes may be sent query parameters.
pub const lists: List<Listing> = [filtered<Filter>("/stages")]

data Summary is Json, Row {
  id: Int,
  sequence_id: Int,
  shot: Text,
  name: Text,
  vendor_id: Int,
  terms: Terms,
  accepted_version: Int?,
  accepted_by: Int?,
  cancelled_by: Int?,
  fee_waived_by: Int?,
  standing: Standing,
}

data Filter is http.Query {
  sequence_id: Int? = none,
  shot: Code? = none,
  vendor_id: Int? = none,
  status: List<Status> = [],
  has_pending_charge: Bool? = none,
}

fn list_stages(party: Party, edit tx: Tx, filter: Filter, paging: Paging) -> Page<Summary> {
  var rows = access.stages_by(party, filter.sequence_id, filter.vendor_id)
  if filter.shot is some(code) { rows = rows.where(access.is_of_shot(code)) }
  if not filter.status.is_empty() { rows = rows.where("status = any({filter.status})") }
  if filter.has_pending_charge is some(wanted) {
    rows = rows.where("(pending_rounds > 0) = {wanted}")
  }

  lookups.use_indexes(edit tx)
  tx.page<Summary>(access.with_shots(rows), "id", paging.page())
}

fn show_stage(party: Party, edit tx: Tx, id: Int) -> Summary {
  error.found(tx.find<Summary>(access.with_shots(access.stages(party)), id))
}

fn accept_version(party: Party, edit tx: Tx, id: Int, acceptance: Acceptance) {
  _ = store.act(edit tx, party, id, :accept(acceptance))
}

// The producer may state the fee, since a delivery that has just arrived can change it.
data Cancellation is Json { fee_cents: Int? = none }

fn cancel(
  party: Party,
  edit tx: Tx,
  id: Int,
  body: http.Body,
  sent: http.Later<Cancellation>,
) -> Standing {
  fee_cents = wire.unless_empty(body, sent)?.fee_cents
  store.act(edit tx, party, id, :cancel(fee_cents)).stage.standing
}

fn waive_fee(party: Party, edit tx: Tx, id: Int) -> Standing {
  store.act(edit tx, party, id, :waive_fee).stage.standing
}
