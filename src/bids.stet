// A producer awards stages of a shot to a vendor, on the terms of that vendor's bid.
import error
import json { Json }
import server/db { Tx }
import server/http { Created }
import server/verbs { Verbs }
import ./access { Login, Producer }
import ./pricing { Terms }
import ./wire { Added, Code }
import ./work { Stage, Work }

pub fn add_routes(edit router: http.Router<Login>) { router.change("POST /bids", award) }

data BidStage { name: Code, terms: Terms }
type BidStages = List<BidStage> where 1 <= it.size <= 100

data Bid is Json { shot: Code, vendor_id: Int, stages: BidStages }
data Awarded is Json { stage_ids: List<Int> }

// If any of the stages is taken, none is awarded.
fn award(producer: Producer, edit tx: Tx, bid: Bid) -> Created<Awarded> {
  shot_id = tx.one<Int>(
    "select id from {access.shots_for_producer(producer)} where code = {bid.shot.lower_ascii()}"
  ) else fail error.not_found("There's no such shot.")
  vendor = tx.find<Added>(access.vendors(producer), bid.vendor_id)
    else fail error.not_found("There's no such vendor.")

  var stage_ids = List<Int>()
  for stage in bid.stages {
    Stage { terms, standing, .. } = Work(stage.terms).stage
    added = tx.execute_one<Added>("""
      insert into {access.stages_for_producer(producer)} (
        shot_id, name, vendor_id, awarded_by, price_cents, included_rounds, extra_round_cents,
        cancel_percent_before_delivery, cancel_percent_after_delivery, change_orders,
        status, open_notes, answered_notes, pending_rounds, unquoted_rounds,
        base_cents, approved_cents, pending_cents)
      values (
        {shot_id}, {stage.name.lower_ascii()}, {vendor.id}, {producer.id}, {terms.price_cents},
        {terms.included_rounds}, {terms.extra_round_cents},
        {terms.cancel_percent_before_delivery}, {terms.cancel_percent_after_delivery},
        {terms.change_orders},
        {standing.status}, {standing.open_notes}, {standing.answered_notes},
        {standing.pending_rounds}, {standing.unquoted_rounds},
        {standing.base_cents}, {standing.approved_cents}, {standing.pending_cents})
      on conflict do nothing returning *
      """)
      else fail error.conflict("One of these stages is already awarded.", code: "stage_taken")
    stage_ids.push(added.id)
  }

  Created(Awarded { stage_ids })
}
