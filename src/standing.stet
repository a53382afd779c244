// Where a stage stands, and what it's likely to cost. This is saved with each change, so that lists
// and forecasts needn't load every stage's notes.
import json { Json }
import maps
import sql { Row }
import ./pricing
import ./rules
import ./work { Round, Work }

pub type Status =
  | awaiting_delivery
  | in_revision        // The vendor has notes to answer.
  | in_review          // A supervisor has answers to check, or a version to accept.
  | awaiting_approval  // All that's left is a producer's decision on a charge.
  | payable            // The vendor may invoice it.
  | invoiced
  | paid

pub Status is Json
pub Status is Row

pub data Standing is Json, Row {
  status: Status = :awaiting_delivery,
  open_notes: Int = 0,
  answered_notes: Int = 0,
  pending_rounds: Int = 0,   // chargeable, and no producer has decided on them
  unquoted_rounds: Int = 0,  // those of them that are change orders with no quote standing
  base_cents: Int,           // the bid's price, or the fee that's owed if the stage is cancelled
  approved_cents: Int = 0,
  pending_cents: Int = 0,
}

pub fn of(work: Work) -> Standing {
  claim (result.status == :payable)
    == (rules.is_done(work) and work.invoice is none and work.payment is none)
  claim (result.status == :invoiced) == (work.invoice is not none and work.payment is none)
  claim (result.status == :paid) == (work.payment is not none)
  claim result.base_cents == rules.base_owed(work)
  claim result.approved_cents == rules.extras_owed(work)
  claim result.pending_rounds == rules.undecided_charges(work)
  claim result.unquoted_rounds == rules.unquoted_change_orders(work)
  claim result.pending_cents == rules.extras_pending(work)
  claim result.open_notes == maps.count(work.notes, note => note.status == :open)
  claim result.answered_notes == maps.count(work.notes, note => note.status == :answered)

  terms = work.stage.terms
  open_notes = work.notes.count((_, note) => note.status == :open)
  answered_notes = work.notes.count((_, note) => note.status == :answered)
  pending = work.rounds.count((_, round) => round.is_pending())

  has_delivered = not work.versions.is_empty()
  latest_when_accepted = work.stage.accepted_instead_of else work.stage.accepted_version
  is_finished = work.is_cancelled() or latest_when_accepted == work.versions.size

  status: Status = if work.payment is not none {
    :paid
  } else if work.invoice is not none {
    :invoiced
  } else if not has_delivered and not work.is_cancelled() {
    :awaiting_delivery
  } else if open_notes > 0 {
    :in_revision
  } else if answered_notes > 0 or not is_finished {
    :in_review
  } else if pending > 0 {
    :awaiting_approval
  } else {
    :payable
  }

  Standing {
    status,
    open_notes,
    answered_notes,
    pending_rounds: pending,
    unquoted_rounds: work.rounds.count(
      (_, round) => round.is_change_order and round.decision is none and round.quote_cents is none
    ),
    base_cents: if not work.is_cancelled() {
      terms.price_cents
    } else if work.stage.fee_waived_by is none {
      pricing.cancellation_fee(terms, has_delivered)
    } else {
      0
    },
    approved_cents: charges(work, round => round.decision == :approved),
    pending_cents: charges(work, round => round.is_pending()),
  }
}

fn charges(work: Work, is_wanted: fn(Round) -> Bool) -> Int {
  terms = work.stage.terms
  Int(maps.sum(work.rounds, round => if is_wanted(round) { round.price_cents(terms) } else { 0 }))
}
