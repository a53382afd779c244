// All that has happened on one stage of a shot, as a plain value.
import json { Json }
import sql { Row }
import ./pricing { Cents, Cost, Terms }
import ./rules
import ./standing { Standing }

// Each Map's keys count from 1, within the stage.
pub data Work {
  stage: Stage,
  versions: Map<Int, Version> = Map(),
  rounds: Map<Int, Round> = Map(),
  notes: Map<Int, Note> = Map(),
  invoice: Invoice? = none,
  payment: Payment? = none,
}

pub data Stage is Row {
  terms: Terms,
  accepted_version: Int? = none,
  accepted_instead_of: Int? = none,  // the latest version then, if a supervisor went back from it
  accepted_by: Int? = none,
  cancelled_by: Int? = none,
  fee_waived_by: Int? = none,
  standing: Standing,
}

// `media` says where the frames are. The service doesn't keep or fetch them.
pub data Version is Row { media: Text, answers: json.AsText<List<Int>>, delivered_by: Int }

pub type Decision = approved | declined
pub Decision is Json
pub Decision is Row

// Only the last round can be open. It takes each new note, and its cost follows them. It closes
// when a version answers one of them or a producer decides on it. Then its cost is final, except
// that an included round becomes free if it's left with only vendor errors by losing a refinement
// that no version has answered. Only a decision closes a change order.
pub data Round is Row {
  cost: Cost = :free,
  is_change_order: Bool = false,
  is_closed: Bool = false,
  decision: Decision? = none,
  decided_by: Int? = none,
  quote_cents: Cents? = none,  // the quote that stands, or stood at the decision
  quoted_by: Int? = none,
}

// What a chargeable round costs if it's approved. The flat price stands in for a missing quote.
pub fn Round.price_cents(self, terms: Terms) -> Cents { @quote_cents else terms.extra_round_cents }

// What the round adds to its stage's approved or pending sum.
pub fn Round.charge_cents(self, terms: Terms) -> Cents {
  if @cost == :chargeable and @decision != :declined { @price_cents(terms) } else { 0 }
}

pub fn Round.is_pending(self) -> Bool { @cost == :chargeable and @decision is none }

pub type Kind = vendor_error | refinement | change_of_direction
pub Kind is Json
pub Kind is Row

// An open note waits for the vendor, and an answered one for a supervisor. The other two are final.
pub type NoteStatus = open | answered | resolved | waived
pub NoteStatus is Json
pub NoteStatus is Row

pub data Note is Row {
  round: Int,
  version: Int,  // the one that it was given on
  kind: Kind,
  text: Text,
  given_by: Int,
  status: NoteStatus = :open,
  // It was waived in time, so it doesn't count toward its round's cost.
  is_withdrawn: Bool = false,
  settled_by: Int? = none,
  original_kind: Kind? = none,  // the kind that it was first given, if it has been re-marked
  marked_by: Int? = none,
}

pub fn Note.is_settled(self) -> Bool { @status is :resolved | :waived }

pub data Invoice is Json, Row {
  base_cents: Int,
  extra_cents: Int,
  total_cents: Int,
  invoiced_by: Int,
}

pub data Payment is Row { reference: Text, paid_by: Int }

// A stage that has just been awarded.
pub fn Work.new(terms: Terms) -> Work {
  claim rules.is_valid(result) and rules.has_no_unapproved_work(result)
  claim result.stage.terms == terms and result.stage.standing == standing.of(result)

  Work { stage: Stage { terms, standing: Standing { base_cents: terms.price_cents } } }
}

pub fn Work.is_cancelled(self) -> Bool { @stage.cancelled_by is not none }
