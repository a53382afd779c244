// What the program promises of a stage. The claims on `actions.apply` and `standing.of` are written
// in these terms, so changing one changes a promise. src/proof_steps.stet has those that only help
// a proof.
//
// These only describe a stage, and share no code with the actions that change one, so that a slip
// there can't be repeated here.
import maps
import ./actions { Acceptance, Action, Actor, NewNote, Quote }
import ./work { Decision, Kind, Note, NoteStatus, Round, Work }

// ## What's true of every stage

// The server also checks this before it saves a stage, so neither it nor what it calls is a
// `spec fn`.
pub fn is_valid(work: Work) -> Bool {
  has_valid_rounds(work)
    and has_valid_acceptance(work)
    and only_a_fee_is_waived(work)
    and is_invoiced_only_when_done(work)
    and invoice_adds_up(work)
}

pub fn has_valid_rounds(work: Work) -> Bool {
  is_well_formed(work)
    and only_errors_are_free(work)
    and keeps_to_included_rounds(work)
    and only_charges_are_decided(work)
    and knows_its_change_orders(work)
    and only_change_orders_are_quoted(work)
}

// The next number is always free, every note is in a round, only a waived note is withdrawn, and
// only the last round is open. An open round's refinements and changes are open or withdrawn.
pub fn is_well_formed(work: Work) -> Bool {
  (every number, _ in work.versions { 1 <= number <= work.versions.size })
    and (every number, note in work.notes {
      1 <= number <= work.notes.size
        and work.rounds.has(note.round)
        and (note.status == :waived or not note.is_withdrawn)
        and (work.rounds.get(note.round)?.is_closed == true
          or note.kind == :vendor_error
          or note.status == :open
          or note.is_withdrawn)
    })
    and (every number, round in work.rounds {
      1 <= number <= work.rounds.size and (round.is_closed or number == work.rounds.size)
    })
}

// A round is free if it has nothing but vendor errors, and not otherwise.
pub fn only_errors_are_free(work: Work) -> Bool {
  every number, round in work.rounds {
    (round.cost == :free)
      == not (has_note(work, number, :refinement) or has_note(work, number, :change_of_direction))
  }
}

// No more rounds are included than the bid says. A change of direction is always chargeable, and
// anything else is only once the included rounds have been used up.
pub fn keeps_to_included_rounds(work: Work) -> Bool {
  allowed = work.stage.terms.included_rounds
  used = rounds_used(work)
  maps.count(work.rounds, round => round.cost == :included) <= allowed
    and every number, round in work.rounds {
      if has_note(work, number, :change_of_direction) {
        round.cost == :chargeable
      } else {
        round.cost != :chargeable or used >= allowed
      }
    }
}

pub fn only_charges_are_decided(work: Work) -> Bool {
  every _, round in work.rounds {
    round.decision is none or (round.cost == :chargeable and round.is_closed)
  }
}

// A change order is a round with a change of direction that counts, if the terms have them. It's
// open until it's decided.
pub fn knows_its_change_orders(work: Work) -> Bool {
  every number, round in work.rounds {
    round.is_change_order
        == (work.stage.terms.change_orders and has_note(work, number, :change_of_direction))
      and (not round.is_change_order or round.is_closed == (round.decision is not none))
  }
}

// A change order is never approved without a quote, and no other round has one.
pub fn only_change_orders_are_quoted(work: Work) -> Bool {
  every _, round in work.rounds {
    (round.quote_cents is none) == (round.quoted_by is none)
      and if round.is_change_order {
        round.decision != :approved or round.quote_cents is not none
      } else {
        round.quote_cents is none
      }
  }
}

// Only a version that exists is accepted, so a delivery can't arrive accepted already. No stage is
// both accepted and cancelled.
pub fn has_valid_acceptance(work: Work) -> Bool {
  version = work.stage.accepted_version else return work.stage.accepted_instead_of is none
  1 <= version <= work.versions.size
    and work.stage.cancelled_by is none
    and (work.stage.accepted_instead_of is not some(later) or version < later <= work.versions.size)
}

pub fn only_a_fee_is_waived(work: Work) -> Bool {
  work.stage.fee_waived_by is none or work.stage.cancelled_by is not none
}

pub fn is_invoiced_only_when_done(work: Work) -> Bool {
  if work.invoice is none { work.payment is none } else { is_done(work) }
}

pub fn invoice_adds_up(work: Work) -> Bool {
  invoice = work.invoice else return true
  invoice.base_cents == base_owed(work)
    and invoice.extra_cents == extras_owed(work)
    and invoice.total_cents == base_owed(work) + extras_owed(work)
}

// ## Reading a stage's rounds

// The round has a note of this kind that counts.
pub fn has_note(work: Work, round: Int, kind: Kind) -> Bool {
  any _, note in work.notes {
    note.round == round and note.kind == kind and not note.is_withdrawn
  }
}

// The included rounds that have closed. The open one may still become free or chargeable.
pub fn rounds_used(work: Work) -> i128 {
  maps.count(work.rounds, round => round.is_closed and round.cost == :included)
}

pub spec fn is_closed(work: Work, number: Int) -> Bool {
  work.rounds.get(number) is some(round) and round.is_closed
}

pub spec fn is_pending(work: Work, number: Int) -> Bool {
  work.rounds.get(number) is some(round) and round.cost == :chargeable and round.decision is none
}

pub spec fn decision_on(work: Work, number: Int) -> Decision? {
  round = try work.rounds.get(number)
  round.decision
}

pub fn undecided_charges(work: Work) -> i128 {
  maps.count(work.rounds, round => round.cost == :chargeable and round.decision is none)
}

pub spec fn unquoted_change_orders(work: Work) -> Int {
  maps.count(
    work.rounds,
    round => round.is_change_order and round.decision is none and round.quote_cents is none,
  )
}

// ## What's owed

// The bid's price, or its percentage of that if the stage is cancelled and the fee isn't waived.
pub fn base_owed(work: Work) -> Int {
  terms = work.stage.terms
  if work.stage.cancelled_by is none { return terms.price_cents }
  if work.stage.fee_waived_by is not none { return 0 }
  if work.versions.size == 0 {
    return terms.price_cents * terms.cancel_percent_before_delivery / 100
  }

  terms.price_cents * terms.cancel_percent_after_delivery / 100
}

// What a chargeable round costs, if it's approved.
pub fn price_of(round: Round, flat_cents: Int) -> Int {
  if round.quote_cents is some(quoted) { quoted } else { flat_cents }
}

pub fn owed_for(round: Round, flat_cents: Int) -> Int {
  if round.decision == :approved { price_of(round, flat_cents) } else { 0 }
}

pub fn pending_for(round: Round, flat_cents: Int) -> Int {
  if round.cost == :chargeable and round.decision is none { price_of(round, flat_cents) } else { 0 }
}

pub fn extras_owed(work: Work) -> i128 {
  owed_for_all(work.rounds, work.stage.terms.extra_round_cents)
}

fn owed_for_all(rounds: Map<Int, Round>, flat_cents: Int) -> i128 {
  maps.sum(rounds, round => owed_for(round, flat_cents))
}

pub fn extras_pending(work: Work) -> i128 {
  maps.sum(work.rounds, round => pending_for(round, work.stage.terms.extra_round_cents))
}

// ## What a round costs

// The terms and a decision are final. So are a closed round's quote and its cost, unless an
// included round is given back. No note is lost, or changes its round or its words.
pub spec fn keeps_the_deal(was: Work, now: Work) -> Bool {
  now.stage.terms == was.stage.terms
    and (every number, round in was.rounds {
      now.rounds.get(number) is some(later)
        and (not round.is_closed or later.is_closed)
        and (not round.is_closed
          or later.cost == round.cost
          or (round.cost == :included and later.cost == :free))
        and (not round.is_closed
          or (later.is_change_order == round.is_change_order and has_same_quote(round, later)))
        and (round.decision is none or later.decision == round.decision)
    })
    and (every number, note in was.notes {
      now.notes.get(number) is some(later) and later.round == note.round and later.text == note.text
    })
}

pub spec fn has_same_quote(was: Round, now: Round) -> Bool {
  now.quote_cents == was.quote_cents and now.quoted_by == was.quoted_by
}

pub spec fn adds_to_no_closed_round(was: Work, now: Work) -> Bool {
  every number, note in now.notes { was.notes.has(number) or not is_closed(now, note.round) }
}

// A version may have answered this note, since its round is closed. In a change order, it's a
// vendor error or the round is approved.
pub spec fn round_allows_answer(work: Work, note: Note) -> Bool {
  round = work.rounds.get(note.round) else return false
  if round.is_change_order {
    note.kind == :vendor_error or round.decision == :approved
  } else {
    round.is_closed
  }
}

pub spec fn may_approve(work: Work, number: Int, stated: Int?) -> Bool {
  round = work.rounds.get(number) else return false
  round.cost == :chargeable
    and round.decision is none
    and if round.is_change_order {
      round.quote_cents is some(quoted) and stated == quoted
    } else {
      stated is none or stated == work.stage.terms.extra_round_cents
    }
}

// ## Change orders

// The note is one of that round's refinements and changes of direction that count.
pub spec fn is_to_be_quoted(work: Work, round: Int, number: Int) -> Bool {
  work.notes.get(number) is some(note)
    and note.round == round
    and note.kind != :vendor_error
    and not note.is_withdrawn
}

// If the round has a quote, it had that one before, and for just the same notes.
pub spec fn has_no_new_quote(was: Work, now: Work, round: Int) -> Bool {
  later = now.rounds.get(round) else return true
  later.quote_cents is none
    or (was.rounds.get(round) is some(earlier)
      and has_same_quote(earlier, later)
      and every number: Int {
        is_to_be_quoted(now, round, number) == is_to_be_quoted(was, round, number)
      })
}

pub spec fn is_quoted_as(work: Work, round: Int, actor: Actor, quote: Quote) -> Bool {
  work.rounds.get(round) is some(quoted)
    and quoted.quote_cents == quote.cents
    and quoted.quoted_by == actor.id
    and every number: Int {
      quote.notes.has(number) == is_to_be_quoted(work, round, number)
    }
}

// Each refinement or change that a version has answered is in a round that's closed, so it can't
// become a change order later. If it's one now, it's approved.
pub spec fn has_no_unapproved_work(work: Work) -> Bool {
  every _, version in work.versions {
    every number in version.answers.value { may_have_been_answered(work, number) }
  }
}

pub spec fn may_have_been_answered(work: Work, number: Int) -> Bool {
  work.notes.get(number) is some(note)
    and (note.kind == :vendor_error or round_allows_answer(work, note))
}

// ## Giving, answering and settling notes

// The earlier notes are as they were, and the given ones follow: open, and as they were given.
pub spec fn adds_notes(was: Work, now: Work, given: [NewNote]) -> Bool {
  now.notes.size == was.notes.size + given.size
    and (every number, note in was.notes { now.notes.get(number) == some(note) })
    and (every at in 0..given.size {
      now.notes.get(was.notes.size + at + 1) is some(note)
        and note.kind == given[at].kind
        and note.text == given[at].text
        and note.status == :open
        and note.original_kind is none
        and note.marked_by is none
    })
}

// The status that an action leaves a note with. Resolved and waived are final.
pub spec fn status_after(action: Action, number: Int, note: Note) -> NoteStatus {
  if note.status is :resolved | :waived { return note.status }

  match action {
    :deliver(delivery) if delivery.answers.has(number) => :answered
    :resolve(named) if named == number => :resolved
    :reopen(named) if named == number => :open
    :waive(named) if named == number => :waived
    :decline(round) if round == note.round and note.kind != :vendor_error => :waived
    :cancel(_) => :waived
    else => note.status
  }
}

pub spec fn may_move_note(actor: Actor, was: NoteStatus, now: NoteStatus) -> Bool {
  match now {
    :answered => was == :open and actor.role == :vendor
    :open | :resolved => was == :answered and actor.role == :supervisor
    :waived => was is :open | :answered and actor.role is :supervisor | :producer
  }
}

// Each note is left just as it was, unless the action moves it and the actor may do that.
pub spec fn moves_notes_as_asked(was: Work, now: Work, actor: Actor, action: Action) -> Bool {
  every number, note in was.notes {
    now.notes.get(number) is some(later)
      and later.status == status_after(action, number, note)
      and (later == note or may_move_note(actor, note.status, later.status))
  }
}

// ## Withdrawing a note

// Its round is still open, or it's a refinement in an included round that no version has answered.
// The second is too late once a round with no change of direction has closed as chargeable.
pub spec fn may_be_withdrawn(work: Work, number: Int, note: Note) -> Bool {
  not is_closed(work, note.round)
    or (work.rounds.get(note.round)?.cost == :included
      and note.kind == :refinement
      and (every _, version in work.versions { not version.answers.value.has(number) })
      and not has_charged_for_refinements(work))
}

pub spec fn has_charged_for_refinements(work: Work) -> Bool {
  any number, round in work.rounds {
    round.is_closed
      and round.cost == :chargeable
      and not has_note(work, number, :change_of_direction)
  }
}

pub spec fn adds_no_charge(was: Work, now: Work) -> Bool {
  extras_owed(now) == extras_owed(was)
    and undecided_charges(now) <= undecided_charges(was)
    and every number: Int { is_pending(was, number) or not is_pending(now, number) }
}

pub spec fn costs_no_more(was: Work, now: Work, number: Int) -> Bool {
  flat_cents = was.stage.terms.extra_round_cents
  was.rounds.get(number) is some(earlier)
    and now.rounds.get(number) is some(later)
    and pending_for(later, flat_cents) <= pending_for(earlier, flat_cents)
}

// ## Re-marking

pub spec fn marks_nothing(was: Work, now: Work) -> Bool {
  every number, note in was.notes {
    now.notes.get(number) is some(later)
      and later.kind == note.kind
      and later.original_kind == note.original_kind
      and later.marked_by == note.marked_by
  }
}

// The named note has that kind, and if it's a new one, says what it first was and who changed it.
// The rest of it is as it was, and so is every other note.
pub spec fn marks_only(was: Work, now: Work, actor: Actor, named: Int, kind: Kind) -> Bool {
  every number, note in was.notes {
    first = if note.original_kind is some(original) { original } else { note.kind }
    now.notes.get(number) is some(later)
      and later
        == if number == named and kind != note.kind {
          Note { ..note, kind, original_kind: first, marked_by: actor.id }
        } else {
          note
        }
  }
}

// No closed round's cost changes, unless it's this note's and waiving would have withdrawn that.
pub spec fn gives_back_only_for(was: Work, now: Work, named: Int) -> Bool {
  every number, round in was.rounds {
    not round.is_closed
      or now.rounds.get(number)?.cost == round.cost
      or (was.notes.get(named) is some(note)
        and note.round == number
        and may_be_withdrawn(was, named, note))
  }
}

// No version has answered the note, and its round is open.
pub spec fn is_fresh(work: Work, number: Int) -> Bool {
  work.notes.get(number) is some(note)
    and note.status == :open
    and not is_closed(work, note.round)
    and every _, version in work.versions { not version.answers.value.has(number) }
}

// ## Finishing a stage

pub spec fn may_accept(work: Work, acceptance: Acceptance) -> Bool {
  (version, latest) = (acceptance.version, work.versions.size)
  (every _, note in work.notes { note.status is :resolved | :waived })
    and if acceptance.instead_of is none {
      0 < version and version == latest
    } else {
      acceptance.instead_of == latest
        and work.stage.accepted_version == version
        and version < latest
    }
}

// A supervisor has accepted the latest version, or an earlier one instead of it.
pub fn is_accepted(work: Work) -> Bool {
  if work.versions.size == 0 { return false }
  if work.stage.accepted_instead_of is some(later) { return later == work.versions.size }
  work.stage.accepted_version == work.versions.size
}

// Every note is resolved or waived, every charge is decided, and the stage is accepted or
// cancelled.
pub fn is_done(work: Work) -> Bool {
  (every _, note in work.notes { note.status is :resolved | :waived })
    and (every _, round in work.rounds { round.cost != :chargeable or round.decision is not none })
    and (work.stage.cancelled_by is not none or is_accepted(work))
}

// ## Work that has to be paid for

pub spec fn has_answered_refinement(work: Work, round: Int) -> Bool {
  any number, note in work.notes {
    note.round == round
      and note.kind == :refinement
      and not note.is_withdrawn
      and any _, version in work.versions { version.answers.value.has(number) }
  }
}

// The vendor has worked this included round.
pub spec fn is_earned(work: Work, round: Int) -> Bool {
  is_closed(work, round)
    and work.rounds.get(round)?.cost == :included
    and has_answered_refinement(work, round)
}

// The note is an unsettled refinement or change of direction in a declined round.
pub spec fn is_declined_work(work: Work, number: Int) -> Bool {
  work.notes.get(number) is some(note)
    and decision_on(work, note.round) == :declined
    and note.kind != :vendor_error
    and note.status is :open | :answered
}

// ## Harms

// The studio never pays extra for a vendor's own mistakes, however many rounds they take.
pub proof fn errors_cost_nothing(work: Work) {
  require is_valid(work), every _, note in work.notes { note.kind == :vendor_error }
  claim if work.invoice is some(invoice) { invoice.total_cents <= work.stage.terms.price_cents }
}

// A vendor whose stage isn't cancelled never gets less than its bid.
pub proof fn finished_work_gets_its_price(work: Work) {
  require is_valid(work), work.stage.cancelled_by is none
  claim if work.invoice is some(invoice) { invoice.total_cents >= work.stage.terms.price_cents }
}
