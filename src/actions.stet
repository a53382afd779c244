// What people can do to a stage. Every change to its work is an Action, and goes through `apply`.
import json { Json }
import ./pricing { Cents }
import ./proof_steps
import ./roles { Role }
import ./rules
import ./standing
import ./work { Decision, Invoice, Kind, Note, Payment, Round, Version, Work }

// A stage is loaded whole for each action, so it has to stay a sensible size.
pub const max_versions = 500
pub const max_notes = 1_000

pub data Actor { id: Int, role: Role }

pub data Delivery { media: Text, answers: List<Int> }

pub type NoteText = Text where 1 <= it.size <= 2_000
pub data NewNote { kind: Kind, text: NoteText }
pub type NewNotes = List<NewNote> where 1 <= it.size <= 100

// It names its version, so that a supervisor can't open a round on work that they haven't seen.
pub data Review is Json { version: Int, notes: NewNotes }

// To go back to the version that was last accepted, `instead_of` names the latest one.
pub data Acceptance is Json { version: Int, instead_of: Int? = none }

// It names the refinements and changes that it covers, so that a vendor can't be held to a sum for
// a note that it hasn't seen.
pub data Quote is Json { cents: Cents, notes: List<Int> }

pub type Action =
  | deliver(Delivery)
  | review(Review)
  | resolve(Int)
  | reopen(Int)
  | waive(Int)
  | mark(Int, Kind)
  | quote(Int, Quote)
  | approve(Int, Int?)  // a round, and the sum that the producer expects, if they state one
  | decline(Int)
  | accept(Acceptance)
  | cancel(Int?)  // the fee that the producer expects, if they state one
  | waive_fee
  | invoice(Int)
  | pay(Text)

pub type Refusal =
  | wrong_role
  | too_many_versions
  | too_many_notes
  | not_latest_version
  | not_last_accepted
  | no_such_note
  | note_not_open
  | not_approved
  | note_not_answered
  | note_settled
  | round_closed
  | already_answered
  | no_such_round
  | not_chargeable
  | already_decided
  | not_change_order
  | wrong_notes
  | not_quoted
  | wrong_amount
  | notes_unsettled
  | cancelled
  | wrong_fee
  | not_cancelled
  | fee_already_waived
  | already_accepted
  | not_accepted
  | charges_undecided
  | wrong_total
  | already_invoiced
  | not_invoiced
  | already_paid

table may(role: Role, action: Action) -> Bool {
  :vendor                  | :deliver(_) or :quote(_, _)             => true
  :vendor                  | :waive_fee or :invoice(_)               => true
  :supervisor              | :review(_) or :resolve(_) or :reopen(_) => true
  :supervisor              | :mark(_, _) or :accept(_)               => true
  :supervisor or :producer | :waive(_)                               => true
  :producer                | :approve(_, _) or :decline(_)           => true
  :producer                | :cancel(_) or :pay(_)                   => true
  _                        | _                                       => false
}

// After a refusal, `work` may be partly changed, and mustn't be saved.
//
// The claims are the program's promises, under the headings that README.md gives them.
pub fn apply(edit work: Work, actor: Actor, action: Action) {
  spec was_valid = rules.is_valid(old work)

  // ## What a round costs

  // Every action leaves the stage valid, and keeps the deal. Several of the later groups rest on
  // this too, since `is_valid` also covers change orders, acceptance and the invoice.
  claim if succeeds and was_valid {
    rules.is_valid(work) and rules.keeps_the_deal(old work, work)
  }

  // A closed round takes no more notes.
  claim if succeeds and was_valid { rules.adds_to_no_closed_round(old work, work) }

  // Once the vendor has answered a note, its round is closed, at the cost that it had. A change
  // order instead stays open, and only its vendor errors are answered until it's approved.
  claim every number, note in (old work).notes {
    if succeeds and was_valid and action is :deliver(delivery) and delivery.answers.has(number) {
      rules.round_allows_answer(work, note)
        and work.rounds.get(note.round)?.cost == (old work).rounds.get(note.round)?.cost
    }
  }

  // A charge is decided only by a producer who approves or declines that round, and the decision is
  // recorded as it was given.
  claim every number: Int {
    if succeeds and was_valid {
      rules.decision_on(work, number) == match action {
        :approve(named, _) if named == number => some(Decision.approved)
        :decline(named) if named == number => some(Decision.declined)
        else => rules.decision_on(old work, number)
      }
    }
  }

  claim if succeeds and action is :approve(_, _) | :decline(_) { actor.role == :producer }

  // A producer can approve an undecided charge just if they state no other sum than its price. For
  // a change order, they have to state the quote that stands.
  claim if actor.role == :producer and was_valid and action is :approve(number, stated) {
    succeeds == rules.may_approve(old work, number, stated)
  }

  // Quoted or not, a producer can always decline an undecided charge.
  claim if actor.role == :producer and was_valid and action is :decline(number) {
    succeeds == rules.is_pending(old work, number)
  }

  // ## Change orders

  // No version answers a change order's refinements or changes before it's approved.
  claim if succeeds and was_valid and rules.has_no_unapproved_work(old work) {
    rules.has_no_unapproved_work(work)
  }

  // A quote comes only from a vendor, and names just its round's refinements and changes. It stands
  // only while the round has just those.
  claim every round: Int {
    if succeeds and was_valid {
      match action {
        :quote(named, quoted) if named == round =>
          actor.role == :vendor and rules.is_quoted_as(work, round, actor, quoted)
        else => rules.has_no_new_quote(old work, work, round)
      }
    }
  }

  // ## Notes and versions

  // Notes come only from a supervisor's review, and versions only from a vendor's delivery.
  claim if succeeds and was_valid {
    match action {
      :review(review) =>
        actor.role == :supervisor and rules.adds_notes(old work, work, review.notes)
      else => work.notes.size == (old work).notes.size
    }
  }

  claim if succeeds and was_valid {
    match action {
      :deliver(_) => actor.role == :vendor and work.versions.size == (old work).versions.size + 1
      else => work.versions.size == (old work).versions.size
    }
  }

  // A version lists just the notes that it answered, and never changes.
  claim if succeeds and was_valid and action is :deliver(delivery) {
    work.versions.get(work.versions.size) is some(version)
      and version.answers.value == delivery.answers
  }

  claim every number, version in (old work).versions {
    if succeeds and was_valid { work.versions.get(number) == some(version) }
  }

  // Apart from re-marking, an action changes only the notes that it's about, and only by a role
  // that may.
  claim if succeeds and was_valid and action is not :mark(_, _) {
    rules.marks_nothing(old work, work)
      and rules.moves_notes_as_asked(old work, work, actor, action)
  }

  // A note that's resolved or waived is never opened again, or changed in any other way.
  claim every number, note in (old work).notes {
    if succeeds and was_valid and note.status is :resolved | :waived {
      work.notes.get(number) == some(note)
    }
  }

  // A note stops counting only as it's waived, and then just if the studio has had nothing for it.
  // Declining closes its round as chargeable first, so that withdraws nothing.
  claim every number, note in (old work).notes {
    if succeeds and was_valid and note.status is :open | :answered {
      work.notes.get(number)?.is_withdrawn
        == (work.notes.get(number)?.status == :waived
          and action is not :decline(_)
          and rules.may_be_withdrawn(old work, number, note))
    }
  }

  // Waiving notes, and so giving a round back, never raises what the studio owes or adds a charge.
  claim if succeeds and was_valid and action is :waive(_) | :cancel(_) {
    (action is :cancel(_) or rules.base_owed(work) == rules.base_owed(old work))
      and rules.adds_no_charge(old work, work)
  }

  // Nor does it raise a pending charge, except by waiving a note that a quote was for.
  claim every number, round in (old work).rounds {
    if succeeds and was_valid and action is :waive(_) | :cancel(_) {
      rules.costs_no_more(old work, work, number)
        or (round.quote_cents is not none
          and action is :waive(note)
          and rules.is_to_be_quoted(old work, number, note))
    }
  }

  // ## Re-marking

  // Only a supervisor changes a note's kind. That settles no note, and changes no other.
  claim if succeeds and was_valid and action is :mark(number, kind) {
    actor.role == :supervisor and rules.marks_only(old work, work, actor, number, kind)
  }

  // Re-marking never changes what's owed, and gives a round back only as waiving could.
  claim if succeeds and was_valid and action is :mark(number, _) {
    rules.base_owed(work) == rules.base_owed(old work)
      and rules.extras_owed(work) == rules.extras_owed(old work)
      and rules.gives_back_only_for(old work, work, number)
  }

  // A supervisor can always mend a kind before anyone has acted on it.
  claim if actor.role == :supervisor
      and was_valid
      and (old work).stage.cancelled_by is none
      and action is :mark(number, _)
      and rules.is_fresh(old work, number) {
    succeeds
  }

  // Re-marking never takes an included round's last answered refinement, or gives a declined round
  // work. unpaid_work.stet says that of every action, and is what README.md goes by. It can be
  // proved without these two, from those on `mark`, but then takes a long search.
  claim every round: Int {
    if succeeds and action is :mark(_, _) and rules.is_earned(old work, round) {
      rules.has_answered_refinement(work, round)
    }
  }

  claim if succeeds
      and was_valid
      and action is :mark(number, _)
      and rules.is_declined_work(work, number) {
    rules.is_declined_work(old work, number)
  }

  // ## Accepting and cancelling

  // Only a supervisor accepts, once every note is settled, and only the latest version or the one
  // last accepted instead of it.
  claim if succeeds {
    match action {
      :accept(acceptance) => actor.role == :supervisor
        and rules.may_accept(old work, acceptance)
        and work.stage.accepted_version == acceptance.version
        and rules.is_accepted(work)
      else => work.stage.accepted_version == (old work).stage.accepted_version
    }
  }

  // Any delivery ends an acceptance, and only another acceptance brings one back. So the price is
  // never paid with a version delivered since.
  claim if succeeds and was_valid and action is not :accept(_) {
    rules.is_accepted(work) == (rules.is_accepted(old work) and action is not :deliver(_))
  }

  // A vendor can't make its own work payable, or raise what it's owed now. Its first delivery does
  // change the fee for cancelling later.
  claim if succeeds and was_valid and actor.role == :vendor {
    (rules.is_done(old work) or not rules.is_done(work))
      and rules.base_owed(work) == if action is :waive_fee { 0 } else { rules.base_owed(old work) }
      and rules.extras_owed(work) == rules.extras_owed(old work)
  }

  // A supervisor can always settle a note, and then accept the work, so that it can be paid.
  claim if actor.role == :supervisor and was_valid and (old work).stage.cancelled_by is none {
    match action {
      :resolve(number) => succeeds == ((old work).notes.get(number)?.status == :answered)
      :waive(number) => succeeds
        == ((old work).notes.get(number) is some(note) and note.status is :open | :answered)
      :accept(acceptance) =>
        succeeds == ((old work).invoice is none and rules.may_accept(old work, acceptance))
      else => true
    }
  }

  // Only a producer's cancelling cancels a stage. That's final, so the stage can't return beside a
  // later award.
  claim if succeeds {
    if action is :cancel(_) {
      (old work).stage.cancelled_by is none and work.stage.cancelled_by == actor.id
    } else {
      work.stage.cancelled_by == (old work).stage.cancelled_by
    }
  }

  claim if succeeds and actor.role != :producer {
    work.stage.cancelled_by == (old work).stage.cancelled_by
  }

  // A producer who states no fee can always cancel a stage that hasn't been accepted.
  claim if actor.role == :producer and was_valid and action is :cancel(none) {
    succeeds
      == ((old work).stage.cancelled_by is none and (old work).stage.accepted_version is none)
  }

  // A vendor can't be cancelled out of work that has ever been accepted.
  claim if succeeds and (old work).stage.accepted_version is not none {
    work.stage.accepted_version is not none
      and work.stage.cancelled_by == (old work).stage.cancelled_by
      and action is not :cancel(_)
  }

  // Cancelling leaves no change order to decide.
  claim every _, round in work.rounds {
    if succeeds and was_valid and action is :cancel(_) {
      not round.is_change_order or round.decision is not none
    }
  }

  // A producer who states the fee never owes another.
  claim if succeeds and was_valid and action is :cancel(some(fee_cents)) {
    rules.base_owed(work) == fee_cents
  }

  // Once a stage is cancelled, nothing else changes its fee.
  claim if succeeds and (old work).stage.cancelled_by is not none and action is not :waive_fee {
    rules.base_owed(work) == rules.base_owed(old work)
  }

  // Only a vendor gives up its fee. That's final, and changes no other sum.
  claim if succeeds and was_valid {
    if action is :waive_fee {
      actor.role == :vendor
        and work.stage.fee_waived_by == actor.id
        and rules.extras_owed(work) == rules.extras_owed(old work)
        and rules.undecided_charges(work) == rules.undecided_charges(old work)
    } else {
      work.stage.fee_waived_by == (old work).stage.fee_waived_by
    }
  }

  // It can do that once, at any time between the cancellation and the invoice.
  claim if actor.role == :vendor and action is :waive_fee {
    succeeds
      == ((old work).stage.cancelled_by is not none
        and (old work).invoice is none
        and (old work).stage.fee_waived_by is none)
  }

  // ## Invoices and payments

  // The saved standing is up to date. The claims on `standing.of` say what's in it.
  claim if succeeds { work.stage.standing == standing.of(work) }

  // A stage is invoiced only by a vendor, for the total that it states, and only once.
  claim if succeeds and work.invoice != (old work).invoice {
    actor.role == :vendor and action is :invoice(total) and work.invoice?.total_cents == total
  }

  claim if succeeds and (old work).invoice is not none {
    action is :pay(_) and work.invoice == (old work).invoice
  }

  // A vendor can always invoice what it has earned.
  claim if actor.role == :vendor
      and action is :invoice(total)
      and was_valid
      and (old work).invoice is none
      and rules.is_done(old work)
      and total == rules.base_owed(old work) + rules.extras_owed(old work) {
    succeeds and work.invoice is not none
  }

  // A stage is paid only by a producer who pays it, and only once.
  claim if succeeds and work.payment != (old work).payment { action is :pay(_) }
  claim if succeeds and actor.role != :producer { work.payment == (old work).payment }
  claim if was_valid and (old work).payment is not none { fails }

  // A producer can always pay an invoice that's unpaid.
  claim if actor.role == :producer
      and action is :pay(_)
      and (old work).invoice is not none
      and (old work).payment is none {
    succeeds and work.payment is not none
  }

  // ## The action itself

  proof {
    unfold deliver
    unfold resolve
    unfold reopen
    unfold waive
    unfold cancel
    unfold decline
  }

  if not may(actor.role, action) { fail Refusal.wrong_role }
  if work.invoice is not none and action is not :pay(_) { fail Refusal.already_invoiced }
  if work.is_cancelled()
      and not (action is :approve(_, _) | :decline(_) | :waive_fee | :invoice(_) | :pay(_)) {
    fail Refusal.cancelled
  }

  match action {
    :deliver(delivery) => deliver(edit work, actor, delivery)
    :review(review) => add_notes(edit work, actor, review)
    :resolve(number) => resolve(edit work, actor, number)
    :reopen(number) => reopen(edit work, number)
    :waive(number) => waive(edit work, actor, number)
    :mark(number, kind) => mark(edit work, actor, number, kind)
    :quote(number, quoted) => quote(edit work, actor, number, quoted)
    :approve(number, cents) => approve(edit work, actor, number, cents)
    :decline(number) => decline(edit work, actor, number)
    :accept(acceptance) => accept(edit work, actor, acceptance)
    :cancel(fee_cents) => cancel(edit work, actor, fee_cents)
    :waive_fee => waive_fee(edit work, actor)
    :invoice(total_cents) => invoice(edit work, actor, total_cents)
    :pay(reference) => pay(edit work, actor, reference)
  }

  prove if was_valid {
    rules.has_valid_rounds(work) and rules.keeps_the_deal(old work, work)
  }

  prove if was_valid { rules.is_valid(work) }
  prove proof_steps.adds_no_unapproved_work(old work, work)
  proof proof_steps.earlier_answers_stay_allowed(old work, work)
  work.stage.standing = standing.of(work)
}

fn deliver(edit work: Work, actor: Actor, delivery: Delivery) {
  claim if succeeds { proof_steps.keeps_rules_and_decisions(old work, work) }
  claim if succeeds { proof_steps.quotes_nothing(old work, work) }
  claim if succeeds { proof_steps.answers_only(old work, work, delivery.answers) }
  claim if succeeds { proof_steps.adds_no_unapproved_work(old work, work) }
  claim rules.extras_owed(work) == rules.extras_owed(old work)

  if work.versions.size >= max_versions { fail Refusal.too_many_versions }

  for at, number in delivery.answers {
    invariant proof_steps.keeps_rules_and_decisions(old work, work)
    invariant proof_steps.quotes_nothing(old work, work)
    invariant proof_steps.answers_only(old work, work, delivery.answers[..at])
    invariant every earlier in delivery.answers[..at] {
      rules.may_have_been_answered(work, earlier)
    }

    answer(edit work, number)
  }

  version = Version {
    media: delivery.media,
    answers: json.AsText(delivery.answers),
    delivered_by: actor.id,
  }

  work.versions[work.versions.size + 1] = version
}

fn answer(edit work: Work, number: Int) {
  claim if succeeds { proof_steps.keeps_rules_and_decisions(old work, work) }
  claim if succeeds { proof_steps.quotes_nothing(old work, work) }

  edit note = work.notes.get(number) else fail Refusal.no_such_note
  if note.status != :open { fail Refusal.note_not_open }

  edit round = work.rounds.get(note.round) else panic("every note is in a round")
  if not round.is_change_order {
    round.is_closed = true
  } else if note.kind != :vendor_error and round.decision != :approved {
    fail Refusal.not_approved
  }

  note.status = :answered
}

fn add_notes(edit work: Work, actor: Actor, review: Review) {
  claim if succeeds { proof_steps.keeps_rules_and_decisions(old work, work) }
  claim if succeeds { proof_steps.quotes_nothing(old work, work) }
  claim if succeeds and rules.has_valid_rounds(old work) {
    rules.adds_notes(old work, work, review.notes) and rules.adds_to_no_closed_round(old work, work)
  }

  check_latest(work, review.version)
  if work.notes.size + review.notes.size > max_notes { fail Refusal.too_many_notes }

  for at, new in review.notes {
    invariant proof_steps.keeps_rules_and_decisions(old work, work)
    invariant proof_steps.quotes_nothing(old work, work)
    invariant if rules.has_valid_rounds(old work) {
      rules.adds_notes(old work, work, review.notes[..at])
        and rules.adds_to_no_closed_round(old work, work)
    }

    add_note(edit work, actor, new)
  }
}

fn add_note(edit work: Work, actor: Actor, new: NewNote) {
  claim proof_steps.keeps_rules_and_decisions(old work, work)
  claim proof_steps.quotes_nothing(old work, work)

  has_open_round = work.rounds.get(work.rounds.size) is some(last) and not last.is_closed
  if not has_open_round { work.rounds[work.rounds.size + 1] = Round {} }

  work.notes[work.notes.size + 1] = Note {
    round: work.rounds.size,
    version: work.versions.size,
    kind: new.kind,
    text: new.text,
    given_by: actor.id,
  }

  if new.kind != :vendor_error { end_quote(edit work, work.rounds.size) }

  prove proof_steps.quotes_nothing(old work, work)
  prove if rules.has_valid_rounds(old work) { proof_steps.has_valid_closed_rounds(work) }
  prove if rules.has_valid_rounds(old work) {
    rules.keeps_the_deal(old work, work) and proof_steps.decides_nothing(old work, work)
  }

  price_open_round(edit work)
}

fn resolve(edit work: Work, actor: Actor, number: Int) {
  claim if succeeds { proof_steps.keeps_rules_and_decisions(old work, work) }
  claim if succeeds { proof_steps.quotes_nothing(old work, work) }

  edit note = work.notes.get(number) else fail Refusal.no_such_note
  if note.status != :answered { fail Refusal.note_not_answered }

  note.status = :resolved
  note.settled_by = actor.id
}

// The note stays in its round, so an answer that falls short doesn't cost the studio another.
fn reopen(edit work: Work, number: Int) {
  claim if succeeds { proof_steps.keeps_rules_and_decisions(old work, work) }
  claim if succeeds { proof_steps.quotes_nothing(old work, work) }

  edit note = work.notes.get(number) else fail Refusal.no_such_note
  if note.status != :answered { fail Refusal.note_not_answered }

  note.status = :open
}

fn waive(edit work: Work, actor: Actor, number: Int) {
  claim if succeeds { proof_steps.keeps_rules_and_decisions(old work, work) }
  claim if succeeds { proof_steps.quotes_nothing(old work, work) }
  claim if succeeds { proof_steps.withdraws_just_what_it_may(old work, work) }
  claim if succeeds and rules.has_valid_rounds(old work) { rules.adds_no_charge(old work, work) }
  claim every other, earlier in (old work).rounds {
    if succeeds and rules.has_valid_rounds(old work) {
      rules.costs_no_more(old work, work, other)
        or (earlier.quote_cents is not none and rules.is_to_be_quoted(old work, other, number))
    }
  }

  note = work.notes.get(number) else fail Refusal.no_such_note
  if note.is_settled() { fail Refusal.note_settled }

  (round, is_withdrawn) = (note.round, can_withdraw(work, number, note))
  ends_quote = is_withdrawn and note.kind != :vendor_error
  work.notes[number] = Note { ..note, status: :waived, is_withdrawn, settled_by: actor.id }
  if is_withdrawn { give_back_if_unused(edit work, round) }
  if ends_quote { end_quote(edit work, round) }

  // The closed rounds are right again, and no more are used, so the open one can only get cheaper.
  spec had_valid_rounds = rules.has_valid_rounds(old work)
  prove if had_valid_rounds { rules.is_well_formed(work) }
  prove if had_valid_rounds { rules.only_charges_are_decided(work) }
  prove every other: Int, kind: Kind {
    if had_valid_rounds
        and (other != round or not is_withdrawn or kind != (old work).notes[number].kind) {
      rules.has_note(work, other, kind) == rules.has_note(old work, other, kind)
    }
  }

  prove if had_valid_rounds {
    rules.has_charged_for_refinements(work) == rules.has_charged_for_refinements(old work)
  }

  prove if had_valid_rounds { proof_steps.has_valid_closed_rounds(work) }
  prove if had_valid_rounds { rules.extras_owed(work) == rules.extras_owed(old work) }
  prove if had_valid_rounds {
    rules.undecided_charges(work) == rules.undecided_charges(old work)
  }

  prove if had_valid_rounds { rules.rounds_used(work) <= rules.rounds_used(old work) }
  proof proof_steps.open_round_is_within_the_bid(old work)
  prove if had_valid_rounds { proof_steps.would_not_be_charged(work) }
  prove if had_valid_rounds { rules.keeps_the_deal(old work, work) }
  prove proof_steps.decides_nothing(old work, work)
  prove proof_steps.quotes_nothing(old work, work)
  prove every other: Int {
    if had_valid_rounds {
      rules.is_pending(work, other) == rules.is_pending(old work, other)
    }
  }

  prove proof_steps.withdraws_just_what_it_may(old work, work)
  prove if had_valid_rounds and ends_quote { rules.is_to_be_quoted(old work, round, number) }
  prove every other, earlier in (old work).rounds {
    if other != round or not ends_quote {
      work.rounds.get(other) is some(later) and rules.has_same_quote(earlier, later)
    }
  }

  price_open_round(edit work)
}

fn can_withdraw(work: Work, number: Int, note: Note) -> Bool {
  claim result == rules.may_be_withdrawn(work, number, note)

  round = work.rounds.get(note.round) else panic("every note is in a round")
  if not round.is_closed { return true }

  round.cost == :included
    and note.kind == :refinement
    and not was_ever_answered(work, number)
    and not has_closed_charge_for_refinements(work)
}

fn was_ever_answered(work: Work, number: Int) -> Bool {
  work.versions.any((_, version) => version.answers.value.has(number))
}

// Such a round comes after all of the included ones, and its charge depends on their being used up.
fn has_closed_charge_for_refinements(work: Work) -> Bool {
  claim result == rules.has_charged_for_refinements(work)

  var redirected = Set<Int>()
  for _, note in work.notes {
    invariant every round in redirected { rules.has_note(work, round, :change_of_direction) }
    invariant every number, seen in work.notes {
      _rest.has(number)
        or seen.kind != :change_of_direction
        or seen.is_withdrawn
        or redirected.has(seen.round)
    }

    if note.kind == :change_of_direction and not note.is_withdrawn { redirected.add(note.round) }
  }

  work.rounds.any(
    (number, round) => round.is_closed and round.cost == :chargeable and not redirected.has(number)
  )
}

fn give_back_if_unused(edit work: Work, number: Int) {
  if asks_for(work, number, :refinement) { return }
  if edit work.rounds.get(number) is some(round) and round.cost == :included { round.cost = :free }
}

fn waive_all(edit work: Work, actor: Actor, numbers: [Int]) {
  claim if succeeds { proof_steps.keeps_rules_and_decisions(old work, work) }
  claim if succeeds { proof_steps.quotes_nothing(old work, work) }
  claim if succeeds { proof_steps.waives_only(old work, work, numbers) }
  claim if proof_steps.has_no_repeats(numbers) and proof_steps.are_unsettled(old work, numbers) {
    succeeds
  }

  claim work.notes.size == (old work).notes.size
  claim every number, _ in work.notes { (old work).notes.has(number) }
  claim if succeeds { proof_steps.withdraws_just_what_it_may(old work, work) }
  claim if succeeds and rules.has_valid_rounds(old work) { rules.adds_no_charge(old work, work) }

  for at, number in numbers {
    invariant proof_steps.keeps_rules_and_decisions(old work, work)
    invariant proof_steps.quotes_nothing(old work, work)
    invariant proof_steps.waives_only(old work, work, numbers[..at])
    invariant proof_steps.withdraws_just_what_it_may(old work, work)
    invariant if rules.has_valid_rounds(old work) { rules.adds_no_charge(old work, work) }
    invariant work.notes.size == (old work).notes.size
    invariant every known, _ in work.notes { (old work).notes.has(known) }

    spec between = work
    waive(edit work, actor, number)
    prove proof_steps.waives_only(between, work, [number])
    proof proof_steps.withdrawals_follow_on(old work, between, work, numbers[..at], number)
  }
}

fn mark(edit work: Work, actor: Actor, number: Int, kind: Kind) {
  spec had_valid_rounds = rules.has_valid_rounds(old work)
  claim if succeeds and had_valid_rounds {
    rules.has_valid_rounds(work)
      and rules.keeps_the_deal(old work, work)
      and proof_steps.decides_nothing(old work, work)
      and proof_steps.quotes_nothing(old work, work)
      and rules.gives_back_only_for(old work, work, number)
      and rules.extras_owed(work) == rules.extras_owed(old work)
  }

  claim if succeeds and had_valid_rounds and rules.has_no_unapproved_work(old work) {
    rules.has_no_unapproved_work(work)
  }

  claim every earned: Int {
    if succeeds and rules.is_earned(old work, earned) {
      rules.has_answered_refinement(work, earned)
    }
  }

  claim if succeeds and had_valid_rounds and rules.is_declined_work(work, number) {
    rules.is_declined_work(old work, number)
  }

  claim if succeeds { rules.marks_only(old work, work, actor, number, kind) }
  claim work.notes.size == (old work).notes.size
  claim if rules.is_fresh(old work, number) { succeeds }

  note = work.notes.get(number) else fail Refusal.no_such_note
  if note.is_settled() { fail Refusal.note_settled }
  if note.kind == kind { return }

  round = note.round
  marked = round_after_marking(work, number, kind)
  ends_quote = changes_quoted_notes(note, kind) or not marked.is_change_order
  original_kind = note.original_kind else note.kind
  work.notes[number] = Note { ..note, kind, original_kind, marked_by: actor.id }

  // The round takes an included one only if that's left, and a charge only if none is.
  spec left = work.stage.terms.included_rounds - rules.rounds_used(work)
  spec changes_direction = rules.has_note(work, round, :change_of_direction)
  prove if had_valid_rounds and not rules.is_closed(work, round) and marked.cost == :included {
    left > 0
  }

  prove if had_valid_rounds and marked.cost == :chargeable and not changes_direction { left == 0 }
  prove if had_valid_rounds and rules.has_charged_for_refinements(old work) { left == 0 }

  work.rounds[round] = marked
  if ends_quote { end_quote(edit work, round) }

  // All is right again but the open round's cost, which may fall if a round has been given back.
  prove every other: Int, any_kind: Kind {
    other == round
      or rules.has_note(work, other, any_kind) == rules.has_note(old work, other, any_kind)
  }

  prove if had_valid_rounds { rules.is_well_formed(work) }
  prove if had_valid_rounds { rules.only_charges_are_decided(work) }
  prove if had_valid_rounds { proof_steps.has_valid_closed_rounds(work) }
  prove if had_valid_rounds { rules.keeps_the_deal(old work, work) }
  prove proof_steps.decides_nothing(old work, work)
  prove if had_valid_rounds { rules.extras_owed(work) == rules.extras_owed(old work) }
  prove if had_valid_rounds and rules.has_no_unapproved_work(old work) {
    rules.has_no_unapproved_work(work)
  }

  price_open_round(edit work)
  prove if had_valid_rounds { rules.keeps_the_deal(old work, work) }
  prove proof_steps.quotes_nothing(old work, work)
  prove if had_valid_rounds { rules.gives_back_only_for(old work, work, number) }
}

// The note's round once the note has this other kind. It fails with the first of README.md's four
// refusals that applies.
fn round_after_marking(work: Work, number: Int, kind: Kind) -> Round {
  note = work.notes[number]
  repriced = priced_if_marked(work, number, kind)
  is_answered_error = note.kind == :vendor_error and has_been_answered(work, number)

  if changes_closed_deal(work, number, kind, repriced) { fail Refusal.round_closed }
  if is_last_answered_refinement(work, number, note) { fail Refusal.round_closed }
  if is_error_in_declined_round(work, note) { fail Refusal.round_closed }
  if is_answered_error and repriced.is_change_order { fail Refusal.already_answered }

  // With its new kind, the note's answer would have closed the round.
  Round { ..repriced, is_closed: repriced.is_closed or is_answered_error }
}

// The note's round, as it would be priced if the note had this kind.
fn priced_if_marked(work: Work, number: Int, kind: Kind) -> Round {
  round = work.notes[number].round
  priced_for(
    work,
    round,
    changes_direction: would_ask_for(work, number, kind, :change_of_direction),
    refines: would_ask_for(work, number, kind, :refinement),
  )
}

fn would_ask_for(work: Work, number: Int, kind: Kind, wanted: Kind) -> Bool {
  round = work.notes[number].round
  kind == wanted or work.notes.any((at, other) => {
    at != number and other.round == round and other.kind == wanted and not other.is_withdrawn
  })
}

// A closed round keeps its cost unless it's given back. It always keeps whether it's a change
// order, and which notes its quote was for.
fn changes_closed_deal(work: Work, number: Int, kind: Kind, repriced: Round) -> Bool {
  note = work.notes[number]
  round = work.rounds[note.round]
  if not round.is_closed { return false }

  is_given_back = repriced.cost == :free and can_withdraw(work, number, note)
  (repriced.cost != round.cost and not is_given_back)
    or repriced.is_change_order != round.is_change_order
    or (round.quote_cents is not none and changes_quoted_notes(note, kind))
}

// A quote is for all of its round's notes but the vendor errors.
fn changes_quoted_notes(note: Note, kind: Kind) -> Bool {
  (note.kind == :vendor_error) != (kind == :vendor_error)
}

// Whether the note is in an included round, and is the only refinement there that any version has
// answered. Without it, that round could be given back after the vendor has worked it.
fn is_last_answered_refinement(work: Work, number: Int, note: Note) -> Bool {
  if note.kind != :refinement or work.rounds[note.round].cost != :included { return false }

  was_ever_answered(work, number) and not work.versions.any((_, version) => {
    version.answers.value.any(answered => {
      answered != number
        and work.notes.get(answered) is some(other)
        and other.round == note.round
        and other.kind == :refinement
        and not other.is_withdrawn
    })
  })
}

// Nobody would pay for it if it became a refinement or a change.
fn is_error_in_declined_round(work: Work, note: Note) -> Bool {
  round = work.rounds[note.round]
  note.kind == :vendor_error and round.is_closed and round.decision == :declined
}

// A reopened note is open again, so only the versions show its answer. The status is asked for the
// proof, since `rules.is_valid` doesn't say that a version lists each answered note.
fn has_been_answered(work: Work, number: Int) -> Bool {
  work.notes[number].status == :answered or was_ever_answered(work, number)
}

fn quote(edit work: Work, actor: Actor, number: Int, quoted: Quote) {
  claim if succeeds { proof_steps.keeps_rules_and_decisions(old work, work) }
  claim if succeeds { rules.is_quoted_as(work, number, actor, quoted) }
  claim every other: Int {
    other == number or rules.has_no_new_quote(old work, work, other)
  }

  claim rules.extras_owed(work) == rules.extras_owed(old work)

  covered = notes_where(
    work,
    note => note.round == number and note.kind != :vendor_error and not note.is_withdrawn,
  )
  edit round = work.rounds.get(number) else fail Refusal.no_such_round
  if not round.is_change_order { fail Refusal.not_change_order }
  if round.decision is not none { fail Refusal.already_decided }
  if quoted.notes.sorted() != covered.sorted() { fail Refusal.wrong_notes }

  round.quote_cents = quoted.cents
  round.quoted_by = actor.id
}

fn end_quote(edit work: Work, number: Int) {
  edit round = work.rounds.get(number) else panic("every note is in a round")
  round.quote_cents = none
  round.quoted_by = none
}

fn approve(edit work: Work, actor: Actor, number: Int, cents: Int?) {
  claim if succeeds {
    proof_steps.keeps_rules_and_decides_only(old work, work, number, :approved)
  }

  claim if succeeds { proof_steps.quotes_nothing(old work, work) }

  check_pending(work, number)
  round = work.rounds[number]
  if round.is_change_order and round.quote_cents is none { fail Refusal.not_quoted }
  if round.is_change_order and cents is none { fail Refusal.wrong_amount }
  if cents is some(stated) and stated != round.price_cents(work.stage.terms) {
    fail Refusal.wrong_amount
  }

  decide(edit work, actor, number, :approved)
}

fn decline(edit work: Work, actor: Actor, number: Int) {
  claim succeeds == rules.is_pending(old work, number)
  claim if succeeds and actor.role == :producer {
    rules.moves_notes_as_asked(old work, work, actor, :decline(number))
  }

  claim if succeeds {
    proof_steps.keeps_rules_and_decides_only(old work, work, number, :declined)
  }

  claim if succeeds { proof_steps.quotes_nothing(old work, work) }
  claim every other, note in (old work).notes {
    if succeeds and rules.has_valid_rounds(old work) {
      work.notes.get(other)?.is_withdrawn == note.is_withdrawn
    }
  }

  check_pending(work, number)
  decide(edit work, actor, number, :declined)

  // Otherwise the vendor would have to do this work for nothing to get the stage paid.
  unpaid = notes_where(
    work,
    note => note.round == number and note.kind != :vendor_error and not note.is_settled(),
  )
  waive_all(edit work, actor, unpaid)
}

fn check_pending(work: Work, number: Int) {
  round = work.rounds.get(number) else fail Refusal.no_such_round
  if round.cost != :chargeable { fail Refusal.not_chargeable }
  if round.decision is not none { fail Refusal.already_decided }
}

fn decide(edit work: Work, actor: Actor, number: Int, decision: Decision) {
  edit round = work.rounds[number]
  round.is_closed = true
  round.decision = decision
  round.decided_by = actor.id
}

fn accept(edit work: Work, actor: Actor, acceptance: Acceptance) {
  Acceptance { version, instead_of } = acceptance
  check_latest(work, instead_of else version)
  if instead_of is some(latest) and (work.stage.accepted_version != version or version >= latest) {
    fail Refusal.not_last_accepted
  }

  if work.notes.any((_, note) => not note.is_settled()) { fail Refusal.notes_unsettled }

  work.stage.accepted_version = version
  work.stage.accepted_instead_of = instead_of
  work.stage.accepted_by = actor.id
}

// Work that has ever been accepted has earned its full price.
fn cancel(edit work: Work, actor: Actor, fee_cents: Int?) {
  claim if fee_cents is none { succeeds == ((old work).stage.accepted_version is none) }
  claim if succeeds and rules.has_valid_rounds(old work) {
    proof_steps.frees_the_open_round(old work, work)
  }

  claim every number, _ in (old work).rounds {
    if succeeds and rules.has_valid_rounds(old work) { rules.costs_no_more(old work, work, number) }
  }

  claim if succeeds { proof_steps.keeps_rules_and_decisions(old work, work) }
  claim if succeeds { proof_steps.quotes_nothing(old work, work) }

  if work.stage.accepted_version is not none { fail Refusal.already_accepted }

  fee = pricing.cancellation_fee(work.stage.terms, has_delivered: not work.versions.is_empty())
  if fee_cents is some(stated) and stated != fee { fail Refusal.wrong_fee }

  work.stage.cancelled_by = actor.id
  waive_all(edit work, actor, notes_where(work, note => not note.is_settled()))

  // Each refinement and change in the open round has now been withdrawn.
  spec had_valid_rounds = rules.has_valid_rounds(old work)
  prove every number, note in (old work).notes {
    if had_valid_rounds
        and not rules.is_closed(old work, note.round)
        and note.kind != :vendor_error {
      work.notes.get(number)?.is_withdrawn == true
    }
  }

  prove every _, note in work.notes {
    if had_valid_rounds and not rules.is_closed(old work, note.round) {
      note.kind == :vendor_error or note.is_withdrawn
    }
  }
}

fn waive_fee(edit work: Work, actor: Actor) {
  if not work.is_cancelled() { fail Refusal.not_cancelled }
  if work.stage.fee_waived_by is not none { fail Refusal.fee_already_waived }

  work.stage.fee_waived_by = actor.id
}

fn invoice(edit work: Work, actor: Actor, total_cents: Int) {
  claim if succeeds and rules.is_valid(old work) { rules.is_valid(work) }

  now = standing.of(work)
  if now.open_notes + now.answered_notes > 0 { fail Refusal.notes_unsettled }
  if now.pending_rounds > 0 { fail Refusal.charges_undecided }
  if now.status != :payable { fail Refusal.not_accepted }
  if total_cents != now.base_cents + now.approved_cents { fail Refusal.wrong_total }

  work.invoice = Invoice {
    base_cents: now.base_cents,
    extra_cents: now.approved_cents,
    total_cents,
    invoiced_by: actor.id,
  }
}

fn pay(edit work: Work, actor: Actor, reference: Str) {
  if work.invoice is none { fail Refusal.not_invoiced }
  if work.payment is not none { fail Refusal.already_paid }

  work.payment = Payment { reference, paid_by: actor.id }
}

fn notes_where(work: Work, is_wanted: fn(Note) -> Bool) -> List<Int> {
  claim proof_steps.has_no_repeats(result)
  claim every number: Int {
    result.has(number) == (work.notes.get(number) is some(note) and is_wanted(note))
  }

  work.notes.filter_map((number, note) => if is_wanted(note) { some(number) } else { none })
}

fn check_latest(work: Work, version: Int) {
  if work.versions.is_empty() or version != work.versions.size { fail Refusal.not_latest_version }
}

fn price_open_round(edit work: Work) {
  claim if proof_steps.has_valid_closed_rounds(old work) { rules.has_valid_rounds(work) }
  claim rules.keeps_the_deal(old work, work) and proof_steps.decides_nothing(old work, work)
  claim every at, earlier in (old work).rounds {
    work.rounds.get(at) is some(later) and rules.has_same_quote(earlier, later)
  }

  claim rules.extras_owed(work) == rules.extras_owed(old work)
  claim if rules.is_well_formed(old work) and proof_steps.would_not_be_charged(old work) {
    rules.adds_no_charge(old work, work)
  }

  claim every number, note in work.notes {
    rules.may_be_withdrawn(work, number, note) == rules.may_be_withdrawn(old work, number, note)
  }

  number = work.rounds.size
  if work.rounds.get(number) is some(round) and not round.is_closed {
    work.rounds[number] = priced_for(
      work,
      number,
      changes_direction: asks_for(work, number, :change_of_direction),
      refines: asks_for(work, number, :refinement),
    )
  }
}

// The round at the cost that such notes call for, after the included rounds that came before it.
fn priced_for(work: Work, number: Int, changes_direction: Bool, refines: Bool) -> Round {
  terms = work.stage.terms
  used = work.rounds.count((at, earlier) => at < number and earlier.cost == :included)
  Round {
    ..work.rounds[number],
    cost: pricing.round_cost(changes_direction, refines, used < terms.included_rounds),
    is_change_order: changes_direction and terms.change_orders,
  }
}

fn asks_for(work: Work, round: Int, kind: Kind) -> Bool {
  work.notes.any((_, note) => note.round == round and note.kind == kind and not note.is_withdrawn)
}
