// Terms and lemmas that only help to prove the claims on `actions.apply`. None is a promise, and
// none of those claims names one, so they can change whenever a proof needs that.
import ./rules
import ./work { Decision, Work }

// ## What one part of an action does

// What each part of an action does, unless it's a decision or a re-marking. The rounds stay valid,
// and the deal, the notes' kinds and the decisions stay as they were.
pub spec fn keeps_rules_and_decisions(was: Work, now: Work) -> Bool {
  not rules.has_valid_rounds(was)
    or (rules.has_valid_rounds(now)
      and rules.keeps_the_deal(was, now)
      and rules.marks_nothing(was, now)
      and decides_nothing(was, now))
}

// The same, except that this round gets this decision.
pub spec fn keeps_rules_and_decides_only(
  was: Work,
  now: Work,
  number: Int,
  decision: Decision,
) -> Bool {
  not rules.has_valid_rounds(was)
    or (rules.has_valid_rounds(now)
      and rules.keeps_the_deal(was, now)
      and rules.marks_nothing(was, now)
      and every other: Int {
        rules.decision_on(now, other)
          == if other == number { some(decision) } else { rules.decision_on(was, other) }
      })
}

pub spec fn decides_nothing(was: Work, now: Work) -> Bool {
  every number: Int {
    rules.decision_on(now, number) == rules.decision_on(was, number)
  }
}

pub spec fn quotes_nothing(was: Work, now: Work) -> Bool {
  not rules.has_valid_rounds(was) or every round: Int { rules.has_no_new_quote(was, now, round) }
}

// ## Answering notes

// Just these notes have changed, from open to answered, and their rounds cost what they did.
pub spec fn answers_only(was: Work, now: Work, numbers: [Int]) -> Bool {
  every number, note in was.notes {
    now.notes.get(number) is some(later)
      and if numbers.has(number) {
        note.status == :open
          and later.status == :answered
          and rules.round_allows_answer(now, note)
          and now.rounds.get(note.round)?.cost == was.rounds.get(note.round)?.cost
      } else {
        later == note
      }
  }
}

pub spec fn adds_no_unapproved_work(was: Work, now: Work) -> Bool {
  every at, version in now.versions {
    was.versions.get(at) == some(version)
      or every number in version.answers.value { rules.may_have_been_answered(now, number) }
  }
}

// What a version could answer once, it always could have, so only a new one needs to be looked at.
pub proof fn earlier_answers_stay_allowed(was: Work, now: Work) {
  claim if rules.only_charges_are_decided(was)
      and rules.has_no_unapproved_work(was)
      and rules.keeps_the_deal(was, now)
      and rules.marks_nothing(was, now)
      and adds_no_unapproved_work(was, now) {
    rules.has_no_unapproved_work(now)
  }
}

// ## Waiving notes

pub spec fn has_no_repeats(numbers: [Int]) -> Bool {
  every at in 0..numbers.size {
    every earlier in 0..at { numbers[earlier] != numbers[at] }
  }
}

pub spec fn are_unsettled(work: Work, numbers: [Int]) -> Bool {
  every number in numbers {
    work.notes.get(number) is some(note) and note.status is :open | :answered
  }
}

// Just these notes have changed, from unsettled to waived.
pub spec fn waives_only(was: Work, now: Work, numbers: [Int]) -> Bool {
  every number, note in was.notes {
    now.notes.get(number) is some(later)
      and if numbers.has(number) {
        note.status is :open | :answered and later.status == :waived
      } else {
        later == note
      }
  }
}

// Waiving one note doesn't change whether another may be withdrawn, so their order doesn't matter.
pub spec fn withdraws_just_what_it_may(was: Work, now: Work) -> Bool {
  not rules.has_valid_rounds(was) or every number, note in was.notes {
    now.notes.get(number) is some(later)
      and (note.status is :resolved | :waived
        or rules.may_be_withdrawn(was, number, note)
          == if later.status == :waived {
            later.is_withdrawn
          } else {
            rules.may_be_withdrawn(now, number, later)
          })
  }
}

pub proof fn withdrawals_follow_on(was: Work, between: Work, now: Work, done: [Int], next: Int) {
  claim if keeps_rules_and_decisions(was, between)
      and waives_only(was, between, done)
      and waives_only(between, now, [next])
      and withdraws_just_what_it_may(was, between)
      and withdraws_just_what_it_may(between, now) {
    withdraws_just_what_it_may(was, now)
  }
}

pub spec fn frees_the_open_round(was: Work, now: Work) -> Bool {
  every number, round in now.rounds { rules.is_closed(was, number) or round.cost == :free }
}

// ## Pricing the open round again

// All of `rules.has_valid_rounds`, except for the open round's cost and whether it's a change
// order.
pub spec fn has_valid_closed_rounds(work: Work) -> Bool {
  allowed = work.stage.terms.included_rounds
  used = rules.rounds_used(work)
  rules.is_well_formed(work)
    and rules.only_charges_are_decided(work)
    and used <= allowed
    and (every number, round in work.rounds {
      is_change_order =
        work.stage.terms.change_orders and rules.has_note(work, number, :change_of_direction)
      (round.quote_cents is none) == (round.quoted_by is none)
        and (round.quote_cents is none or is_change_order)
        and (not round.is_closed or round.is_change_order == is_change_order)
        and (not round.is_closed or not is_change_order or round.decision is not none)
        and (round.decision != :approved or not is_change_order or round.quote_cents is not none)
    })
    and every number, round in work.rounds {
      not round.is_closed
        or if rules.has_note(work, number, :change_of_direction) {
          round.cost == :chargeable
        } else {
          (round.cost == :free) == not rules.has_note(work, number, :refinement)
            and (round.cost != :chargeable or used >= allowed)
        }
    }
}

// If there's an open round that isn't chargeable, pricing it again leaves it so.
pub spec fn would_not_be_charged(work: Work) -> Bool {
  number = work.rounds.size
  round = work.rounds.get(number) else return true
  round.is_closed
    or round.cost == :chargeable
    or (not rules.has_note(work, number, :change_of_direction)
      and (not rules.has_note(work, number, :refinement)
        or rules.rounds_used(work) < work.stage.terms.included_rounds))
}

pub proof fn open_round_is_within_the_bid(work: Work) {
  claim if rules.has_valid_rounds(work) { would_not_be_charged(work) }
}
