// Proves that no series of actions gets these kinds of work from a vendor for nothing. The server
// doesn't run this code. Its proofs use the claims on `apply`, where two on re-marking are kept for
// their sake. These claims could go there too, but are quicker to prove here.
import ./actions { Action, Actor }
import ./rules
import ./work { Work }

// Answering a refinement in an included round earns that round, and nothing ever takes it back.
pub fn worked_round_stays_included(edit work: Work, actor: Actor, action: Action) {
  require rules.is_valid(work)
  claim every number, note in (old work).notes {
    if succeeds
        and action is :deliver(delivery)
        and delivery.answers.has(number)
        and note.kind == :refinement
        and (old work).rounds.get(note.round)?.cost == :included {
      rules.is_earned(work, note.round)
    }
  }

  claim every round: Int {
    if succeeds and rules.is_earned(old work, round) { rules.is_earned(work, round) }
  }

  actions.apply(edit work, actor, action)
}

// Declining leaves its round no refinement or change to make, and nothing ever gives it one.
pub fn declined_round_gains_no_work(edit work: Work, actor: Actor, action: Action) {
  require rules.is_valid(work)
  claim every number: Int {
    if succeeds and rules.is_declined_work(work, number) {
      rules.is_declined_work(old work, number)
    }
  }

  actions.apply(edit work, actor, action)
}
