// A stage of a shot that's cancelled and awarded again has several awards, each with its own Work.
// This proves that they're paid the price only once between them.
//
// The server doesn't run this code, since it loads one award at a time. `act` is what the store
// does to an award, and `award` stands for the unique index stage_awarded_once.
import ./actions { Action, Actor }
import ./pricing { Terms }
import ./rules
import ./work { Work }

// Every award of one stage of one shot, oldest first.
pub type Awards { pub readonly all: List<Work> = [] }
  claim every work in @all { rules.is_valid(work) and rules.has_no_unapproved_work(work) }

  // Only the latest can be live, which is why a delivery is matched to that one.
  claim every at in 0..@all.size - 1 { @all[at].stage.cancelled_by is not none }

  // A paid award never changes, so the awards show all that has ever been paid.
  claim every method {
    every at, work in (old self).all {
      work.payment is none or (at < @all.size and identical(@all[at], work))
    }
  }

pub fn Awards.new() -> Awards { Awards {} }

// Returns false if the stage is taken.
pub fn Awards.award(edit self, terms: Terms) -> Bool {
  if @all.any(work => not work.is_cancelled()) { return false }

  @all.push(Work(terms))
  true
}

// Returns false, and changes nothing, if the action is refused.
pub fn Awards.act(edit self, at: Int, actor: Actor, action: Action) -> Bool {
  var work = copy (@all.get(at) else return false)
  actions.apply(edit work, actor, action) catch _ { return false }
  @all[at] = work
  true
}

// The bid's percentage of its price unless the vendor waived that, and the charges that a producer
// approved.
pub spec fn is_invoiced_only_its_fee(work: Work) -> Bool {
  invoice = work.invoice else return true
  terms = work.stage.terms
  percent = if work.stage.fee_waived_by is not none {
    0
  } else if work.versions.size == 0 {
    terms.cancel_percent_before_delivery
  } else {
    terms.cancel_percent_after_delivery
  }

  invoice.total_cents == terms.price_cents * percent / 100 + rules.extras_owed(work)
}

// At most one award is ever invoiced more than its fee, and none is paid without an invoice.
pub proof fn price_is_paid_once(awards: Awards) {
  claim every at, work in awards.all { at == awards.all.size - 1 or is_invoiced_only_its_fee(work) }
  claim every work in awards.all { work.payment is none or work.invoice is not none }
}

// Once a supervisor has accepted the work, the studio can't be made to buy it again.
pub fn accepted_work_is_not_awarded_again(edit awards: Awards, terms: Terms) -> Bool {
  claim result

  was_accepted = awards.all.any(work => work.stage.accepted_version is not none)
  is_awarded = awards.award(terms)
  not (was_accepted and is_awarded)
}
