// What a bid says a stage costs.
import json { Json }
import sql { Row }

// The limits are far above any real bid, and keep every total of a stage exact in JSON.
pub type Cents = Int where 0 <= it <= 10_000_000_000
pub type Percent = Int where 0 <= it <= 100
pub type RoundCount = Int where 0 <= it <= 1_000

pub data Terms is Json, Row {
  price_cents: Cents,
  included_rounds: RoundCount,
  extra_round_cents: Cents,
  cancel_percent_before_delivery: Percent,
  cancel_percent_after_delivery: Percent,
  change_orders: Bool = false,  // The vendor quotes each change of direction before working on it.
}

pub type Cost = free | included | chargeable
pub Cost is Json
pub Cost is Row

// What a round costs, by the kinds of note that it has. Vendor errors never count.
pub table round_cost(changes_direction: Bool, refines: Bool, has_included_left: Bool) -> Cost {
  true  | _     | _     => :chargeable
  false | false | _     => :free
  false | true  | true  => :included
  false | true  | false => :chargeable
}

pub fn cancellation_fee(terms: Terms, has_delivered: Bool) -> Int {
  // Cancelling never costs more than finishing would have.
  claim 0 <= result <= terms.price_cents

  percent = if has_delivered {
    terms.cancel_percent_after_delivery
  } else {
    terms.cancel_percent_before_delivery
  }

  terms.price_cents * percent / 100
}
