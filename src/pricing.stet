// What a bid says a stage costs.
import json { Json }
import sql { Row }

// The limits are far above any real bid, and keep every total of a stage exact in JSON.
pub type Cents = Int where 0 <= it <= 10_000_000_000
pub type Percent = Int where 0 <= it <= 100
pub type RoundCount = Int where 0 <= it <= 1_000

pub data Terms is Json, Row {
  price_cents: Cents,
  included_rounds: RoundCount,
  extra_round_cents: Cents,
  cancel_percent_before_delivery: Percent,
  cancel_percent_after_delivery: Percent,
}
