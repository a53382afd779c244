test "a cancellation fee is rounded down to a cent" {
  terms = Terms {
    price_cents: 999,
    included_rounds: 0,
    extra_round_cents: 0,
    cancel_percent_before_delivery: 15,
    cancel_percent_after_delivery: 100,
  }

  expect cancellation_fee(terms, has_delivered: false) == 149
  expect cancellation_fee(terms, has_delivered: true) == 999
}
