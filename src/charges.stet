// What each round costs. A vendor quotes a change order, and a producer approves or declines a
// charge.
import error
import json { Json }
import sql { Row }
import server/db { Page, Tx }
import server/http
import server/verbs { Verbs }
import ./access { Login, Party }
import ./actions { Quote }
import ./parameters { Listing, paged }
import ./pricing { Cost, Terms }
import ./store
import ./wire { Paging }
import ./work { Decision, Round }

pub fn add_routes(edit router: http.Router<Login>) {
  router.query("GET /stages/:id/rounds", list_rounds)
  router.change("POST /stages/:id/rounds/:round/quote", add_quote)
  router.change("POST /stages/:id/rounds/:round/approve", approve)
  router.change("POST /stages/:id/rounds/:round/decline", decline)
}

// Only these routes may be sent query parameters.
pub const lists: List<Listing> = [paged("/stages/:id/rounds")]

pub data RoundView is Json {
  number: Int,
  cost: Cost,
  is_change_order: Bool,
  charge_cents: Int,
  is_closed: Bool,
  decision: Decision?,
  decided_by: Int?,
  quote_cents: Int?,
  quoted_by: Int?,
}

pub fn view(number: Int, round: Round, terms: Terms) -> RoundView {
  RoundView {
    number,
    cost: round.cost,
    is_change_order: round.is_change_order,
    charge_cents: round.charge_cents(terms),
    is_closed: round.is_closed,
    decision: round.decision,
    decided_by: round.decided_by,
    quote_cents: round.quote_cents,
    quoted_by: round.quoted_by,
  }
}

data NumberedRound is Row { number: Int, round: Round }

fn list_rounds(party: Party, edit tx: Tx, id: Int, paging: Paging) -> Page<RoundView> {
  terms = error.found(tx.one<Terms>("select * from {access.stages(party)} where id = {id}"))
  rows = access.rounds(party).where("stage_id = {id}")
  page = tx.page<NumberedRound>(rows, "number", paging.page())
  Page { items: page.items.map(row => view(row.number, row.round, terms)), next: page.next }
}

fn add_quote(party: Party, edit tx: Tx, id: Int, round: Int, quote: Quote) -> RoundView {
  work = store.act(edit tx, party, id, :quote(round, quote))
  view(round, work.rounds[round], work.stage.terms)
}

data Approval is Json { cents: Int? = none }

fn approve(
  party: Party,
  edit tx: Tx,
  id: Int,
  round: Int,
  body: http.Body,
  sent: http.Later<Approval>,
) {
  cents = wire.unless_empty(body, sent)?.cents
  _ = store.act(edit tx, party, id, :approve(round, cents))
}

fn decline(party: Party, edit tx: Tx, id: Int, round: Int) {
  _ = store.act(edit tx, party, id, :decline(round))
}
