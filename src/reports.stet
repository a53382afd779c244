// What's outstanding across stages, and what each sequence is likely to cost.
import error
import json { Json }
import sql { Row }
import server/db { Page, Tx }
import server/http
import server/verbs { Verbs }
import ./access { Login, Party, Producer }
import ./wire { Paging }
import ./work { Kind, NoteStatus }

pub fn add_routes(edit router: http.Router<Login>) {
  router.query("GET /open-notes", list_open_notes)
  router.query("GET /forecasts", list_forecasts)
  router.query("GET /sequences/:id/forecast", show_forecast)
}

// What a refinement or change of direction in an undecided chargeable round is waiting for.
type Wait = quote | approval
Wait is Json
Wait is Row

data OpenNote is Json, Row {
  stage_id: Int,
  number: Int,
  sequence_id: Int,
  shot: Text,
  stage: Text,
  vendor_id: Int,
  round: Int,
  kind: Kind,
  status: NoteStatus,
  waiting_for: Wait?,
  text: Text,
  given_at: Moment,
}

data Filter is http.Query { sequence_id: Int? = none, vendor_id: Int? = none }

// The notes that are neither resolved nor waived, since each of those holds up a payment.
fn list_open_notes(party: Party, edit tx: Tx, filter: Filter, paging: Paging) -> Page<OpenNote> {
  var rows: sql.Rows<OpenNote> = """
    select note.*, shot.sequence_id, shot.code as shot, stage.name as stage, stage.vendor_id,
      (select case when is_change_order and quote_cents is null then 'quote' else 'approval' end
        from {access.rounds(party)}
        where round.stage_id = note.stage_id and round.number = note.round
          and cost = 'chargeable' and decision is null and note.kind <> 'vendor_error') as waiting_for
    from {access.notes(party)}
    join {access.stages(party)} on stage.id = note.stage_id
    join {access.shots_of_stages(party)} on shot.id = stage.shot_id
    where note.status in ('open', 'answered')
    """
  if filter.sequence_id is some(id) { rows = rows.where("sequence_id = {id}") }
  if filter.vendor_id is some(id) { rows = rows.where("vendor_id = {id}") }
  tx.page<OpenNote>(rows, "stage_id, number", paging.page())
}

// The likely final cost is the sum of the four amounts before it. It supposes that each pending
// charge is approved, and that no more notes are given.
data Forecast is Json, Row {
  id: Int,
  name: Text,
  unawarded_shots: Int,  // These have no price yet, so the forecast leaves them out.
  open_notes: Int,
  answered_notes: Int,
  unquoted_rounds: Int,  // The flat price stands in for each of these.
  payable_stages: Int,
  bid_cents: Int,  // of the stages that aren't cancelled
  cancellation_cents: Int,
  approved_cents: Int,
  pending_cents: Int,
  likely_final_cents: Int,
  payable_cents: Int,
  invoiced_cents: Int,  // and not yet paid
  paid_cents: Int,
}

fn forecasts(producer: Producer) -> sql.Rows<Forecast> {
  """
    select sequence.id, sequence.name, totals.*
    from {access.sequences_for_producer(producer)} cross join lateral (
      select
        count(distinct shot.id) - count(distinct shot_id) filter (where cancelled_by is null)
          as unawarded_shots,
        coalesce(sum(open_notes), 0)::bigint as open_notes,
        coalesce(sum(answered_notes), 0)::bigint as answered_notes,
        coalesce(sum(unquoted_rounds), 0)::bigint as unquoted_rounds,
        count(*) filter (where status = 'payable') as payable_stages,
        coalesce(sum(base_cents) filter (where cancelled_by is null), 0)::bigint as bid_cents,
        coalesce(sum(base_cents) filter (where cancelled_by is not null), 0)::bigint
          as cancellation_cents,
        coalesce(sum(approved_cents), 0)::bigint as approved_cents,
        coalesce(sum(pending_cents), 0)::bigint as pending_cents,
        coalesce(sum(base_cents + approved_cents + pending_cents), 0)::bigint as likely_final_cents,
        coalesce(sum(base_cents + approved_cents) filter (where status = 'payable'), 0)::bigint
          as payable_cents,
        coalesce(sum(base_cents + approved_cents) filter (where status = 'invoiced'), 0)::bigint
          as invoiced_cents,
        coalesce(sum(base_cents + approved_cents) filter (where status = 'paid'), 0)::bigint
          as paid_cents
      from {access.shots_for_producer(producer)}
      left join {access.stages_for_producer(producer)} on stage.shot_id = shot.id
      where shot.sequence_id = sequence.id) totals
    """
}

fn list_forecasts(producer: Producer, edit tx: Tx, paging: Paging) -> Page<Forecast> {
  tx.page<Forecast>(forecasts(producer), "id", paging.page())
}

fn show_forecast(producer: Producer, edit tx: Tx, id: Int) -> Forecast {
  error.found(tx.find<Forecast>(forecasts(producer), id))
}
