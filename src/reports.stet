// What's outstanding across stages, and what each sequence is likely to cost.
import error
import json { Json }
import sql { Row }
import server/db { Page, PageRequest, Tx }
import server/http
import server/verbs { Verbs }
import ./access { Login, Party, Producer }
import ./actions
import ./lookups
import ./parameters { Listing, filtered, paged }
import ./wire { Paging }
import ./work { Kind, NoteStatus }

pub fn add_routes(edit router: http.Router<Login>) {
  router.query("GET /open-notes", list_open_notes)
  router.query("GET /forecasts", list_forecasts)
  router.query("GET /sequences/:id/forecast", show_forecast)
}

// Only these routes may be sent query parameters.
pub const lists: List<Listing> = [filtered<Filter>("/open-notes"), paged("/forecasts")]

// What a refinement or change of direction in an undecided chargeable round is waiting for.
type Wait = quote | approval
Wait is Json
Wait is Row

data OpenNote is Json, Row {
  stage_id: Int,
  number: Int,
  sequence_id: Int,
  shot: Text,
  stage: Text,
  vendor_id: Int,
  round: Int,
  kind: Kind,
  status: NoteStatus,
  waiting_for: Wait?,
  text: Text,
  given_at: Moment,
}

data Filter is http.Query { sequence_id: Int? = none, vendor_id: Int? = none }

// The notes that are neither resolved nor waived, since each of those holds up a payment.
fn list_open_notes(party: Party, edit tx: Tx, filter: Filter, paging: Paging) -> Page<OpenNote> {
  lookups.use_indexes(edit tx)
  stage_ids = stages_for_page(party, edit tx, filter, paging.page())
  stages = access.with_shots(access.stages(party).where("id = any({stage_ids})"))
  rows: sql.Rows<OpenNote> = """
    select note.*, stage.sequence_id, stage.shot, stage.name as stage, stage.vendor_id,
      (select case when is_change_order and quote_cents is null then 'quote' else 'approval' end
        from {access.rounds(party)}
        where round.stage_id = note.stage_id and round.number = note.round
          and cost = 'chargeable' and decision is null and note.kind <> 'vendor_error') as waiting_for
    from {stages} stage cross join lateral (
      select * from {access.notes(party)}
      where note.stage_id = stage.id and note.status in ('open', 'answered') offset 0) note
    """
  tx.page<OpenNote>(rows, "stage_id, number", paging.page())
}

data NoteKey is Row { stage_id: Int, number: Int }

// Enough stages to fill that page of open notes, and to tell whether there's another.
fn stages_for_page(party: Party, edit tx: Tx, filter: Filter, page: PageRequest) -> List<Int> {
  stages = access.stages_by(party, filter.sequence_id, filter.vendor_id)
    .where("open_notes + answered_notes > 0")

  // The page's cursor is a note's key, so each stage goes by the last key that it could have.
  ends: sql.Rows<NoteKey> = "select id as stage_id, {actions.max_notes} as number from {stages}"

  // Each stage gives the page at least one note, except that the cursor's may have none left.
  wanted = PageRequest { ..page, limit: page.limit + 2 }
  tx.page<NoteKey>(ends, "stage_id, number", wanted).items.map(end => end.stage_id)
}

// The likely final cost is the sum of the four amounts before it. It supposes that each pending
// charge is approved, and that no more notes are given.
data Forecast is Json, Row {
  id: Int,
  name: Text,
  unawarded_shots: Int,  // These have no price yet, so the forecast leaves them out.
  open_notes: Int,
  answered_notes: Int,
  unquoted_rounds: Int,  // The flat price stands in for each of these.
  payable_stages: Int,
  bid_cents: Int,  // of the stages that aren't cancelled
  cancellation_cents: Int,
  approved_cents: Int,
  pending_cents: Int,
  likely_final_cents: Int,
  payable_cents: Int,
  invoiced_cents: Int,  // and not yet paid
  paid_cents: Int,
}

fn forecasts(producer: Producer) -> sql.Rows<Forecast> {
  """
    select sequence.id, sequence.name, totals.*
    from {access.sequences_for_producer(producer)} cross join lateral (
      select
        count(distinct shot.id) - count(distinct shot_id) filter (where cancelled_by is null)
          as unawarded_shots,
        coalesce(sum(open_notes), 0)::bigint as open_notes,
        coalesce(sum(answered_notes), 0)::bigint as answered_notes,
        coalesce(sum(unquoted_rounds), 0)::bigint as unquoted_rounds,
        count(*) filter (where status = 'payable') as payable_stages,
        coalesce(sum(base_cents) filter (where cancelled_by is null), 0)::bigint as bid_cents,
        coalesce(sum(base_cents) filter (where cancelled_by is not null), 0)::bigint
          as cancellation_cents,
        coalesce(sum(approved_cents), 0)::bigint as approved_cents,
        coalesce(sum(pending_cents), 0)::bigint as pending_cents,
        coalesce(sum(base_cents + approved_cents + pending_cents), 0)::bigint as likely_final_cents,
        coalesce(sum(base_cents + approved_cents) filter (where status = 'payable'), 0)::bigint
          as payable_cents,
        coalesce(sum(base_cents + approved_cents) filter (where status = 'invoiced'), 0)::bigint
          as invoiced_cents,
        coalesce(sum(base_cents + approved_cents) filter (where status = 'paid'), 0)::bigint
          as paid_cents
      from {access.shots_for_producer(producer)}
      left join lateral (
        select * from {access.stages_for_producer(producer)} where shot_id = shot.id offset 0) stage on true
      where shot.sequence_id = sequence.id) totals
    """
}

fn list_forecasts(producer: Producer, edit tx: Tx, paging: Paging) -> Page<Forecast> {
  lookups.use_indexes(edit tx)
  tx.page<Forecast>(forecasts(producer), "id", paging.page())
}

fn show_forecast(producer: Producer, edit tx: Tx, id: Int) -> Forecast {
  lookups.use_indexes(edit tx)
  error.found(tx.find<Forecast>(forecasts(producer), id))
}
