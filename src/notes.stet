// Supervisors give notes on a version, which are grouped into rounds, and later resolved or waived.
import json { Json }
import sql { Row }
import server/db { Page, Tx }
import server/http { Created }
import server/verbs { Verbs }
import ./access { Login, Party }
import ./actions { Review }
import ./charges { RoundView }
import ./parameters { Listing, paged }
import ./pricing { Cost }
import ./store
import ./wire { Paging }
import ./work { Kind, NoteStatus }

pub fn add_routes(edit router: http.Router<Login>) {
  // The largest review takes 1.2 MB if JSON escapes all of its text.
  router.with(
    http.Options { max_body: 2 << 20 },
    group => group.change("POST /stages/:id/notes", add_notes),
  )

  router.query("GET /stages/:id/notes", list_notes)
  router.change("POST /stages/:id/notes/:note/resolve", resolve)
  router.change("POST /stages/:id/notes/:note/reopen", reopen)
  router.change("POST /stages/:id/notes/:note/waive", waive)
  router.change("POST /stages/:id/notes/:note/kind", mark)
}

// Only these routes may be sent query parameters.
pub const lists: List<Listing> = [paged("/stages/:id/notes")]

data Reviewed is Json { round: Int, cost: Cost, notes: List<Int> }

fn add_notes(party: Party, edit tx: Tx, id: Int, review: Review) -> Created<Reviewed> {
  work = store.act(edit tx, party, id, :review(review))
  round = work.rounds.get(work.rounds.size) else panic("the notes went into the last round")
  first = work.notes.size - review.notes.size + 1
  notes = List.filled_by(review.notes.size, i => first + i)
  Created(Reviewed { round: work.rounds.size, cost: round.cost, notes })
}

fn resolve(party: Party, edit tx: Tx, id: Int, note: Int) {
  _ = store.act(edit tx, party, id, :resolve(note))
}

fn reopen(party: Party, edit tx: Tx, id: Int, note: Int) {
  _ = store.act(edit tx, party, id, :reopen(note))
}

fn waive(party: Party, edit tx: Tx, id: Int, note: Int) {
  _ = store.act(edit tx, party, id, :waive(note))
}

data Marking is Json { kind: Kind }

fn mark(party: Party, edit tx: Tx, id: Int, note: Int, marking: Marking) -> RoundView {
  work = store.act(edit tx, party, id, :mark(note, marking.kind))
  round = work.notes[note].round
  charges.view(round, work.rounds[round], work.stage.terms)
}

data NoteView is Json, Row {
  number: Int,
  round: Int,
  version: Int,
  kind: Kind,
  text: Text,
  status: NoteStatus,
  is_withdrawn: Bool,
  settled_by: Int?,
  given_by: Int,
  given_at: Moment,
  original_kind: Kind?,
  marked_by: Int?,
}

fn list_notes(party: Party, edit tx: Tx, id: Int, paging: Paging) -> Page<NoteView> {
  access.check_stage(party, edit tx, id)
  tx.page<NoteView>(access.notes(party).where("stage_id = {id}"), "number", paging.page())
}
