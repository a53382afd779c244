// Producers list the film's sequences, and the shots in each.
import error
import json { Json }
import sql { Row }
import server/db { Page, Tx }
import server/http { Created }
import server/verbs { Verbs }
import ./access { Login, Producer, Studio }
import ./parameters { Listing, paged }
import ./wire { Added, Code, Name, Paging }

pub fn add_routes(edit router: http.Router<Login>) {
  router.change("POST /sequences", add_sequence)
  router.query("GET /sequences", list_sequences)
  router.change("POST /sequences/:id/shots", add_shot)
  router.query("GET /sequences/:id/shots", list_shots)
}

// Only these routes may be sent query parameters.
pub const lists: List<Listing> = [paged("/sequences"), paged("/sequences/:id/shots")]

data NewSequence is Json { name: Name }
pub data Sequence is Json, Row { id: Int, name: Text }

fn add_sequence(producer: Producer, edit tx: Tx, new: NewSequence) -> Created<Added> {
  added = tx.execute_one<Added>("""
    insert into {access.sequences_for_producer(producer)} (name) values ({new.name})
    on conflict (name) do nothing returning *
    """)
  Created(added else fail error.conflict("A sequence has that name.", code: "name_taken"))
}

fn list_sequences(studio: Studio, edit tx: Tx, paging: Paging) -> Page<Sequence> {
  tx.page<Sequence>(access.sequences(studio), "id", paging.page())
}

data NewShot is Json { code: Code }
pub data Shot is Json, Row { id: Int, sequence_id: Int, code: Text }

// A delivery names its shot by the code alone, so that's unique across sequences.
fn add_shot(producer: Producer, edit tx: Tx, id: Int, new: NewShot) -> Created<Added> {
  sequence = error.found(tx.find<Sequence>(access.sequences_for_producer(producer), id))
  added = tx.execute_one<Added>("""
    insert into {access.shots_for_producer(producer)} (sequence_id, code)
    values ({sequence.id}, {new.code.lower_ascii()})
    on conflict (code) do nothing returning *
    """)
  Created(added else fail error.conflict("A shot has that code.", code: "code_taken"))
}

fn list_shots(studio: Studio, edit tx: Tx, id: Int, paging: Paging) -> Page<Shot> {
  sequence = error.found(tx.find<Sequence>(access.sequences(studio), id))
  tx.page<Shot>(access.shots(studio).where("sequence_id = {sequence.id}"), "code", paging.page())
}
