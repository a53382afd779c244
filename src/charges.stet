// A producer approves or declines the charge for a round.
import server/db { Tx }
import server/http
import server/verbs { Verbs }
import ./access { Login, Party }
import ./store

pub fn add_routes(edit router: http.Router<Login>) {
  router.change("POST /stages/:id/rounds/:round/approve", approve)
  router.change("POST /stages/:id/rounds/:round/decline", decline)
}

fn approve(party: Party, edit tx: Tx, id: Int, round: Int) {
  _ = store.act(edit tx, party, id, :decide(round, :approved))
}

fn decline(party: Party, edit tx: Tx, id: Int, round: Int) {
  _ = store.act(edit tx, party, id, :decide(round, :declined))
}
