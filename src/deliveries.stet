// Vendors deliver versions, and each is matched to the bid that covers it.
import error
import json { Json }
import sql { Row }
import server/db { Page, Tx }
import server/http { Created }
import server/verbs { Verbs }
import ./access { Login, Party }
import ./actions { Delivery }
import ./parameters { Listing, paged }
import ./store
import ./wire { Code, Paging }

pub fn add_routes(edit router: http.Router<Login>) {
  router.change("POST /deliveries", add_version)
  router.query("GET /stages/:id/versions", list_versions)
}

// Only these routes may be sent query parameters.
pub const lists: List<Listing> = [paged("/stages/:id/versions")]

type Media = Text where 1 <= it.size <= 1_000

data NewDelivery is Json { shot: Code, stage: Code, media: Media, answers: List<Int> = [] }
data Delivered is Json { stage_id: Int, version: Int }

// A vendor gets the same refusal whether the stage is another vendor's or doesn't exist. If it has
// been cancelled and awarded again, the latest award is the one that counts.
fn add_version(party: Party, edit tx: Tx, new: NewDelivery) -> Created<Delivered> {
  of_shot = access.stages(party).where(access.is_of_shot(new.shot))
  stage_id = tx.one<Int>(
    "select id from {of_shot} where name = {new.stage.lower_ascii()} order by id desc limit 1"
  ) else fail error.new(404, "No bid of yours covers that stage.", code: "no_matching_bid")

  delivery = Delivery { media: new.media, answers: new.answers }
  work = store.act(edit tx, party, stage_id, :deliver(delivery))
  Created(Delivered { stage_id, version: work.versions.size })
}

data VersionView is Json, Row {
  number: Int,
  media: Text,
  answers: json.AsText<List<Int>>,
  delivered_by: Int,
  delivered_at: Moment,
}

fn list_versions(party: Party, edit tx: Tx, id: Int, paging: Paging) -> Page<VersionView> {
  access.check_stage(party, edit tx, id)
  tx.page<VersionView>(access.versions(party).where("stage_id = {id}"), "number", paging.page())
}
