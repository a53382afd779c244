// What a vendor is sent, refusals included, mustn't depend on what the other vendors have. The one
// exception is that all stages are numbered from one counter (NOTES.md).
import server/scenarios { Reply, TestClient }
import server/two_worlds
import ./actions { Acceptance, Action, Delivery, NewNote, Quote, Review }
import ./helpers {
  add_shot, add_staff, add_vendor, bid, cancel_stage, conflict, deliver, give_notes, invoice, pay,
  with_server,
}
import ./standing { Status }
import ./stories { Film, Shot, StageName, Story, Vendor, pages, send, with_film }

with scenarios

// This finds each route by itself, including any that's added later. It tries every id and word of
// the scene in every input, so the scene has to stay small.
test "no route tells a vendor that another has taken over its stage, or been paid for it" {
  set_time_limit(10m)
  two_worlds.run(with_server, worlds => {
    (pat, sue) = (add_staff("pat", "producer"), add_staff("sue", "supervisor"))
    ((kite_id, kite), (rival_id, rival)) = (add_vendor("kite"), add_vendor("rival"))
    add_shot(pat, sequence: "Chase", shot: "ch_010")
    expect pat.post("/bids", bid("ch_010", kite_id, ["animation"])).status() == 201
    expect deliver(kite).status() == 201 and cancel_stage(pat).status() == 200

    _ = worlds.secretly(owner: pat, outsiders: [kite], () => {
      awarded = pat.post("/bids", bid("ch_010", rival_id, ["animation", "comp"]))
      expect deliver(rival.with_header("idempotency-key", "k")).status() == 201
      expect give_notes(sue, 1, ["change_of_direction"], text: "Exit left", stage_id: 2).status()
        == 201
      expect cancel_stage(pat, stage_id: 3).status() == 200
      expect invoice(rival, 10_000, stage_id: 3).status() == 201
      expect pay(pat, "wire", stage_id: 3).status() == 201
      awarded
    })

    // The same request with the same key mustn't be taken for a repeat of the rival's.
    expect conflict(deliver(kite.with_header("idempotency-key", "k"))) == "cancelled"
    worlds.also_get(["/stages?limit=1", "/open-notes?limit=1"])
  })
}

// Every list, page by page, and with a filter for each vendor and sequence.
fn list_replies(kite: TestClient) -> List<Reply> {
  filters: List<List<Text>> = [
    [],
    ["vendor_id=1"],
    ["vendor_id=2"],
    ["sequence_id=1"],
    ["sequence_id=2"],
  ]
  var replies = List<Reply>()
  for filter in filters {
    for path in ["/stages", "/open-notes"] { replies.append(pages(kite, path, filter)) }
  }

  for shot in Shot.all { replies.append(pages(kite, "/stages", ["shot={shot.name}"])) }
  for status in Status.all {
    replies.append(pages(kite, "/stages", ["status={status.name}"]))
  }

  replies + pages(kite, "/stages", ["has_pending_charge=true"])
}

fn stage_replies(kite: TestClient, id: Int) -> List<Reply> {
  ["", "/versions", "/rounds", "/notes", "/invoice"].map(part => kite.get("/stages/{id}{part}"))
}

// Tries each action that names a stage by its id. No total or list of notes is right, so none
// changes Kite's own.
fn action_replies(kite: TestClient, id: Int) -> List<Reply> {
  review = Review { version: 1, notes: [NewNote { kind: :refinement, text: "More" }] }
  actions: List<Action> = [
    :review(review),
    :resolve(1),
    :reopen(1),
    :waive(1),
    :mark(1, :change_of_direction),
    :quote(1, Quote { cents: 1, notes: [0] }),
    :approve(1, none),
    :approve(1, 15_000),
    :decline(1),
    :accept(Acceptance { version: 1 }),
    :accept(Acceptance { version: 1, instead_of: 2 }),
    :cancel(none),
    :cancel(10_000),
    :invoice(-1),
    :pay("wire"),
  ]
  actions.map(action => send(kite, id, :ch_010, :animation, action))
}

// Tries a delivery to each stage. No note has the number 0, so none is saved.
fn delivery_replies(kite: TestClient) -> List<Reply> {
  delivery: Action = :deliver(Delivery { media: "a.mov", answers: [0] })
  Shot.all.flat_map(shot => StageName.all.map(name => send(kite, 0, shot, name, delivery)))
}

// All that Kite can find out, trying the stages up to `last_id` whether or not they exist.
fn seen_by_kite(film: Film, last_id: Int) -> List<(Int, Text)> {
  kite = film.client(:kite)
  var replies = list_replies(kite) + delivery_replies(kite)
  for id in 1..=last_id {
    about_it = stage_replies(kite, id) + action_replies(kite, id)
    if not film.awards.any(award => award.id == id and award.vendor == :kite) {
      // Another vendor's stage looks just like one that doesn't exist.
      expect about_it.all(reply => reply.status() == 404 and reply.body == about_it[0].body)

      // This isn't tried on Kite's own stages, since it would change them.
      waiver = send(kite, id, :ch_010, :animation, :waive_fee)
      expect waiver.status() == 404 and waiver.body == about_it[0].body
    }

    replies.append(about_it)
  }

  replies.map(reply => (reply.status(), reply.body))
}

fn check_kite_sees_no_change(edit film: Film, earlier: [(Vendor, Story)], secret: [Story]) {
  for (vendor, story) in earlier { film.play(vendor, story) }

  last_id = earlier.size + secret.size  // Even a refused bid uses up an id.
  before = seen_by_kite(film, last_id)
  for story in secret { film.play(:rival, story) }
  expect film.awards.all(award => award.id <= last_id)
  for at, reply in seen_by_kite(film, last_id) { expect before.get(at) == some(reply) }
}

type Earlier = List<(Vendor, Story)> where it.size <= 5
type Secret = List<Story> where 1 <= it.size <= 3

test "a vendor's lists, pages and refusals are the same whatever another does" (
  earlier: Earlier,
  secret: Secret,
) {
  set_time_limit(2m)
  with_film(film => check_kite_sees_no_change(edit film, earlier, secret))
}

test "they're the same on a busy film, when the rival takes over a stage and finishes another" {
  set_time_limit(2m)
  with_film(film => {
    busy = stories.busy_stories()
    (terms, moves) = (busy[0].1.terms, busy[0].1.moves)
    check_kite_sees_no_change(edit film, busy[..8], [
      Story { shot: :fi_010, name: :comp, terms, moves },
      Story { shot: :fi_010, name: :animation, terms, ending: :paid },
    ])
    expect film.awards.last()?.vendor == :rival and film.work(film.awards[6]).payment is not none
  })
}
