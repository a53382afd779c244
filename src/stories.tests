// Plays drawn work on a server, and on the proved model in awards.stet beside it. The two have to
// take and refuse the same requests.
import json
import server/scenarios { Reply, TestClient }
import ./actions { Acceptance, Action, Actor, Delivery, NewNote, Quote, Review }
import ./awards { Awards }
import ./helpers { add_staff, add_vendor, with_server }
import ./pricing { Terms }
import ./work { Decision, Kind, NoteStatus, Work }

// A third sequence has no shots.
pub table Shot | sequence_id: Int {
  ch_010       | 1
  ch_020       | 1
  fi_010       | 2
  fi_020       | 2
}

pub const sequences: List<Text> = ["Chase", "Finale", "Credits"]

pub type StageName = animation | comp

pub table Vendor | id: Int | account_id: Int {
  kite           | 1       | 4
  rival          | 2       | 5
}

// Each acts on the oldest note or round that it can, and is refused if there's none.
pub type Move =
  | give(Kind)
  | answer
  | answer_nothing
  | resolve
  | reopen
  | waive
  | mark(Kind)
  | quote
  | decide(Decision)
  | accept
  | go_back
  | cancel
  | cancel_for_smaller_fee
  | waive_fee

// Drawn moves seldom finish a stage, so this says how far to take it after them.
pub type Ending = unfinished | closed | payable | invoiced | paid

pub type Moves = List<Move> where it.size <= 12

// A bid, and the work that follows. If that vendor has the stage already, its work goes on.
pub data Story {
  shot: Shot,
  name: StageName,
  terms: Terms,
  moves: Moves = [],
  ending: Ending = :unfinished,
  ends_by_cancelling: Bool = false,
}

// `at` is its place among the awards of its stage.
pub data Award { id: Int, shot: Shot, name: StageName, vendor: Vendor, at: Int }

pub data Film {
  producer: TestClient,
  supervisor: TestClient,
  vendors: List<TestClient>,
  awards: List<Award> = [],
  model: Map<(Shot, StageName), Awards> = Map(),
}

pub fn with_film(scene: fn(edit Film)) {
  with_server(() => {
    var film = new_film()
    scene(edit film)
  })
}

pub fn new_film() -> Film {
  (producer, supervisor) = (add_staff("pat", "producer"), add_staff("sue", "supervisor"))
  vendors = Vendor.all.map(vendor => add_vendor(vendor.name).1)
  for name in sequences {
    expect producer.post("/sequences", json.object().put("name", name).finish()).status() == 201
  }

  for shot in Shot.all {
    body = json.object().put("code", shot.name).finish()
    expect producer.post("/sequences/{shot.sequence_id}/shots", body).status() == 201
  }

  Film { producer, supervisor, vendors }
}

pub fn Film.client(self, vendor: Vendor) -> TestClient { @vendors[Int(vendor)] }

pub fn Film.work(self, award: Award) -> Work { @model[(award.shot, award.name)].all[award.at] }

pub fn Film.play(edit self, vendor: Vendor, story: Story) {
  award = @bid(vendor, story)
  if award.vendor != vendor { return }

  for move in story.moves { @make(award, move) }

  if story.ending == :unfinished { return }
  if story.ends_by_cancelling { @make(award, :cancel) } else { @finish(award) }
  if story.ending == :closed { return }

  @approve_all(award)
  if story.ending == :payable { return }

  standing = @work(award).stage.standing
  @act(award, :invoice(standing.base_cents + standing.approved_cents))
  if story.ending == :paid { @act(award, :pay("wire {award.id}")) }
}

// Returns the stage's latest award, which is an earlier one if the bid is refused.
fn Film.bid(edit self, vendor: Vendor, story: Story) -> Award {
  Story { shot, name, terms, .. } = story
  reply = @producer.post("/bids", helpers.bid(shot.name, vendor.id, [name.name], terms))

  edit awards = @model.get_or_insert((shot, name), Awards.new())
  (is_awarded, at) = (awards.award(terms), awards.all.size - 1)
  expect reply.status() == if is_awarded { 201 } else { 409 }
  if is_awarded {
    @awards.push(Award { id: reply.int_at("stage_ids.0"), shot, name, vendor, at })
  }

  @awards.last_where(award => award.shot == shot and award.name == name)
    else panic("the stage has been awarded")
}

fn Film.finish(edit self, award: Award) {
  if @work(award).stage.terms.change_orders { @approve_all(award) }

  @make(award, :answer)
  for _ in 0..@work(award).stage.standing.answered_notes { @make(award, :resolve) }
  @make(award, :accept)
}

fn Film.approve_all(edit self, award: Award) {
  if @work(award).stage.terms.change_orders { @make(award, :quote) }
  for _ in 0..@work(award).stage.standing.pending_rounds { @make(award, :decide(:approved)) }
}

fn notes_that_are(work: Work, statuses: [NoteStatus]) -> List<Int> {
  work.notes.keys().filter(number => statuses.has(work.notes[number].status))
}

fn Film.make(edit self, award: Award, move: Move) {
  if move is :give(_) and @work(award).versions.is_empty() { @make(award, :answer_nothing) }

  work = @work(award)
  version = work.versions.size
  media = "{award.vendor.name}_{award.id}.mov"
  @act(award, match move {
    :give(kind) => {
      :review(Review { version, notes: [NewNote { kind, text: "{kind} on {award.id}" }] })
    }
    :answer => :deliver(Delivery { media, answers: notes_that_are(work, [:open]) })
    :answer_nothing => :deliver(Delivery { media, answers: [] })
    :resolve => :resolve(notes_that_are(work, [:answered]).first() else 1)
    :reopen => :reopen(notes_that_are(work, [:answered]).first() else 1)
    :waive => :waive(notes_that_are(work, [:open, :answered]).first() else 1)
    :mark(kind) => :mark(notes_that_are(work, [:open, :answered]).first() else 1, kind)
    :quote => {
      round = work.rounds.size
      notes = work.notes.keys().filter(number => {
        note = work.notes[number]
        note.round == round and note.kind != :vendor_error and not note.is_withdrawn
      })

      :quote(round, Quote { cents: 30_011 * award.id + 13 * work.notes.size, notes })
    }
    :decide(decision) => {
      pending = work.rounds.keys().first_where(number => {
        work.rounds[number].cost == :chargeable and work.rounds[number].decision is none
      })

      round = pending else 1
      quoted = work.rounds.get(round)?.quote_cents
      if decision == :approved { :approve(round, quoted) } else { :decline(round) }
    }
    :accept => :accept(Acceptance { version })
    :go_back =>
      :accept(Acceptance { version: work.stage.accepted_version else 1, instead_of: version })
    :cancel => :cancel(none)
    :cancel_for_smaller_fee => {
      :cancel(work.stage.terms.price_cents * work.stage.terms.cancel_percent_before_delivery / 100)
    }
    :waive_fee => :waive_fee
  })
}

// Whoever's job the action is sends it.
fn Film.act(edit self, award: Award, action: Action) {
  (client, actor) = match action {
    :deliver(_) | :quote(_, _) | :waive_fee | :invoice(_) =>
      (@client(award.vendor), Actor { id: award.vendor.account_id, role: :vendor })
    :approve(_, _) | :decline(_) | :cancel(_) | :pay(_) =>
      (@producer, Actor { id: 2, role: :producer })
    else => (@supervisor, Actor { id: 3, role: :supervisor })
  }

  status = send(client, award.id, award.shot, award.name, action).status()
  if @model[(award.shot, award.name)].act(award.at, actor, action) {
    expect status is 200 | 201 | 204
  } else {
    expect status is 404 | 409
  }
}

// A delivery names its shot and stage, and the other actions the stage's id.
pub fn send(client: TestClient, id: Int, shot: Shot, name: StageName, action: Action) -> Reply {
  (path, body) = ("/stages/{id}", json.object())
  match action {
    :deliver(Delivery { media, answers }) => {
      named = body.put("shot", shot.name).put("stage", name.name)
      client.post("/deliveries", named.put("media", media).put("answers", answers).finish())
    }
    :review(review) => client.post("{path}/notes", json.encode(review))
    :resolve(note) => client.post("{path}/notes/{note}/resolve", "")
    :reopen(note) => client.post("{path}/notes/{note}/reopen", "")
    :waive(note) => client.post("{path}/notes/{note}/waive", "")
    :mark(note, kind) => client.post("{path}/notes/{note}/kind", body.put("kind", kind).finish())
    :quote(round, quote) => client.post("{path}/rounds/{round}/quote", json.encode(quote))
    :approve(round, none) => client.post("{path}/rounds/{round}/approve", "")
    :approve(round, some(cents)) =>
      client.post("{path}/rounds/{round}/approve", body.put("cents", cents).finish())
    :decline(round) => client.post("{path}/rounds/{round}/decline", "")
    :accept(acceptance) => client.post("{path}/accept", json.encode(acceptance))
    :cancel(none) => client.post("{path}/cancel", "")
    :cancel(some(fee)) => client.post("{path}/cancel", body.put("fee_cents", fee).finish())
    :waive_fee => client.post("{path}/waive-fee", "")
    :invoice(cents) => client.post("{path}/invoice", body.put("total_cents", cents).finish())
    :pay(reference) => client.post("{path}/payment", body.put("reference", reference).finish())
  }
}

// Returns every page of a list. The pages are small, so that a little work fills several.
pub fn pages(client: TestClient, path: Str, query: [Text] = []) -> List<Reply> {
  first = "{path}?{(["limit=3"] + query).join("&")}"
  var replies = List<Reply>(), next = copy first
  loop {
    reply = client.get(next)
    after = json.parse(reply.body).at("next").opt_text()
    replies.push(reply)
    next = "{first}&after={after else return replies}"
  }
}

// Prices that differ in every story, so that a sum of the wrong ones can't come out right.
fn priced(scale: Int) -> Terms {
  Terms {
    price_cents: 100_003 * scale,
    included_rounds: 1,
    extra_round_cents: 7_001 * scale,
    cancel_percent_before_delivery: 10,
    cancel_percent_after_delivery: 55,
  }
}

fn stories_of(
  rows: [(Vendor, Shot, StageName, Moves, Ending, Bool)],
  change_orders: Bool,
) -> List<(Vendor, Story)> {
  List.filled_by(rows.size, at => {
    (vendor, shot, name, moves, ending, ends_by_cancelling) = rows[at]
    terms = Terms { ..priced(1 << at), change_orders }
    (vendor, Story { shot, name, terms, moves, ending, ends_by_cancelling })
  })
}

// Has a stage of every status, stages that change vendors, and a shot with only a cancelled one.
pub fn busy_stories() -> List<(Vendor, Story)> {
  charge: Moves = [:give(:change_of_direction), :answer]
  declined: Moves = charge + [:decide(:declined)] + charge
  reopened: Moves = [:give(:refinement), :answer, :reopen, :give(:refinement), :give(:vendor_error)]
  rows: List<(Vendor, Shot, StageName, Moves, Ending, Bool)> = [
    (:kite, :ch_010, :animation, charge, :paid, true),
    (:rival, :ch_010, :animation, declined, :paid, false),
    (:kite, :ch_010, :comp, reopened + [:waive] + reopened, :unfinished, false),
    (:rival, :ch_020, :animation, [], :payable, true),
    (:kite, :ch_020, :animation, charge, :closed, false),
    (:rival, :ch_020, :comp, charge, :invoiced, false),
    (:rival, :fi_010, :animation, reopened + [:answer], :unfinished, false),
    (:kite, :fi_010, :comp, charge, :invoiced, true),
    (:kite, :fi_010, :comp, [], :unfinished, false),
    (:rival, :fi_010, :comp, [], :paid, false),
    (:rival, :fi_020, :animation, charge, :payable, true),
    (:kite, :ch_020, :animation, [:answer_nothing, :go_back], :unfinished, false),
    (:kite, :fi_020, :comp, charge + [:cancel, :waive_fee], :invoiced, true),
  ]

  stories_of(rows, change_orders: false)
}

// Has change orders that are unquoted, quoted, lapsed, re-marked, declined, cancelled and paid.
pub fn change_order_stories() -> List<(Vendor, Story)> {
  quoted: Moves = [:give(:vendor_error), :give(:refinement), :give(:change_of_direction), :quote]
  approved: Moves = quoted + [:decide(:approved)]
  rows: List<(Vendor, Shot, StageName, Moves, Ending, Bool)> = [
    (:kite, :ch_010, :animation, [:give(:change_of_direction), :answer], :unfinished, false),
    (:rival, :ch_010, :comp, approved + quoted, :unfinished, false),
    (:kite, :ch_020, :animation, quoted + [:give(:refinement)], :unfinished, false),
    (:rival, :ch_020, :comp, quoted + [:decide(:declined)] + quoted, :paid, false),
    (:kite, :fi_010, :animation, approved + quoted, :invoiced, true),
    (:rival, :fi_010, :comp, quoted + [:waive, :waive], :unfinished, false),
    (:kite, :fi_020, :comp, quoted + [:mark(:refinement)], :unfinished, false),
  ]

  stories_of(rows, change_orders: true)
}

// After drawn work the vendor leaves, and the studio wants nothing that it hasn't accepted already.
test "the studio can always close a stage without its vendor, on the work that it accepted" (
  first: Moves,
  then: Moves,
  change_orders: Bool,
) with scenarios {
  set_time_limit(2m)
  (ending, delivers_once_more) = (each(Ending.closed, Ending.unfinished), each(true, false))
  with_film(film => {
    film.play(:kite, Story {
      shot: :ch_010,
      name: :animation,
      terms: Terms { ..priced(1), change_orders },
      moves: first,
      ending,
    })

    award = film.awards[0]
    for move in then { film.make(award, move) }
    if delivers_once_more { film.make(award, :answer) }

    for _ in 0..film.work(award).notes.size { film.make(award, :waive) }
    for _ in 0..film.work(award).rounds.size { film.make(award, :decide(:declined)) }

    work = film.work(award)
    if work.stage.accepted_version is some(version) and version < work.versions.size {
      film.make(award, :go_back)
    } else {
      film.make(award, :cancel)
    }

    stage = json.parse(film.producer.get("/stages/1").body)
    expect stage.at("standing").at("status").text() == "payable"
    expect stage.at("accepted_version").opt_int() == work.stage.accepted_version
  })
}
