// Reads each stage's own versions, rounds, notes and invoice, and works out from those what every
// list and forecast has to say. The sums here share nothing with standing.of or with the SQL.
import json { Json }
import server/scenarios { TestClient }
import ./pricing { Cost, Terms }
import ./standing { Standing, Status }
import ./stories { Award, Film, Shot, Story, Vendor, pages, with_film }
import ./work { Decision, Kind, NoteStatus }

with scenarios

data SeenStage is Json {
  id: Int,
  sequence_id: Int,
  shot: Text,
  name: Text,
  vendor_id: Int,
  terms: Terms,
  accepted_version: Int?,
  cancelled_by: Int?,
  standing: Standing,
}

data SeenVersion is Json { answers: List<Int> }
data SeenRound is Json { cost: Cost, is_closed: Bool, decision: Decision?, decided_by: Int? }

data SeenNote is Json {
  number: Int,
  round: Int,
  kind: Kind,
  text: Text,
  status: NoteStatus,
  settled_by: Int?,
}

data SeenInvoice is Json { total_cents: Int, paid_by: Int? }

data Book {
  stage: SeenStage,
  versions: List<SeenVersion>,
  rounds: List<SeenRound>,
  notes: List<SeenNote>,
  invoice: SeenInvoice?,
}

fn listed<T: Json + Owned>(client: TestClient, path: Str, query: [Text] = []) -> List<T> {
  var items = List<T>()
  for page in pages(client, path, query) {
    items.append(json.decode<List<T>>(page.json_at("items")))
  }

  items
}

fn read_book(client: TestClient, id: Int) -> Book {
  path = "/stages/{id}"
  invoice = client.get("{path}/invoice")
  Book {
    stage: json.decode<SeenStage>(client.get(path).body),
    versions: listed<SeenVersion>(client, "{path}/versions"),
    rounds: listed<SeenRound>(client, "{path}/rounds"),
    notes: listed<SeenNote>(client, "{path}/notes"),
    invoice: if invoice.status() == 404 { none } else { json.decode<SeenInvoice>(invoice.body) },
  }
}

fn Book.is_cancelled(self) -> Bool { @stage.cancelled_by is not none }

fn Book.notes_that_are(self, status: NoteStatus) -> Int {
  @notes.count(note => note.status == status)
}

fn Book.pending_rounds(self) -> Int {
  @rounds.count(round => round.cost == :chargeable and round.decision is none)
}

fn Book.base_cents(self) -> Int {
  terms = @stage.terms
  if not @is_cancelled() { return terms.price_cents }
  if @versions.is_empty() {
    return terms.price_cents * terms.cancel_percent_before_delivery / 100
  }

  terms.price_cents * terms.cancel_percent_after_delivery / 100
}

fn Book.approved_cents(self) -> Int {
  @rounds.count(round => round.decision == :approved) * @stage.terms.extra_round_cents
}

fn Book.pending_cents(self) -> Int { @pending_rounds() * @stage.terms.extra_round_cents }

fn Book.status(self) -> Status {
  if @invoice is some(invoice) {
    return if invoice.paid_by is none { :invoiced } else { :paid }
  }

  if @notes_that_are(:open) > 0 { return :in_revision }
  if @notes_that_are(:answered) > 0 { return :in_review }
  if not @is_cancelled() {
    if @versions.is_empty() { return :awaiting_delivery }
    if @stage.accepted_version != @versions.size { return :in_review }
  }

  if @pending_rounds() > 0 { :awaiting_approval } else { :payable }
}

// What was saved is what the proved actions left, and its standing follows from it.
fn check_book(film: Film, award: Award, book: Book) {
  (work, stage) = (film.work(award), book.stage)
  expect stage.shot == award.shot.name and stage.sequence_id == award.shot.sequence_id
  expect stage.name == award.name.name and stage.vendor_id == award.vendor.id
  expect stage.terms == work.stage.terms and stage.cancelled_by == work.stage.cancelled_by
  expect stage.accepted_version == work.stage.accepted_version
  expect book.versions.map(version => version.answers)
    == work.versions.map((_, version) => version.answers.value)
  expect book.rounds == work.rounds.map((_, round) => {
    SeenRound {
      cost: round.cost,
      is_closed: round.is_closed,
      decision: round.decision,
      decided_by: round.decided_by,
    }
  })

  expect book.notes == work.notes.map((number, note) => {
    SeenNote {
      number,
      round: note.round,
      kind: note.kind,
      text: note.text,
      status: note.status,
      settled_by: note.settled_by,
    }
  })

  expect book.invoice?.total_cents == work.invoice?.total_cents
  expect book.invoice?.paid_by == work.payment?.paid_by

  expect stage.standing == Standing {
    status: book.status(),
    open_notes: book.notes_that_are(:open),
    answered_notes: book.notes_that_are(:answered),
    pending_rounds: book.pending_rounds(),
    base_cents: book.base_cents(),
    approved_cents: book.approved_cents(),
    pending_cents: book.pending_cents(),
  }
}

fn checked_books(film: Film) -> List<Book> {
  books = film.awards.map(award => read_book(film.producer, award.id))
  for at, book in books { check_book(film, film.awards[at], book) }
  books
}

type Stories = List<(Vendor, Story)> where it.size <= 10

test "the books agree on drawn work" (drawn: Stories) {
  set_time_limit(2m)
  with_film(film => {
    for (vendor, story) in drawn { film.play(vendor, story) }
    _ = checked_books(film)
  })
}

test "the books agree on a film that has a stage of every status" {
  with_film(film => {
    for (vendor, story) in stories.busy_stories() { film.play(vendor, story) }
    books = checked_books(film)
    expect Status.all.all(status => books.any(book => book.status() == status))
  })
}
