// Reads each stage's own versions, rounds, notes and invoice, and works out from those what every
// list and forecast has to say. The sums here share nothing with standing.of or with the SQL.
import json { Json }
import server/scenarios { TestClient }
import ./pricing { Cost, Terms }
import ./standing { Standing, Status }
import ./stories { Award, Film, Shot, Story, Vendor, pages, with_film }
import ./work { Decision, Kind, NoteStatus }

with scenarios

data SeenStage is Json {
  id: Int,
  sequence_id: Int,
  shot: Text,
  name: Text,
  vendor_id: Int,
  terms: Terms,
  accepted_version: Int?,
  cancelled_by: Int?,
  fee_waived_by: Int?,
  standing: Standing,
}

data SeenVersion is Json { answers: List<Int> }

data SeenRound is Json {
  cost: Cost,
  is_change_order: Bool,
  charge_cents: Int,
  is_closed: Bool,
  decision: Decision?,
  decided_by: Int?,
  quote_cents: Int?,
  quoted_by: Int?,
}

data SeenNote is Json {
  number: Int,
  round: Int,
  kind: Kind,
  text: Text,
  status: NoteStatus,
  settled_by: Int?,
  original_kind: Kind?,
  marked_by: Int?,
}

data SeenInvoice is Json { total_cents: Int, paid_by: Int? }

data Book {
  stage: SeenStage,
  versions: List<SeenVersion>,
  rounds: List<SeenRound>,
  notes: List<SeenNote>,
  invoice: SeenInvoice?,
  accepted_instead_of: Int?,  // No route shows this, so it comes from what was played.
}

fn listed<T: Json + Owned>(client: TestClient, path: Str, query: [Text] = []) -> List<T> {
  var items = List<T>()
  for page in pages(client, path, query) {
    items.append(json.decode<List<T>>(page.json_at("items")))
  }

  items
}

fn read_book(film: Film, award: Award) -> Book {
  (client, path) = (film.producer, "/stages/{award.id}")
  invoice = client.get("{path}/invoice")
  Book {
    stage: json.decode<SeenStage>(client.get(path).body),
    versions: listed<SeenVersion>(client, "{path}/versions"),
    rounds: listed<SeenRound>(client, "{path}/rounds"),
    notes: listed<SeenNote>(client, "{path}/notes"),
    invoice: if invoice.status() == 404 { none } else { json.decode<SeenInvoice>(invoice.body) },
    accepted_instead_of: film.work(award).stage.accepted_instead_of,
  }
}

fn Book.is_cancelled(self) -> Bool { @stage.cancelled_by is not none }

fn Book.notes_that_are(self, status: NoteStatus) -> Int {
  @notes.count(note => note.status == status)
}

fn Book.pending_rounds(self) -> Int {
  @rounds.count(round => round.cost == :chargeable and round.decision is none)
}

fn SeenRound.needs_quote(self) -> Bool {
  @is_change_order and @decision is none and @quote_cents is none
}

fn Book.unquoted_rounds(self) -> Int { @rounds.count(round => round.needs_quote()) }

fn Book.base_cents(self) -> Int {
  terms = @stage.terms
  if not @is_cancelled() { return terms.price_cents }
  if @stage.fee_waived_by is not none { return 0 }
  if @versions.is_empty() {
    return terms.price_cents * terms.cancel_percent_before_delivery / 100
  }

  terms.price_cents * terms.cancel_percent_after_delivery / 100
}

fn Book.approved_cents(self) -> Int {
  @rounds.filter(round => round.decision == :approved).sum(round => round.charge_cents)
}

fn Book.pending_cents(self) -> Int {
  @rounds.filter(round => round.decision is none).sum(round => round.charge_cents)
}

fn Book.status(self) -> Status {
  if @invoice is some(invoice) {
    return if invoice.paid_by is none { :invoiced } else { :paid }
  }

  if @notes_that_are(:open) > 0 { return :in_revision }
  if @notes_that_are(:answered) > 0 { return :in_review }
  if not @is_cancelled() {
    if @versions.is_empty() { return :awaiting_delivery }
    if not [@stage.accepted_version, @accepted_instead_of].has(@versions.size) { return :in_review }
  }

  if @pending_rounds() > 0 { :awaiting_approval } else { :payable }
}

// What was saved is what the proved actions left, and its standing follows from it.
fn check_book(film: Film, award: Award, book: Book) {
  (work, stage) = (film.work(award), book.stage)
  expect stage.shot == award.shot.name and stage.sequence_id == award.shot.sequence_id
  expect stage.name == award.name.name and stage.vendor_id == award.vendor.id
  expect stage.terms == work.stage.terms and stage.cancelled_by == work.stage.cancelled_by
  expect stage.accepted_version == work.stage.accepted_version
  expect stage.fee_waived_by == work.stage.fee_waived_by
  expect book.versions.map(version => version.answers)
    == work.versions.map((_, version) => version.answers.value)
  expect book.rounds == work.rounds.map((_, round) => {
    is_charged = round.cost == :chargeable and round.decision != :declined
    SeenRound {
      cost: round.cost,
      is_change_order: round.is_change_order,
      charge_cents: if is_charged {
        round.quote_cents else stage.terms.extra_round_cents
      } else {
        0
      },
      is_closed: round.is_closed,
      decision: round.decision,
      decided_by: round.decided_by,
      quote_cents: round.quote_cents,
      quoted_by: round.quoted_by,
    }
  })

  expect book.notes == work.notes.map((number, note) => {
    SeenNote {
      number,
      round: note.round,
      kind: note.kind,
      text: note.text,
      status: note.status,
      settled_by: note.settled_by,
      original_kind: note.original_kind,
      marked_by: note.marked_by,
    }
  })

  expect book.invoice?.total_cents == work.invoice?.total_cents
  expect book.invoice?.paid_by == work.payment?.paid_by

  expect stage.standing == Standing {
    status: book.status(),
    open_notes: book.notes_that_are(:open),
    answered_notes: book.notes_that_are(:answered),
    pending_rounds: book.pending_rounds(),
    unquoted_rounds: book.unquoted_rounds(),
    base_cents: book.base_cents(),
    approved_cents: book.approved_cents(),
    pending_cents: book.pending_cents(),
  }
}

fn checked_books(film: Film) -> List<Book> {
  books = film.awards.map(award => read_book(film, award))
  for at, book in books { check_book(film, film.awards[at], book) }
  books
}

// ## Forecasts

data Forecast is Json {
  id: Int,
  name: Text,
  unawarded_shots: Int,
  open_notes: Int,
  answered_notes: Int,
  unquoted_rounds: Int,
  payable_stages: Int,
  bid_cents: Int,
  cancellation_cents: Int,
  approved_cents: Int,
  pending_cents: Int,
  likely_final_cents: Int,
  payable_cents: Int,
  invoiced_cents: Int,
  paid_cents: Int,
}

fn expected_forecast(all: [Book], id: Int) -> Forecast {
  books = all.filter(book => book.stage.sequence_id == id)
  live = books.filter(book => not book.is_cancelled())
  payable = books.filter(book => book.status() == :payable)
  invoices = books.filter_map(book => book.invoice)
  Forecast {
    id,
    name: stories.sequences[id - 1],
    unawarded_shots: Shot.all.count(
      shot => shot.sequence_id == id and not live.any(book => book.stage.shot == shot.name)
    ),
    open_notes: books.sum(book => book.notes_that_are(:open)),
    answered_notes: books.sum(book => book.notes_that_are(:answered)),
    unquoted_rounds: books.sum(book => book.unquoted_rounds()),
    payable_stages: payable.size,
    bid_cents: live.sum(book => book.base_cents()),
    cancellation_cents: books.filter(book => book.is_cancelled()).sum(book => book.base_cents()),
    approved_cents: books.sum(book => book.approved_cents()),
    pending_cents: books.sum(book => book.pending_cents()),
    likely_final_cents: books.sum(
      book => book.base_cents() + book.approved_cents() + book.pending_cents()
    ),
    payable_cents: payable.sum(book => book.base_cents() + book.approved_cents()),
    invoiced_cents: invoices.filter(each => each.paid_by is none).sum(each => each.total_cents),
    paid_cents: invoices.filter(each => each.paid_by is not none).sum(each => each.total_cents),
  }
}

fn check_forecasts(producer: TestClient, books: [Book]) {
  expected = List.filled_by(stories.sequences.size, at => expected_forecast(books, at + 1))
  expect listed<Forecast>(producer, "/forecasts") == expected
  for forecast in expected {
    expect json.decode<Forecast>(producer.get("/sequences/{forecast.id}/forecast").body) == forecast
  }
}

// ## Lists

type SequenceId = Int where 1 <= it <= 3
type Statuses = List<Status> where it.size <= 3

data Filter {
  sequence_id: SequenceId? = none,
  vendor: Vendor? = none,
  shot: Shot? = none,
  statuses: Statuses = [],
  has_pending_charge: Bool? = none,
}

fn Filter.query(self) -> List<Text> {
  var query = @statuses.map(status => "status={status.name}")
  if @sequence_id is some(id) { query.push("sequence_id={id}") }
  if @vendor is some(vendor) { query.push("vendor_id={vendor.id}") }
  if @shot is some(shot) { query.push("shot={shot.name.upper_ascii()}") }
  if @has_pending_charge is some(wanted) { query.push("has_pending_charge={wanted}") }
  query
}

fn Filter.keeps(self, book: Book) -> Bool {
  (@sequence_id is none or @sequence_id == book.stage.sequence_id)
    and (@vendor is none or @vendor?.id == book.stage.vendor_id)
    and (@shot is not some(shot) or shot.name == book.stage.shot)
    and (@statuses.is_empty() or @statuses.has(book.status()))
    and (@has_pending_charge is none or @has_pending_charge == (book.pending_rounds() > 0))
}

fn single_filters() -> List<Filter> {
  [Filter {}]
    + List.filled_by(3, at => Filter { sequence_id: at + 1 })
    + Vendor.all.map(vendor => Filter { vendor })
    + Shot.all.map(shot => Filter { shot })
    + Status.all.map(status => Filter { statuses: [status] })
    + [true, false].map(wanted => Filter { has_pending_charge: wanted })
}

data OpenNote is Json {
  stage_id: Int,
  sequence_id: Int,
  shot: Text,
  stage: Text,
  vendor_id: Int,
  number: Int,
  round: Int,
  kind: Kind,
  status: NoteStatus,
  waiting_for: Text?,
  text: Text,
}

fn Book.waiting_for(self, note: SeenNote) -> Text? {
  round = @rounds[note.round - 1]
  is_pending = round.cost == :chargeable and round.decision is none
  if note.kind == :vendor_error or not is_pending { return none }
  if round.needs_quote() { "quote" } else { "approval" }
}

fn Book.open_notes(self) -> List<OpenNote> {
  SeenStage { id, sequence_id, shot, name, vendor_id, .. } = @stage
  @notes.filter(note => note.status is :open | :answered).map(note => {
    SeenNote { number, round, kind, status, text, .. } = note
    OpenNote {
      stage_id: id,
      sequence_id,
      shot,
      stage: name,
      vendor_id,
      number,
      round,
      kind,
      status,
      waiting_for: @waiting_for(note),
      text,
    }
  })
}

// `books` are those that the client may see.
fn check_lists(client: TestClient, books: [Book], filter: Filter) {
  kept = books.filter(book => filter.keeps(book))
  expect listed<SeenStage>(client, "/stages", filter.query()) == kept.map(book => book.stage)

  // The open notes have only two of the filters.
  shorter = Filter { sequence_id: filter.sequence_id, vendor: filter.vendor }
  expect listed<OpenNote>(client, "/open-notes", shorter.query())
    == books.filter(book => shorter.keeps(book)).flat_map(book => book.open_notes())
}

fn check_reports(film: Film, books: [Book], filters: [Filter]) {
  check_forecasts(film.producer, books)
  check_lists(film.supervisor, books, Filter {})
  for filter in filters {
    check_lists(film.producer, books, filter)
    for vendor in Vendor.all {
      check_lists(
        film.client(vendor),
        books.filter(book => book.stage.vendor_id == vendor.id),
        filter,
      )
    }
  }
}

type Stories = List<(Vendor, Story)> where it.size <= 10
type Filters = List<Filter> where it.size <= 6

test "the stages, lists and forecasts agree on drawn work" (drawn: Stories, filters: Filters) {
  set_time_limit(2m)
  with_film(film => {
    for (vendor, story) in drawn { film.play(vendor, story) }
    check_reports(film, checked_books(film), single_filters() + filters)
  })
}

test "they agree on a film that has a stage of every status, with filters alone and in pairs" {
  set_time_limit(2m)
  with_film(film => {
    for (vendor, story) in stories.busy_stories() { film.play(vendor, story) }
    books = checked_books(film)
    expect Status.all.all(status => books.any(book => book.status() == status))

    pairs = [
      Filter { sequence_id: 1, vendor: :rival },
      Filter { sequence_id: 2, statuses: [:payable, :invoiced] },
      Filter { shot: :ch_020, has_pending_charge: true },
      Filter { vendor: :kite, statuses: [:paid] },
    ]
    check_reports(film, books, single_filters() + pairs)
  })
}

test "they agree on a film that has change orders at each point in their life" {
  set_time_limit(2m)
  with_film(film => {
    for (vendor, story) in stories.change_order_stories() { film.play(vendor, story) }
    books = checked_books(film)
    expect books.map(book => book.unquoted_rounds()) == [1, 0, 1, 0, 0, 1, 1]
    expect books.map(book => book.approved_cents() > 0)
      == [false, true, false, true, true, false, false]
    check_reports(film, books, single_filters())
  })
}
