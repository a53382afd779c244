// Compares `apply` with a plain model of the rules in README.md and NOTES.md, which works out every
// cost from scratch.
import ./pricing { Cost, Terms }
import ./work { NoteStatus }

type Small = Int where 0 <= it <= 3

// The fees before and after a delivery, and a sum that's neither.
table Fee | cents: Int {
  smaller | 100
  larger  | 500
  wrong   | 0
}

// What a vendor may quote, or a producer state when approving.
table Sum  | cents: Int? {
  unstated | none
  flat     | 70
  low      | 0
  high     | 900
}

// Which notes a quote names: the right ones in either order, or one too few or too many.
type Covering = exactly | reversed | one_fewer | also(Small)

// A Small picks a note, a round or a version, counting back from the latest, so that most steps
// find one.
type Step =
  | deliver_nothing
  | answer_one(Small)
  | answer_all
  | give(Kind)
  | resolve(Small)
  | reopen(Small)
  | waive(Small)
  | mark(Small, Kind)
  | quote(Small, Sum, Covering)
  | approve(Small, Sum)
  | approve_as_shown(Small)
  | decline(Small)
  | accept
  | go_back(Small, Small)
  | cancel
  | cancel_for(Fee)
  | waive_fee
  | invoice
  | pay

data ModelNote {
  round: Size,
  kind: Kind,
  status: NoteStatus = :open,
  counts: Bool = true,
  was_answered: Bool = false,
}

data ModelRound { is_closed: Bool = false, decision: Decision? = none, quote: Int? = none }

data Model {
  included: Int,
  has_change_orders: Bool,
  versions: Int = 0,
  notes: List<ModelNote> = [],
  rounds: List<ModelRound> = [],
  last_charged: Int = 0,  // for refinements, even if one has been re-marked as a change since
  accepted: Int? = none,
  has_delivered_since: Bool = false,
  is_cancelled: Bool = false,
  is_fee_waived: Bool = false,
  is_invoiced: Bool = false,
  is_paid: Bool = false,
}

fn terms_including(included_rounds: Small, change_orders: Bool = false) -> Terms {
  Terms {
    price_cents: 1_001,
    included_rounds,
    extra_round_cents: 70,
    cancel_percent_before_delivery: 10,
    cancel_percent_after_delivery: 50,
    change_orders,
  }
}

fn Model.kinds_in(self, round: Int) -> List<Kind> {
  @notes.filter(note => note.round == round and note.counts).map(note => note.kind)
}

fn Model.is_change_order(self, round: Int) -> Bool {
  @has_change_orders and @kinds_in(round).has(:change_of_direction)
}

fn Model.costs(self) -> List<Cost> {
  var costs = List<Cost>(), left = @included
  for at in 0..@rounds.size {
    kinds = @kinds_in(at)
    if kinds.all(kind => kind == :vendor_error) {
      costs.push(:free)
    } else if kinds.has(:change_of_direction) or left == 0 {
      costs.push(:chargeable)
    } else {
      costs.push(:included)
      left -= 1
    }
  }

  costs
}

fn Model.fee(self) -> Int {
  if @versions == 0 { 100 } else { 500 }
}

fn Model.total(self) -> Int {
  base = if not @is_cancelled { 1_001 } else if @is_fee_waived { 0 } else { @fee() }
  base + @rounds.filter(round => round.decision == :approved).sum(round => round.quote else 70)
}

fn Model.pending(self) -> Int {
  @costs().count(cost => cost == :chargeable) - @rounds.count(round => round.decision is not none)
}

fn Model.charges(self) -> List<Int> {
  costs = @costs()
  List.filled_by(@rounds.size, at => {
    is_charged = costs[at] == :chargeable and @rounds[at].decision != :declined
    if is_charged { @rounds[at].quote else 70 } else { 0 }
  })
}

// The numbers of a round's refinements and changes of direction that count.
fn Model.to_quote(self, round: Int) -> List<Int> {
  List.filled_by(@notes.size, at => at + 1).filter(n => {
    @notes[n - 1].round == round and @notes[n - 1].kind != :vendor_error and @notes[n - 1].counts
  })
}

fn Model.takes_sum(self, round: Int, stated: Int?) -> Bool {
  if not @is_change_order(round) { return stated is none or stated == 70 }
  stated is not none and stated == @rounds[round].quote
}

fn Model.is_pending(self, round: Int) -> Bool {
  @costs().get(round) == :chargeable and @rounds[round].decision is none
}

fn Model.has_status(self, at: Int, statuses: [NoteStatus]) -> Bool {
  @notes.get(at) is some(note) and statuses.has(note.status)
}

fn Model.is_undecided_change_order(self, round: Int) -> Bool {
  @is_change_order(round) and @rounds[round].decision is none
}

fn Model.can_answer(self, at: Int) -> Bool {
  @has_status(at, [:open])
    and (@notes[at].kind == :vendor_error or not @is_undecided_change_order(@notes[at].round))
}

fn Model.is_settled(self) -> Bool { @notes.all(note => note.status is :resolved | :waived) }

fn Model.is_payable(self) -> Bool {
  is_finished = @is_cancelled or (@accepted is not none and not @has_delivered_since)
  is_finished and @is_settled() and @pending() == 0 and not @is_invoiced
}

fn Model.waive(edit self, at: Int) {
  if not @has_status(at, [:open, :answered]) { return }

  (ModelNote { round, kind, was_answered, .. }, costs) = (@notes[at], @costs())
  is_too_late = any later in round + 1..@rounds.size {
    @rounds[later].is_closed
      and costs[later] == :chargeable
      and not @kinds_in(later).has(:change_of_direction)
  }

  is_unused = kind == :refinement and not was_answered and costs[round] == :included
  @notes[at].status = :waived
  @notes[at].counts = @rounds[round].is_closed and (is_too_late or not is_unused)
}

fn Model.has_made_included_round(self, round: Int) -> Bool {
  @costs()[round] == :included
    and @notes.any(note => note.round == round and note.kind == :refinement and note.was_answered)
}

// Tries the new kind on a copy, and keeps it unless that breaks a rule that must always hold.
fn Model.mark(edit self, at: Int, kind: Kind) -> Bool {
  ModelNote { round, was_answered, .. } = @notes[at]
  var marked = copy self, waived = copy self
  marked.notes[at].kind = kind
  waived.waive(at)

  if @rounds[round].decision == :declined and kind != :vendor_error { return false }

  if was_answered and kind != :vendor_error {
    if marked.is_change_order(round) and @rounds[round].decision != :approved { return false }
    marked.rounds[round].is_closed = true
  }

  if @rounds[round].is_closed {
    cost = marked.costs()[round]
    is_given_back = cost == :free and waived.costs()[round] == :free
    if cost != @costs()[round] and not is_given_back { return false }
    if @has_made_included_round(round) and not marked.has_made_included_round(round) {
      return false
    }

    if marked.is_change_order(round) != @is_change_order(round) { return false }
    if @rounds[round].quote is not none and marked.to_quote(round) != @to_quote(round) {
      return false
    }
  }

  if not marked.is_change_order(round) { marked.rounds[round].quote = none }
  self = marked
  true
}

fn Model.decide(edit self, round: Int, decision: Decision) {
  @rounds[round].is_closed = true
  @rounds[round].decision = decision
}

fn Model.names_versions_rightly(self, acceptance: Acceptance) -> Bool {
  later = acceptance.instead_of else return @versions > 0 and acceptance.version == @versions
  @accepted == acceptance.version and later == @versions and later > acceptance.version
}

// Returns whether the action is allowed, and makes its change if so. A quote lapses if that changes
// the notes that it's for.
fn Model.attempt(edit self, action: Action) -> Bool {
  quoted_for =
    List.filled_by(@rounds.size, at => if @rounds[at].quote is none { [] } else { @to_quote(at) })
  is_taken = @change(action)
  for at, notes in quoted_for {
    if not notes.is_empty() and notes != @to_quote(at) { @rounds[at].quote = none }
  }

  is_taken
}

fn Model.change(edit self, action: Action) -> Bool {
  is_live = not @is_cancelled and not @is_invoiced
  match action {
    :deliver(_) if @versions == 500 => return false
    :review(review) if @notes.size + review.notes.size > 1_000 => return false
    :deliver(delivery) if is_live and delivery.answers.all(n => @can_answer(n - 1)) => {
      @versions += 1
      @has_delivered_since = true
      for n in delivery.answers {
        @notes[n - 1].status = :answered
        @notes[n - 1].was_answered = true
        round = @notes[n - 1].round
        if not @is_undecided_change_order(round) { @rounds[round].is_closed = true }
      }
    }
    :review(review) if is_live and @versions > 0 => {
      if @rounds.all(round => round.is_closed) { @rounds.push(ModelRound {}) }
      for new in review.notes {
        @notes.push(ModelNote { round: @rounds.size - 1, kind: new.kind })
      }
    }
    :resolve(n) if @has_status(n - 1, [:answered]) => @notes[n - 1].status = :resolved
    :reopen(n) if @has_status(n - 1, [:answered]) => @notes[n - 1].status = :open
    :waive(n) if @has_status(n - 1, [:open, :answered]) => @waive(n - 1)
    :mark(n, kind) if @has_status(n - 1, [:open, :answered]) => return @mark(n - 1, kind)
    :quote(n, Quote { cents, notes })
      if @is_undecided_change_order(n - 1) and notes.sorted() == @to_quote(n - 1) =>
        @rounds[n - 1].quote = cents
    :approve(n, stated) if @is_pending(n - 1) and @takes_sum(n - 1, stated) =>
      @decide(n - 1, :approved)
    :decline(n) if @is_pending(n - 1) => {
      @decide(n - 1, :declined)
      for at in 0..@notes.size {
        if @notes[at].round == n - 1 and @notes[at].kind != :vendor_error { @waive(at) }
      }
    }
    :accept(acceptance) if is_live and @is_settled() and @names_versions_rightly(acceptance) => {
      @accepted = acceptance.version
      @has_delivered_since = false
    }
    :cancel(stated) if is_live and @accepted is none and (stated is none or stated == @fee()) => {
      @is_cancelled = true
      for at in 0..@notes.size { @waive(at) }
    }
    :waive_fee if @is_cancelled and not @is_invoiced and not @is_fee_waived => @is_fee_waived = true
    :invoice(_) if @is_payable() => @is_invoiced = true
    :pay(_) if @is_invoiced and not @is_paid => @is_paid = true
    else => return false
  }

  true
}

fn answering(answers: List<Int>) -> Action { :deliver(Delivery { media: "a.mov", answers }) }

fn noting(version: Int, kind: Kind) -> Action {
  :review(Review { version, notes: [NewNote { kind, text: "Fix it" }] })
}

fn Model.plan(self, step: Step) -> (Role, Action) {
  match step {
    :deliver_nothing => (:vendor, answering([]))
    :answer_one(back) => (:vendor, answering([@notes.size - back]))
    :answer_all => {
      numbers = List.filled_by(@notes.size, at => at + 1)
      (:vendor, answering(numbers.filter(n => @has_status(n - 1, [:open]))))
    }
    :give(kind) => (:supervisor, noting(@versions, kind))
    :resolve(back) => (:supervisor, :resolve(@notes.size - back))
    :reopen(back) => (:supervisor, :reopen(@notes.size - back))
    :waive(back) => (:producer, :waive(@notes.size - back))
    :mark(back, kind) => (:supervisor, :mark(@notes.size - back, kind))
    :quote(back, sum, covering) => {
      right = @to_quote(@rounds.size - back - 1)
      notes = match covering {
        :exactly => right
        :reversed => right.reversed()
        :one_fewer => copy right.first_items(max(right.size - 1, 0))
        :also(other) => right + [@notes.size - other]
      }

      (:vendor, :quote(@rounds.size - back, Quote { cents: sum.cents else 300, notes }))
    }
    :approve_as_shown(back) =>
      (:producer, :approve(@rounds.size - back, @charges().get(@rounds.size - back - 1)))
    :approve(back, sum) => (:producer, :approve(@rounds.size - back, sum.cents))
    :decline(back) => (:producer, :decline(@rounds.size - back))
    :accept => (:supervisor, :accept(Acceptance { version: @versions }))
    :go_back(to, from) =>
      (:supervisor, :accept(Acceptance { version: @versions - to, instead_of: @versions - from }))
    :cancel => (:producer, :cancel(none))
    :cancel_for(fee) => (:producer, :cancel(fee.cents))
    :waive_fee => (:vendor, :waive_fee)
    :invoice => (:vendor, :invoice(@total()))
    :pay => (:producer, :pay("wire"))
  }
}

// Keeps the change only if it succeeds, as the store does.
fn attempt(edit work: Work, role: Role, action: Action) -> Refusal? {
  var changed = copy work
  apply(edit changed, Actor { id: 1, role }, action) catch refusal { return refusal }
  work = changed
  none
}

fn take_step(edit work: Work, edit model: Model, step: Step) {
  (role, action) = model.plan(step)
  act_on_both(edit work, edit model, role, action)
}

fn act_on_both(edit work: Work, edit model: Model, role: Role, action: Action) {
  expect (attempt(edit work, role, action) is none) == model.attempt(action)
  model.last_charged = max(model.last_charged, last_charged_for_refinements(work))
  expect wastes_no_round(work, model.last_charged)
  expect work.rounds.map((_, round) => round.cost) == model.costs()
  expect work.rounds.map((_, round) => round.is_closed)
    == model.rounds.map(round => round.is_closed)
  expect work.rounds.all(
    (number, round) => round.is_change_order == model.is_change_order(number - 1)
  )
  expect work.notes.map((_, note) => note.kind) == model.notes.map(note => note.kind)
  expect work.notes.map((_, note) => note.status) == model.notes.map(note => note.status)
  expect work.notes.map((_, note) => note.is_withdrawn) == model.notes.map(note => not note.counts)

  expect work.stage.accepted_version == model.accepted

  now = work.stage.standing
  expect now.base_cents + now.approved_cents == model.total()
  charges = model.charges()
  expect work.rounds.map((_, round) => Int(round.charge_cents(work.stage.terms))) == charges
  expect work.rounds.all((number, round) => round.quote_cents == model.rounds[number - 1].quote)
  expect now.approved_cents + now.pending_cents == charges.sum()
  expect now.pending_rounds == model.pending()
  expect now.unquoted_rounds == work.rounds.count((number, _) => {
    model.is_undecided_change_order(number - 1) and model.rounds[number - 1].quote is none
  })

  expect (now.status == :payable) == model.is_payable()
}

fn play_and_finish(included: Small, has_change_orders: Bool, steps: [Step]) {
  var work = Work(terms_including(included, has_change_orders))
  var model = Model { included, has_change_orders }
  for step in steps { take_step(edit work, edit model, step) }

  if model.has_change_orders {
    for step in [Step.quote(0, :high, :exactly), :approve_as_shown(0)] {
      take_step(edit work, edit model, step)
    }
  }

  take_step(edit work, edit model, :answer_all)
  for number in 1..=model.notes.size {
    expect (attempt(edit work, :supervisor, :resolve(number)) is none)
      == model.attempt(:resolve(number))

    // No version could answer it.
    if model.versions == 500 {
      act_on_both(edit work, edit model, :supervisor, :waive(number))
    }
  }

  for number in 1..=model.rounds.size {
    approval: Action = :approve(number, none)
    expect (attempt(edit work, :producer, approval) is none) == model.attempt(approval)
  }

  for step in [Step.accept, :invoice, :pay] { take_step(edit work, edit model, step) }
  expect work.stage.standing.status == :paid and work.invoice?.total_cents == model.total()
}

test "a stage agrees with the model, and can always be finished and paid" (
  included: Small,
  steps: List<Step>,
) {
  play_and_finish(included, each(false, true), steps)
}

test "so does one that has all the versions that it can hold, with or without an open note" {
  last: List<Step> = each([], [:give(:refinement)])
  play_and_finish(0, has_change_orders: false, List.filled(500, Step.deliver_nothing) + last)
}

fn last_charged_for_refinements(work: Work) -> Int {
  work.rounds.keys().last_where(number => {
    work.rounds[number].is_closed
      and work.rounds[number].cost == :chargeable
      and work.notes.all(
        (_, note) => note.round != number or note.kind != :change_of_direction or note.is_withdrawn
      )
  }) else 0
}

// Each included round has a refinement that the studio still wants or that a version has answered,
// unless a charge for later refinements has closed.
fn wastes_no_round(work: Work, last_charged: Int) -> Bool {
  worked_on = work.versions.values().flat_map(version => version.answers.value)
  work.rounds.all((at, round) => {
    round.cost != :included or at < last_charged or work.notes.any((number, note) => {
      is_wanted_or_made = note.status != :waived or worked_on.has(number)
      note.round == at and note.kind == :refinement and is_wanted_or_made
    })
  })
}

// Drawn steps seldom answer just part of a round, so each of these gives a refinement and some
// other notes, answers one, and then takes a few steps.
data Pass { kinds: OtherKinds, answered: Small, steps: FewSteps }
type Passes = List<Pass> where it.size <= 20
type OtherKinds = List<Kind> where it.size <= 2
type FewSteps = List<Step> where it.size <= 4

test "an included round is never spent on refinements that nobody made" (
  included: Small,
  passes: Passes,
  ends_by_cancelling: Bool,
) {
  has_change_orders = each(false, true)
  var steps: List<Step> = [:deliver_nothing]
  for pass in passes {
    steps.push(:give(:refinement))
    for kind in pass.kinds { steps.push(:give(kind)) }
    steps.push(:answer_one(pass.answered))
    steps.extend(pass.steps)
  }

  if ends_by_cancelling { steps.push(:cancel) }

  var work = Work(terms_including(included, has_change_orders))
  var model = Model { included, has_change_orders }
  for step in steps { take_step(edit work, edit model, step) }
  for number in 1..=model.notes.size {
    act_on_both(edit work, edit model, :supervisor, :waive(number))
  }
}

// Drawn steps seldom leave a quote standing, so each of these gives a change of direction among
// other notes, quotes it, and then takes a few steps.
data Order { before: OtherKinds, after: OtherKinds, sum: Sum, steps: FewSteps, is_approved: Bool }
type Orders = List<Order> where it.size <= 12

test "change orders agree with the model, from their quotes to the invoice" (
  included: Small,
  orders: Orders,
) {
  var steps: List<Step> = [:deliver_nothing]
  for order in orders {
    for kind in order.before + [:change_of_direction] + order.after { steps.push(:give(kind)) }
    steps.push(:quote(0, order.sum, :exactly))
    steps.extend(order.steps)
    if order.is_approved { steps.push(:approve_as_shown(0)) }
  }

  play_and_finish(included, has_change_orders: true, steps)
}

// Drawn steps seldom re-mark a note in a closed round. This gives two rounds, leaves the second in
// each state that it can be in, and then re-marks each note as each kind.
test "re-marking agrees with the model, however far its round has got" (
  included: Small,
  earlier: OtherKinds,
  kinds: [Kind; 2],
  then: FewSteps,
) {
  quoting: Step = :quote(0, :high, :exactly)
  states: List<List<Step>> = [
    [quoting],
    [:answer_one(0)],
    [:answer_one(0), :reopen(0), :waive(1)],
    [:answer_all],
    [quoting, :approve_as_shown(0)],
    [quoting, :decline(0)],
    [:decline(0)],
  ]
  var given: List<Step> = [:deliver_nothing]
  for kind in earlier { given.push(:give(kind)) }
  given.push(:answer_one(0))
  for kind in kinds { given.push(:give(kind)) }

  has_change_orders = each(false, true)
  for state in states {
    for back in 0..=3 {
      for kind in Kind.all {
        play_and_finish(included, has_change_orders, given + state + [:mark(back, kind)] + then)
      }
    }
  }
}

test "a stage that's full refuses more versions and notes, and can still be finished" {
  var work = Work(terms_including(0))
  for _ in 0..max_versions { expect attempt(edit work, :vendor, answering([])) is none }
  expect attempt(edit work, :vendor, answering([])) == :too_many_versions

  notes = List.filled(100, NewNote { kind: :vendor_error, text: "Fix it" })
  review: Action = :review(Review { version: max_versions, notes })
  for _ in 0..max_notes / 100 { expect attempt(edit work, :supervisor, review) is none }
  expect attempt(edit work, :supervisor, noting(max_versions, :refinement)) == :too_many_notes

  expect attempt(edit work, :producer, :cancel(none)) is none
  expect attempt(edit work, :vendor, :invoice(500)) is none
}

test "a refinement that was waived too late still counts once the later charge is re-marked" {
  play_and_finish(1, has_change_orders: false, [
    :deliver_nothing,
    :give(:refinement),
    :give(:vendor_error),
    :answer_one(0),
    :give(:refinement),
    :answer_one(0),
    :waive(2),
    :mark(0, :change_of_direction),
  ])
}
