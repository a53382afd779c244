// Who is calling, and which rows they may reach. A statement takes each table from one of these
// functions, so a handler can't forget whose rows it's allowed.

import error
import keys
import sql { Row }
import server/auth
import server/db { Tx }
import server/http { SignedIn, Staff }
import server/tables
import server/verbs
import ./actions { Actor }
import ./roles { Role }
import ./work { Stage }

// ## Callers

// The account that ADMIN_TOKEN signs in as. A migration adds it.
pub const admin_id = 1

data TokenOwner is Row { id: Int, role: Role }

// Who sent a request, and with which token. No hash is stored for ADMIN_TOKEN.
pub type Login { account_id: Int, token_hash: [u8; 32]? }

// The admin's token is a setting. Every other is stored, as its hash.
pub fn sign_in(request: http.SignInRequest, admin_token: keys.Key) -> auth.SignIn<Login> {
  proof = auth.verify_key("ADMIN_TOKEN", request.bearer(), admin_token) catch e {
    return auth.key_unavailable(e)
  }

  if proof is not none {
    admin = Login { account_id: admin_id, token_hash: none }
    return auth.by_proof_lookup_with_id(proof, _ => :found(admin, Int(Role.admin)), account_of)
  }

  auth.by_hash_with_id(request.bearer(), find_login, account_of)
}

fn find_login(take hash: [u8; 32]) -> auth.LookupResult<Login> {
  owner = Accounts.whole().find_by_token<TokenOwner>("token_hash", hash) else return :unknown
  :found(Login { account_id: owner.id, token_hash: hash }, Int(owner.role))
}

fn account_of(login: Login) -> Text { "{login.account_id}" }

// An account's role and vendor never change.
data Person is Row { id: Int, role: Role, vendor_id: Int? }

// `sign_in` ran before the request's body arrived, so the token may have ended since. This runs in
// the request's transaction.
fn admit_any_of(allowed: [Role], login: Login, edit tx: Tx) -> Person {
  holders = Accounts.rows().where("token_hash is not distinct from {login.token_hash}")
  person = tx.find<Person>(holders, login.account_id) else fail error.new(401)
  if not allowed.has(person.role) { fail error.forbidden() }
  person
}

pub check Admin {}

pub Admin is verbs.Caller<Login> {
  checks = ["not vendor", "not supervisor", "not producer"]
  fn admit(take by: Staff<Login>, _given: (), edit tx: Tx) -> Admin {
    _ = admit_any_of([:admin], by.id, edit tx)
    Admin {}
  }
}

pub check Producer { pub readonly id: Int }

pub Producer is verbs.Caller<Login> {
  checks = ["not vendor", "not supervisor", "not admin"]
  fn admit(take by: SignedIn<Login>, _given: (), edit tx: Tx) -> Producer {
    Producer { id: admit_any_of([:producer], by.id, edit tx).id }
  }
}

// A producer or a supervisor.
pub check Studio {}

pub Studio is verbs.Caller<Login> {
  checks = ["not vendor", "not admin"]
  fn admit(take by: SignedIn<Login>, _given: (), edit tx: Tx) -> Studio {
    _ = admit_any_of([:producer, :supervisor], by.id, edit tx)
    Studio {}
  }
}

pub check ProducerOrAdmin {}

pub ProducerOrAdmin is verbs.Caller<Login> {
  checks = ["not vendor", "not supervisor"]
  fn admit(take by: SignedIn<Login>, _given: (), edit tx: Tx) -> ProducerOrAdmin {
    _ = admit_any_of([:producer, :admin], by.id, edit tx)
    ProducerOrAdmin {}
  }
}

// Either side of a bid: a producer, a supervisor, or someone who works for a vendor.
pub check Party { person: Person }

pub Party is verbs.Caller<Login> {
  checks = ["not admin"]
  fn admit(take by: SignedIn<Login>, _given: (), edit tx: Tx) -> Party {
    Party { person: admit_any_of([:producer, :supervisor, :vendor], by.id, edit tx) }
  }
}

pub fn Party.actor(self) -> Actor { Actor { id: @person.id, role: @person.role } }

// ## Tables

pub type Accounts {}

Accounts is tables.Shared {
  name = "account"
  fixed = ["role", "vendor_id"]
}

pub fn accounts(_: Admin) -> sql.Writable<Accounts, sql.Everyone> { Accounts.rows() }

pub type Vendors {}
Vendors is tables.Shared { name = "vendor" }

pub fn vendors_for_admin(_: Admin) -> sql.Writable<Vendors, sql.Everyone> { Vendors.rows() }
pub fn vendors(_: Producer) -> sql.Rows<Vendors> { Vendors.rows().read_only() }
pub fn vendors_to_list(_: ProducerOrAdmin) -> sql.Rows<Vendors> { Vendors.rows().read_only() }

pub type Sequences {}
Sequences is tables.Shared { name = "sequence" }

pub fn sequences_for_producer(_: Producer) -> sql.Writable<Sequences, sql.Everyone> {
  Sequences.rows()
}

pub fn sequences(_: Studio) -> sql.Rows<Sequences> { Sequences.rows().read_only() }

pub type Shots {}

Shots is tables.Shared {
  name = "shot"
  fixed = ["sequence_id", "code"]
}

pub fn shots_for_producer(_: Producer) -> sql.Writable<Shots, sql.Everyone> { Shots.rows() }
pub fn shots(_: Studio) -> sql.Rows<Shots> { Shots.rows().read_only() }

pub type Stages {}

// No statement may update these. Those after the terms are for store.stet to change, since a bid
// that cancelled a paid stage by itself would let it be awarded and paid again.
Stages is tables.Shared {
  name = "stage"
  fixed = [
    "shot_id", "name", "vendor_id", "price_cents", "included_rounds", "extra_round_cents",
    "cancel_percent_before_delivery", "cancel_percent_after_delivery", "change_orders",
    "accepted_version", "accepted_instead_of", "accepted_by", "cancelled_by", "fee_waived_by",
    "status", "open_notes", "answered_notes", "pending_rounds", "unquoted_rounds", "base_cents",
    "approved_cents", "pending_cents",
  ]
}

pub fn stages_for_producer(_: Producer) -> sql.Writable<Stages, sql.Everyone> { Stages.rows() }

// The one rule that keeps vendors apart. All that belongs to a stage is reached through it.
fn visible_stages(party: Party) -> sql.Writable<Stages, sql.Everyone> {
  if party.person.role != :vendor { return Stages.rows() }
  Stages.rows().where("vendor_id = {party.person.vendor_id}")
}

pub fn stages(party: Party) -> sql.Rows<Stages> { visible_stages(party).read_only() }

// Those of the caller's stages that are in this sequence and this vendor's. None means any.
pub fn stages_by(party: Party, sequence_id: Int?, vendor_id: Int?) -> sql.Rows<Stages> {
  var rows = stages(party)
  if sequence_id is some(id) { rows = rows.where(is_in_sequence(id)) }
  if vendor_id is some(id) { rows = rows.where("vendor_id = {id}") }
  rows
}

// Fails with 404 unless the caller can see this stage.
pub fn check_stage(party: Party, edit tx: Tx, id: Int) {
  _ = error.found(tx.one<Int>("select id from {stages(party)} where id = {id}"))
}

// A vendor reaches a shot only through a stage, by one of these three. None of them is a join,
// for the reason that lookups.stet gives.

pub data StageWithShot is Row {
  id: Int,
  sequence_id: Int,
  shot: Text,
  name: Text,
  vendor_id: Int,
  stage: Stage,
}

pub fn with_shots(rows: sql.Rows<Stages>) -> sql.Rows<StageWithShot> {
  """
    select stage.*,
      (select sequence_id from {Shots.rows()} where shot.id = stage.shot_id) as sequence_id,
      (select code from {Shots.rows()} where shot.id = stage.shot_id) as shot
    from {rows}
    """
}

pub fn is_of_shot(code: Str) -> sql.Where<Stages> {
  "shot_id = (select shot.id from {Shots.rows()} where shot.code = {code.lower_ascii()})"
}

// With `is true`, Postgres reads the sequence's shots once, and doesn't make this a join.
fn is_in_sequence(id: Int) -> sql.Where<Stages> {
  "(shot_id in (select shot.id from {Shots.rows()} where shot.sequence_id = {id})) is true"
}

// These are only for reading. store.stet writes them.

pub type Versions {}

Versions is tables.OfParent {
  Parent = Stages
  name = "version"
  parent_column = "stage_id"
}

pub fn versions(party: Party) -> sql.Rows<Versions> {
  Versions.under(visible_stages(party).as_parents()).readable()
}

pub type Rounds {}

Rounds is tables.OfParent {
  Parent = Stages
  name = "round"
  parent_column = "stage_id"
}

pub fn rounds(party: Party) -> sql.Rows<Rounds> {
  Rounds.under(visible_stages(party).as_parents()).readable()
}

pub type Notes {}

Notes is tables.OfParent {
  Parent = Stages
  name = "note"
  parent_column = "stage_id"
  mentions = ["round", "version"]
}

pub fn notes(party: Party) -> sql.Rows<Notes> {
  Notes.under(visible_stages(party).as_parents()).readable()
}

pub type Invoices {}

Invoices is tables.OfParent {
  Parent = Stages
  name = "invoice"
  parent_column = "stage_id"
}

pub fn invoices(party: Party) -> sql.Rows<Invoices> {
  Invoices.under(visible_stages(party).as_parents()).readable()
}

pub type Payments {}

Payments is tables.OfParent {
  Parent = Invoices
  name = "payment"
  parent_column = "stage_id"
  parent_key = "stage_id"
}

pub fn payments(party: Party) -> sql.Rows<Payments> {
  Payments.under(Invoices.under(visible_stages(party).as_parents()).as_parents()).readable()
}
