// An admin adds vendors and accounts, and hands out their tokens.
import error
import json { Json }
import sql { Row }
import server/auth
import server/db { Page, Tx }
import server/http { Created }
import server/row
import server/verbs { Verbs }
import ./access { Admin, Login, ProducerOrAdmin }
import ./parameters { Listing, paged }
import ./roles { Role }
import ./wire { Added, Name, Paging }

pub fn add_routes(edit router: http.Router<Login>) {
  router.change("POST /vendors", add_vendor)
  router.query("GET /vendors", list_vendors)
  router.change("POST /accounts", add_account)
  router.query("GET /accounts", list_accounts)

  // A token is never stored, so a retry can't be sent the same one. It gets a new one.
  router.change("POST /accounts/:id/token", replace_token, key: :ignored)
  router.change("DELETE /accounts/:id/token", revoke_token)
}

// Only these routes may be sent query parameters.
pub const lists: List<Listing> = [paged("/vendors"), paged("/accounts")]

data NewVendor is Json { name: Name }
data Vendor is Json, Row { id: Int, name: Text }

fn add_vendor(admin: Admin, edit tx: Tx, new: NewVendor) -> Created<Added> {
  added = tx.execute_one<Added>("""
    insert into {access.vendors_for_admin(admin)} (name) values ({new.name})
    on conflict (name) do nothing returning *
    """)
  Created(added else fail error.conflict("A vendor has that name.", code: "name_taken"))
}

fn list_vendors(caller: ProducerOrAdmin, edit tx: Tx, paging: Paging) -> Page<Vendor> {
  tx.page<Vendor>(access.vendors_to_list(caller), "id", paging.page())
}

data NewAccount is Json { name: Name, role: Role, vendor_id: Int? = none }
data Account is Json, Row { id: Int, name: Text, role: Role, vendor_id: Int? }

fn add_account(admin: Admin, edit tx: Tx, new: NewAccount) -> Created<Added> {
  error.check(
    (new.role == :vendor) == (new.vendor_id is not none),
    "A vendor's account needs a vendor_id, and no other account may have one.",
  )
  if new.vendor_id is some(id) and tx.find<Vendor>(access.vendors_for_admin(admin), id) is none {
    fail error.not_found("There's no such vendor.")
  }

  Created(row.required(tx.execute_one<Added>("""
    insert into {access.accounts(admin)} (name, role, vendor_id)
    values ({new.name}, {new.role}, {new.vendor_id}) returning *
    """)))
}

fn list_accounts(admin: Admin, edit tx: Tx, paging: Paging) -> Page<Account> {
  tx.page<Account>(access.accounts(admin), "id", paging.page())
}

// The account's last token stops working.
fn replace_token(admin: Admin, edit tx: Tx, id: Int) -> http.Response {
  check_token_is_stored(id)
  token = auth.new_token()
  tx.must_change("update {access.accounts(admin)} set token_hash = {token.hash} where id = {id}")
  http.json_with_token(201, "token", token)
}

// The account stays, since notes and decisions name it.
fn revoke_token(admin: Admin, edit tx: Tx, id: Int) {
  check_token_is_stored(id)
  tx.must_change("update {access.accounts(admin)} set token_hash = null where id = {id}")
}

fn check_token_is_stored(id: Int) {
  if id == access.admin_id {
    fail error.conflict(
      "This account's token is ADMIN_TOKEN. Change that setting, and restart the server.",
      code: "token_is_a_setting",
    )
  }
}
