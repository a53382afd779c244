import sql
import tasks
import server/scenarios { anonymous, start, wait }
import ./helpers {
  add_staff, admin, admin_token, conflict, with_rows_saved_before, with_server, with_token,
}

with scenarios

test "the admin adds an account, and a stranger can't" {
  with_server(() => {
    body = `{"name":"Pat","role":"producer"}`
    expect anonymous().post("/accounts", body).status() == 401
    expect with_token("guesser", "not the admin's token").post("/accounts", body).status() == 401
    expect admin().post("/accounts", body).int_at("id") == 2
    expect admin().post("/accounts", `{"name":"Pat","role":"director"}`).status() == 400
    expect admin().get("/accounts").json_at("items.1") == `{"id":2,"name":"Pat","role":"producer"}`
  })
}

test "a vendor's account, and no other, belongs to a vendor" {
  with_server(() => {
    expect admin().post("/vendors", `{"name":"Kite"}`).int_at("id") == 1
    expect conflict(admin().post("/vendors", `{"name":"Kite"}`)) == "name_taken"
    for (body, status) in [
      (`{"name":"Vi","role":"vendor"}`, 400),
      (`{"name":"Vi","role":"producer","vendor_id":1}`, 400),
      (`{"name":"Vi","role":"vendor","vendor_id":9}`, 404),
      (`{"name":"Vi","role":"vendor","vendor_id":1}`, 201),
    ] {
      expect admin().post("/accounts", body).status() == status
    }
  })
}

test "only an admin hands out tokens, and only producers and admins list the vendors" {
  with_server(() => {
    (pat, sue) = (add_staff("pat", "producer"), add_staff("sue", "supervisor"))
    (_, kite) = helpers.add_vendor("kite")
    for client in [pat, sue, kite] {
      expect client.post("/accounts", `{"name":"Me","role":"producer"}`).status() == 403
      expect client.get("/accounts").status() == 403
      expect client.post("/vendors", `{"name":"Mine"}`).status() == 403
      expect client.post("/accounts/2/token", "").status() == 403
      expect client.delete("/accounts/2/token").status() == 403
    }

    expect pat.get("/vendors").text_at("items.0.name") == "kite"
    for client in [admin(), add_staff("al", "admin")] {
      expect client.get("/vendors").body == pat.get("/vendors").body
    }

    expect [sue, kite].all(client => client.get("/vendors").status() == 403)
  })
}

test "a token stops working once it's replaced or revoked" {
  with_server(() => {
    first = add_staff("pat", "producer")
    second = with_token("pat", admin().post("/accounts/2/token", "").text_at("token"))
    expect first.get("/vendors").status() == 401 and second.get("/vendors").status() == 200
    expect admin().delete("/accounts/2/token").status() == 204
    expect second.get("/vendors").status() == 401
    expect admin().post("/accounts/9/token", "").status() == 404
  })
}

test "an admin who is revoked can't get a new token by a request that was already on its way" {
  with_server(() => {
    al = add_staff("al", "admin").with_slow_body(1s)
    statuses = tasks.all(
      () => al.post("/accounts/2/token", "    ").status(),
      () => {
        wait(300ms)
        admin().delete("/accounts/2/token").status()
      },
    )
    expect statuses == (401, 204)
  })
}

test "account 1's token is the setting, so the routes can't replace or revoke it" {
  with_server(() => {
    expect conflict(admin().post("/accounts/1/token", "")) == "token_is_a_setting"
    expect conflict(admin().delete("/accounts/1/token")) == "token_is_a_setting"
    expect admin().get("/accounts").status() == 200
  })
}

test "a token that an earlier build stored for account 1 stops working, and the others don't" {
  stored: Sql = """
    update account set token_hash = sha256('stored for the admin');
    insert into account (name, role, token_hash) values ('Al', 'admin', sha256('stored for Al'))
    """
  with_rows_saved_before(:store_no_admin_token, [stored], () => {
    expect with_token("old", "stored for the admin").get("/accounts").status() == 401
    expect with_token("al", "stored for Al").get("/accounts").status() == 200
    expect admin().get("/accounts").status() == 200
  })
}

// Account 1 comes with the database, and the test adds one of each role.
type AccountId = Int where 1 <= it <= 5
type TokenChange = replace(AccountId) | revoke(AccountId) | change_setting
type TokenChanges = List<TokenChange> where it.size <= 8

test "an account has only its latest token, and none once that's revoked" (changes: TokenChanges) {
  set_time_limit(2m)
  with_server(() => {
    expect admin().post("/vendors", `{"name":"Kite"}`).status() == 201
    for role in [`"vendor","vendor_id":1`, `"supervisor"`, `"producer"`, `"admin"`] {
      expect admin().post("/accounts", "\{\"name\":\"Al\",\"role\":{role}}").status() == 201
    }

    var setting: Text = admin_token
    var latest = Map.of_pairs([(1, copy setting)]), issued = Set.of([copy setting])
    for at, change in changes {
      operator = with_token("admin", setting)
      match change {
        :replace(id) => {
          reply = operator.post("/accounts/{id}/token", "")
          expect reply.status() == 201 or id == 1
          if reply.status() == 201 { latest[id] = reply.text_at("token") }
        }
        :revoke(id) => {
          status = operator.delete("/accounts/{id}/token").status()
          expect status == 204 or id == 1
          if status == 204 { _ = latest.swap_remove(id) }
        }
        :change_setting => {
          setting = "the admin's token after change {at}"
          start(["ADMIN_TOKEN={setting}"])
          latest[1] = setting
        }
      }

      issued.extend(latest.values())
      for token in issued {
        is_known = with_token("holder", token).get("/vendors").status() != 401
        expect is_known == latest.values().has(token)
      }
    }
  })
}
