import json
import server/scenarios
import ./helpers { add_staff, add_vendor, conflict, with_cast, with_server }

with scenarios

test "a sequence lists its own shots, in order of their codes" {
  with_server(() => {
    (pat, sue) = (add_staff("pat", "producer"), add_staff("sue", "supervisor"))
    expect pat.post("/sequences", `{"name":"Chase"}`).int_at("id") == 1
    expect pat.post("/sequences", `{"name":"Finale"}`).int_at("id") == 2
    expect conflict(pat.post("/sequences", `{"name":"Chase"}`)) == "name_taken"
    expect pat.post("/sequences/1/shots", `{"code":"CH_020"}`).status() == 201
    expect pat.post("/sequences/1/shots", `{"code":"ch_010"}`).status() == 201
    expect pat.post("/sequences/2/shots", `{"code":"fi_010"}`).status() == 201
    expect pat.post("/sequences/3/shots", `{"code":"xx_010"}`).status() == 404

    expect sue.get("/sequences").int_at("items.size") == 2
    expect sue.get("/sequences/1/shots").json_at("items")
      == `[{"id":2,"sequence_id":1,"code":"ch_010"},{"id":1,"sequence_id":1,"code":"ch_020"}]`
    expect sue.get("/sequences/3/shots").status() == 404
  })
}

test "a shot can't be added twice under another spelling" {
  with_server(() => {
    pat = add_staff("pat", "producer")
    expect pat.post("/sequences", `{"name":"Chase"}`).status() == 201
    expect pat.post("/sequences/1/shots", `{"code":"ch_010"}`).status() == 201
    expect conflict(pat.post("/sequences/1/shots", `{"code":"CH_010"}`)) == "code_taken"
    for body in [`{"code":"ch_010 "}`, `{"code":""}`, `{"code":"ćh_010"}`] {
      expect pat.post("/sequences/1/shots", body).status() == 400
    }
  })
}

test "a shot's code has up to 64 letters" {
  with_cast(cast => {
    for (letters, status) in [(64, 201), (65, 400)] {
      body = json.object().put("code", "a".repeat(letters)).finish()
      expect cast.producer.post("/sequences/1/shots", body).status() == status
    }
  })
}

test "only producers add sequences and shots, and vendors can't list them" {
  with_server(() => {
    expect add_staff("pat", "producer").post("/sequences", `{"name":"Chase"}`).status() == 201
    (_, kite) = add_vendor("kite")
    for client in [add_staff("sue", "supervisor"), kite] {
      expect client.post("/sequences", `{"name":"Finale"}`).status() == 403
      expect client.post("/sequences/1/shots", `{"code":"ch_010"}`).status() == 403
    }

    expect kite.get("/sequences").status() == 403 and kite.get("/sequences/1/shots").status() == 403
  })
}
