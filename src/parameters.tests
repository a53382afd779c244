import sql
import server/scenarios { TestClient, anonymous, fill_in_path, served_routes }
import server/test_db
import ./helpers {
  add_staff, add_vendor, admin, bid, cancel_for, deliver, delivery, flat_terms, give_notes,
  on_round, review, standing_of, succeed, usual_terms, with_cast, with_cast_on, with_notes,
  with_server, with_token,
}
import ./pricing { Terms }

with scenarios

// Each parameter that some route takes, with a value that it takes.
const known: List<(Str, Str)> = [
  ("after", ""),
  ("limit", "5"),
  ("sequence_id", "1"),
  ("vendor_id", "1"),
  ("shot", "ch_010"),
  ("status", "paid"),
  ("has_pending_charge", "true"),
]

// Names from bodies and paths, and ones that are nearly right or can't be decoded.
const unknown: List<Str> = [
  "cents", "fee_cents", "id", "LIMIT", "limit[]", "limit+", "?limit", "%zz", "%ff", "",
]

const every_row: Sql = """
  select t::text from vendor t union all select t::text from account t
  union all select t::text from sequence t union all select t::text from shot t
  union all select t::text from stage t union all select t::text from version t
  union all select t::text from round t union all select t::text from note t
  union all select t::text from invoice t union all select t::text from payment t
  order by 1
  """

type Tour { visited: Set<Text> = Set() }

// Sends a request that would work with each query that its route doesn't take, and then as it is.
// Every number in its path is `id`.
fn Tour.visit(
  edit self,
  client: TestClient,
  route: Str,
  body: Str = "",
  takes: [Str] = [],
  id: Int = 1,
) {
  @visited.add(route)
  [method, pattern] = route.words().list() else panic("a route is a method and a path")
  path = fill_in_path(pattern, ["{id}"])[0]

  var refused = unknown.flat_map(name => ["{name}=1", "{name}=", "limit=5&{name}=1"])
  for (name, value) in known {
    if takes.has(name) {
      succeed(client.call(method, "{path}?{name}={value}", body))
      succeed(client.call("HEAD", "{path}?{name}={value}", body))
      refused.push("{name}=!")  // This would be taken if the route ignored the parameter.
    } else {
      refused.append(["{name}={value}", "{name}=", "{name}"])
    }
  }

  before = test_db.rows(every_row)
  for query in refused {
    reply = client.call(method, "{path}?{query}", body)
    expect reply.status() == 400 and not reply.contains("items")
  }

  expect test_db.rows(every_row) == before
  for stranger in [anonymous(), with_token("stranger", "a token that nobody was given")] {
    expect stranger.call(method, "{path}?x=1", body).status() == 401
  }

  // A repeat mustn't be sent the first reply either.
  repeater = client.with_header("idempotency-key", "key-{@visited.size}")
  succeed(repeater.call(method, "{path}?", body))
  expect repeater.call(method, "{path}?x=1", body).status() == 400
}

test "every route refuses a query parameter that it doesn't take, and changes nothing" {
  with_server(() => {
    (pat, sue) = (add_staff("pat", "producer"), add_staff("sue", "supervisor"))
    (vendor_id, vi) = add_vendor("kite")
    terms = Terms { ..usual_terms, change_orders: true }

    var tour = Tour {}
    tour.visit(admin(), "POST /vendors", `{"name":"Lark"}`)
    tour.visit(admin(), "POST /accounts", `{"name":"Al","role":"admin"}`)
    tour.visit(admin(), "POST /accounts/:id/token", id: 5)
    tour.visit(admin(), "DELETE /accounts/:id/token", id: 5)
    tour.visit(pat, "POST /sequences", `{"name":"Chase"}`)
    tour.visit(pat, "POST /sequences/:id/shots", `{"code":"ch_010"}`)
    tour.visit(pat, "POST /bids", bid("ch_010", vendor_id, ["animation", "comp"], terms))
    tour.visit(vi, "POST /deliveries", delivery())
    tour.visit(sue, "POST /stages/:id/notes", review(1, ["change_of_direction"]))
    tour.visit(vi, "POST /stages/:id/rounds/:round/quote", `{"cents":9,"notes":[1]}`)
    tour.visit(pat, "POST /stages/:id/rounds/:round/approve", `{"cents":9}`)
    for verb in ["reopen", "resolve"] {
      succeed(deliver(vi, [1]))
      tour.visit(sue, "POST /stages/:id/notes/:note/{verb}")
    }

    tour.visit(sue, "POST /stages/:id/accept", `{"version":3}`)
    tour.visit(vi, "POST /stages/:id/invoice", `{"total_cents":100009}`)
    tour.visit(pat, "POST /stages/:id/payment", `{"reference":"wire"}`)

    // Stage 2 gets a round 2, which has notes 2 and 3.
    succeed(deliver(vi, stage: "comp"))
    succeed(give_notes(sue, 1, ["change_of_direction"], stage_id: 2))
    succeed(on_round(pat, "decline", 1, stage_id: 2))
    for _ in 0..2 {
      succeed(give_notes(sue, 1, ["change_of_direction"], stage_id: 2))
    }

    tour.visit(sue, "POST /stages/:id/notes/:note/kind", `{"kind":"refinement"}`, id: 2)
    tour.visit(sue, "POST /stages/:id/notes/:note/waive", id: 2)
    tour.visit(pat, "POST /stages/:id/rounds/:round/decline", id: 2)
    tour.visit(pat, "POST /stages/:id/cancel", id: 2)
    tour.visit(vi, "POST /stages/:id/waive-fee", id: 2)

    for path in ["/stages/:id", "/stages/:id/invoice", "/sequences/:id/forecast"] {
      tour.visit(pat, "GET {path}")
    }

    pages: List<Str> = ["after", "limit"]
    tour.visit(admin(), "GET /accounts", takes: pages)
    for path in ["/vendors", "/sequences", "/sequences/:id/shots", "/forecasts"] {
      tour.visit(pat, "GET {path}", takes: pages)
    }

    for part in ["versions", "rounds", "notes"] {
      tour.visit(vi, "GET /stages/:id/{part}", takes: pages)
    }

    tour.visit(vi, "GET /open-notes", takes: pages + ["sequence_id", "vendor_id"])
    tour.visit(vi, "GET /stages", takes: known.map(((name, _)) => name))

    // A route that's added later has to join this tour.
    for (method, pattern) in served_routes() {
      expect pattern == "/healthz" or tour.visited.has("{method} {pattern}")
    }
  })
}

test "a sum in the query is refused, and nothing is approved or cancelled" {
  with_notes(flat_terms, ["change_of_direction"], cast => {
    expect cast.producer.post("/stages/1/rounds/1/approve?cents=1", "").status() == 400
    expect standing_of(cast, "pending_cents") == 40_000

    for fee in ["1", "400000", ""] {
      expect cast.producer.post("/stages/1/cancel?fee_cents={fee}", "").status() == 400
    }

    expect not cast.producer.get("/stages/1").contains("cancelled_by")
    expect cancel_for(cast.producer, 400_000).status() == 200
  })
}

test "a filter that a list doesn't have is refused" {
  with_cast(cast => {
    for path in [
      "/stages?staus=payable", "/stages?status[]=paid", "/open-notes?status=open",
      "/stages/1?limit=1",
    ] {
      expect cast.producer.get(path).status() == 400
    }

    for path in ["/stages?status=payable&status=paid&limit=5", "/stages?after="] {
      expect cast.producer.get(path).status() == 200
    }

    expect anonymous().get("/stages?staus=payable").status() == 401
    expect anonymous().get("/healthz?x=1").status() == 200
  })
}

test "an unknown parameter is refused after an unknown route, but before a role or a missing row" {
  with_cast_on(flat_terms, cast => {
    expect deliver(cast.vendor).status() == 201
    expect cast.producer.get("/nowhere?x=1").status() == 404
    expect cast.producer.delete("/stages/1?x=1").status() == 405

    for (client, path, status) in [
      (cast.vendor, "/forecasts", 403),
      (cast.producer, "/stages/99999999", 404),
    ] {
      expect client.get(path).status() == status
      refused = client.get("{path}?x=1")
      expect refused.status() == 400 and refused.text_at("code") == "unknown_parameter"
    }
  })
}
