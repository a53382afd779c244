// These find each route by themselves, including any that's added later.
import json
import tasks
import server/access_test { Customer }
import server/scenarios { fill_in_path, served_routes, wait }
import ./helpers { add_staff, add_vendor, bid, succeed, usual_terms, with_server }
import ./pricing { Terms }

with scenarios

// Gives the vendor a stage at each point in its life, so that every route has one to work on.
fn set_up_vendor(name: Str) -> Customer {
  (vendor_id, vendor) = add_vendor(name)
  producer = add_staff("producer of {name}", "producer")
  supervisor = add_staff("supervisor of {name}", "supervisor")
  shot = "{name}_010"
  sequence = producer.post("/sequences", json.object().put("name", name).finish()).int_at("id")
  succeed(producer.post("/sequences/{sequence}/shots", json.object().put("code", shot).finish()))
  names = ["noted", "payable", "invoiced", "paid"]
  awarded = producer.post("/bids", bid(shot, vendor_id, names))
  note = json.object().put("kind", "change_of_direction").put("text", "for {name}").finish()

  for at, stage in names {
    path = "/stages/{awarded.int_at("stage_ids.{at}")}"
    delivery = json.object().put("shot", shot).put("stage", stage).put("media", "{name}.mov")
    succeed(vendor.post("/deliveries", (copy delivery).finish()))
    if at >= 1 { succeed(supervisor.post("{path}/accept", `{"version":1}`)) }
    if stage == "payable" {
      succeed(vendor.post("/deliveries", (copy delivery).finish()))
      succeed(supervisor.post("{path}/accept", `{"version":1,"instead_of":2}`))
    }

    if at >= 2 {
      succeed(vendor.post("{path}/invoice", `{"total_cents":100000}`))
    }

    if at == 3 {
      succeed(producer.post("{path}/payment", json.object().put("reference", name).finish()))
    }

    if stage != "noted" { continue }

    succeed(
      supervisor.post(
        "{path}/notes",
        "\{\"version\":1,\"notes\":[{List.filled(4, note).join(",")}]}",
      )
    )
    succeed(vendor.post("/deliveries", delivery.put("answers", [1, 2, 3]).finish()))
    succeed(supervisor.post("{path}/notes/2/resolve", ""))
    succeed(supervisor.post("{path}/notes/3/reopen", ""))
  }

  // One change order is approved, and the other still can be quoted again or decided.
  for stage in ["quoted", "approved"] {
    body = bid(shot, vendor_id, [stage], Terms { ..usual_terms, change_orders: true })
    path = "/stages/{producer.post("/bids", body).int_at("stage_ids.0")}"
    delivery = json.object().put("shot", shot).put("stage", stage).put("media", "{name}.mov")
    succeed(vendor.post("/deliveries", delivery.finish()))
    succeed(supervisor.post("{path}/notes", "\{\"version\":1,\"notes\":[{note},{note}]}"))
    succeed(vendor.post("{path}/rounds/1/quote", `{"cents":30000,"notes":[1,2]}`))
    if stage == "approved" {
      succeed(producer.post("{path}/rounds/1/approve", `{"cents":30000}`))
    }
  }

  // One fee is waived, and the other still can be.
  for stage in ["waived", "cancelled"] {
    id = producer.post("/bids", bid(shot, vendor_id, [stage])).int_at("stage_ids.0")
    succeed(producer.post("/stages/{id}/cancel", `{"fee_cents":10000}`))
    if stage == "waived" { succeed(vendor.post("/stages/{id}/waive-fee", "")) }
  }

  Customer {
    people: [vendor],
    staff: [producer, supervisor, helpers.admin(), add_staff("admin of {name}", "admin")],
    staff_only: [
      "/accounts/*",
      "/vendors",
      "/sequences/*",
      "/forecasts",
      "/bids",
      "POST /stages/:id/notes/*",
      "/stages/:id/rounds/:round/approve",
      "/stages/:id/rounds/:round/decline",
      "/stages/:id/accept",
      "/stages/:id/cancel",
      "/stages/:id/payment",
    ],
  }
}

test "each route keeps vendors apart" {
  set_time_limit(10m)
  access_test.run(with_server, set_up_vendor)
}

test "no route takes a token that was replaced or revoked while its request was arriving" {
  method_that_ends_it = each("POST", "DELETE")
  with_server(() => {
    // These are accounts 2 to 5.
    people = [
      add_vendor("kite").1,
      add_staff("sue", "supervisor"),
      add_staff("pat", "producer"),
      add_staff("al", "admin"),
    ]
    routes = served_routes().filter(((_, pattern)) => pattern != "/healthz")
    (statuses, _) = tasks.all(
      () => tasks.map(routes, ((method, pattern)) => tasks.map(people, person => {
        person.with_slow_body(1s).call(method, fill_in_path(pattern, ["9"])[0], "\{  }").status()
      })),
      () => {
        wait(300ms)
        for id in 2..=5 {
          succeed(helpers.admin().call(method_that_ends_it, "/accounts/{id}/token", ""))
        }
      },
    )

    // A role that may never use a route can be turned away before its token ends.
    expect not routes.is_empty()
    for by_role in statuses {
      expect by_role.has(401) and by_role.all(status => status is 401 | 403)
    }
  })
}
