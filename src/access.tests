// These find each route by themselves, including any that's added later.
import tasks
import server/access_test { Customer }
import server/scenarios { fill_in_path, served_routes, wait }
import ./helpers {
  Cast, accept, add_cast, add_staff, add_vendor, approve_for, award, bid, cancel_for, deliver,
  give_notes, give_up_fee, go_back, invoice, on_note, pay, quote, succeed, usual_terms, with_server,
}
import ./pricing { Terms }

with scenarios

// Gives the vendor a stage at each point in its life, so that every route has one to work on. Its
// name is in all of their text, so that a reply which shows that to another vendor is noticed.
fn set_up_vendor(name: Str) -> Customer {
  cast = add_cast(name, shot: "{name}_010")
  Cast { producer, supervisor, vendor, shot, .. } = cast
  (media, text) = ("{name}.mov", "for {name}")

  stages = ["noted", "payable", "invoiced", "paid"]
  awarded = producer.post("/bids", bid(shot, cast.vendor_id, stages))
  ids = List.filled_by(stages.size, at => awarded.int_at("stage_ids.{at}"))
  (noted, payable, invoiced, paid) = (ids[0], ids[1], ids[2], ids[3])
  for stage in stages { succeed(deliver(vendor, [], shot, stage, media)) }

  // Its notes are answered, resolved, reopened and untouched.
  succeed(give_notes(supervisor, 1, List<Str>.filled(4, "change_of_direction"), text, noted))
  succeed(deliver(vendor, [1, 2, 3], shot, "noted", media))
  succeed(on_note(supervisor, "resolve", 2, noted))
  succeed(on_note(supervisor, "reopen", 3, noted))

  for id in [payable, invoiced, paid] { succeed(accept(supervisor, 1, id)) }
  succeed(deliver(vendor, [], shot, "payable", media))
  succeed(go_back(supervisor, 1, instead_of: 2, stage_id: payable))
  for id in [invoiced, paid] { succeed(invoice(vendor, 100_000, id)) }
  succeed(pay(producer, name, paid))

  // One change order is approved, and the other still can be quoted again or decided.
  change_orders = ["quoted", "approved"].map(stage => {
    id = award(cast, stage, Terms { ..usual_terms, change_orders: true })
    succeed(deliver(vendor, [], shot, stage, media))
    succeed(give_notes(supervisor, 1, ["change_of_direction", "change_of_direction"], text, id))
    succeed(quote(vendor, 1, 30_000, [1, 2], id))
    id
  })

  succeed(approve_for(producer, 1, 30_000, change_orders[1]))

  // One fee is waived, and the other still can be.
  (waived, cancelled) = (award(cast, "waived"), award(cast, "cancelled"))
  for id in [waived, cancelled] { succeed(cancel_for(producer, 10_000, id)) }
  succeed(give_up_fee(vendor, waived))

  Customer {
    people: [vendor],
    staff: [producer, supervisor, helpers.admin(), add_staff("admin of {name}", "admin")],
    staff_only: [
      "/accounts/*",
      "/vendors",
      "/sequences/*",
      "/forecasts",
      "/bids",
      "POST /stages/:id/notes/*",
      "/stages/:id/rounds/:round/approve",
      "/stages/:id/rounds/:round/decline",
      "/stages/:id/accept",
      "/stages/:id/cancel",
      "/stages/:id/payment",
    ],
  }
}

test "each route keeps vendors apart" {
  set_time_limit(10m)
  access_test.run(with_server, set_up_vendor)
}

test "no route takes a token that was replaced or revoked while its request was arriving" {
  method_that_ends_it = each("POST", "DELETE")
  with_server(() => {
    // These are accounts 2 to 5.
    people = [
      add_vendor("kite").1,
      add_staff("sue", "supervisor"),
      add_staff("pat", "producer"),
      add_staff("al", "admin"),
    ]
    routes = served_routes().filter(((_, pattern)) => pattern != "/healthz")
    (statuses, _) = tasks.all(
      () => tasks.map(routes, ((method, pattern)) => tasks.map(people, person => {
        person.with_slow_body(1s).call(method, fill_in_path(pattern, ["9"])[0], "\{  }").status()
      })),
      () => {
        wait(300ms)
        for id in 2..=5 {
          succeed(helpers.admin().call(method_that_ends_it, "/accounts/{id}/token", ""))
        }
      },
    )

    // A role that may never use a route can be turned away before its token ends.
    expect not routes.is_empty()
    for by_role in statuses {
      expect by_role.has(401) and by_role.all(status => status is 401 | 403)
    }
  })
}
