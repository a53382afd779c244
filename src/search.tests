// Sends generated requests to every route, including any that's added later, and audits the tables.
import sql
import server/access_test { Customer }
import server/request_search
import server/scenarios
import server/test_db
import ./helpers {
  Cast, accept, add_cast, approve_for, award, cancel_stage, deliver, give_notes, give_up_fee,
  go_back, invoice, mark, on_note, on_round, pay, quote, succeed, usual_terms, with_server_after,
}
import ./pricing { Terms }

with scenarios

// Sends each route of a stage a request that works, and leaves a stage that's ready for another.
fn set_up(name: Str) -> Customer {
  cast = add_cast(name, shot: name)
  Cast { producer, supervisor, vendor, shot, .. } = cast

  // The first stage stops with answered notes and undecided charges. The second goes on, and ends
  // cancelled, so that the search can replay its whole life from the bid.
  for stage in ["layout", "animation"] {
    id = award(cast, stage)
    succeed(deliver(vendor, [], shot, stage))
    if stage == "layout" { succeed(accept(supervisor, 1, id)) }
    succeed(give_notes(supervisor, 1, ["change_of_direction", "vendor_error"], stage_id: id))
    succeed(deliver(vendor, [1, 2], shot, stage))
    succeed(give_notes(supervisor, 2, ["change_of_direction"], stage_id: id))
    if stage == "layout" { continue }

    // Without an example of each kind, the search takes several times as long.
    for kind in ["vendor_error", "refinement", "change_of_direction"] {
      succeed(mark(supervisor, 3, kind, id))
    }

    succeed(on_note(supervisor, "resolve", 1, id))
    succeed(on_note(supervisor, "reopen", 2, id))
    succeed(on_note(supervisor, "waive", 2, id))
    succeed(on_round(producer, "approve", 1, id))
    succeed(on_round(producer, "decline", 2, id))
    succeed(cancel_stage(producer, id))
    succeed(give_up_fee(vendor, id))
    succeed(invoice(vendor, 15_000, id))
    succeed(pay(producer, stage_id: id))
  }

  // These leave one stage invoiced, and one that's ready to be.
  for stage in ["comp", "grade"] {
    id = award(cast, stage)
    succeed(deliver(vendor, [], shot, stage))
    succeed(accept(supervisor, 1, id))
    if stage == "comp" { succeed(invoice(vendor, 100_000, id)) }
  }

  // This one is invoiced after going back to a version. An accepted stage's name can't be awarded
  // again, so it's named after a cancelled stage's id, which is new each time that it's replayed.
  spare = award(cast, "spare")
  succeed(cancel_stage(producer, spare))
  going_back = award(cast, "{spare}")
  succeed(deliver(vendor, [], shot, "{spare}"))
  succeed(accept(supervisor, 1, going_back))
  succeed(deliver(vendor, [], shot, "{spare}"))
  succeed(go_back(supervisor, 1, instead_of: 2, stage_id: going_back))
  succeed(invoice(vendor, 100_000, going_back))

  // These leave one change order quoted, and one invoiced at its quote.
  for stage in ["lighting", "effects"] {
    id = award(cast, stage, Terms { ..usual_terms, change_orders: true })
    succeed(deliver(vendor, [], shot, stage))
    succeed(give_notes(supervisor, 1, ["change_of_direction", "vendor_error"], stage_id: id))
    succeed(quote(vendor, 1, 70_000, [1], id))
    if stage == "lighting" { continue }

    succeed(approve_for(producer, 1, 70_000, id))
    succeed(deliver(vendor, [1], shot, stage))
    succeed(cancel_stage(producer, id))
    succeed(invoice(vendor, 120_000, id))
  }

  Customer { people: [producer, supervisor, vendor] }
}

// The search only notices a 500, so each of these looks for rows that should never exist.
fn audit() {
  // The price paid twice for one stage of a shot.
  expect test_db.rows("""
    select shot_id, name from stage join invoice on stage_id = id
    where cancelled_by is null group by shot_id, name having count(*) > 1
    """)
    .is_empty()

  // An invoice while a note is unsettled, or with a charge that wasn't approved.
  expect test_db.rows("""
    select id from stage join invoice on stage_id = id
    where (exists (select 1 from note where note.stage_id = id and note.status in ('open', 'answered'))
      or extra_cents <> (
        select coalesce(sum(case when is_change_order then quote_cents else extra_round_cents end), 0)
        from round where round.stage_id = id and decision = 'approved'))
    """)
    .is_empty()

  // A change order that was approved with no quote, or worked on with no approval.
  expect test_db.rows("""
    select note.* from note join round on round.stage_id = note.stage_id and round.number = note.round
    where is_change_order and kind <> 'vendor_error' and case
      when decision = 'approved' then quote_cents is null
      else exists (
        select 1 from version where version.stage_id = note.stage_id and answers @> to_jsonb(note.number))
      end
    """)
    .is_empty()

  // A round whose cost disagrees with its notes' kinds.
  expect test_db.rows("""
    select round.* from round, lateral (
      select count(*) filter (where kind = 'change_of_direction') as changes,
        count(*) filter (where kind = 'refinement') as refinements
      from note where note.stage_id = round.stage_id and note.round = round.number and not is_withdrawn) kinds
    where ((cost = 'free') <> (changes + refinements = 0) or (changes > 0 and cost <> 'chargeable'))
    """)
    .is_empty()

  // The price invoiced with a version delivered since the acceptance.
  expect test_db.rows("""
    select id from stage join invoice on stage_id = id
    where cancelled_by is null and coalesce(accepted_instead_of, accepted_version, 0)
      <> (select coalesce(max(number), -1) from version where version.stage_id = id)
    """)
    .is_empty()

  // Something done by a person whose job it isn't, or by another vendor.
  expect test_db.rows("""
    select deed.* from (
      select stage_id, given_by as doer, '\{supervisor}'::text[] as roles from note
      union all select stage_id, settled_by, '\{supervisor}' from note where status = 'resolved'
      union all select stage_id, settled_by, '\{supervisor,producer}' from note where status = 'waived'
      union all select stage_id, marked_by, '\{supervisor}' from note where original_kind is not null
      union all select id, accepted_by, '\{supervisor}' from stage where accepted_version is not null
      union all select id, cancelled_by, '\{producer}' from stage where cancelled_by is not null
      union all select stage_id, decided_by, '\{producer}' from round where decision is not null
      union all select stage_id, paid_by, '\{producer}' from payment
      union all select id, fee_waived_by, '\{vendor}' from stage where fee_waived_by is not null
      union all select stage_id, quoted_by, '\{vendor}' from round where quote_cents is not null
      union all select stage_id, delivered_by, '\{vendor}' from version
      union all select stage_id, invoiced_by, '\{vendor}' from invoice) deed
    join stage on stage.id = deed.stage_id left join account on account.id = deed.doer
    where (account.id is null or account.role <> all(deed.roles)
      or account.vendor_id <> stage.vendor_id)
    """)
    .is_empty()
}

// A replay has to tell an id from the number of a note or a version, so the ids start far apart.
const distinct_ids: Sql = """
  select setval('account_id_seq', 1000), setval('vendor_id_seq', 2000),
    setval('sequence_id_seq', 3000), setval('shot_id_seq', 4000), setval('stage_id_seq', 5000)
  """

fn with_audited_server(scene: fn()) {
  with_server_after([distinct_ids], () => {
    scene()
    audit()
  })
}

// A search can take a minute, so these have a few seeds and not all 128.
test "no request breaks a rule, gets a 500, or leaves a row that the audit finds" {
  set_time_limit(10m)
  request_search.run(with_audited_server, each(0, 1, 2, 3), name => Customer {
    ..set_up(name),
    staff: [helpers.admin()],
  })
}

// With no admin to add accounts and revoke tokens, more of the requests reach a stage.
test "nor does any when only a vendor, a supervisor and a producer act" {
  set_time_limit(10m)
  admin_routes: List<Str> = [
    "POST /vendors",
    "POST /accounts",
    "POST /accounts/:id/token",
    "DELETE /accounts/:id/token",
  ]
  request_search.run(with_audited_server, each(0, 1), set_up, except: admin_routes, requests: 300)
}
