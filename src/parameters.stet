// Refuses a query parameter that its route doesn't take. The library would ignore it, so a sum or a
// filter in the wrong place would seem to have been applied.
import error
import url
import server/http
import ./access { Login }

const paging: List<Str> = ["after", "limit"]

// These are the fields of each handler's `Paging` and `Filter`. A route that isn't here takes none.
fn taken_by(route: http.Match, pattern: Str) -> List<Str> {
  if route.writes { return [] }

  match pattern {
    "/stages" => ["status", "has_pending_charge", "sequence_id", "shot", "vendor_id"] + paging
    "/open-notes" => ["sequence_id", "vendor_id"] + paging
    "/accounts" | "/vendors" => paging
    "/sequences" | "/sequences/:id/shots" | "/forecasts" => paging
    "/stages/:id/versions" | "/stages/:id/rounds" | "/stages/:id/notes" => paging
    else => []
  }
}

// The library's usual order of refusals, with this one added after 401. Every request goes through
// it but a health check.
pub data OnlyKnown {}

pub OnlyKnown is http.Order<Login> {
  fn answer(
    self,
    edit arrived: http.Arrived<Login>,
    steps: http.OrderSteps<Login>,
  ) -> http.Response {
    arrived.require_path()
    route = arrived.require_route()
    taken = taken_by(route, arrived.pattern(route))
    if not has_only(taken, arrived.request().target()) {
      arrived.require_caller()
      fail error.bad_request(
        "The query has a parameter that this route doesn't take.",
        code: "unknown_parameter",
      )
    }

    arrived.run(steps, route)
  }
}

fn has_only(names: [Str], target: Str) -> Bool {
  query = target.cut('?').1 else return true
  url.parse_query(query).all(parameter => names.has(parameter.name))
}
