// Refuses a query parameter that its route doesn't take. The library would ignore it, so a sum or a
// filter in the wrong place would seem to have been applied.
import error
import format
import url
import server/http
import ./access { Login }
import ./wire { Paging }

// A `GET` route's path, and the query parameters that it takes. Each module has these beside its
// routes, as `lists`. Any other route takes none.
pub type Listing { path: Text, parameters: List<Text> }

// For a handler that reads only a `Paging`.
pub fn paged(path: Str) -> Listing { Listing { path, parameters: fields_of<Paging>() } }

// For one that also reads a `Filter`.
pub fn filtered<Filter: http.Query>(path: Str) -> Listing {
  Listing { path, parameters: fields_of<Filter>() + fields_of<Paging>() }
}

fn fields_of<T: http.Query>() -> List<Text> {
  format.names_of<T, http.InQuery>().map(name => copy name)
}

// The library's usual order of refusals, with this one added after 401. Every request goes through
// it but a health check.
pub data OnlyKnown { lists: List<Listing> }

fn OnlyKnown.taken_by(self, route: http.Match, path: Str) -> [Text] {
  if route.writes { return [] }

  listing = @lists.first_where(listing => listing.path == path) else return []
  listing.parameters
}

pub OnlyKnown is http.Order<Login> {
  fn answer(
    self,
    edit arrived: http.Arrived<Login>,
    steps: http.OrderSteps<Login>,
  ) -> http.Response {
    arrived.require_path()
    route = arrived.require_route()
    taken = @taken_by(route, arrived.pattern(route))
    if not has_only(taken, arrived.request().target()) {
      arrived.require_caller()
      fail error.bad_request(
        "The query has a parameter that this route doesn't take.",
        code: "unknown_parameter",
      )
    }

    arrived.run(steps, route)
  }
}

fn has_only(names: [Text], target: Str) -> Bool {
  query = target.cut('?').1 else return true
  url.parse_query(query).all(parameter => names.has(parameter.name))
}
