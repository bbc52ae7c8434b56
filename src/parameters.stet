// Refuses a query parameter that its route doesn't take, or that has no value. The library would
// skip the first, and take the second as left out. So a slip would get the answer to another
// question.
import error
import format
import url
import server/http
import ./inputs { Paging }

// ## What a route takes

// The parameters of the route that reads `path`. A module declares these beside its routes.
pub data Query { path: Text, names: List<Text> }

// The route takes the fields of `Fields`.
pub fn query<Fields: http.Query>(path: Str) -> Query { Query { path, names: names_of<Fields>() } }

// The route is a list, so it takes the fields of `Filter`, and those that choose a page.
pub fn list<Filter: http.Query>(path: Str) -> Query {
  Query { path, names: names_of<Filter>() + names_of<Paging>() }
}

fn names_of<Fields: http.Query>() -> List<Text> {
  format.names_of<Fields, http.InQuery>().map(name => Text(name))
}

// ## Refusing the rest

// Checks the query string after the caller, and before any handler reads its inputs. A route that
// writes takes no parameters, and nor does one that isn't in `queries`.
pub data RefuseUnknownOrBlank { queries: List<Query> }

pub RefuseUnknownOrBlank is http.Order<Text> {
  fn answer(self, edit arrived: http.Arrived<Text>, steps: http.OrderSteps<Text>) -> http.Response {
    arrived.require_path()
    route = arrived.require_route()
    arrived.require_caller()
    (_, sent) = arrived.request().target().cut('?')
    check_query(sent else "", if route.writes { [] } else { @taken_at(arrived.pattern(route)) })
    arrived.run(steps, route)
  }
}

fn RefuseUnknownOrBlank.taken_at(self, path: Str) -> [Text] {
  found = @queries.first_where(one => one.path == path) else return []
  found.names
}

fn check_query(sent: Str, taken: [Text]) {
  for parameter in url.parse_query(sent) {
    if not taken.has(parameter.name) {
      fail error.with_field(error.bad_request("isn't a parameter of this route"), parameter.name)
    }

    // A blank `after` asks for the first page.
    if parameter.value.is_empty() and parameter.name != "after" {
      fail error.with_field(error.bad_request("needs a value"), parameter.name)
    }
  }
}
