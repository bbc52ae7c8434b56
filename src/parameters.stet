// Which query parameters each route takes. The library skips a name that a handler doesn't read,
// and takes a blank value as one left out. So a slip would get the answer to another question.
import error
import url
import server/http

// Refuses those slips before any handler runs.
pub data Checked {}

pub Checked is http.Order<Text> {
  fn answer(self, edit arrived: http.Arrived<Text>, steps: http.OrderSteps<Text>) -> http.Response {
    arrived.require_path()
    route = arrived.require_route()
    arrived.require_caller()
    (_, query) = arrived.request().target().cut('?')
    check_query(query else "", if route.writes { [] } else { taken_at(arrived.pattern(route)) })
    arrived.run(steps, route)
  }
}

fn check_query(query: Str, taken: [Text]) {
  for parameter in url.parse_query(query) {
    if not taken.has(parameter.name) {
      fail error.with_field(error.bad_request("isn't a parameter of this route"), parameter.name)
    }

    // A blank `after` asks for the first page.
    if parameter.value.is_empty() and parameter.name != "after" {
      fail error.with_field(error.bad_request("needs a value"), parameter.name)
    }
  }
}

// What the route that reads each path takes. One that writes takes nothing.
table taken_at(path: Str) -> List<Text> {
  "/telescopes/:id/readiness" => ["until"]
  "/accounts"                 => paged([])
  "/telescopes"               => paged([])
  "/swaps"                    => paged([])
  "/schedules/:id/services"   => paged([])
  "/positions"                => paged(["telescope_id"])
  "/parts"                    => paged(["model", "serial", "in_store"])
  "/jobs"                     => paged(["state", "part_id", "at_position_id", "at_telescope_id"])
  "/schedules"                => paged(["retired", "part_id", "at_position_id", "at_telescope_id"])
  "/installations"            => paged(["position_id", "part_id"])
  "/calibrations"             => paged(["position_id", "part_id"])
  "/waivers"                  => paged(["status", "position_id", "telescope_id"])
  else                        => []
}

fn paged(filters: List<Text>) -> List<Text> { filters + ["limit", "after"] }
