// The names that a request's query may have. The library skips those that a handler doesn't read,
// so a misspelled option would be taken for none.
import error
import url
import server/http

// A route that isn't here takes no names.
fn names_taken(request: http.Request) -> List<Str> {
  if request.method is not "GET" | "HEAD" { return [] }

  match request.route() {
    "/accounts" | "/parts" | "/trams" => ["after", "limit"]
    "/trams/:number/swaps" | "/trams/:number/runs" | "/trams/:number/releases" => ["after", "limit"]
    "/reports/near-limit" => ["within_km"]
    else => []
  }
}

// Fails with 400 for the first name that the request's route doesn't take.
pub fn check_names(request: http.Request) {
  (_, query) = request.target().cut('?')
  taken = names_taken(request)
  for param in url.parse_query(query else return) {
    if not taken.has(param.name) {
      fail error.with_sentence(
        error.new(400, code: "unknown_name"),
        `This route doesn't take {field} in its query.`,
        [("field", param.name)],
      )
    }
  }
}
