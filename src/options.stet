// The query options that each route knows. The library would ignore any other, so
// access/callers.stet has each request checked here as it lets the caller in.
import url
import server/http
import ./fields

// These are the fields of the `http.Query` records that each path's GET takes.
table of_get(pattern: Str) -> List<Text> {
  "/accounts"             => ["after", "limit"]
  "/crews"                => ["after", "limit"]
  "/segments"             => ["after", "limit", "crew_id", "due_by"]
  "/segments/:id/surveys" => ["after", "limit"]
  "/leaks"                => ["after", "limit", "segment_id", "open"]
  "/leaks/:id/visits"     => ["after", "limit"]
  "/plan"                 => ["after", "limit", "crew_id", "through"]
  "/reports/plan"         => ["crew_id", "through"]
  "/reports/leaks.csv"    => ["text"]
  else                    => []
}

// Fails with a 400 that names the first option which the request's route doesn't know.
pub fn refuse_unknown(request: http.Request) {
  known: List<Text> = if request.method is "GET" | "HEAD" { of_get(request.route()) } else { [] }
  for param in url.parse_query(request.target().cut('?').1 else "") {
    if not known.has(param.name) { fail fields.invalid(param.name, "there's no such option") }
  }
}
