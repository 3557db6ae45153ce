// The query options that each route knows. The library would ignore any other, so
// access/callers.stet has each request checked here as it lets the caller in.
import format
import url
import server/http
import ./fields { Paging }
import ./filing
import ./leaks
import ./plan
import ./segments

// A record's options are its fields, so one that's added there is known here too.
const fields_of<T: http.Query>: List<Text> =
  format.names_of<T, http.InQuery>().map(name => copy name)

// The records that each path's GET takes.
table of_get(pattern: Str) -> List<Text> {
  "/accounts"             => fields_of<Paging>
  "/crews"                => fields_of<Paging>
  "/segments"             => fields_of<Paging> + fields_of<segments.Filter>
  "/segments/:id/surveys" => fields_of<Paging>
  "/leaks"                => fields_of<Paging> + fields_of<leaks.Filter>
  "/leaks/:id/visits"     => fields_of<Paging>
  "/plan"                 => fields_of<Paging> + fields_of<plan.Options>
  "/reports/plan"         => fields_of<plan.Options>
  "/reports/leaks.csv"    => fields_of<filing.Wanted>
  else                    => []
}

// Fails with a 400 that names the first option which the request's route doesn't know.
pub fn refuse_unknown(request: http.Request) {
  known: List<Text> = if request.method is "GET" | "HEAD" { of_get(request.route()) } else { [] }
  for param in url.parse_query(request.target().cut('?').1 else "") {
    if not known.has(param.name) { fail fields.invalid(param.name, "there's no such option") }
  }
}
