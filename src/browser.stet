// A browser can't send a bearer token, so a supervisor exchanges theirs for a session. Its cookie
// is a random value of its own, which opens only the reports.
import markup
import sha256
import server/auth
import server/db { Tx }
import server/http { Anyone }
import server/page
import server/rate
import server/verbs { Verbs }
import ./access { Bearer, Browser }

pub fn add_routes(edit router: access.Router) {
  router.read("GET /sign-in", (_: Anyone) => sign_in_page(200, ""))
  router.with(http.Options { sensitive: true }, group => {
    // A cookie is never stored, so a retry can't be sent the same one. It gets a new one.
    group.change("POST /sign-in", sign_in, key: :ignored)
  })

  router.with(http.Options { caller_kinds: ["browser"] }, group => {
    group.change("POST /sign-out", sign_out, key: :ignored)
  })
}

pub const head: Html = embed "head.html"

fn sign_in_page(status: u16, notice: Str) -> http.Response {
  page.html(status, """
    {head}<title>Sign in</title><h1>Sign in to see the leak reports</h1><p>{notice}</p>
    <form method="post" action="/sign-in">
    <label>Your token <input type="password" name="token" required autofocus></label>
    <button>Sign in</button>
    </form>
    """)
}

type Attempts {}
Attempts is http.Limit { rate = rate.Rate { name: "sign_ins", n: 60, per: 1m } }

data Credential is http.Form { token: Text }

fn sign_in(_: Anyone<Attempts>, edit tx: Tx, sent: Credential) -> http.Response {
  session = auth.new_token()
  if not access.begin_session(edit tx, sha256.sha256(sent.token.trim()), session.hash) {
    return sign_in_page(403, "That isn't a supervisor's token.")
  }

  http.redirect("/reports/overdue")
    .token_cookie(access.session_cookie, session, access.session_life.seconds())
}

fn sign_out(browser: Browser, edit tx: Tx) -> http.Response {
  access.end_session(browser, edit tx)
  http.redirect("/sign-in").cookie(access.session_cookie, "", 0)
}

// The library's usual order, but it sends a browser that has no session to the form. An `errors`
// function could only do that for some requests.
pub data SendsToForm {}

pub SendsToForm is http.Order<Bearer> {
  fn answer(
    self,
    edit arrived: http.Arrived<Bearer>,
    steps: http.OrderSteps<Bearer>,
  ) -> http.Response {
    arrived.require_path()
    route = arrived.require_route()
    arrived.run(steps, route) catch refusal {
      if not access.lacks_session(refusal) { fail refusal }
      if not wants_form(arrived.request(), arrived.pattern(route)) { fail refusal }
      http.redirect("/sign-in")
    }
  }
}

fn wants_form(request: http.Request, route: Str) -> Bool {
  // The button may be pressed on a page whose session has already ended.
  if route == "/sign-out" { return true }

  route.starts_with("/reports/")
    and request.header_bytes("accept") is some(accept)
    and names_html(accept)
}

// Request.accepts won't do, since it takes curl's */* for HTML.
fn names_html(accept: [u8]) -> Bool {
  accept.split(',').any(range => range.cut(';').0.trim().equals_no_case_ascii("text/html"))
}

expect names_html(each("text/html", "image/png, Text/HTML ;q=0.9,*/*"))
expect not names_html(each("", "*/*", "text/*", "text/htmlx", "text/plain;like=text/html"))
