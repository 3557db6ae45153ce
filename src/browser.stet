// A browser can't send a bearer token, so this keeps a supervisor's in a cookie. Only the reports
// accept that cookie, and it stops working when the token does.
import markup
import sha256
import server/http { Anyone }
import server/page
import server/rate
import server/verbs { Verbs }
import ./access

pub fn add_routes(edit router: access.Router) {
  router.read("GET /sign-in", (_: Anyone) => sign_in_page(200, ""))
  router.with(http.Options { sensitive: true }, group => group.write("POST /sign-in", sign_in))
}

pub const head: Html = embed "head.html"

fn sign_in_page(status: u16, notice: Str) -> http.Response {
  page.html(status, """
    {head}<title>Sign in</title><h1>Sign in to see the leak reports</h1><p>{notice}</p>
    <form method="post" action="/sign-in">
    <label>Your token <input type="password" name="token" required autofocus></label>
    <button>Sign in</button>
    </form>
    """)
}

type Attempts {}
Attempts is http.Limit { rate = rate.Rate { name: "sign_ins", n: 60, per: 1m } }

data Credential is http.Form { token: Text }

const cookie_life = 12h

fn sign_in(_: Anyone<Attempts>, sent: Credential) -> http.Response {
  token = sent.token.trim()
  if not access.is_supervisors_token(sha256.sha256(token)) {
    return sign_in_page(403, "That isn't a supervisor's token.")
  }

  http.redirect("/reports/overdue").cookie(access.token_cookie, token, cookie_life.seconds())
}
