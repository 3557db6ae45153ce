// What the overdue report and the plan's page have around their rows.
import markup
import server/http
import server/page
import ./browser { head }

// `intro` goes between the heading and the table, and `columns` are the table's headings.
// `after_title` is only white space, in which the two pages have always differed.
pub data Frame { title: Text, after_title: Html = "", intro: Html, columns: Html }

const sign_out_button: Html =
  `<form class="sign-out" method="post" action="/sign-out"><button>Sign out</button></form>`

// Sends a page in parts. A browser shows one that broke off as if it were whole, so `add_rows`
// returns a last line that says where it ends.
pub fn Frame.send<E>(
  self,
  edit out: http.Stream,
  add_rows: fn(edit page.BodyWriter) -> Text fails E,
) {
  page.send_with(edit out, 200, [("cache-control", "no-store")], to => {
    to.add_now("""
      {head}<title>{@title}</title>{@after_title}{sign_out_button}
      <h1>{@title}</h1>{@intro}
      <table><thead><tr>
      {@columns}
      </tr></thead><tbody>
      """)

    last_line = add_rows(edit to)
    to.add("</tbody></table><p>{last_line}</p>")
  })
}
