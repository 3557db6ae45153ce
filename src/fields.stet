// The kinds of value that several routes read from a request.
import error
import unicode
import server/owned

// A list's `after` and `limit`, from the query string.
pub type Paging = owned.Wanted<100>

pub type Name = Text where is_line(it, 100), "must be one line of 1 to 100 characters"
pub type Location = Text where is_line(it, 500), "must be one line of 1 to 500 characters"

// A 400 about one field of the body or the query.
pub fn invalid(field: Str, take reason: error.Sentence) -> error.Error {
  error.with_field(error.bad_request(reason), field)
}

// Names and places are shown a line each in mail, where a line break could forge another entry.
fn is_line(text: Str, max_chars: Int) -> Bool {
  not unicode.trim(text).is_empty()
    and text.char_count() <= max_chars
    and not text.chars.any(c => c.is_unsafe_to_print())
}

expect is_line("Río Norte", 9) and not is_line("Río Norte", 8)
expect not is_line(each("", " ", "a\nb", "a\u{0}"), 100)
