// The rules for a schema's tokens and comments. The parser has the grammar.
import scan { Scanner }

pub const name_characters = ascii_set_where(c => c is 'a'..='z' | 'A'..='Z' | '0'..='9' | '_')
pub const digits = ascii_set("0123456789")
pub const spaces = ascii_set(" \t")
const blanks = ascii_set(" \t\r")
const unit_or_comment = ascii_set("\"#")
const unit_ends = ascii_set("\"\r\n")

// Returns a scanner that skips comments.
pub fn scanner_for(text: Str) -> Scanner { scan.new(unmarked(text), scan.Comments { line: "#" }) }

// No offset counts a byte-order mark.
fn unmarked(text: Str) -> Str { text.trim_prefix("\u{FEFF}") }

// What one walk over a schema's text finds, whether or not it parses.
pub data Survey {
  // The keywords, names, numbers and signs, joined by single spaces. They needn't have had spaces
  // between them, as in `0..9step 3`.
  words: Text = "",

  // The offset of the first CR that hides something in a comment.
  hiding_cr: Size? = none,
}

// Without `lists_words`, it leaves the words empty, and is much quicker.
pub fn survey(text: Str, lists_words: Bool = true) -> Survey {
  var input = scan.new(unmarked(text)), found = Survey {}
  while input.skip_to_token() is some(first) {
    start = input.offset()
    match first {
      '#' => if find_hiding_cr(input.eat_until('\n')) is some(at) and found.hiding_cr is none {
        found.hiding_cr = start + at
      }
      '"' => _ = eat_unit(edit input)
      _ if not lists_words => _ = input.eat_until_one_of(unit_or_comment)
      ',' => _ = input.next()
      else => {
        skip_word(edit input, first)
        if not found.words.is_empty() { found.words.push(' ') }
        found.words.add(input.text_since(start))
      }
    }
  }

  found
}

// A comment runs to the next LF, though an editor may show what follows a CR on a line of its own.
fn find_hiding_cr(comment: Str) -> Size? {
  at = try comment.find('\r')
  if comment.skip(at, blanks) < comment.size { at } else { none }
}

// Any character that starts no number, name or `..` is a word by itself.
fn skip_word(edit input: Scanner, first: u8) {
  if starts_number(first) {
    _ = eat_number(edit input)
  } else if name_characters.has(first) {
    input.skip_while(name_characters)
  } else if not input.eat("..") {
    _ = input.next()
  }
}

pub fn starts_number(first: u8) -> Bool { first is '-' | '0'..='9' }

// A number as it's written, and where. `places` is how many digits follow its point.
pub data Number { text: Str, places: Int, offset: Size }

// Takes as much of a number as there is, which may lack its digits on either side of the point.
pub fn eat_number(edit input: Scanner) -> Number {
  offset = input.offset()
  _ = input.eat("-")
  input.skip_while(digits)
  has_point = not input.rest.starts_with("..") and input.eat(".")
  places = if has_point { input.eat_while(digits).size } else { 0 }
  Number { text: input.text_since(offset), places, offset }
}

// Starts at the opening quote. Returns none if a CR, an LF or the end comes before the closing one.
pub fn eat_unit(edit input: Scanner) -> Text? {
  _ = input.eat("\"")
  unit: Text = input.eat_until_one_of(unit_ends)
  if input.eat("\"") { unit } else { none }
}
