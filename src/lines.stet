// Turns a file's bytes into lines of words. It knows nothing of what the words mean.

// Why a line can't be read.
pub data Unreadable { message: Text }

// A line ends in LF, CR LF or a lone CR, and one file may mix them. A byte order mark is dropped.
pub fn split(input: [u8]) -> List<[u8]> {
  byte_order_mark = "\u{feff}"
  var lines = List<[u8]>()
  for part in (input.strip_prefix(byte_order_mark) else input).split('\n') {
    for line in (part.strip_suffix("\r") else part).split('\r') { lines.push(line) }
  }

  lines
}

// Returns the words that come before any comment.
pub fn words(line: [u8]) -> List<Str> { without_comment(line).words().list() }

// These don't end a job's line, but some editors show them as if they did.
const other_line_breaks: List<(Text, Text)> = [
  ("\u{b}", "U+000B"),
  ("\u{c}", "U+000C"),
  ("\u{85}", "U+0085"),
  ("\u{2028}", "U+2028"),
  ("\u{2029}", "U+2029"),
]

// Returns the text before the line's first `#`. It refuses a line if that text isn't UTF-8, if the
// `#` touches a word, or if the comment holds one of `other_line_breaks`. The comment is never
// decoded, so it may be in any encoding.
fn without_comment(raw: [u8]) -> Str {
  // Only a comment is dropped, and it never cuts a word short.
  claim if succeeds { raw.starts_with(result) and not result.has('#') }
  claim if succeeds and result.size < raw.size {
    raw[result.size] == '#' and (result.is_empty() or raw[result.size - 1].is_space())
  }

  // What's dropped holds nothing that an editor may show as the start of another line.
  claim if succeeds {
    dropped = raw[result.size..]
    not dropped.contains("\u{b}")
      and not dropped.contains("\u{c}")
      and not dropped.contains("\u{85}")
      and not dropped.contains("\u{2028}")
      and not dropped.contains("\u{2029}")
  }

  (content, rest) = raw.cut('#')
  text = content.utf8() else fail Unreadable { message: "this isn't UTF-8 text" }
  comment = rest else return text
  if content.last() is some(byte) and not byte.is_space() {
    fail Unreadable { message: "a '#' can't be part of a word, so put a space before a comment" }
  }

  for (character, name) in other_line_breaks {
    if comment.contains(character) {
      fail Unreadable { message: "a comment can't hold {name}, which may be shown as a line break" }
    }
  }

  text
}
