// Finds ditto marks in a list. To CSV, such a mark opens a quoted cell, which takes in the rest of
// its row and the start of a later one, so that a site is lost.
//
// This is a pass of its own over the text, since the CSV reader's cells don't show every mark. One
// that's left open, or is closed by the start of a quoted cell, only makes that reader fail.
import ./spaces { is_space }

// Returns the line that begins the first row with a ditto mark.
pub fn first_line(list: Str) -> Size? {
  text = list.trim_prefix("\u{feff}")
  var at: Size = 0, row_start: Size = 0
  while text[at..].find('"') is some(distance) {
    open = at + distance
    if text[at..open].find_last('\n') is some(end) { row_start = at + end + 1 }
    close = closing_quote(text, open)
    begins_cell = open == 0 or text[open - 1] is ',' | '\n'
    if begins_cell and is_ditto(text[open + 1..close]) { return text[..row_start].count("\n") + 1 }
    at = min(close + 1, text.size)
  }

  none
}

// Returns the end of the text if there's none. Two quotes in a row don't end a cell.
fn closing_quote(text: Str, open: Size) -> Size {
  var at = open + 1
  loop {
    at += text.bytes[at..].find_or_end('"')
    if text.get(at + 1) != '"' { return at }
    at += 2
  }
}

// Spaces aside, a mark is all of its own cell. So what it takes in begins with a separator.
fn is_ditto(quoted: Str) -> Bool {
  begins_with_separator(quoted) and (quoted.has('\n') or quoted.has('\r'))
}

fn begins_with_separator(quoted: Str) -> Bool {
  for char in quoted.chars {
    if char is ',' | '\n' | '\r' { return true }
    if not is_space(char) { break }
  }

  false
}

test first_line {
  "a,b\nc,\"\nd,\"\n"     => 2
  "a,b\n\"1\n2\",\" ,\nd" => 2
  "\"1\n2\",b\nc,\"\r"    => 3
  "a,\"\"\",\nb\"\n"      => none
  "a,\",b\"\n"            => none
  "a,b\"\nc,d\"\n"        => none
}
