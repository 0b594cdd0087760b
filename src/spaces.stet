// The spaces that are dropped around a list's headings and cells.
import unicode

// Unicode doesn't count the spaces that have no width.
pub inline fn is_space(char: Char) -> Bool {
  char.is_space() or char is '\u{200b}' | '\u{2060}' | '\u{feff}'
}

pub inline fn trim(cell: Str) -> Str { unicode.trim_where(cell, is_space) }
