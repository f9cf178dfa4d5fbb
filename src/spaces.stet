// What counts as a space in the merchant's files. Pasted text can bring ones that can't be seen.
import unicode

fn is_zero_width(c: Char) -> Bool { c is '\u{200b}'..='\u{200d}' | '\u{2060}' | '\u{feff}' }

pub fn is_space(c: Char) -> Bool { c.is_space() or is_zero_width(c) }

pub fn is_all_spaces(text: Str) -> Bool { text.chars.all(is_space) }

pub fn trimmed(text: Str) -> Str { unicode.trim_where(text, is_space) }

// Whether the first or the last character is a space that isn't zero-width.
pub fn has_plain_space_at_an_end(text: Str) -> Bool {
  unicode.trim_where(text, c => is_space(c) and not is_zero_width(c)).size < text.size
}
