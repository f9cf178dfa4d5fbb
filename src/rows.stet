// Splits the text of a CSV file into rows of cells, and skips the rows that are blank.
import csv
import unicode
import ./spaces { is_all_spaces, is_space }

pub data BadRow { line: Int, problem: Text }

pub BadRow is Shown {
  fn text(self) -> Text { "line {@line}: {@problem}" }
}

// The first wins a tie, so the tab is last: it may be only a space around one of the others.
pub const separators: List<csv.Separator> = [',', ';', '|', '\t']

// A file's text, ready to be split at one separator.
pub type Sheet { text: Text, separator: csv.Separator }

pub fn Sheet.new(text: Str, separator: csv.Separator) -> Sheet {
  Sheet { text: trim_around_quotes(text, separator), separator }
}

fn ends_cell(c: Char, separator: csv.Separator) -> Bool { c == Char(separator) or c is '\r' | '\n' }

// `csv.repair` does this only for plain spaces and tabs. Line numbers stay the same.
fn trim_around_quotes(text: Str, separator: csv.Separator) -> Text {
  var parts = text.split('"').list()

  // Every other part is outside quotes.
  for at in 0..parts.size by 2 {
    rest = unicode.trim_where(parts[at], c => is_space(c) and not ends_cell(c, separator))

    // `"a" "b"` has to be refused, so it mustn't become the one cell `"a""b"`.
    would_join_quotes = rest.is_empty() and 0 < at < parts.size - 1
    if not would_join_quotes { parts[at] = rest }
  }

  parts.join("\"")
}

// The sheet's rows, with the header as the current one. A blank line above the header may have any
// of the separators.
pub fn Sheet.rows(self) -> Rows {
  lines = @text.lines()

  // `csv.named_reader` would refuse a short blank row, and two extra columns that share a name.
  var rows = Rows { reader: csv.reader(@text, @separator) }
  while rows.next() {
    if not lines[rows.line() - 1].chars.all(is_space_or_separator) { return rows }
  }

  fail BadRow { line: 1, problem: "there's no header" }
}

fn is_space_or_separator(c: Char) -> Bool {
  is_space(c) or separators.any(separator => c == Char(separator))
}

// Reads one row at a time, so that the first fault in the file is the one that's reported.
pub type Rows { reader: csv.Reader }

// Moves to the next row that isn't blank, if there is one.
pub fn Rows.next(edit self) -> Bool {
  while @reader.next() {
    if not @cells().all(is_all_spaces) { return true }
  }

  false
}

// The current row's cells, which aren't trimmed yet.
pub fn Rows.cells(self) -> [Text] { @reader.row }

// The line that the current row starts on.
pub fn Rows.line(self) -> Int { @reader.line }

// Two ditto marks are read as one cell of several lines, which swallows the rows between them.
pub fn Rows.is_multiline(self) -> Bool { @cells().any(cell => cell.has('\n')) }
