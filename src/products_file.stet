// Reads the merchant's products from CSV, and looks up the terms that each is sold on.
import csv
import unicode
import ./fees { Rupiah, Terms, max_rupiah, most_units, no_fee, no_voucher, rates_leave_a_share }
import ./marketplace { Marketplace }
import ./orders { Listing, Units }
import ./products { Catalog, Product }
import ./spaces { has_plain_space_at_an_end, is_space, trimmed }

pub data BadRow { line: Int, problem: Text }

pub BadRow is Shown {
  fn text(self) -> Text { "line {@line}: {@problem}" }
}

const columns: List<Text> = ["name", "target", "ceiling", "category", "shipping", "voucher"]
const optional_columns: List<Text> = ["min_units", "max_units"]

// The first wins a tie, so the tab is last: it may be only a space around one of the others.
const separators: List<csv.Separator> = [',', ';', '|', '\t']

// The amounts are text because a CSV number would take 85.000, Indonesian for 85 thousand, as 85.
data Row {
  name: Str,
  target: Str,
  ceiling: Str,
  category: Str,
  shipping: Str,
  voucher: Str,
  min_units: Str,
  max_units: Str,
}

// How many cells each row has, which of them holds each part of a Row, and the others' titles.
data Header {
  width: Int,
  name: Int,
  target: Int,
  ceiling: Int,
  category: Int,
  shipping: Int,
  voucher: Int,
  min_units: Int?,
  max_units: Int?,
  ignored_titles: List<Text>,
}

fn find_optional_column(names: [Text], column: Str, line: Int) -> Int? {
  claim if succeeds {
    every at, name in names { (name == column) == (result == at) }
  }

  if names.count(name => name == column) > 1 {
    fail BadRow { line, problem: "the header has more than one column \"{column}\"" }
  }

  names.find_where(name => name == column)
}

fn find_column(names: [Text], column: Str, line: Int) -> Int {
  claim if succeeds {
    every at, name in names { (name == column) == (result == at) }
  }

  find_optional_column(names, column, line)
    else fail BadRow { line, problem: "the header has no column \"{column}\"" }
}

fn column_name(cell: Str) -> Text { trimmed(cell).lower_ascii() }

fn is_extra_title(cell: Str) -> Bool {
  name = column_name(cell)
  not (trimmed(cell).is_empty() or columns.has(name) or optional_columns.has(name))
}

fn extra_titles(cells: [Text]) -> List<Text> {
  claim every cell in cells {
    if is_extra_title(cell) { result.has(trimmed(cell)) }
  }

  cells.filter(cell => is_extra_title(cell)).map(cell => copy trimmed(cell))
}

spec fn Header.reads(self, at: Int) -> Bool {
  [@name, @target, @ceiling, @category, @shipping, @voucher].has(at)
    or @min_units == at
    or @max_units == at
}

fn Header.new(cells: [Text], line: Int) -> Header {
  // Every column with a title is either read or listed as ignored.
  claim if succeeds {
    every at, cell in cells {
      trimmed(cell).is_empty() or result.reads(at) or result.ignored_titles.has(trimmed(cell))
    }
  }

  names = cells.map(cell => column_name(cell))
  Header {
    width: names.size,
    name: find_column(names, "name", line),
    target: find_column(names, "target", line),
    ceiling: find_column(names, "ceiling", line),
    category: find_column(names, "category", line),
    shipping: find_column(names, "shipping", line),
    voucher: find_column(names, "voucher", line),
    min_units: find_optional_column(names, "min_units", line),
    max_units: find_optional_column(names, "max_units", line),
    ignored_titles: extra_titles(cells),
  }
}

fn Header.row(self, cells: [Text], line: Int) -> Row {
  if cells.size != @width {
    fail BadRow { line, problem: "the row has a different number of cells than the header" }
  }

  Row {
    name: trimmed(cells[@name]),
    target: trimmed(cells[@target]),
    ceiling: trimmed(cells[@ceiling]),
    category: trimmed(cells[@category]),
    shipping: trimmed(cells[@shipping]),
    voucher: trimmed(cells[@voucher]),
    min_units: if @min_units is some(at) { trimmed(cells[at]) } else { "" },
    max_units: if @max_units is some(at) { trimmed(cells[at]) } else { "" },
  }
}

fn amount(cell: Str, column: Str, line: Int) -> Rupiah {
  if cell.parse_digits(10) is some(number) and Rupiah.of(number) is some(rupiah) { return rupiah }
  fail BadRow {
    line,
    problem: "the {column} has to be 0 to {max_rupiah} rupiah in plain digits, not \"{cell}\"",
  }
}

fn unit_count(cell: Str, column: Str, line: Int, if_empty: Units) -> Units {
  if cell.is_empty() { return if_empty }
  if cell.parse_digits(10) is some(number) and Units.of(number) is some(units) { return units }
  fail BadRow {
    line,
    problem: "{column} has to be 1 to {most_units} in plain digits, not \"{cell}\"",
  }
}

fn Row.order_sizes(self, ceiling: Rupiah, line: Int) -> (Units, Units) {
  min_units = unit_count(@min_units, "min_units", line, if_empty: 1)
  max_units = unit_count(@max_units, "max_units", line, if_empty: min_units)
  if max_units < min_units {
    fail BadRow {
      line,
      problem: "max_units is {max_units}, which is below the minimum of {min_units}",
    }
  }

  if ceiling * max_units > max_rupiah {
    fail BadRow {
      line,
      problem: "max_units is {max_units}, and the ceiling times that is above {max_rupiah} rupiah",
    }
  }

  (min_units, max_units)
}

// A name that's pasted into both files brings its zero-width characters to the marketplace too, and
// only the cell is trimmed. A key that begins or ends in a plain space gets no such allowance,
// since the merchant can see that space and remove it.
fn is_pasted_as(name: Str, key: Str) -> Bool {
  not name.is_empty() and trimmed(key) == name and not has_plain_space_at_an_end(key)
}

fn look_up<T: Copy>(entries: Map<Text, T>, name: Str, kind: Str, line: Int) -> T {
  if entries.get(name) is some(entry) { return entry }
  [pasted] = entries.keys().filter(key => is_pasted_as(name, key))
    else fail BadRow { line, problem: "the marketplace has no {kind} \"{name}\"" }
  entries[pasted]
}

fn Row.product(self, market: Marketplace, line: Int) -> Product {
  if @name.is_empty() { fail BadRow { line, problem: "the product has no name" } }
  target = amount(@target, "target", line)
  ceiling = amount(@ceiling, "ceiling", line)
  commission = look_up(market.commission, @category, "category", line)
  shipping = match @shipping {
    "" => no_fee
    else => look_up(market.shipping, @shipping, "shipping program", line)
  }

  voucher = match @voucher {
    "" => no_voucher
    else => look_up(market.vouchers, @voucher, "voucher", line)
  }

  if not rates_leave_a_share(commission, shipping) {
    fail BadRow { line, problem: "the top commission and shipping rates add up to 100% or more" }
  }

  (min_units, max_units) = @order_sizes(ceiling, line)
  listing = Listing { terms: Terms { commission, shipping, voucher }, min_units, max_units }
  Product { name: @name, target, ceiling, listing }
}

fn ends_cell(c: Char, separator: csv.Separator) -> Bool { c == Char(separator) or c is '\r' | '\n' }

// `csv.repair` does this only for plain spaces and tabs. Line numbers stay the same.
fn trim_around_quotes(text: Str, separator: csv.Separator) -> Text {
  var parts = text.split('"').list()

  // Every other part is outside quotes.
  for at in 0..parts.size by 2 {
    rest = unicode.trim_where(parts[at], c => is_space(c) and not ends_cell(c, separator))

    // `"a" "b"` has to be refused, so it mustn't become the one cell `"a""b"`.
    would_join_quotes = rest.is_empty() and 0 < at < parts.size - 1
    if not would_join_quotes { parts[at] = rest }
  }

  parts.join("\"")
}

// Moves to the next row that isn't blank, if there is one.
fn next_filled(edit reader: csv.Reader) -> Bool {
  while reader.next() {
    if not reader.row.all(cell => trimmed(cell).is_empty()) { return true }
  }

  false
}

fn is_space_or_separator(c: Char) -> Bool {
  is_space(c) or separators.any(separator => c == Char(separator))
}

// Moves a new reader of `text` to the header, if there is one. A blank line above the header may
// have any of the separators.
fn move_to_header(edit reader: csv.Reader, text: Str) -> Bool {
  lines = text.lines()
  while next_filled(edit reader) {
    if not lines[reader.line - 1].chars.all(is_space_or_separator) { return true }
  }

  false
}

// How many of the needed columns the header has, if it's split at this separator.
fn columns_found(text: Str, separator: csv.Separator) -> Int {
  strict_text = trim_around_quotes(text, separator)
  var reader = csv.reader(strict_text, separator)
  has_header = move_to_header(edit reader, strict_text) catch csv.ParseError(_) { false }
  if not has_header { return 0 }
  columns.count(column => reader.row.any(cell => column_name(cell) == column))
}

// An Indonesian spreadsheet saves its CSV with semicolons. Only the header decides, since
// `csv.guess_separator` can be misled by what's typed in the rows.
fn find_separator(text: Str) -> csv.Separator {
  separators.max_by(separator => columns_found(text, separator)) else panic("there are separators")
}

// Two ditto marks are read as one cell of several lines, which swallows the rows between them.
fn is_multiline(cells: [Text]) -> Bool { cells.any(cell => cell.has('\n')) }

pub fn parse(text: Str, market: Marketplace) -> Catalog {
  separator = find_separator(text)
  strict_text = trim_around_quotes(text, separator)

  // `csv.named_reader` would refuse a short blank row, and two extra columns that share a name.
  var reader = csv.reader(strict_text, separator)
  if not move_to_header(edit reader, strict_text) {
    fail BadRow { line: 1, problem: "there's no header" }
  }

  header = Header(reader.row, reader.line)

  var products = List<Product>(), multiline_starts = List<Int>()
  if is_multiline(reader.row) { multiline_starts.push(reader.line) }
  while next_filled(edit reader) {
    products.push(header.row(reader.row, reader.line).product(market, reader.line))
    if is_multiline(reader.row) { multiline_starts.push(reader.line) }
  }

  Catalog { products, ignored_titles: header.ignored_titles, multiline_starts }
}
