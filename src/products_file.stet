// Reads the merchant's products from CSV, and looks up the terms that each is sold on.
import csv
import ./fees { Rupiah, Terms, max_rupiah, most_units, no_fee, no_voucher, rates_leave_a_share }
import ./marketplace { Marketplace }
import ./orders { Listing, Units }
import ./products { Catalog, Product }
import ./rows { BadRow, Sheet, separators }
import ./spaces { has_plain_space_at_an_end, trimmed }

const columns: List<Text> = ["name", "target", "ceiling", "category", "shipping", "voucher"]
const optional_columns: List<Text> = ["min_units", "max_units"]

// The amounts are text because a CSV number would take 85.000, Indonesian for 85 thousand, as 85.
data Row {
  name: Str,
  target: Str,
  ceiling: Str,
  category: Str,
  shipping: Str,
  voucher: Str,
  min_units: Str,
  max_units: Str,
}

// How many cells each row has, which of them holds each part of a Row, and the others' titles.
data Header {
  width: Int,
  name: Int,
  target: Int,
  ceiling: Int,
  category: Int,
  shipping: Int,
  voucher: Int,
  min_units: Int?,
  max_units: Int?,
  ignored_titles: List<Text>,
}

fn find_optional_column(names: [Text], column: Str, line: Int) -> Int? {
  claim if succeeds {
    every at, name in names { (name == column) == (result == at) }
  }

  if names.count(name => name == column) > 1 {
    fail BadRow { line, problem: "the header has more than one column \"{column}\"" }
  }

  names.find_where(name => name == column)
}

fn find_column(names: [Text], column: Str, line: Int) -> Int {
  claim if succeeds {
    every at, name in names { (name == column) == (result == at) }
  }

  find_optional_column(names, column, line)
    else fail BadRow { line, problem: "the header has no column \"{column}\"" }
}

fn column_name(cell: Str) -> Text { trimmed(cell).lower_ascii() }

fn is_extra_title(cell: Str) -> Bool {
  name = column_name(cell)
  not (trimmed(cell).is_empty() or columns.has(name) or optional_columns.has(name))
}

fn extra_titles(cells: [Text]) -> List<Text> {
  claim every cell in cells {
    if is_extra_title(cell) { result.has(trimmed(cell)) }
  }

  cells.filter(cell => is_extra_title(cell)).map(cell => copy trimmed(cell))
}

spec fn Header.reads(self, at: Int) -> Bool {
  [@name, @target, @ceiling, @category, @shipping, @voucher].has(at)
    or @min_units == at
    or @max_units == at
}

fn Header.new(cells: [Text], line: Int) -> Header {
  // Every column with a title is either read or listed as ignored.
  claim if succeeds {
    every at, cell in cells {
      trimmed(cell).is_empty() or result.reads(at) or result.ignored_titles.has(trimmed(cell))
    }
  }

  names = cells.map(cell => column_name(cell))
  Header {
    width: names.size,
    name: find_column(names, "name", line),
    target: find_column(names, "target", line),
    ceiling: find_column(names, "ceiling", line),
    category: find_column(names, "category", line),
    shipping: find_column(names, "shipping", line),
    voucher: find_column(names, "voucher", line),
    min_units: find_optional_column(names, "min_units", line),
    max_units: find_optional_column(names, "max_units", line),
    ignored_titles: extra_titles(cells),
  }
}

fn Header.row(self, cells: [Text], line: Int) -> Row {
  if cells.size != @width {
    fail BadRow { line, problem: "the row has a different number of cells than the header" }
  }

  Row {
    name: trimmed(cells[@name]),
    target: trimmed(cells[@target]),
    ceiling: trimmed(cells[@ceiling]),
    category: trimmed(cells[@category]),
    shipping: trimmed(cells[@shipping]),
    voucher: trimmed(cells[@voucher]),
    min_units: if @min_units is some(at) { trimmed(cells[at]) } else { "" },
    max_units: if @max_units is some(at) { trimmed(cells[at]) } else { "" },
  }
}

fn amount(cell: Str, column: Str, line: Int) -> Rupiah {
  if cell.parse_digits(10) is some(number) and Rupiah.of(number) is some(rupiah) { return rupiah }
  fail BadRow {
    line,
    problem: "the {column} has to be 0 to {max_rupiah} rupiah in plain digits, not \"{cell}\"",
  }
}

fn unit_count(cell: Str, column: Str, line: Int, if_empty: Units) -> Units {
  if cell.is_empty() { return if_empty }
  if cell.parse_digits(10) is some(number) and Units.of(number) is some(units) { return units }
  fail BadRow {
    line,
    problem: "{column} has to be 1 to {most_units} in plain digits, not \"{cell}\"",
  }
}

fn Row.order_sizes(self, ceiling: Rupiah, line: Int) -> (Units, Units) {
  min_units = unit_count(@min_units, "min_units", line, if_empty: 1)
  max_units = unit_count(@max_units, "max_units", line, if_empty: min_units)
  if max_units < min_units {
    fail BadRow {
      line,
      problem: "max_units is {max_units}, which is below the minimum of {min_units}",
    }
  }

  if ceiling * max_units > max_rupiah {
    fail BadRow {
      line,
      problem: "max_units is {max_units}, and the ceiling times that is above {max_rupiah} rupiah",
    }
  }

  (min_units, max_units)
}

// A name that's pasted into both files brings its zero-width characters to the marketplace too, and
// only the cell is trimmed. A key that begins or ends in a plain space gets no such allowance,
// since the merchant can see that space and remove it.
fn is_pasted_as(name: Str, key: Str) -> Bool {
  not name.is_empty() and trimmed(key) == name and not has_plain_space_at_an_end(key)
}

fn look_up<T: Copy>(entries: Map<Text, T>, name: Str, kind: Str, line: Int) -> T {
  if entries.get(name) is some(entry) { return entry }
  [pasted] = entries.keys().filter(key => is_pasted_as(name, key))
    else fail BadRow { line, problem: "the marketplace has no {kind} \"{name}\"" }
  entries[pasted]
}

fn Row.product(self, market: Marketplace, line: Int) -> Product {
  if @name.is_empty() { fail BadRow { line, problem: "the product has no name" } }
  target = amount(@target, "target", line)
  ceiling = amount(@ceiling, "ceiling", line)
  commission = look_up(market.commission, @category, "category", line)
  shipping = match @shipping {
    "" => no_fee
    else => look_up(market.shipping, @shipping, "shipping program", line)
  }

  voucher = match @voucher {
    "" => no_voucher
    else => look_up(market.vouchers, @voucher, "voucher", line)
  }

  if not rates_leave_a_share(commission, shipping) {
    fail BadRow { line, problem: "the top commission and shipping rates add up to 100% or more" }
  }

  (min_units, max_units) = @order_sizes(ceiling, line)
  listing = Listing { terms: Terms { commission, shipping, voucher }, min_units, max_units }
  Product { name: @name, target, ceiling, listing }
}

fn needed_columns_found(sheet: Sheet) -> Int {
  // If no other separator does better, `parse` meets the same fault and reports it.
  rows = sheet.rows() catch _ { return 0 }
  columns.count(column => rows.cells().any(cell => column_name(cell) == column))
}

// An Indonesian spreadsheet saves its CSV with semicolons. Only the header decides, since
// `csv.guess_separator` can be misled by what's typed in the rows.
fn find_separator(text: Str) -> csv.Separator {
  separators.max_by(separator => needed_columns_found(Sheet(text, separator)))
    else panic("there are separators")
}

pub fn parse(text: Str, market: Marketplace) -> Catalog {
  sheet = Sheet(text, find_separator(text))
  var rows = sheet.rows()
  header = Header(rows.cells(), rows.line())

  var products = List<Product>(), multiline_starts = List<Int>()
  if rows.is_multiline() { multiline_starts.push(rows.line()) }
  while rows.next() {
    products.push(header.row(rows.cells(), rows.line()).product(market, rows.line()))
    if rows.is_multiline() { multiline_starts.push(rows.line()) }
  }

  Catalog { products, ignored_titles: header.ignored_titles, multiline_starts }
}
