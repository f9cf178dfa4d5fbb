// Reads the merchant's products from CSV, and looks up the terms that each is sold on.
import ./columns { Column, Header, Row, find_separator }
import ./fees { Rupiah, Terms, max_rupiah, most_units, no_fee, no_voucher, rates_leave_a_share }
import ./marketplace { Marketplace }
import ./orders { Listing, Units }
import ./products { Catalog, Product, Warnings }
import ./rows { BadRow, Sheet }
import ./spaces { has_plain_space_at_an_end, trimmed }

pub fn parse(text: Str, market: Marketplace) -> Catalog {
  sheet = Sheet(text, find_separator(text))
  var rows = sheet.rows()
  header = Header(rows.cells(), rows.line())

  var products = List<Product>(), multiline_starts = List<Int>()
  if rows.is_multiline() { multiline_starts.push(rows.line()) }
  while rows.next() {
    products.push(product(header.row(rows.cells(), rows.line()), market))
    if rows.is_multiline() { multiline_starts.push(rows.line()) }
  }

  warnings = Warnings { ignored_titles: header.ignored_titles, multiline_starts }
  Catalog { products, warnings }
}

fn product(row: Row, market: Marketplace) -> Product {
  name = row.cell(:name)
  if name.is_empty() { fail row.fault("the product has no name") }
  target = amount(row, :target)
  ceiling = amount(row, :ceiling)
  terms = terms_of_sale(row, market)
  (min_units, max_units) = order_sizes(row, ceiling)
  Product { name, target, ceiling, listing: Listing { terms, min_units, max_units } }
}

// A CSV number won't do, since it would take 85.000, Indonesian for 85 thousand, as 85.
fn amount(row: Row, column: Column) -> Rupiah {
  cell = row.cell(column)
  if cell.parse_digits(10) is some(number) and Rupiah.of(number) is some(rupiah) { return rupiah }
  fail row.fault(
    "the {column.name} has to be 0 to {max_rupiah} rupiah in plain digits, not \"{cell}\""
  )
}

fn terms_of_sale(row: Row, market: Marketplace) -> Terms {
  commission = look_up(market.commission, row.cell(:category), "category", row.line)
  shipping = match row.cell(:shipping) {
    "" => no_fee
    program => look_up(market.shipping, program, "shipping program", row.line)
  }

  voucher = match row.cell(:voucher) {
    "" => no_voucher
    code => look_up(market.vouchers, code, "voucher", row.line)
  }

  if not rates_leave_a_share(commission, shipping) {
    fail row.fault("the top commission and shipping rates add up to 100% or more")
  }

  Terms { commission, shipping, voucher }
}

fn look_up<T: Copy>(entries: Map<Text, T>, name: Str, kind: Str, line: Int) -> T {
  if entries.get(name) is some(entry) { return entry }
  [pasted] = entries.keys().filter(key => is_pasted_as(name, key))
    else fail BadRow { line, problem: "the marketplace has no {kind} \"{name}\"" }
  entries[pasted]
}

// A name that's pasted into both files brings its zero-width characters to the marketplace too, and
// only the cell is trimmed. A key that begins or ends in a plain space gets no such allowance,
// since the merchant can see that space and remove it.
fn is_pasted_as(name: Str, key: Str) -> Bool {
  not name.is_empty() and trimmed(key) == name and not has_plain_space_at_an_end(key)
}

fn order_sizes(row: Row, ceiling: Rupiah) -> (Units, Units) {
  min_units = unit_count(row, :min_units, if_empty: 1)
  max_units = unit_count(row, :max_units, if_empty: min_units)
  if max_units < min_units {
    fail row.fault("max_units is {max_units}, which is below the minimum of {min_units}")
  }

  if ceiling * max_units > max_rupiah {
    fail row.fault(
      "max_units is {max_units}, and the ceiling times that is above {max_rupiah} rupiah"
    )
  }

  (min_units, max_units)
}

fn unit_count(row: Row, column: Column, if_empty: Units) -> Units {
  cell = row.cell(column)
  if cell.is_empty() { return if_empty }
  if cell.parse_digits(10) is some(number) and Units.of(number) is some(units) { return units }
  fail row.fault("{column.name} has to be 1 to {most_units} in plain digits, not \"{cell}\"")
}
