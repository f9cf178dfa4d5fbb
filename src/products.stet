// Reads the merchant's products from CSV, and looks up the terms that each is sold on.
import csv
import ./fees { Rupiah, Terms, max_rupiah, no_fee, no_voucher, rates_leave_a_share }
import ./marketplace { Marketplace }

pub data Product { name: Text, target: Rupiah, ceiling: Rupiah, terms: Terms }

pub data BadRow { line: Int, problem: Text }

pub BadRow is Shown {
  fn text(self) -> Text { "line {@line}: {@problem}" }
}

// The amounts are text because a CSV number would take 85.000, Indonesian for 85 thousand, as 85.
data Row {
  name: Text,
  target: Text,
  ceiling: Text,
  category: Text,
  shipping: Text?,
  voucher: Text?,
}

Row is csv.Csv

fn amount(cell: Str, column: Str, line: Int) -> Rupiah {
  if cell.parse_digits(10) is some(number) and Rupiah.of(number) is some(rupiah) { return rupiah }
  fail BadRow {
    line,
    problem: "the {column} has to be 0 to {max_rupiah} rupiah in plain digits, not \"{cell}\"",
  }
}

fn look_up<T: Copy>(entries: Map<Text, T>, name: Str, kind: Str, line: Int) -> T {
  entries.get(name) else fail BadRow { line, problem: "the marketplace has no {kind} \"{name}\"" }
}

fn Row.product(self, market: Marketplace, line: Int) -> Product {
  if @name.is_empty() { fail BadRow { line, problem: "the product has no name" } }
  target = amount(@target, "target", line)
  ceiling = amount(@ceiling, "ceiling", line)
  commission = look_up(market.commission, @category, "category", line)
  shipping = match @shipping {
    some(program) => look_up(market.shipping, program, "shipping program", line)
    none => no_fee
  }

  voucher = match @voucher {
    some(code) => look_up(market.vouchers, code, "voucher", line)
    none => no_voucher
  }

  if not rates_leave_a_share(commission, shipping) {
    fail BadRow { line, problem: "the top commission and shipping rates add up to 100% or more" }
  }

  Product { name: @name, target, ceiling, terms: Terms { commission, shipping, voucher } }
}

pub fn parse(text: Str, market: Marketplace) -> List<Product> {
  // An Indonesian spreadsheet saves its CSV with semicolons.
  var reader = csv.named_reader(text, csv.guess_separator(text))
  reader.rename_columns(name => name.trim().lower_ascii())
  for column in csv.column_names<Row>() {
    if not reader.names.has(column) {
      fail BadRow { line: 1, problem: "the header has no column \"{column}\"" }
    }
  }

  var products = List<Product>()
  while reader.next() {
    if reader.row.all(cell => cell.is_blank()) { continue }
    row = reader.decode<Row>(csv.RecordOptions { trim_cells: true })
    products.push(row.product(market, reader.line))
  }

  products
}
