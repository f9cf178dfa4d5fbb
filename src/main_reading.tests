// The whole program, on files that are awkward or bad.
import ./main { keeps }
import ./sheets { Padding, full_sheet, header, insert_column, separators, written }

// Bad files

test "a bad marketplace file is named" {
  market = `{"markup_percent": 1, "price_step": 0, "commission": {}}`
  expect keeps(header, market).error(2) == `keeps: market: "price_step": must be at least 1`
}

test "a bad row stops the whole report" {
  message = keeps("{header}\nTempe,8000,9600,food,,\nTahu,8000,9600,fod,,").error(2)
  expect message == `keeps: products: line 3: the marketplace has no category "fod"`
}

test "a misspelled name in the marketplace's file is refused" {
  market = `{"markup_percent": 10, "commission": {"food": {"bands": [{"precent": 5}]}}}`
  expect keeps("{header}\nKerupuk,10000,20000,food,,\n", market).error(2).contains("precent")
}

test "an amount with a thousands mark is refused, on a line that counts the blank ones" {
  sheet = "{header}\nKeripik tempe,8000,15000,food,,\n\nKemeja batik,88.000,125000,fashion,,\n"
  expect keeps(sheet).error(2)
    == "keeps: products: line 4: "
      + `the target has to be 0 to 1000000000000 rupiah in plain digits, not "88.000"`
}

test "rates that add up to 100% are refused, even in a band that's above the ceiling" {
  market = `{"markup_percent": 10, "commission": {FOOD}, "shipping": {KURIR}}`
    .replace("FOOD", `"food": {"bands": [{"percent": 5}, {"start": 500000, "percent": 60}]}`)
    .replace("KURIR", `"kurir": {"bands": [{"percent": 40}]}`)
  sheet = "{header}\nKerupuk,10000,20000,food,,\nSambal,10000,20000,food,kurir,\n"
  expect keeps(sheet, market).error(2)
    == "keeps: products: line 3: the top commission and shipping rates add up to 100% or more"
}

test "a word beside a quoted cell stops the report, with its line" {
  expect keeps("{header}\n\"Kopi\" Gayo,8000,15000,food,,").error(2).contains("line 2")
}

// Spaces, quotes and separators

test "a zero-width character beside a cell hides neither a column nor a category" {
  sheet = """
    {header},\u{2060} min_units,max_units\u{200b}
    Kopi Toraja,70000,100000,food,gratis-ongkir,HEMAT10,,3
    \u{200c} Keripik tempe\u{200d},\u{feff}8000,15000 \u{2060}\u{a0},food\u{200b},,,1\u{200b},
    """

  expect keeps(sheet).report() == """
    Kopi Toraja: target Rp70.000, ceiling Rp100.000, orders of 1 to 3 units
      Old price  Rp80.500  leaves  Rp65.848  Rp4.152 short
      New price  Rp85.600  leaves  Rp70.059  Rp59 over; charge Rp5.100 more
      Worst order at the old price: 2 units leave Rp131.696
      Worst order at the new price: 2 units leave Rp140.118
      ! Dip: charging Rp30.000 to Rp30.500 leaves up to Rp533 less than charging Rp29.900
      ! Dip: charging Rp50.000 to Rp54.400 leaves up to Rp3.663 less than charging Rp49.900
      ! Dip: charging Rp75.000 to Rp76.000 leaves up to Rp881 less than charging Rp74.900

    Keripik tempe: target Rp8.000, ceiling Rp15.000
      Old price  Rp9.200  leaves  Rp7.559  Rp441 short
      New price  Rp9.700  leaves  Rp8.038  Rp38 over; charge Rp500 more

    Products priced: 2 of 2. Old prices that fall short: 2.
    Dips of only Rp1 are left out. --all-dips lists them.

    """
}

test "spaces around a cell never change the report" (paddings: List<Padding>) {
  plain = keeps(written(full_sheet, ",")).report()
  for separator in separators {
    expect keeps(written(full_sheet, separator, paddings)).report() == plain
  }
}

test "spaces beside a quoted cell are ignored" {
  rows = "\"Kopi, Gayo\" ,8000,15000,food,,\n"
    + "A, \"8000\", 15000,food,,\n"
    + "\u{200b}\"Teh, \"\"melati\"\" , wangi\"\u{a0},9000,15000,food,, \"\" \n"
  expect keeps("{header}\n{rows}").report() == """
    Kopi, Gayo: target Rp8.000, ceiling Rp15.000
      Old price  Rp9.200  leaves  Rp7.559  Rp441 short
      New price  Rp9.700  leaves  Rp8.038  Rp38 over; charge Rp500 more

    A: target Rp8.000, ceiling Rp15.000
      Old price  Rp9.200  leaves  Rp7.559  Rp441 short
      New price  Rp9.700  leaves  Rp8.038  Rp38 over; charge Rp500 more

    Teh, "melati" , wangi: target Rp9.000, ceiling Rp15.000
      Old price  Rp10.400  leaves  Rp8.708  Rp292 short
      New price  Rp10.800  leaves  Rp9.091  Rp91 over; charge Rp400 more

    Products priced: 3 of 3. Old prices that fall short: 3.
    Dips of only Rp1 are left out. --all-dips lists them.

    """
}

test "a tab that's the separator still separates quoted cells" {
  sheet = " \"name\" \ttarget\tceiling\tcategory\tshipping\t \"voucher\" \r\n"
    + "\"Kopi, Gayo\" \t \"8000\"\t15000\t\"food\"\t\t \"HEMAT10\" \r\n"
  expect keeps(sheet).report() == """
    Kopi, Gayo: target Rp8.000, ceiling Rp15.000
      Old price  Rp9.200  leaves  Rp7.559  Rp441 short
      New price  Rp9.700  leaves  Rp8.038  Rp38 over; charge Rp500 more

    Products priced: 1 of 1. Old prices that fall short: 1.
    Dips of only Rp1 are left out. --all-dips lists them.

    """
}

test "an empty row of commas doesn't hide a header with semicolons" {
  sheet = ",,,,,\n{header.replace(",", ";")}\nKeripik tempe;8000;15000;food;;\n"
  expect keeps(sheet).report() == """
    Keripik tempe: target Rp8.000, ceiling Rp15.000
      Old price  Rp9.200  leaves  Rp7.559  Rp441 short
      New price  Rp9.700  leaves  Rp8.038  Rp38 over; charge Rp500 more

    Products priced: 1 of 1. Old prices that fall short: 1.
    Dips of only Rp1 are left out. --all-dips lists them.

    """
}

test "a file with bars is read, with its header lined up by tabs and its odd characters" {
  sheet = "\u{feff}Name\t|\tTarget\t|\tCeiling\t|\tCategory\t|\tShipping\t|\tVoucher"
    + "\t|\tCata\x1btan\r\n||\r\n"
    + "Keripik\x07 tempe|8000|15000|food|||baru\r\n\r\n"
    + "Te\u{200b}h, manis; dingin|9000|15000|food|||\r\n"
  expect keeps(sheet).report() == """
    Keripik\u{fffd} tempe: target Rp8.000, ceiling Rp15.000
      Old price  Rp9.200  leaves  Rp7.559  Rp441 short
      New price  Rp9.700  leaves  Rp8.038  Rp38 over; charge Rp500 more

    Te\u{200b}h, manis; dingin: target Rp9.000, ceiling Rp15.000
      Old price  Rp10.400  leaves  Rp8.708  Rp292 short
      New price  Rp10.800  leaves  Rp9.091  Rp91 over; charge Rp400 more

    Products priced: 2 of 2. Old prices that fall short: 2.
    Dips of only Rp1 are left out. --all-dips lists them.
    Columns ignored: "Cata\u{fffd}tan".

    """
}

// Zero-width characters in the marketplace's names

test "an exact name wins, a pasted one matches, and an empty cell is never a voucher's name" {
  market = `{"markup_percent": 10, "price_step": 100, "commission": {FOODS, CRAFT}, VOUCHERS}`
    .replace(
      "FOODS",
      `"food\u200b": {"bands": [{"percent": 20}]}, "food": {"bands": [{"percent": 5}]}`,
    )
    .replace("CRAFT", `"\ufeffcraft": {"bands": [{"percent": 8}]}`)
    .replace("VOUCHERS", `"vouchers": {"HEMAT\u2060": {"flat": 1000}, "": {"flat": 3000}}`)
  sheet = "{header}\nKerupuk,10000,20000,food,,\nGelang,10000,20000,craft,,HEMAT\n"
  expect keeps(sheet, market).report() == """
    Kerupuk: target Rp10.000, ceiling Rp20.000
      Old price  Rp11.000  leaves  Rp10.450  Rp450 over
      New price  Rp10.600  leaves  Rp10.070  Rp70 over; charge Rp400 less

    Gelang: target Rp10.000, ceiling Rp20.000
      Old price  Rp11.000  leaves   Rp9.200  Rp800 short
      New price  Rp11.900  leaves  Rp10.028  Rp28 over; charge Rp900 more

    Products priced: 2 of 2. Old prices that fall short: 1.
    Dips of only Rp1 are left out. --all-dips lists them.

    """
}

test "neither of two pasted names is guessed" {
  market = `{"markup_percent": 10, "commission": {AFTER, BEFORE}}`
    .replace("AFTER", `"food\u200b": {"bands": [{"percent": 20}]}`)
    .replace("BEFORE", `"\u200bfood": {"bands": [{"percent": 5}]}`)
  expect keeps("{header}\nKerupuk,10000,20000,food,,\n", market).error(2)
    == `keeps: products: line 2: the marketplace has no category "food"`
}

// Ignored columns

test "a misspelled column is named as ignored" {
  sheet = """
    SKU,{header}, max units ,,SKU
    K1,Kopi Toraja,70000,100000,food,gratis-ongkir,HEMAT10,3,,K2
    """

  expect keeps(sheet).report() == """
    Kopi Toraja: target Rp70.000, ceiling Rp100.000
      Old price  Rp80.500  leaves  Rp72.609  Rp2.609 over
      New price  Rp77.700  leaves  Rp70.040  Rp40 over; charge Rp2.800 less
      ! Dip: charging Rp30.000 to Rp31.200 leaves up to Rp1.104 less than charging Rp29.900

    Products priced: 1 of 1. Old prices that fall short: 0.
    Dips of only Rp1 are left out. --all-dips lists them.
    Columns ignored: "SKU", "max units", "SKU".

    """
}

// How an extra column's title is typed, and how the report has to show it.
table Title     | typed: Str          | shown: Str {
  untitled      | ""                  | ""
  capitals      | "SKU"               | "SKU"
  misspelled    | "Max units"         | "Max units"
  longer        | "names"             | "names"
  split_unseen  | "max_\u{200b}units" | "max_\u{200b}units"
  with_controls | "\x1b[2J\u{202e}"   | "\u{fffd}[2J\u{fffd}"
}

test "the report names just the columns that have a title and weren't read" (
  extra_columns: List<(u8, Title)>,
  paddings: List<Padding>,
) {
  var rows = copy full_sheet
  for (position, title) in extra_columns { insert_column(edit rows, position, title.typed, "5") }

  titles = rows[0].filter_map(cell => Title.all.first_where(title => title.typed == cell))
  named = titles.filter(title => title != :untitled).map(title => "\"{title.shown}\"")
  last_line = if named.is_empty() { "" } else { "Columns ignored: {named.join(", ")}.\n" }
  plain = keeps(written(full_sheet, ",")).report()
  expect keeps(written(rows, ",", paddings)).report() == plain + last_line
}

// Rows of several lines

test "a name can't add lines to the report" {
  report = keeps("{header}\n\"a\nb\x1b\",8,20,food,,").report()
  expect report.starts_with("a\u{fffd}b\u{fffd}: target")
}

test "ditto marks that swallow a product are warned of" {
  sheet = """
    {header},notes
    Keripik tempe,8000,15000,food,,,new recipe
    Keripik pisang,9000,15000,food,,,"
    Keripik singkong,7000,15000,food,,,"
    """

  expect keeps(sheet).report() == """
    Keripik tempe: target Rp8.000, ceiling Rp15.000
      Old price  Rp9.200  leaves  Rp7.559  Rp441 short
      New price  Rp9.700  leaves  Rp8.038  Rp38 over; charge Rp500 more

    Keripik pisang: target Rp9.000, ceiling Rp15.000
      Old price  Rp10.400  leaves  Rp8.708  Rp292 short
      New price  Rp10.800  leaves  Rp9.091  Rp91 over; charge Rp400 more

    Products priced: 2 of 2. Old prices that fall short: 2.
    Dips of only Rp1 are left out. --all-dips lists them.
    Columns ignored: "notes".
    Rows that run over several lines: 1. The first starts on line 3, so check its quotes.

    """
}

// Rows for a sheet that has one extra column. Each is read as one product or is blank.
table TypedRow   | text: Str                      | is_counted: Bool {
  plain          | "Teh,8000,15000,food,,,baru"   | false
  quoted         | "\"Teh, manis\",8000,15000,food,,,\"\"\"\"" | false
  empty_line     | ""                             | false
  tall_blank     | ",,,,,,\"\n\""                 | false
  dittos         | "Teh,8000,15000,food,,,\"\nEs,7000,15000,food,,,\"" | true
  two_tall_cells | "\"Teh\nmanis\",8000,15000,food,,,\"a\n\nb\"" | true
  break_at_edge  | "Teh,\"8000\n\",15000,food,,," | true
  break_alone    | "Teh,8000,15000,food,\"\n\",," | true
}

test "the last line counts the header and the products that run over several lines" (
  rows: List<TypedRow>,
  has_tall_header: Bool,
  has_crlf: Bool,
) {
  title = if has_tall_header { "\"my\nnotes\"" } else { "notes" }
  var sheet = "\n{header},{title}\n"
  var starts: List<Int> = if has_tall_header { [2] } else { [] }
  for row in rows {
    if row.is_counted { starts.push(sheet.count("\n") + 1) }
    sheet.add("{row.text}\n")
  }

  last_line = if starts.is_empty() {
    "Columns ignored: \"notes\"."
  } else {
    "Rows that run over several lines: {starts.size}. "
      + "The first starts on line {starts[0]}, so check its quotes."
  }

  if has_crlf { sheet = sheet.replace("\n", "\r\n") }
  expect keeps(sheet).report().ends_with("\n{last_line}\n")
}

test "the count of rows of several lines has thousands marks, and the line's number has none" {
  rows = "\n".repeat(1_000) + "\"Es\nteh\",1,1,food,,\n".repeat(1_000)
  report = keeps("{header}\n{rows}").report()
  expect report.ends_with(": 1.000. The first starts on line 1002, so check its quotes.\n")
}

test "a blank line above the header is numbered, and both warnings follow the options' report" {
  sheet = """
     |,;
    {header.replace(",", ";")};Deskripsi
    Keripik tempe;8000;15000;food;;;"Renyah, gurih
    Tanpa pengawet
    Dikirim Senin"
    Keripik pisang;9000;15000;food;;; "Manis
    Renyah"\u{20}
    """

  expect keeps(sheet, flags: ["--all-dips", "--ending", "900"]).report() == """
    Keripik tempe: target Rp8.000, ceiling Rp15.000
      Old price  Rp9.200  leaves  Rp7.559  Rp441 short
      New price  Rp9.700  leaves  Rp8.038  Rp38 over; charge Rp500 more
      Tag price  Rp9.900  leaves  Rp8.229  Rp229 over; charge Rp700 more

    Keripik pisang: target Rp9.000, ceiling Rp15.000
      Old price  Rp10.400  leaves  Rp8.708  Rp292 short
      New price  Rp10.800  leaves  Rp9.091  Rp91 over; charge Rp400 more
      Tag price  Rp10.900  leaves  Rp9.187  Rp187 over; charge Rp500 more

    Products priced: 2 of 2. Old prices that fall short: 2.
    Columns ignored: "Deskripsi".
    Rows that run over several lines: 2. The first starts on line 3, so check its quotes.

    """
}
