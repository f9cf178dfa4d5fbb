import csv
import ./fees { Band, Fee, Voucher }
import ./samples { cliff, kopi, singly }
import ./sheets { header, insert_column, spaces, written }

const free_shipping = Fee { bands: [Band { percent: 4 }] }
const five_off = Voucher { flat: 5_000 }

const food_market = Marketplace {
  markup_percent: 15,
  commission: Map.of_pairs([("food", cliff.commission)]),
  shipping: Map.of_pairs([
    ("free", free_shipping),
    ("dear", Fee { bands: [Band { percent: 92 }] }),
  ]),
  vouchers: Map.of_pairs([("FIVE", five_off)]),
}

const plain_kopi = kopi(target: 85_000, ceiling: 99_000)

test "a row's names are looked up, and shipping and voucher may be empty" {
  terms = Terms { ..cliff, shipping: free_shipping, voucher: five_off }
  expect parse(
    "{header}\nKopi,85000,99000,food,,\nKopi,85000,99000,food,free,FIVE\n",
    food_market,
  ).products == [plain_kopi, Product { ..plain_kopi, listing: singly(terms) }]
}

test "a spreadsheet's file is read" {
  text = "\u{feff}Name;Ceiling;Target;Category;Shipping;Voucher;SKU\r\n"
    + ";;;;;;\r\nKopi; 99000;85000;food; ;;7\r\n"
  expect parse(text, food_market).products == [plain_kopi]
}

test "a blank row is ignored, wherever it is and however many cells it has" {
  var lines: List<Text> = [header, "Kopi,85000,99000,food,,", "Kopi,85000,99000,food,,"]
  lines.insert(each(0..=3), each("", "  ", ",,", ",,,,,", " , ,,,,,,"))
  expect parse(lines.join("\n").replace(",", each(",", ";")), food_market).products
    == [plain_kopi, plain_kopi]
}

test "lines of spaces don't hide the semicolons" {
  text = "  \n \n \n{header}\n  \n \nKopi,85000,99000,food,,\n \n"
  expect parse(text.replace(",", ";"), food_market).products == [plain_kopi]
}

data BlankLine { marks: List<(sheets.Gap, u8)>, end: sheets.Gap, has_cr: Bool }

fn BlankLine.text(self) -> Text {
  marks = @marks.map(((gap, pick)) => gap.text(",") + sheets.separators[pick % 4])
  marks.join("") + @end.text(",") + if @has_cr { "\r\n" } else { "\n" }
}

test "any lines of spaces and separators above the header are ignored, but numbered" (
  lines: List<BlankLine>,
) {
  blank = lines.map(line => line.text()).join("")
  for separator in sheets.separators {
    // A row of quoted empty cells is blank too, so the lines after it are still above the header.
    for above in [blank, "{blank}\"\"{separator}\"\"\n{blank}"] {
      text = above + "{header}\nKopi,85000,99000,food,,".replace(",", separator)
      expect parse(text, food_market).products == [plain_kopi]

      line = above.count("\n") + 2
      problem = "the product has no name"
      expect parse(text.replace("Kopi", ""), food_market) fails BadRow { line, problem }
    }
  }
}

test "another separator is text if it's quoted, or below the header" {
  expect parse("\";\"\n{header}\n", food_market) fails BadRow { line: 1, .. }
  expect parse("{header}\n;;;;;", food_market) fails BadRow { line: 2, .. }
}

test "extra columns are ignored, even if they share a name" {
  expect parse("note,{header},Note,,\na,Kopi,85000,99000,food,,,b,,", food_market).products
    == [plain_kopi]
}

test "commas in a description of several lines don't hide the semicolons" {
  text = """
    {header.replace(",", ";")};deskripsi
    Kopi;85000;99000;food;;;"Arabika, Gayo, sangrai sedang
    Biji, bubuk halus, atau bubuk kasar
    Dikirim Senin, Rabu, Jumat"
    """

  expect parse(text, food_market).products == [plain_kopi]
}

test "a missing column is named, whatever the separator" {
  text = "{header}\n".replace(",", each(",", ";", "\t", "|"))
  column = each(header.split(',').list())
  expect parse(text.replace(column, "other"), food_market) fails BadRow {
    line: 1,
    problem: "the header has no column \"{column}\"",
  }
}

test "a stray quote in the header is reported as that" {
  text = "{header},size 32\"".replace(",", each(",", ";"))
  expect parse(text, food_market) fails csv.ParseError { line: 1, kind: :bare_quote }
}

test "a column that's needed can't be given twice" {
  twice = each("name", "Target", "ceiling", "category", " shipping", "voucher")
  expect parse("\n{header},{twice}\n", food_market) fails BadRow { line: 2, .. }
}

test "a row with a cell too few or too many is refused, since a fee could be lost" {
  names = each("food", "food,free", "food,,,FIVE", "food,,,")
  expect parse("{header}\n\nKopi,1,2,{names}", food_market) fails BadRow { line: 3, .. }
}

test "an amount that isn't plain whole rupiah is refused" {
  cell = each("85.000", "\"85,000\"", "85000.5", "-1", "", "Rp85000", "1e3", "1000000000001")
  expect parse("{header}\nKopi,{cell},99000,food,,", food_market) fails BadRow { line: 2, .. }
  expect parse("{header}\nKopi,85000,{cell},food,,", food_market) fails BadRow { line: 2, .. }
}

test "a cell that looks empty is empty" {
  blank = each(" ", "\u{a0}", "\u{3000}", "\u{200b}")
  expect parse("{header}\nKopi,85000,99000,food,{blank},{blank}", food_market).products
    == [plain_kopi]
  expect parse("{header}\n{blank},85000,99000,food,,", food_market) fails BadRow {
    line: 2,
    problem: "the product has no name",
  }
}

test "spaces of any kind around a cell are ignored" {
  space = each(" ", "\t", "\u{a0}", "\u{202f}", "\u{3000}")
  text = "{header}\nKopi,85000,99000,food,,".replace(",", "{space},{space}")
  expect parse(text, food_market).products == [plain_kopi]
}

test "tabs that line up a header don't hide its bars" {
  expect parse("{header}\n".replace(",", "\t|\t") + "Kopi|85000|99000|food||", food_market).products
    == [plain_kopi]
}

test "no kind of space around a row's cells is taken for the separator" {
  separator = each(sheets.separators)
  space = "{each(spaces)}".replace(separator, "")
  padded_line = each(0..=1)
  var text = ""
  for at, line in "{header}\nKopi,85000,99000,food,,".lines() {
    between = if at == padded_line { space + separator + space } else { separator }
    text.add(line.replace(",", between) + "\n")
  }

  expect parse(text, food_market).products == [plain_kopi]
}

test "any other text beside a quoted cell is refused" (gap: sheets.Gap) {
  cell =
    each(`"Kopi"_Gayo`, `Kopi_"Gayo"`, `_"Kopi"_ "Gayo"_`, `""_ ""`, "\"Kopi\"_\r", "\r_\"Kopi\"")
  for separator in sheets.separators {
    text = "{header}\n{cell},85000,99000,food,,".replace(",", separator)
    expect parse(text.replace("_", gap.text(separator)), food_market) fails csv.ParseError {
      line: 2,
      ..,
    }
  }
}

test "a space inside a cell's text stays, even one that can't be seen" {
  space = each(spaces)
  name = "Ko{space}pi"
  expect parse("{header}\n{name},85000,99000,food,,", food_market).products
    == [Product { ..plain_kopi, name }]
  expect parse("{header}\nKopi,85000,99000,fo{space}od,,", food_market) fails BadRow { line: 2, .. }
}

test "a name that was pasted into both files with a zero-width character still matches" {
  pasted = each("_\u{200b}", "\u{feff} _\u{2060}")
  pasted_market = Marketplace {
    ..food_market,
    commission: Map.of_pairs([(pasted.replace("_", "food"), cliff.commission)]),
    shipping: Map.of_pairs([(pasted.replace("_", "free"), free_shipping)]),
    vouchers: Map.of_pairs([(pasted.replace("_", "FIVE"), five_off)]),
  }

  names = ["food", "free", "FIVE"].map(name => pasted.replace("_", name)).join(",")
  expect parse("{header}\nKopi,1,2,{names}", pasted_market)
    == parse("{header}\nKopi,1,2,food,free,FIVE", food_market)
}

test "of names that look the same, the exact one is taken, and no other is guessed" {
  entries: Map<Text, Int> = Map.of_pairs([
    ("a\u{200b}", 1),
    ("a", 2),
    ("b\u{200b}", 3),
    ("\u{200b}b", 4),
    ("c ", 5),
    ("\u{200b}", 6),
  ])
  expect look_up(entries, "a", "category", 2) == 2
  expect look_up(entries, each("b", "c", ""), "category", 2) fails BadRow { line: 2, .. }
}

test "a misspelled name never means that there's no fee" {
  names = each("fod,,", ",,", "food,fre,", "food,,five")
  expect parse("{header}\nKopi,1,2,{names}", food_market) fails BadRow { line: 2, .. }
  expect parse("{header}\n".replace("voucher", "vouchr"), food_market) fails BadRow { line: 1, .. }
}

test "rates that take the whole price are refused" {
  expect parse("{header}\nKopi,1,2,food,dear,", food_market) fails BadRow { line: 2, .. }
}

test "rates that leave anything at all are accepted" {
  steep = Fee { bands: [Band { percent: 95.99 }] }
  steep_market = Marketplace { ..food_market, commission: Map.of_pairs([("food", steep)]) }
  listing = singly(Terms { commission: steep, shipping: free_shipping })
  expect parse("{header}\nKopi,85000,99000,food,free,", steep_market).products
    == [Product { ..plain_kopi, listing }]
}

expect parse("{header}\n,1,2,food,,", food_market) fails BadRow { line: 2, .. }
expect parse("", food_market) fails BadRow { line: 1, .. }
expect parse("{header}\n", food_market).products == []

// The smallest and largest order of a product that has these extra columns and cells.
fn sizes_read(extra_columns: Str, cells: Str, ceiling: Int = 99_000) -> (Int, Int) {
  text = "{header},{extra_columns}\nKopi,85000,{ceiling},food,,,{cells}"
  listing = parse(text, food_market).products[0].listing
  (listing.min_units, listing.max_units)
}

test sizes_read {
  "min_units,max_units", "2,100"         => (2, 100)
  " MAX_Units ,Min_units", "\u{a0}7, 03" => (3, 7)
  "min_units,max_units", "5,"            => (5, 5)
  "min_units,max_units", " ,3"           => (1, 3)
  "min_units,max_units", ","             => (1, 1)
  "min_units", "100"                     => (100, 100)
  "max_units", "3"                       => (1, 3)
}

test "a number of units that isn't 1 to 100 in plain digits is refused" {
  column = each("min_units", "max_units")
  cell = each("0", "101", "-1", "+2", "2.0", "1e1", "dua", "1 0", "99999999999999999999999")
  expect sizes_read(column, cell) fails BadRow {
    line: 2,
    problem: "{column} has to be 1 to 100 in plain digits, not \"{cell}\"",
  }
}

test "a maximum below the minimum is refused" {
  expect sizes_read("min_units,max_units", "4,3") fails BadRow {
    line: 2,
    problem: "max_units is 3, which is below the minimum of 4",
  }
}

test "the largest order may come to a trillion and no more, whichever column sets it" {
  column = each("min_units", "max_units")
  expect sizes_read(column, "2", ceiling: 500_000_000_000).1 == 2
  expect sizes_read(column, "2", ceiling: 500_000_000_001) fails BadRow {
    line: 2,
    problem: "max_units is 2, and the ceiling times that is above 1000000000000 rupiah",
  }
}

test "a column of units can't be given twice" {
  column = each("min_units", "max_units")
  expect sizes_read("{column},{column}", "2,2") fails BadRow { line: 1, .. }
}

// What a person might type in a cell: some lines, each of words with one mark between them.
type Mark = Char where it is ',' | ';' | '\t' | '|' | '"' | ' '
type UpToNine = Int where 0 <= it <= 9
data Typed { mark: Mark, marks: UpToNine, line_breaks: UpToNine }

fn Typed.text(self) -> Text {
  line = "a" + "{@mark}a".repeat(@marks)
  line + "\n{line}".repeat(@line_breaks)
}

data ExtraColumn { position: u8, title: Typed, cell: Typed }

test "a sheet gives its products, whatever is in their names and in extra columns" (
  names: List<Typed>,
  extra_columns: List<ExtraColumn>,
  blank_rows: UpToNine,
) {
  var rows: List<List<Text>> = [header.split(',').map(title => copy title)]
  for name in names { rows.push([name.text(), "85000", "99000", "food", "", ""]) }
  for column in extra_columns {
    insert_column(edit rows, column.position, column.title.text(), column.cell.text())
  }

  products = names.map(name => Product { ..plain_kopi, name: name.text() })
  for separator in sheets.separators {
    text = "{separator}\r\n".repeat(blank_rows) + written(rows, separator, line_end: "\r\n")
    expect parse(text, food_market).products == products
  }
}
