// Products' files for tests, written as a person might type or paste them.

// The columns that every file has to have.
pub const header = "name,target,ceiling,category,shipping,voucher"

pub const separators: List<Text> = [",", ";", "\t", "|"]

// All of Unicode's spaces but CR and LF, and then the zero-width ones.
pub const spaces: List<Char> = (
  " \t\u{b}\u{c}\u{85}\u{a0}\u{1680}\u{2000}\u{2001}\u{2002}\u{2003}\u{2004}\u{2005}\u{2006}"
    + "\u{2007}\u{2008}\u{2009}\u{200a}\u{2028}\u{2029}\u{202f}\u{205f}\u{3000}"
    + "\u{200b}\u{200c}\u{200d}\u{2060}\u{feff}"
).char_list()

// Each column changes the report, on the sample's fees.
pub const full_sheet: List<List<Text>> = [
  ["name", "target", "ceiling", "category", "shipping", "voucher", "min_units", "max_units"],
  ["Kopi Toraja", "70000", "100000", "food", "gratis-ongkir", "HEMAT10", "2", "3"],
  ["Keripik tempe", "8000", "15000", "food", "", "", "", ""],
  [`Teh "melati" , "wangi" ; " " | manis`, "9000", "15000", "food", "", "", "", ""],
]

// Puts an extra column anywhere in the sheet, with the same cell in each row under the header.
pub fn insert_column(edit rows: List<List<Text>>, position: u8, title: Str, cell: Str) {
  for at, edit row in rows {
    row.insert(Int(position) % (row.size + 1), if at == 0 { title } else { cell })
  }
}

// Any mix of spaces.
pub data Gap { picks: List<u8> = [] }

pub fn Gap.text(self, separator: Str) -> Text {
  @picks.map(pick => "{spaces[Int(pick) % spaces.size]}").join("").replace(separator, "")
}

// With `in_quotes`, the cell is quoted even if it needn't be, and has those spaces inside too.
pub data Padding { before: Gap = Gap {}, after: Gap = Gap {}, in_quotes: Gap? = none }

fn Padding.around(self, cell: Str, separator: Str) -> Text {
  is_quoted = @in_quotes is not none or [separator, `"`, "\n"].any(mark => cell.contains(mark))
  inside = @in_quotes.map(gap => gap.text(separator)) else ""
  typed = if is_quoted { "\"{inside}{cell.replace(`"`, `""`)}{inside}\"" } else { copy cell }
  @before.text(separator) + typed + @after.text(separator)
}

// The cells take the paddings in turn.
pub fn written(
  rows: [List<Text>],
  separator: Str,
  paddings: [Padding] = [],
  line_end: Str = "\n",
) -> Text {
  var text = "", turn = 0
  for row in rows {
    for at, cell in row {
      if at > 0 { text.add(separator) }
      padding = if paddings.is_empty() { Padding {} } else { paddings[turn % paddings.size] }
      text.add(padding.around(cell, separator))
      turn += 1
    }

    text.add(line_end)
  }

  text
}
