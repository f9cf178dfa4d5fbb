// Reads the header of the products' file, which says where each column's cells are.
import csv
import ./rows { BadRow, Sheet, separators }
import ./spaces { trimmed }

// A case's name is its title in the header.
pub table Column | is_needed: Bool {
  name           | true
  target         | true
  ceiling        | true
  category       | true
  shipping       | true
  voucher        | true
  min_units      | false
  max_units      | false
}

fn column_titled(cell: Str) -> Column? { Column.from_name(trimmed(cell).lower_ascii()) }

// An Indonesian spreadsheet saves its CSV with semicolons. Only the header decides, since
// `csv.guess_separator` can be misled by what's typed in the rows.
pub fn find_separator(text: Str) -> csv.Separator {
  separators.max_by(separator => needed_columns_found(Sheet(text, separator)))
    else panic("there are separators")
}

fn needed_columns_found(sheet: Sheet) -> Int {
  // If no other separator does better, the fault is met again and reported when the file is read.
  rows = sheet.rows() catch _ { return 0 }
  found = rows.cells().filter_map(column_titled)
  Column.all.count(column => column.is_needed and found.has(column))
}

pub type Header {
  width: Int,
  positions: List<Int?>,  // in the order of `Column.all`
  pub readonly ignored_titles: List<Text>,
}

spec fn Header.reads(self, at: Int) -> Bool {
  any column: Column {
    @positions.get(Int(column)) is some(position) and position == at
  }
}

pub fn Header.new(cells: [Text], line: Int) -> Header {
  // Every column with a title is either read or listed as ignored.
  claim if succeeds {
    every at, cell in cells {
      trimmed(cell).is_empty() or result.reads(at) or result.ignored_titles.has(trimmed(cell))
    }
  }

  titled = cells.map(column_titled)
  Header {
    width: cells.size,
    positions: Column.all.map(column => find_column(titled, column, line)),
    ignored_titles: extra_titles(cells),
  }
}

fn find_column(titled: [Column?], column: Column, line: Int) -> Int? {
  claim if succeeds {
    every at, other in titled { (other == column) == (result == at) }
  }

  count = titled.count(other => other == column)
  if count > 1 {
    fail BadRow { line, problem: "the header has more than one column \"{column.name}\"" }
  }

  if count == 0 and column.is_needed {
    fail BadRow { line, problem: "the header has no column \"{column.name}\"" }
  }

  titled.find_where(other => other == column)
}

fn is_extra_title(cell: Str) -> Bool {
  not trimmed(cell).is_empty() and column_titled(cell) is none
}

fn extra_titles(cells: [Text]) -> List<Text> {
  claim every cell in cells {
    if is_extra_title(cell) { result.has(trimmed(cell)) }
  }

  cells.filter(cell => is_extra_title(cell)).map(cell => copy trimmed(cell))
}

// A row that has a cell under each of the header's.
pub type Row { header: read Header, cells: [Text], pub readonly line: Int }

pub fn Header.row(self, cells: [Text], line: Int) -> Row {
  if cells.size != @width {
    fail BadRow { line, problem: "the row has a different number of cells than the header" }
  }

  Row { header: self, cells, line }
}

// The cell without its spaces. It's empty if the header lacks the column.
pub fn Row.cell(self, column: Column) -> Str {
  at = @header.positions[Int(column)] else return ""
  trimmed(@cells[at])
}

pub fn Row.fault(self, problem: Str) -> BadRow { BadRow { line: @line, problem } }
