// What the merchant sells. products_file.stet reads it.
import ./fees { Rupiah }
import ./orders { Listing }

// The target and the ceiling are for one unit.
pub data Product { name: Text, target: Rupiah, ceiling: Rupiah, listing: Listing }

// What the merchant should check about how the products were read.
pub data Warnings {
  ignored_titles: List<Text>,
  multiline_starts: List<Int>,  // the first line of each row that runs over several
}

pub data Catalog { products: List<Product>, warnings: Warnings }
