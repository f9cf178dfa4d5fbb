// What the merchant sells. products_file.stet reads it.
import ./fees { Rupiah }
import ./orders { Listing }

// The target and the ceiling are for one unit.
pub data Product { name: Text, target: Rupiah, ceiling: Rupiah, listing: Listing }

// The products, and what the merchant should check about how they were read.
pub data Catalog {
  products: List<Product>,
  ignored_titles: List<Text>,
  multiline_starts: List<Int>,  // the first line of each row that runs over several
}
