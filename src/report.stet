// Words the comparisons for the merchant.
import printf
import unicode
import ./comparison { Comparison }
import ./dips { Dip }
import ./fees { Rupiah, Terms }
import ./orders { Listing, Order }
import ./products { Warnings }

// Indonesia marks thousands with a point, as in Rp1.250.
fn grouped(number: Int) -> Text { number.with_commas().replace(",", ".") }

fn rupiah(amount: Int) -> Text {
  if amount < 0 { "-Rp{grouped(-amount)}" } else { "Rp{grouped(amount)}" }
}

fn against_target(left: Int, target: Int) -> Text {
  if left == target { return "on target" }
  "{rupiah((left - target).abs())} {if left < target { "short" } else { "over" }}"
}

fn against_old_price(price: Int, old_price: Int) -> Text {
  if price == old_price { return "same price" }
  "charge {rupiah((price - old_price).abs())} {if price < old_price { "less" } else { "more" }}"
}

fn old_price_warnings(compared: Comparison) -> List<Text> {
  claim result.has("above the ceiling") == (compared.old_price > compared.product.ceiling)

  // Both ends count. A round price is often a band's start, where a dip begins.
  claim result.has("in a dip")
    == any dip in compared.dips { dip.first <= compared.old_price <= dip.last }

  var warnings = List<Text>()
  if compared.old_price > compared.product.ceiling { warnings.push("above the ceiling") }
  if compared.dips.any(dip => dip.covers(compared.old_price)) { warnings.push("in a dip") }
  warnings
}

// One of the prices in a product's section, with its worst order.
data ShownPrice { label: Text, price: Int, order: Order, notes: List<Text> }

fn suggestion(compared: Comparison, label: Str, price: Rupiah) -> ShownPrice {
  order = compared.product.listing.worst_order(price)
  ShownPrice { label, price, order, notes: [against_old_price(price, compared.old_price)] }
}

fn shown_prices(compared: Comparison) -> List<ShownPrice> {
  notes = old_price_warnings(compared)
  var prices: List<ShownPrice> = [
    ShownPrice { label: "Old", price: compared.old_price, order: compared.old_order, notes },
  ]
  if compared.advice is :charge(price) { prices.push(suggestion(compared, "New", price)) }
  if compared.tag_price is some(tag) { prices.push(suggestion(compared, "Tag", tag)) }
  prices
}

fn price_row(shown: ShownPrice, target: Int) -> List<Text> {
  left = shown.order.per_unit()
  remarks = [against_target(left, target)] + shown.notes
  ["  {shown.label} price", rupiah(shown.price), "leaves", rupiah(left), remarks.join("; ")]
}

fn price_table(prices: [ShownPrice], target: Int) -> Text {
  rows = prices.map(shown => price_row(shown, target))
  unicode.format_table(rows, [:left, :right, :left, :right])
}

fn worst_order_line(shown: ShownPrice) -> Text {
  units = shown.order.units.with_noun("unit leaves", "units leave")
  "  Worst order at the {shown.label.lower_ascii()} price: {units} {rupiah(shown.order.payout)}\n"
}

fn worst_order_lines(prices: [ShownPrice], listing: Listing) -> Text {
  if listing.max_units == 1 { return "" }
  prices.map(worst_order_line).join("")
}

fn shortfall_line(compared: Comparison) -> Text {
  match compared.advice {
    :charge(_) => ""
    :out_of_reach(best, shortfall, _) => "  No price: {rupiah(shortfall)} short. "
      + "The most you can keep within the ceiling is "
      + "{rupiah(compared.product.listing.leaves(best))}.\n"
    :nothing_permitted => "  No price: {rupiah(compared.product.target)} short. "
      + "The ceiling is below the lowest price that can be listed.\n"
  }
}

fn limit_line(compared: Comparison) -> Text {
  :out_of_reach(_, _, some(limit)) = compared.advice else return ""
  "  Limiting orders to {limit.max_units.with_noun("unit")} would reach the target.\n"
}

fn dip_line(compared: Comparison, dip: Dip) -> Text {
  loss =
    rupiah(compared.product.listing.leaves(dip.peak) - compared.product.listing.leaves(dip.bottom))
  effect = if dip.first == dip.last {
    "{rupiah(dip.first)} leaves {loss}"
  } else {
    "{rupiah(dip.first)} to {rupiah(dip.last)} leaves up to {loss}"
  }

  "  ! Dip: charging {effect} less than charging {rupiah(dip.peak)}\n"
}

fn order_sizes(listing: Listing) -> Text {
  if listing.max_units == 1 { return "" }
  if listing.min_units == listing.max_units { return ", orders of {listing.max_units} units" }
  ", orders of {listing.min_units} to {listing.max_units} units"
}

fn section(compared: Comparison) -> Text {
  // The copy is asked only for payouts that the old routine has confirmed.
  claim never uses Terms.payout except [Listing.worst_order]
  claim before Listing.worst_order(listing, price) {
    listing == compared.product.listing and compared.shows_payout_at(price)
  }

  name = printf.replace_control_chars(compared.product.name)
  prices = shown_prices(compared)
  "{name}: target {rupiah(compared.product.target)}, ceiling {rupiah(compared.product.ceiling)}"
    + "{order_sizes(compared.product.listing)}\n"
    + price_table(prices, compared.product.target)
    + worst_order_lines(prices, compared.product.listing)
    + shortfall_line(compared)
    + limit_line(compared)
    + compared.dips.map(dip => dip_line(compared, dip)).join("")
}

fn summary(comparisons: [Comparison], ignored_loss: Rupiah) -> Text {
  priced = comparisons.count(compared => compared.advice is :charge(_))
  missed = comparisons.count(compared => compared.old_order.per_unit() < compared.product.target)
  var text = "Products priced: {grouped(priced)} of {grouped(comparisons.size)}. "
    + "Old prices that fall short: {grouped(missed)}.\n"
  if ignored_loss > 0 {
    text.add("Dips of only {rupiah(ignored_loss)} are left out. --all-dips lists them.\n")
  }

  text
}

fn ignored_columns_line(titles: [Text]) -> Text {
  if titles.is_empty() { return "" }
  quoted = titles.map(title => "\"{printf.replace_control_chars(title)}\"")
  "Columns ignored: {quoted.join(", ")}.\n"
}

fn multiline_rows_line(starts: [Int]) -> Text {
  first = starts.first() else return ""
  "Rows that run over several lines: {grouped(starts.size)}. "
    + "The first starts on line {first}, so check its quotes.\n"
}

pub fn write(comparisons: [Comparison], ignored_loss: Rupiah, warnings: Warnings) -> Text {
  sections = comparisons.map(compared => section(compared))
  (sections + [summary(comparisons, ignored_loss)]).join("\n")
    + ignored_columns_line(warnings.ignored_titles)
    + multiline_rows_line(warnings.multiline_starts)
}

expect rupiah(0) == "Rp0" and rupiah(1_234_567) == "Rp1.234.567" and rupiah(-1_250) == "-Rp1.250"
