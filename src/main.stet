// keeps [--all-dips] MARKETPLACE PRODUCTS
import cli
import io
import system
import ./comparison { Comparison }
import ./fees { Rupiah, rounding_loss }
import ./marketplace { Marketplace }
import ./products { Product }
import ./report

// Finds the lowest listing price that leaves each product's target, and compares it with the old
// markup's price.
data Options {
  marketplace: cli.File,  // the fees and vouchers, as JSON
  products: cli.File,     // a CSV of name, target, ceiling, category, shipping and voucher
  all_dips: Bool,         // also list dips of Rp1, by trying every permitted price
}

Options is cli.Cli { marketplace as "MARKETPLACE", products as "PRODUCTS" }

type Failure = not_confirmed(Text) | bad_input(Text) | output_lost(Text)

fn read_text(file: cli.File) -> Text {
  io.read_text(file.path()) catch e { fail Failure.bad_input("{e.unquoted()}") }
}

fn read_marketplace(file: cli.File) -> Marketplace {
  text = read_text(file)
  marketplace.parse(text) catch e { fail Failure.bad_input("{file}: {e}") }
}

fn read_products(file: cli.File, market: Marketplace) -> List<Product> {
  text = read_text(file)
  products.parse(text, market) catch e { fail Failure.bad_input("{file}: {e}") }
}

fn compare(market: Marketplace, product: Product, ignored_loss: Rupiah) -> Comparison {
  Comparison(market, product, ignored_loss) catch e {
    fail Failure.not_confirmed(
      "{product.name}: at a price of {e.price} the old routine pays {e.old_payout}, "
        + "but the search expected {e.our_payout}, so there's no report"
    )
  }
}

fn run(options: Options) {
  market = read_marketplace(options.marketplace)
  ignored_loss: Rupiah = if options.all_dips { 0 } else { rounding_loss }
  var comparisons = List<Comparison>()
  for product in read_products(options.products, market) {
    comparisons.push(compare(market, product, ignored_loss))
  }

  io.with_stdout(add => add(report.write(comparisons, ignored_loss))) catch e {
    fail Failure.output_lost("the report is incomplete: {e}")
  }
}

fn report_error(exit_code: u8, message: Str) -> u8 {
  io.report(exit_code, "keeps: {system.unquoted_line(message)}")
}

fn main() -> u8 {
  options = cli.read<Options>("keeps") catch e { return cli.report(e) }
  run(options) catch failure {
    return match failure {
      :not_confirmed(message) => report_error(1, message)
      :bad_input(message) => report_error(2, message)
      :output_lost(message) => report_error(3, message)
    }
  }

  0
}
