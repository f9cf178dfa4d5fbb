// keeps [--all-dips] [--ending DIGITS] MARKETPLACE PRODUCTS
import cli
import io
import system
import ./comparison { Comparison, Request }
import ./endings { Ending }
import ./fees { rounding_loss }
import ./marketplace { Marketplace }
import ./products { Catalog, Product }
import ./products_file
import ./report

// Finds the lowest listing price that leaves each product's target, and compares it with the old
// markup's price.
data Options {
  marketplace: cli.File,  // the fees and vouchers, as JSON
  // a CSV of name, target, ceiling, category, shipping, voucher, and any min_units and max_units
  products: cli.File,
  all_dips: Bool,   // also list dips of Rp1, which can be slow under a high ceiling
  ending: Ending?,  // also suggest a tag price that ends in these one to six digits, such as 900
}

Options is cli.Cli {
  marketplace as "MARKETPLACE", products as "PRODUCTS", ending as "--ending DIGITS"
}

type Failure = not_confirmed(Text) | bad_input(Text) | output_lost(Text)

fn read_text(file: cli.File) -> Text {
  io.read_text(file.path()) catch e { fail Failure.bad_input("{e.unquoted()}") }
}

fn read_marketplace(file: cli.File) -> Marketplace {
  text = read_text(file)
  marketplace.parse(text) catch e { fail Failure.bad_input("{file}: {e}") }
}

fn read_products(file: cli.File, market: Marketplace) -> Catalog {
  text = read_text(file)
  products_file.parse(text, market) catch e { fail Failure.bad_input("{file}: {e}") }
}

fn compare(market: Marketplace, product: Product, request: Request) -> Comparison {
  claim if succeeds { result.is_about(market, product, request) }

  Comparison(market, product, request) catch e {
    fail Failure.not_confirmed(
      "{product.name}: at a price of {e.total} the old routine pays {e.old_payout}, "
        + "but the search expected {e.our_payout}, so there's no report"
    )
  }
}

fn run(options: Options) {
  // The report says that it leaves out dips of Rp1, or with --all-dips, none.
  claim before report.write(_, ignored_loss, _) {
    ignored_loss == if options.all_dips { 0 } else { 1 }
  }

  // It has each product that was read, in order, and leaves out just the dips that it says.
  claim before report.write(comparisons, ignored_loss, _) {
    any read_marketplace(_) returned market {
      any read_products(_, _) returned catalog {
        comparisons.size == catalog.products.size and every at, product in catalog.products {
          comparisons[at].is_about(market, product, Request {
            ignored_loss,
            ending: options.ending,
          })
        }
      }
    }
  }

  // Its warnings are those from reading the products.
  claim before report.write(_, _, warnings) {
    any read_products(_, _) returned catalog { warnings == catalog.warnings }
  }

  // That report is what's printed, and nothing is if the input is bad or the old routine disagrees.
  claim if succeeds {
    any report.write(_, _, _) returned written { io.printed() == written.bytes }
  }

  claim before io.with_stdout(_) { report.write returned _ }

  market = read_marketplace(options.marketplace)
  catalog = read_products(options.products, market)
  request = Request {
    ignored_loss: if options.all_dips { 0 } else { rounding_loss },
    ending: options.ending,
  }

  var comparisons = List<Comparison>()
  for done, product in catalog.products {
    invariant comparisons.size == done and every at in 0..done {
      comparisons[at].is_about(market, catalog.products[at], request)
    }

    comparisons.push(compare(market, product, request))
  }

  text = report.write(comparisons, request.ignored_loss, catalog.warnings)
  io.with_stdout(add => add(text)) catch e {
    fail Failure.output_lost("the report is incomplete: {e}")
  }
}

fn report_error(exit_code: u8, message: Str) -> u8 {
  io.report(exit_code, "keeps: {system.unquoted_line(message)}")
}

fn main() -> u8 {
  options = cli.read<Options>("keeps") catch e { return cli.report(e) }
  run(options) catch failure {
    return match failure {
      :not_confirmed(message) => report_error(1, message)
      :bad_input(message) => report_error(2, message)
      :output_lost(message) => report_error(3, message)
    }
  }

  0
}
