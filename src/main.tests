// These tests run the real main, and the real Python, on a fake disk.
import system { FakeDisk, FakeEnv, FakeLog, FakeStdout }
import ./legacy { Legacy }

with Env = FakeEnv.new(),
  Fs, Disk = FakeDisk.new(),
  Log = FakeLog.new(),
  Stdout, Console = FakeStdout.new()

const sample_market: [u8] = embed "../sample/marketplace.json"

// Both fees round up at 1, 11, 21 and so on.
const two_tenths =
  `{"markup_percent": 25, "commission": {"a": FEE}, "shipping": {"b": FEE}}`.replace(
    "FEE",
    `{"rounding": "up", "bands": [{"percent": 10}]}`,
  )

fn keeps(market: [u8], rows: Str, flags: [Text] = []) -> u8 {
  Fs.files["market"] = copy market
  Fs.files["products"] = concat(["name,target,ceiling,category,shipping,voucher\n{rows}"])
  Env.arguments = flags + ["market", "products"]
  main()
}

test "both prices are compared, and the dips are marked" {
  expect keeps(sample_market, "Batik,88000,125000,fashion,gratis-ongkir,") == 0
  expect Stdout.out == """
    Batik: target Rp88.000, ceiling Rp125.000
      Old price  Rp101.200  leaves  Rp87.806  Rp194 short; in a dip
      New price   Rp98.100  leaves  Rp88.021  Rp21 over; charge Rp3.100 less
      ! Dip: charging Rp30.000 to Rp31.200 leaves up to Rp1.105 less than charging Rp29.900
      ! Dip: charging Rp100.000 to Rp103.300 leaves up to Rp2.909 less than charging Rp99.900

    Products priced: 1 of 1. Old prices that fall short: 1.
    Dips of only Rp1 are left out. --all-dips lists them.

    """
}

test "an impossible target gets its shortfall and no price" {
  expect keeps(sample_market, "Tempe,8000,9600,food,,\nPermen,500,1000,food,,\nEs,500,999,food,,")
    == 0
  expect Stdout.out == """
    Tempe: target Rp8.000, ceiling Rp9.600
      Old price  Rp9.200  leaves  Rp7.559  Rp441 short
      No price: Rp58 short. The most you can keep within the ceiling is Rp7.942.

    Permen: target Rp500, ceiling Rp1.000
      Old price  Rp1.000  leaves  -Rp293  Rp793 short
      No price: Rp793 short. The most you can keep within the ceiling is -Rp293.

    Es: target Rp500, ceiling Rp999
      Old price  Rp1.000  leaves  -Rp293  Rp793 short; above the ceiling
      No price: Rp500 short. The ceiling is below the lowest price that can be listed.

    Products priced: 0 of 3. Old prices that fall short: 3.
    Dips of only Rp1 are left out. --all-dips lists them.

    """
}

test "--all-dips lists what rounding loses" {
  expect keeps(two_tenths, "Jarum,8,20,a,b,", ["--all-dips"]) == 0
  expect Stdout.out == """
    Jarum: target Rp8, ceiling Rp20
      Old price  Rp10  leaves  Rp8  on target
      New price  Rp10  leaves  Rp8  on target; same price
      ! Dip: charging Rp11 leaves Rp1 less than charging Rp10

    Products priced: 1 of 1. Old prices that fall short: 0.

    """
}

test "without --all-dips, a dip of Rp2 is listed, and one of Rp1 isn't" {
  bands = `[{}, {"start": 10, "flat": 2}, {"start": 20, "flat": 5}]`
  market = `{"markup_percent": 0, "commission": {"a": {"bands": BANDS}}}`.replace("BANDS", bands)
  expect keeps(market, "Jarum,5,30,a,,") == 0
  expect Stdout.out == """
    Jarum: target Rp5, ceiling Rp30
      Old price  Rp5  leaves  Rp5  on target
      New price  Rp5  leaves  Rp5  on target; same price
      ! Dip: charging Rp20 to Rp21 leaves up to Rp2 less than charging Rp19

    Products priced: 1 of 1. Old prices that fall short: 0.
    Dips of only Rp1 are left out. --all-dips lists them.

    """
}

test "an old price is warned of from a dip's first price to its last, and not beside it" {
  // The dip is from Rp100.000 to Rp103.300.
  (target, old_price, remarks) = each(
    (86_869, "Rp99.900", "Rp2.790 over"),
    (86_956, "Rp100.000", "Rp206 short; in a dip"),
    (89_826, "Rp103.300", "Rp172 short; in a dip"),
    (89_913, "Rp103.400", "Rp171 short"),
  )

  expect keeps(sample_market, "Batik,{target},125000,fashion,gratis-ongkir,") == 0
  line = Stdout.out.lines()[1]
  expect line.contains(" {old_price}  leaves") and line.ends_with("  {remarks}")
}

test "an old price that's just at the ceiling isn't above it" {
  expect keeps(two_tenths, "Jarum,8,10,a,b,") == 0
  expect Stdout.out.lines()[1] == "  Old price  Rp10  leaves  Rp8  on target"
}

test "the largest markup gives an exact old price, and a larger one is refused" {
  market = `{"markup_percent": 1000000, "commission": {"a": {"bands": [{"percent": 0.01}]}}}`
  row = "Emas,999999999999,1000000000000,a,,"
  expect keeps(market, row) == 0
  expect Stdout.out.contains("Rp10.000.999.999.989.999  leaves  Rp9.999.999.899.990.000")
  expect keeps(market.replace("1000000", "1000000.01"), row) == 2
}

test "a name can't add lines to the report" {
  expect keeps(two_tenths, "\"a\nb\x1b\",8,20,a,,") == 0
  expect Stdout.out.starts_with("a\u{fffd}b\u{fffd}: target")
}

test "a bad row stops the whole report" {
  expect keeps(sample_market, "Tempe,8000,9600,food,,\nTahu,8000,9600,fod,,") == 2
  expect Stdout.out == ""
  expect Log.lines == [`keeps: products: line 3: the marketplace has no category "fod"`]
}

test "a bad marketplace file is named" {
  expect keeps(`{"markup_percent": 1, "price_step": 0, "commission": {}}`, "") == 2
  expect Log.lines == [`keeps: market: "price_step": must be at least 1`]
}

test "nothing is suggested if the old routine disagrees" {
  Legacy.payouts.answer_next([7, 7])
  expect keeps(two_tenths, "Jarum,8,20,a,b,") == 1
  expect Stdout.out == ""
  expect Log.lines[0].starts_with("keeps: Jarum: at a price of 10 the old routine pays 7,")
}
