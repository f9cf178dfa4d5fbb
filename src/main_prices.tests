// The whole program, on products that are sold one at a time: prices, shortfalls and dips.
import ./legacy { Legacy }
import ./main { keeps }
import ./sheets { header }

// Both fees round up at 1, 11, 21 and so on.
const two_tenths_market =
  `{"markup_percent": 25, "commission": {"a": FEE}, "shipping": {"b": FEE}}`.replace(
    "FEE",
    `{"rounding": "up", "bands": [{"percent": 10}]}`,
  )

test "both prices are compared, and the dips are marked" {
  expect keeps("{header}\nBatik,88000,125000,fashion,gratis-ongkir,").report() == """
    Batik: target Rp88.000, ceiling Rp125.000
      Old price  Rp101.200  leaves  Rp87.806  Rp194 short; in a dip
      New price   Rp98.100  leaves  Rp88.021  Rp21 over; charge Rp3.100 less
      ! Dip: charging Rp30.000 to Rp31.200 leaves up to Rp1.105 less than charging Rp29.900
      ! Dip: charging Rp100.000 to Rp103.300 leaves up to Rp2.909 less than charging Rp99.900

    Products priced: 1 of 1. Old prices that fall short: 1.
    Dips of only Rp1 are left out. --all-dips lists them.

    """
}

test "an impossible target gets its shortfall and no price" {
  sheet = "{header}\nTempe,8000,9600,food,,\nPermen,500,1000,food,,\nEs,500,999,food,,"
  expect keeps(sheet).report() == """
    Tempe: target Rp8.000, ceiling Rp9.600
      Old price  Rp9.200  leaves  Rp7.559  Rp441 short
      No price: Rp58 short. The most you can keep within the ceiling is Rp7.942.

    Permen: target Rp500, ceiling Rp1.000
      Old price  Rp1.000  leaves  -Rp293  Rp793 short
      No price: Rp793 short. The most you can keep within the ceiling is -Rp293.

    Es: target Rp500, ceiling Rp999
      Old price  Rp1.000  leaves  -Rp293  Rp793 short; above the ceiling
      No price: Rp500 short. The ceiling is below the lowest price that can be listed.

    Products priced: 0 of 3. Old prices that fall short: 3.
    Dips of only Rp1 are left out. --all-dips lists them.

    """
}

test "--all-dips lists what rounding loses" {
  expect keeps("{header}\nJarum,8,20,a,b,", two_tenths_market, ["--all-dips"]).report() == """
    Jarum: target Rp8, ceiling Rp20
      Old price  Rp10  leaves  Rp8  on target
      New price  Rp10  leaves  Rp8  on target; same price
      ! Dip: charging Rp11 leaves Rp1 less than charging Rp10

    Products priced: 1 of 1. Old prices that fall short: 0.

    """
}

test "without --all-dips, a dip of Rp2 is listed, and one of Rp1 isn't" {
  bands = `[{}, {"start": 10, "flat": 2}, {"start": 20, "flat": 5}]`
  market = `{"markup_percent": 0, "commission": {"a": {"bands": BANDS}}}`.replace("BANDS", bands)
  expect keeps("{header}\nJarum,5,30,a,,", market).report() == """
    Jarum: target Rp5, ceiling Rp30
      Old price  Rp5  leaves  Rp5  on target
      New price  Rp5  leaves  Rp5  on target; same price
      ! Dip: charging Rp20 to Rp21 leaves up to Rp2 less than charging Rp19

    Products priced: 1 of 1. Old prices that fall short: 0.
    Dips of only Rp1 are left out. --all-dips lists them.

    """
}

test "an old price is warned of from a dip's first price to its last, and not beside it" {
  // The dip is from Rp100.000 to Rp103.300.
  (target, old_price, remarks) = each(
    (86_869, "Rp99.900", "Rp2.790 over"),
    (86_956, "Rp100.000", "Rp206 short; in a dip"),
    (89_826, "Rp103.300", "Rp172 short; in a dip"),
    (89_913, "Rp103.400", "Rp171 short"),
  )

  report = keeps("{header}\nBatik,{target},125000,fashion,gratis-ongkir,").report()
  line = report.lines()[1]
  expect line.contains(" {old_price}  leaves") and line.ends_with("  {remarks}")
}

test "an old price that's just at the ceiling isn't above it" {
  report = keeps("{header}\nJarum,8,10,a,b,", two_tenths_market).report()
  expect report.lines()[1] == "  Old price  Rp10  leaves  Rp8  on target"
}

test "the largest markup gives an exact old price, and a larger one is refused" {
  market = `{"markup_percent": 1000000, "commission": {"a": {"bands": [{"percent": 0.01}]}}}`
  sheet = "{header}\nEmas,999999999999,1000000000000,a,,"
  report = keeps(sheet, market).report()
  expect report.contains("Rp10.000.999.999.989.999  leaves  Rp9.999.999.899.990.000")
  expect keeps(sheet, market.replace("1000000", "1000000.01")).exit_code == 2
}

test "nothing is suggested if the old routine disagrees" {
  Legacy.payouts.answer_next([7, 7])
  message = keeps("{header}\nJarum,8,20,a,b,", two_tenths_market).error(1)
  expect message.starts_with("keeps: Jarum: at a price of 10 the old routine pays 7,")
}
