// The whole program, on products that are sold in orders of several units.
import ./main { keeps }
import ./sheets { header }

test "a product that's sold in several units is priced for its worst order" {
  sheet = """
    {header},max_units
    Kopi satuan,70000,100000,food,gratis-ongkir,HEMAT10,
    Kopi Toraja,70000,100000,food,gratis-ongkir,HEMAT10,3
    Kemeja batik,88000,125000,fashion,gratis-ongkir,,3
    """

  expect keeps(sheet).report() == """
    Kopi satuan: target Rp70.000, ceiling Rp100.000
      Old price  Rp80.500  leaves  Rp72.609  Rp2.609 over
      New price  Rp77.700  leaves  Rp70.040  Rp40 over; charge Rp2.800 less
      ! Dip: charging Rp30.000 to Rp31.200 leaves up to Rp1.104 less than charging Rp29.900

    Kopi Toraja: target Rp70.000, ceiling Rp100.000, orders of 1 to 3 units
      Old price  Rp80.500  leaves  Rp65.848  Rp4.152 short
      New price  Rp85.600  leaves  Rp70.059  Rp59 over; charge Rp5.100 more
      Worst order at the old price: 2 units leave Rp131.696
      Worst order at the new price: 2 units leave Rp140.118
      ! Dip: charging Rp30.000 to Rp30.500 leaves up to Rp533 less than charging Rp29.900
      ! Dip: charging Rp50.000 to Rp54.400 leaves up to Rp3.663 less than charging Rp49.900
      ! Dip: charging Rp75.000 to Rp76.000 leaves up to Rp881 less than charging Rp74.900

    Kemeja batik: target Rp88.000, ceiling Rp125.000, orders of 1 to 3 units
      Old price  Rp101.200  leaves  Rp87.806  Rp194 short
      New price  Rp101.500  leaves  Rp88.070  Rp70 over; charge Rp300 more
      Worst order at the old price: 1 unit leaves Rp87.806
      Worst order at the new price: 1 unit leaves Rp88.070
      ! Dip: charging Rp30.000 to Rp30.500 leaves up to Rp534 less than charging Rp29.900
      ! Dip: charging Rp33.400 leaves Rp78 less than charging Rp33.300
      ! Dip: charging Rp50.000 to Rp50.100 leaves up to Rp120 less than charging Rp49.900
      ! Dip: charging Rp100.000 to Rp100.600 leaves up to Rp537 less than charging Rp99.900

    Products priced: 3 of 3. Old prices that fall short: 2.
    Dips of only Rp1 are left out. --all-dips lists them.

    """
}

test "a product may be sold only in fives, or from five up" {
  sheet = """
    name; Min_Units ;target;ceiling;category;shipping;voucher;MAX_UNITS
    Keripik isi lima; 5 ;8000;15000;food;;;
    Keripik grosir;5;8000;15000;food;gratis-ongkir;HEMAT10;20
    Keripik satuan;1;8000;15000;food;;;1
    """

  expect keeps(sheet).report() == """
    Keripik isi lima: target Rp8.000, ceiling Rp15.000, orders of 5 units
      Old price  Rp9.200  leaves  Rp8.559  Rp559 over
      New price  Rp8.700  leaves  Rp8.080  Rp80 over; charge Rp500 less
      Worst order at the old price: 5 units leave Rp42.795
      Worst order at the new price: 5 units leave Rp40.401

    Keripik grosir: target Rp8.000, ceiling Rp15.000, orders of 5 to 20 units
      Old price  Rp9.200  leaves  Rp7.523  Rp477 short
      New price  Rp9.800  leaves  Rp8.014  Rp14 over; charge Rp600 more
      Worst order at the old price: 17 units leave Rp127.897
      Worst order at the new price: 16 units leave Rp128.227
      ! Dip: charging Rp7.500 to Rp7.900 leaves up to Rp409 less than charging Rp7.400

    Keripik satuan: target Rp8.000, ceiling Rp15.000
      Old price  Rp9.200  leaves  Rp7.559  Rp441 short
      New price  Rp9.700  leaves  Rp8.038  Rp38 over; charge Rp500 more

    Products priced: 3 of 3. Old prices that fall short: 2.
    Dips of only Rp1 are left out. --all-dips lists them.

    """
}

test "what an order leaves is rounded down, and the smallest order wins a tie" {
  market = `{"markup_percent": 0, "commission": {FLAT, FREE, QUARTER}, "shipping": {KURIR}}`
    .replace("FLAT", `"flat": {"bands": [{"flat": 9}]}`)
    .replace("FREE", `"free": {"bands": [{}]}`)
    .replace("QUARTER", `"quarter": {"rounding": "up", "bands": [{"percent": 25}]}`)
    .replace("KURIR", `"kurir": {"rounding": "up", "bands": [{"percent": 45}]}`)
  sheet = """
    {header},min_units,max_units
    Negative,1,10,flat,,,2,3
    Tied,7,10,free,,,2,100
    Rounded,2,12,quarter,kurir,,1,2
    """

  expect keeps(sheet, market, ["--all-dips"]).report() == """
    Negative: target Rp1, ceiling Rp10, orders of 2 to 3 units
      Old price  Rp1  leaves  -Rp4  Rp5 short
      New price  Rp6  leaves   Rp1  on target; charge Rp5 more
      Worst order at the old price: 2 units leave -Rp7
      Worst order at the new price: 2 units leave Rp3

    Tied: target Rp7, ceiling Rp10, orders of 2 to 100 units
      Old price  Rp7  leaves  Rp7  on target
      New price  Rp7  leaves  Rp7  on target; same price
      Worst order at the old price: 2 units leave Rp14
      Worst order at the new price: 2 units leave Rp14

    Rounded: target Rp2, ceiling Rp12, orders of 1 to 2 units
      Old price  Rp2  leaves  Rp0  Rp2 short
      New price  Rp8  leaves  Rp2  on target; charge Rp6 more
      Worst order at the old price: 1 unit leaves Rp0
      Worst order at the new price: 1 unit leaves Rp2
      ! Dip: charging Rp5 leaves Rp1 less than charging Rp4
      ! Dip: charging Rp9 leaves Rp1 less than charging Rp8

    Products priced: 3 of 3. Old prices that fall short: 2.

    """
}

test "bad sizes of order stop the report, with their line and column" {
  (columns, rows, place) = each(
    ("min_units,max_units", "Kopi,70000,100000,food,,,4,3", "line 2: max_units"),
    ("min_units", "Kopi,70000,100000,food,,,0", "line 2: min_units"),
    ("max_units", "Kopi,70000,100000,food,,,101", "line 2: max_units"),
    (
      "max_units",
      "Kopi,70000,500000000000,food,,,2\nTeh,70000,500000000001,food,,,2",
      "line 3: max_units",
    ),
  )

  sheet = "{header},{columns}\n{rows}\n"
  message = keeps(sheet).error(2)
  expect message.starts_with("keeps: products: {place} ")
}

test "the largest order at the largest old price has an exact payout" {
  market = `{"markup_percent": 1000000, "commission": {"a": {"bands": [{"percent": 0.01}]}}}`
  sheet = "{header},min_units\nEmas,999999999999,1,a,,,100"
  report = keeps(sheet, market).report()
  expect report.contains("old price: 100 units leave Rp999.999.989.999.000.000\n")
}

test "with no price, the highest limit on orders that would give one is named" {
  sheet = """
    {header},min_units,max_units
    Kopi Toraja,70000,80000,food,gratis-ongkir,HEMAT10,,3
    Kopi Bali,50000,58000,food,gratis-ongkir,HEMAT10,1,5
    Kopi Bali grosir,50000,58000,food,gratis-ongkir,HEMAT10,3,5
    Permen,400,900,food,,,2,100
    """

  expect keeps(sheet).report() == """
    Kopi Toraja: target Rp70.000, ceiling Rp80.000, orders of 1 to 3 units
      Old price  Rp80.500  leaves  Rp65.848  Rp4.152 short; above the ceiling
      Worst order at the old price: 2 units leave Rp131.696
      No price: Rp4.565 short. The most you can keep within the ceiling is Rp65.435.
      Limiting orders to 1 unit would reach the target.
      ! Dip: charging Rp30.000 to Rp30.500 leaves up to Rp533 less than charging Rp29.900
      ! Dip: charging Rp50.000 to Rp54.400 leaves up to Rp3.663 less than charging Rp49.900
      ! Dip: charging Rp75.000 to Rp76.000 leaves up to Rp881 less than charging Rp74.900

    Kopi Bali: target Rp50.000, ceiling Rp58.000, orders of 1 to 5 units
      Old price  Rp57.500  leaves  Rp47.064  Rp2.936 short
      Worst order at the old price: 3 units leave Rp141.192
      No price: Rp2.524 short. The most you can keep within the ceiling is Rp47.476.
      Limiting orders to 2 units would reach the target.
      ! Dip: charging Rp30.000 to Rp32.700 leaves up to Rp2.286 less than charging Rp29.900
      ! Dip: charging Rp50.000 leaves Rp22 less than charging Rp49.900

    Kopi Bali grosir: target Rp50.000, ceiling Rp58.000, orders of 3 to 5 units
      Old price  Rp57.500  leaves  Rp47.064  Rp2.936 short
      Worst order at the old price: 3 units leave Rp141.192
      No price: Rp2.524 short. The most you can keep within the ceiling is Rp47.476.
      ! Dip: charging Rp10.000 leaves Rp12 less than charging Rp9.900
      ! Dip: charging Rp30.000 to Rp33.000 leaves up to Rp2.494 less than charging Rp29.900
      ! Dip: charging Rp50.000 leaves Rp22 less than charging Rp49.900

    Permen: target Rp400, ceiling Rp900, orders of 2 to 100 units
      Old price  Rp1.000  leaves  Rp332  Rp68 short; above the ceiling
      Worst order at the old price: 2 units leave Rp665
      No price: Rp400 short. The ceiling is below the lowest price that can be listed.

    Products priced: 0 of 4. Old prices that fall short: 4.
    Dips of only Rp1 are left out. --all-dips lists them.

    """
}
