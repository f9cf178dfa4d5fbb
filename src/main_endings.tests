// The whole program, with --ending.
import ./main { keeps }
import ./sheets { header }

test "a tag price follows each new price" {
  sheet = """
    {header}
    Keripik tempe,8000,15000,food,,
    Kemeja batik,88000,125000,fashion,gratis-ongkir,
    Kursi rotan,900000,1000000,furniture,gratis-ongkir,HEMAT10
    Kopi Gayo 1 kg,140000,160000,food,gratis-ongkir,HEMAT10
    """

  expect keeps(sheet, flags: ["--ending", "900"]).report() == """
    Keripik tempe: target Rp8.000, ceiling Rp15.000
      Old price  Rp9.200  leaves  Rp7.559  Rp441 short
      New price  Rp9.700  leaves  Rp8.038  Rp38 over; charge Rp500 more
      Tag price  Rp9.900  leaves  Rp8.229  Rp229 over; charge Rp700 more

    Kemeja batik: target Rp88.000, ceiling Rp125.000
      Old price  Rp101.200  leaves  Rp87.806  Rp194 short; in a dip
      New price   Rp98.100  leaves  Rp88.021  Rp21 over; charge Rp3.100 less
      Tag price   Rp98.900  leaves  Rp88.749  Rp749 over; charge Rp2.300 less
      ! Dip: charging Rp30.000 to Rp31.200 leaves up to Rp1.105 less than charging Rp29.900
      ! Dip: charging Rp100.000 to Rp103.300 leaves up to Rp2.909 less than charging Rp99.900

    Kursi rotan: target Rp900.000, ceiling Rp1.000.000
      Old price  Rp1.035.000  leaves  Rp963.750  Rp63.750 over; above the ceiling
      New price    Rp971.300  leaves  Rp900.050  Rp50 over; charge Rp63.700 less
      Tag price    Rp971.900  leaves  Rp900.650  Rp650 over; charge Rp63.100 less
      ! Dip: charging Rp30.000 to Rp31.200 leaves up to Rp1.106 less than charging Rp29.900
      ! Dip: charging Rp150.000 to Rp166.500 leaves up to Rp13.335 less than charging Rp149.900

    Kopi Gayo 1 kg: target Rp140.000, ceiling Rp160.000
      Old price  Rp161.000  leaves  Rp131.696  Rp8.304 short; above the ceiling
      No price: Rp3.717 short. The most you can keep within the ceiling is Rp136.283.
      ! Dip: charging Rp30.000 to Rp31.200 leaves up to Rp1.104 less than charging Rp29.900
      ! Dip: charging Rp150.000 to Rp160.000 leaves up to Rp13.671 less than charging Rp149.900

    Products priced: 3 of 4. Old prices that fall short: 3.
    Dips of only Rp1 are left out. --all-dips lists them.

    """
}

test "a new price that has the ending is its own tag price" {
  sheet = """
    {header}
    Sambal roa,20630,29000,food,,
    Teh melati,18174,29000,food,,
    """

  expect keeps(sheet, flags: ["--ending", "900"]).report() == """
    Sambal roa: target Rp20.630, ceiling Rp29.000
      Old price  Rp23.800  leaves  Rp21.538  Rp908 over
      New price  Rp22.900  leaves  Rp20.677  Rp47 over; charge Rp900 less
      Tag price  Rp22.900  leaves  Rp20.677  Rp47 over; charge Rp900 less

    Teh melati: target Rp18.174, ceiling Rp29.000
      Old price  Rp21.000  leaves  Rp18.857  Rp683 over
      New price  Rp20.300  leaves  Rp18.187  Rp13 over; charge Rp700 less
      Tag price  Rp20.900  leaves  Rp18.762  Rp588 over; charge Rp100 less

    Products priced: 2 of 2. Old prices that fall short: 0.
    Dips of only Rp1 are left out. --all-dips lists them.

    """
}

test "the worst order at the tag price follows the new price's" {
  sheet = """
    {header},min_units,max_units
    Kopi Toraja,70000,100000,food,gratis-ongkir,HEMAT10,,3
    Kopi Bali,50000,58000,food,gratis-ongkir,HEMAT10,1,5
    """

  expect keeps(sheet, flags: ["--ending", "9900"]).report() == """
    Kopi Toraja: target Rp70.000, ceiling Rp100.000, orders of 1 to 3 units
      Old price  Rp80.500  leaves  Rp65.848  Rp4.152 short
      New price  Rp85.600  leaves  Rp70.059  Rp59 over; charge Rp5.100 more
      Tag price  Rp89.900  leaves  Rp73.610  Rp3.610 over; charge Rp9.400 more
      Worst order at the old price: 2 units leave Rp131.696
      Worst order at the new price: 2 units leave Rp140.118
      Worst order at the tag price: 2 units leave Rp147.220
      ! Dip: charging Rp30.000 to Rp30.500 leaves up to Rp533 less than charging Rp29.900
      ! Dip: charging Rp50.000 to Rp54.400 leaves up to Rp3.663 less than charging Rp49.900
      ! Dip: charging Rp75.000 to Rp76.000 leaves up to Rp881 less than charging Rp74.900

    Kopi Bali: target Rp50.000, ceiling Rp58.000, orders of 1 to 5 units
      Old price  Rp57.500  leaves  Rp47.064  Rp2.936 short
      Worst order at the old price: 3 units leave Rp141.192
      No price: Rp2.524 short. The most you can keep within the ceiling is Rp47.476.
      Limiting orders to 2 units would reach the target.
      ! Dip: charging Rp30.000 to Rp32.700 leaves up to Rp2.286 less than charging Rp29.900
      ! Dip: charging Rp50.000 leaves Rp22 less than charging Rp49.900

    Products priced: 1 of 2. Old prices that fall short: 2.
    Dips of only Rp1 are left out. --all-dips lists them.

    """
}

test "an ending's leading zeros count, and a wider tag price lines up" {
  sheet = """
    {header}
    Keripik tempe,8000,15000,food,,
    Rendang,9000,15000,food,,
    """

  expect keeps(sheet, flags: ["--ending", "000"]).report() == """
    Keripik tempe: target Rp8.000, ceiling Rp15.000
      Old price   Rp9.200  leaves  Rp7.559  Rp441 short
      New price   Rp9.700  leaves  Rp8.038  Rp38 over; charge Rp500 more
      Tag price  Rp10.000  leaves  Rp8.325  Rp325 over; charge Rp800 more

    Rendang: target Rp9.000, ceiling Rp15.000
      Old price  Rp10.400  leaves  Rp8.708  Rp292 short
      New price  Rp10.800  leaves  Rp9.091  Rp91 over; charge Rp400 more
      Tag price  Rp11.000  leaves  Rp9.282  Rp282 over; charge Rp600 more

    Products priced: 2 of 2. Old prices that fall short: 2.
    Dips of only Rp1 are left out. --all-dips lists them.

    """
}

test "--ending can be used with --all-dips" {
  market =
    `{"markup_percent": 10, "commission": {"food": {"bands": [{"percent": 5, "flat": 500}]}}}`
  sheet = """
    {header}
    Kerupuk,12000,20000,food,,
    """

  expect keeps(sheet, market, ["--all-dips", "--ending", "99"]).report() == """
    Kerupuk: target Rp12.000, ceiling Rp20.000
      Old price  Rp13.200  leaves  Rp12.040  Rp40 over
      New price  Rp13.158  leaves  Rp12.000  on target; charge Rp42 less
      Tag price  Rp13.199  leaves  Rp12.039  Rp39 over; charge Rp1 less

    Products priced: 1 of 1. Old prices that fall short: 0.

    """
}

test "a bad ending stops the report, and names the option" {
  digits = each("9.900", "1234567", "", "-900", "+900", "Rp900")
  message = keeps("{header}\nKeripik tempe,8000,15000,food,,", flags: ["--ending", digits]).error(2)
  expect message == "keeps: --ending must be one to six plain digits, as in 900 (see --help)"
}

test "a tag price never falls short in a dip, or goes above the ceiling" {
  rows = "Batik,89000,125000,fashion,gratis-ongkir,\nLurik,89000,102900,fashion,gratis-ongkir,"
  expect keeps("{header}\n{rows}", flags: ["--ending", "000"]).report() == """
    Batik: target Rp89.000, ceiling Rp125.000
      Old price  Rp102.400  leaves  Rp88.862  Rp138 short; in a dip
      New price   Rp99.200  leaves  Rp89.022  Rp22 over; charge Rp3.200 less
      Tag price  Rp103.000  leaves  Rp89.390  Rp390 over; charge Rp600 more
      ! Dip: charging Rp30.000 to Rp31.200 leaves up to Rp1.105 less than charging Rp29.900
      ! Dip: charging Rp100.000 to Rp103.300 leaves up to Rp2.909 less than charging Rp99.900

    Lurik: target Rp89.000, ceiling Rp102.900
      Old price  Rp102.400  leaves  Rp88.862  Rp138 short; in a dip
      New price   Rp99.200  leaves  Rp89.022  Rp22 over; charge Rp3.200 less
      ! Dip: charging Rp30.000 to Rp31.200 leaves up to Rp1.105 less than charging Rp29.900
      ! Dip: charging Rp100.000 to Rp102.900 leaves up to Rp2.909 less than charging Rp99.900

    Products priced: 2 of 2. Old prices that fall short: 2.
    Dips of only Rp1 are left out. --all-dips lists them.

    """
}

test "an ending that the price step rules out leaves the report as it was" {
  sheet = "{header},max_units\nKopi,70000,100000,food,,,3"
  expect keeps(sheet, flags: ["--ending", "99"]).report() == keeps(sheet).report()
}

test "the last ending is the one that's read, and a tag price in a dip has no warning" {
  sheet = """
    {header}
    Batik,89000,125000,fashion,gratis-ongkir,
    Lurik,89000,109900,fashion,gratis-ongkir,
    Tenun,86000,125000,fashion,gratis-ongkir,
    """

  expect keeps(sheet, flags: ["--ending", "900", "--ending", "0000"]).report() == """
    Batik: target Rp89.000, ceiling Rp125.000
      Old price  Rp102.400  leaves  Rp88.862  Rp138 short; in a dip
      New price   Rp99.200  leaves  Rp89.022  Rp22 over; charge Rp3.200 less
      Tag price  Rp110.000  leaves  Rp95.550  Rp6.550 over; charge Rp7.600 more
      ! Dip: charging Rp30.000 to Rp31.200 leaves up to Rp1.105 less than charging Rp29.900
      ! Dip: charging Rp100.000 to Rp103.300 leaves up to Rp2.909 less than charging Rp99.900

    Lurik: target Rp89.000, ceiling Rp109.900
      Old price  Rp102.400  leaves  Rp88.862  Rp138 short; in a dip
      New price   Rp99.200  leaves  Rp89.022  Rp22 over; charge Rp3.200 less
      ! Dip: charging Rp30.000 to Rp31.200 leaves up to Rp1.105 less than charging Rp29.900
      ! Dip: charging Rp100.000 to Rp103.300 leaves up to Rp2.909 less than charging Rp99.900

    Tenun: target Rp86.000, ceiling Rp125.000
      Old price   Rp98.900  leaves  Rp88.749  Rp2.749 over
      New price   Rp95.900  leaves  Rp86.019  Rp19 over; charge Rp3.000 less
      Tag price  Rp100.000  leaves  Rp86.750  Rp750 over; charge Rp1.100 more
      ! Dip: charging Rp30.000 to Rp31.200 leaves up to Rp1.105 less than charging Rp29.900
      ! Dip: charging Rp100.000 to Rp103.300 leaves up to Rp2.909 less than charging Rp99.900

    Products priced: 3 of 3. Old prices that fall short: 2.
    Dips of only Rp1 are left out. --all-dips lists them.

    """
}

test "a tag price keeps to a step of Rp300, and a product with no price gets none" {
  market = `{"markup_percent": 12.5, "min_price": 1000, "price_step": 300, CRAFT, POTONG}`
    .replace("CRAFT", `"commission": {"craft": {"rounding": "down", "bands": [BAND]}}`)
    .replace("BAND", `{"percent": 7.77, "cap": 700, "flat": 250}`)
    .replace("POTONG", `"vouchers": {"POTONG": {"flat": 5000}}`)
  sheet = """
    {header}
    Gantungan,500,3000,craft,,POTONG
    Gelang,4000,20000,craft,,
    Tas,9000,20000,craft,,POTONG
    Contoh,0,1100,craft,,
    """

  expect keeps(sheet, market, ["--ending", "900"]).report() == """
    Gantungan: target Rp500, ceiling Rp3.000
      Old price  Rp1.200  leaves  -Rp250  Rp750 short
      No price: Rp750 short. The most you can keep within the ceiling is -Rp250.

    Gelang: target Rp4.000, ceiling Rp20.000
      Old price  Rp4.500  leaves  Rp3.901  Rp99 short
      New price  Rp4.800  leaves  Rp4.178  Rp178 over; charge Rp300 more
      Tag price  Rp6.900  leaves  Rp6.114  Rp2.114 over; charge Rp2.400 more

    Tas: target Rp9.000, ceiling Rp20.000
      Old price  Rp10.200  leaves  Rp4.546  Rp4.454 short
      New price  Rp15.000  leaves  Rp9.050  Rp50 over; charge Rp4.800 more
      Tag price  Rp15.900  leaves  Rp9.950  Rp950 over; charge Rp5.700 more

    Contoh: target Rp0, ceiling Rp1.100
      Old price  Rp1.200  leaves  Rp857  Rp857 over; above the ceiling
      No price: Rp0 short. The ceiling is below the lowest price that can be listed.

    Products priced: 2 of 4. Old prices that fall short: 3.
    Dips of only Rp1 are left out. --all-dips lists them.

    """
}
