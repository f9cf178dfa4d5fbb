fn with_bands(bands: Str) -> Marketplace {
  parse(`{"markup_percent": 15, "commission": {"food": {"bands": BANDS}}}`.replace("BANDS", bands))
}

test "what's left out takes its default" {
  market = with_bands(`[{"percent": 6.25}]`)
  expect market.min_price == 1 and market.price_step == 1
  expect market.commission.get("food")
    == Fee { bands: [fees.Band { percent: 6.25 }], rounding: :nearest }
}

test "bands that are missing, out of order or out of range are refused" {
  bands = each(
    `[]`,
    `[{"start": 1}]`,
    `[{}, {"start": 9}, {"start": 5}]`,
    `[{}, {"start": 9}, {"start": 9}]`,
    `[{"percent": 100.01}]`,
    `[{"percent": 2.125}]`,
    `[{"flat": -1}]`,
    `[{"precent": 5}]`,
    `[{"percent": 5, "percent": 6}]`,
  )

  expect with_bands(bands) fails json.Error { .. }
}

test "an amount with a thousands mark isn't taken for a small one" {
  expect with_bands(`[{"cap": 10.000}]`) fails json.Error { .. }
}
