{
  "markup_percent": 15,
  "min_price": 1000,
  "price_step": 100,
  "commission": {
    "fashion": {
      "bands": [
        { "start": 0, "percent": 5, "flat": 1250 },
        { "start": 100000, "percent": 8, "flat": 1250 }
      ]
    },
    "food": { "bands": [{ "percent": 4.25, "flat": 1250 }] },
    "furniture": { "bands": [{ "percent": 6.5, "cap": 40000, "flat": 1250 }] }
  },
  "shipping": {
    "gratis-ongkir": {
      "rounding": "up",
      "bands": [{ "start": 0 }, { "start": 30000, "percent": 4, "cap": 10000 }]
    }
  },
  "vouchers": {
    "HEMAT10": { "min_spend": 150000, "percent": 10, "cap": 20000 }
  }
}
