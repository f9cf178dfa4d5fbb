test "the old shortcut is reached with its arguments in order" {
  expect Legacy.suggest_price(10_001, 15, price_step: 100, min_price: 950) == 11_600
}
