expect parse("drop 10") == :order(:drop_sand(10))
expect parse("  D 10 kg ") == :order(:drop_sand(10))
expect parse("drop the Picnic Basket") == :order(:jettison(:picnic))
expect parse("drop basket") == :order(:jettison(:picnic))
expect parse("v 7") == :order(:vent(7))
expect parse("w") == :wait
expect parse("wait 3") fails Mistake.unknown
expect parse("drop crew") fails Mistake.drop_what

test "each item answers to the name that the load lists" (item: Item) {
  expect parse("drop {item.title}") == :order(:jettison(item))
}

test "an amount is a whole number above zero" {
  amount = each("", "0", "-5", "+5", "2.5", "ten", "5 5", "99999999999999999999999")
  expect parse("drop {amount}") fails Mistake.drop_what
  expect parse("vent {amount}") fails Mistake.vent_how_much
}
