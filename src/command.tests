expect parse("drop 10") == :order(:drop_sand(10))
expect parse("  D 10 kg ") == :order(:drop_sand(10))
expect parse("drop the Picnic Basket") == :order(:jettison(:picnic))
expect parse("drop basket") == :order(:jettison(:picnic))
expect parse("v 7") == :order(:vent(7))
expect parse("w") == :wait(1)
expect parse(" W  03 ") == :wait(3)
expect parse("wait3") fails Mistake.unknown
expect parse("drop crew") fails Mistake.drop_what

test "each item answers to the name that the load lists" (item: Item) {
  expect parse("drop {item.title}") == :order(:jettison(item))
}

test "an amount is a whole number above zero" {
  amount = each("", "0", "-5", "+5", "2.5", "ten", "5 5", "99999999999999999999999")
  expect parse("drop {amount}") fails Mistake.drop_what
  expect parse("vent {amount}") fails Mistake.vent_how_much
}

test "an amount is read as it's typed, however the order is worded" (number: u32) {
  amount = Int(number) + 1
  for line in ["drop {amount}", "d {amount} kg", "drop {amount} sand", "drop sand {amount}"] {
    expect parse(line) == :order(:drop_sand(amount))
  }

  for line in ["vent {amount}", "v {amount}", "vent {amount} m3"] {
    expect parse(line) == :order(:vent(amount))
  }
}

test "a wait takes a count from 1 to 6" {
  count = each(1..=6)
  expect parse("{each("wait", "w")} {count}") == :wait(count)
}

test "a wait takes nothing else" {
  rest = each("0", "7", "-1", "+1", "two", "1.5", "2 3", "2 m3", "2,", "99999999999999999999999")
  expect parse("{each("wait", "w")} {rest}") fails Mistake.wait_how_long
}

test parse {
  "test" => :order(:release_test_balloon)
  "t"    => :order(:release_test_balloon)
  "wait" => :wait(1)
  "look" => :look
  "l"    => :look
  "load" => :load
  "log"  => :log
  "map"  => :map
  "m"    => :map
  "help" => :help
  "h"    => :help
  "?"    => :help
  "quit" => :quit
}

test "a plan may have no steps" { expect parse(each("plot", " P ")) == :plot([]) }

test "a step takes any form that's accepted on its own" {
  line = each("d 5", "DROP 5 kg", "drop sand 5", "drop 5 sand", "d the picnic basket", "v 5 m3")
  :order(order) = parse(line) else panic("it's an order")
  expect parse("p {line}, w ,the wait,\t{line}")
    == :plot([:order(order), :wait, :wait, :order(order)])
}

test "a plan has only drops, vents and waits" {
  step = each("", "the", "t", "look", "quit", "plot", "p w", "drop", "vent 0", "w w", "drop 1,000")
  expect parse(each("plot {step}, wait", "plot wait, {step}")) fails Mistake.not_a_plan
}

test "a plan's wait takes no count" {
  step = each("wait 1", "w 1", "wait 2", "wait 7", "wait two")
  expect parse(each("plot {step}", "plot drop 5, {step}, wait")) fails Mistake.not_a_plan
}
