// Reads what the player types.
import ./flight { Order }
import ./load { Item }

pub type Command = order(Order) | wait | look | load | log | map | help | quit

pub table Mistake | message: Str {
  unknown         | "The crew doesn't know that order. Type help for the list."
  drop_what       | "Drop what? Give whole kilograms of sand (drop 10) or a thing (drop anchor)."
  vent_how_much   | "Vent how much? Give whole cubic metres (vent 10)."
}

pub fn parse(line: Str) -> Command {
  lower = line.lower_ascii()
  words = lower.words().filter(word => word != "the")
  match words {
    ["drop" | "d", ..] => :order(parse_drop(words[1..]) else fail Mistake.drop_what)
    ["vent" | "v", volume] | ["vent" | "v", volume, "m3"] => {
      :order(:vent(parse_amount(volume) else fail Mistake.vent_how_much))
    }
    ["vent" | "v", ..] => fail Mistake.vent_how_much
    ["test" | "t"] => :order(:release_test_balloon)
    ["wait" | "w"] => :wait
    ["look" | "l"] => :look
    ["load"] => :load
    ["log"] => :log
    ["map" | "m"] => :map
    ["help" | "h" | "?"] => :help
    ["quit"] => :quit
    else => fail Mistake.unknown
  }
}

fn parse_drop(words: [Str]) -> Order? {
  name = words.join(" ")
  if Item.all.first_where(item => is_called(item, name)) is some(item) { return :jettison(item) }

  match words {
    [kg] | [kg, "kg" | "sand"] | ["sand", kg] => :drop_sand(try parse_amount(kg))
    else => none
  }
}

// The picnic basket answers to "picnic", "basket" and "picnic basket".
fn is_called(item: Item, name: Str) -> Bool {
  item.name == name or item.title == name or item.title.words().has(name)
}

fn parse_amount(word: Str) -> Size? {
  amount = try word.parse_digits(10)
  if amount == 0 { none } else { Size.of(amount) }
}
