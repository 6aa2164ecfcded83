// Reads what the player types.
import ./course { Step }
import ./flight { Order }
import ./load { Item }

// How many watches one `wait` may ask for.
pub type WaitCount = Int where 1 <= it <= 6

pub type Command =
  | order(Order)
  | wait(WaitCount)
  | plot(List<Step>)
  | look
  | load
  | log
  | map
  | help
  | quit

pub table Mistake | message: Str {
  unknown         | "The crew doesn't know that order. Type help for the list."
  drop_what       | "Drop what? Give whole kilograms of sand (drop 10) or a thing (drop anchor)."
  vent_how_much   | "Vent how much? Give whole cubic metres (vent 10)."
  wait_how_long   | "Wait how long? Give 1 to 6 watches (wait 3)."
  not_a_plan      | "A plan is drop, vent and wait, with commas between (plot drop 10, wait, vent 5)."
}

pub fn parse(line: Str) -> Command {
  lower = line.lower_ascii()
  words = words_of(lower)
  if words is ["plot" | "p", ..] { return :plot(parse_plan(words[1..])) }
  parse_single(words)
}

fn words_of(text: Str) -> List<Str> { text.words().filter(word => word != "the") }

fn parse_plan(words: [Str]) -> List<Step> {
  if words.is_empty() { return [] }
  words.join(" ").split(',').map(parse_step)
}

fn parse_step(text: Str) -> Step {
  words = words_of(text)
  given = parse_single(words) catch _ { fail Mistake.not_a_plan }
  match given {
    :order(order) if order is not :release_test_balloon => :order(order)
    :wait(_) if words.size == 1 => :wait  // In a plan it takes no count, not even 1.
    else => fail Mistake.not_a_plan
  }
}

// Reads any command but a plot, so that plans can't nest.
fn parse_single(words: [Str]) -> Command {
  match words {
    ["drop" | "d", ..] => :order(parse_drop(words[1..]) else fail Mistake.drop_what)
    ["vent" | "v", volume] | ["vent" | "v", volume, "m3"] => {
      :order(:vent(parse_amount(volume) else fail Mistake.vent_how_much))
    }
    ["vent" | "v", ..] => fail Mistake.vent_how_much
    ["test" | "t"] => :order(:release_test_balloon)
    ["wait" | "w", ..] => :wait(parse_wait_count(words[1..]) else fail Mistake.wait_how_long)
    ["look" | "l"] => :look
    ["load"] => :load
    ["log"] => :log
    ["map" | "m"] => :map
    ["help" | "h" | "?"] => :help
    ["quit"] => :quit
    else => fail Mistake.unknown
  }
}

fn parse_drop(words: [Str]) -> Order? {
  name = words.join(" ")
  if Item.all.first_where(item => is_called(item, name)) is some(item) { return :jettison(item) }

  match words {
    [kg] | [kg, "kg" | "sand"] | ["sand", kg] => :drop_sand(try parse_amount(kg))
    else => none
  }
}

// The picnic basket answers to "picnic", "basket" and "picnic basket".
fn is_called(item: Item, name: Str) -> Bool {
  item.name == name or item.title == name or item.title.words().has(name)
}

fn parse_wait_count(words: [Str]) -> WaitCount? {
  match words {
    [] => 1
    [count] => WaitCount.of(try parse_amount(count))
    else => none
  }
}

fn parse_amount(word: Str) -> Size? {
  amount = try word.parse_digits(10)
  if amount == 0 { none } else { Size.of(amount) }
}
