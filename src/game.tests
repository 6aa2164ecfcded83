// Orders and their replies. The table, long waits, the ceiling, help and the endings are each
// tested in files of their own.
import ./load { Item }
import ./rambles { moments_aloft, usual_seeds }
import ./typing { played, reply_to }

// A game that has got as far as this, for tests outside this module.
pub fn game_at(moment: Expedition) -> Game { Game { expedition: moment } }

pub fn expedition_in(game: Game) -> read Expedition { game.expedition }

type Amount = Int where 1 <= it <= 120

// `wait_again` is a second `wait`, so that generated games fly twice as often between their orders.
type Step = drop(Amount) | jettison(Item) | vent(Amount) | release | wait | wait_again | say(Text)

fn Step.line(self) -> Text {
  match self {
    :drop(kg) => "drop {kg}"
    :jettison(item) => "drop {item.name}"
    :vent(volume) => "vent {volume}"
    :release => "test"
    :wait | :wait_again => "wait"
    :say(text) => text
  }
}

// Reads the number out of a line such as "  wicker car   85 kg".
fn listed_kg(line: Str) -> Int {
  [.., kg, "kg"] = line.words().list() else panic("not a line of the load")
  kg.replace(",", "").to_int() else panic("not a weight")
}

test "the printed load adds up, and is lighter by just what went over" (
  seed: u32,
  steps: List<Step>,
) {
  var game = Game(seed), expected = 1102
  for step in steps {
    reply = game.respond(step.line())
    if game.is_over() { return }
    if reply.starts_with("You pour") { expected -= listed_kg(reply.cut_text(" of sand").0) }
    if step is :jettison(item) and not reply.contains("already") { expected -= item.kg }
    if reply.starts_with("A test balloon wobbles") { expected -= 1 }
    if step is :say(_) { expected = game.expedition.flight.load.kg() }

    weights = game.respond("load").lines().map(listed_kg)
    expect weights.last() == expected
    expect weights[..weights.size - 1].sum() == expected
  }
}

test "the evening report warns just when the night would end the flight" (
  seed: u32,
  dropped: Amount,
) {
  var game = Game(seed)
  _ = game.respond("drop {dropped}")
  while not game.is_over() {
    shown = game.respond("wait")
    if not shown.contains("16:00: the evening watch") { continue }

    var night = copy game
    for _ in 0..4 {
      if not night.is_over() { _ = night.respond("wait") }
    }

    is_lost = night.expedition.flight.ending is some(:grounded | :blown_away)
    expect shown.contains("WARNING") == is_lost
    expect shown.contains("The cooling won't bring her down") == not is_lost
  }
}

test "each reply describes the flight as it is after the line, and not as it was" {
  for moment in moments_aloft(each(usual_seeds[..12])) {
    var game = Game { expedition: moment }
    expect game.respond("look") == report.status(moment)
    expect game.respond("load") == report.load_list(moment.flight.load)
    expect game.respond("log") == logbook.text(moment)
    expect game.respond("map") == map.text(moment)

    vented = game.respond("vent 12")
    now = game.expedition.flight
    expect vented
      == "Bram hauls on the valve line, and 12 m3 of gas sighs out.\n"
        + report.stores(now)
        + report.outlook(now)

    flown = game.respond("wait")
    if not game.is_over() {
      expect flown.ends_with(report.status(game.expedition) + prompt)
    }
  }
}

test "every kind of order that's carried out is followed by the new outlook" {
  line = each("drop 9", "drop stove", "vent 9", "test")
  var game = played(1, "drop 20,wait,wait,vent 80")
  reply = game.respond(line)
  expect reply.contains("WARNING") and reply.ends_with(report.outlook(game.expedition.flight))
}

test "an order given after the evening report brings its own warning" {
  var game = played(1, "drop 20,wait")
  expect not game.respond("wait").contains("WARNING")
  expect game.respond("vent 55").contains("WARNING: The night's cooling will bring her down")
  expect not game.respond("drop 55").contains("WARNING")
}

test "sand that only puts off the night's cooling isn't said to prevent it" {
  var game = Game(13)
  _ = game.respond("vent 47")
  noon = game.respond("wait")
  expect noon.contains("The night's cooling will bring her down in the Barley Downs at 18:00.")

  _ = game.respond("drop 19")
  evening = game.respond("wait")
  expect evening.contains("The night's cooling will bring her down in the Barley Downs at 21:00.")
  expect noon.contains("Dropping 19 kg of sand would keep her safe until 20:00.")
}

test "an order that can't be carried out spends nothing" {
  (line, reply) = each(
    ("drop 301", "You have 300 kg of sand."),
    ("vent 1146", "The envelope holds only 1,145 m3."),
    ("drop -5", "Drop what?"),
    ("fly to the moon", "The crew doesn't know"),
  )
  var game = Game(1)
  expect game.respond(line).starts_with(reply)
  expect game.expedition.flight == Game(1).expedition.flight
}

test "a refusal names what's left by then" {
  expect reply_to(1, "drop 40,drop 261")
    == "You have 260 kg of sand. Type load to see what else could go.\n"
  expect reply_to(1, "wait,vent 5,vent 1139") == "The envelope holds only 1,138 m3.\n"
}

test "a belonging goes overboard once, by whichever name it's called" {
  var game = Game(1)
  reply = game.respond("drop basket")
  expect reply.starts_with(
    "The picnic basket finally goes overboard, with the plum cake still uncut."
  )
  expect reply.contains("Load 1,088 kg")
  expect game.respond("drop picnic") == "You have already dropped the picnic basket.\n"
}

test "a test balloon isn't spent on winds that are known" {
  var game = Game(1)
  expect game.opening().count("km/h") == 1
  expect game.respond("test").count("km/h") == 5
  expect game.respond("test") == story.nothing_to_learn
  expect game.expedition.flight.load.test_balloons == 7
}

test "with no test balloons left, the crew isn't told that it keeps one" {
  var expedition = Expedition.start(1)
  for _ in 0..8 { expedition.obey(:release_test_balloon) }
  var game = Game { expedition }
  expect game.respond("test") == "The test balloons are all gone.\n"
}
