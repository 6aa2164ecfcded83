import ./calendar { clock_text }
import ./flight { Order, floating }
import ./game { expedition_in }
import ./land { Position }
import ./rambles { moments_aloft, usual_seeds }
import ./typing { advice_in, played, reply_to, row_at }
import ./weather { Weather }
import ./winds { advice_for }

const keep_only_the_furs =
  "drop anchor,drop mail,drop gramophone,drop stove,drop theodolite,drop picnic"

type Flown = Int where 0 <= it <= 6

type Little = Int where 0 <= it <= 60

// The flight after an order at the launch, and then some watches without any.
fn drifted(seed: u32, order: Order, watches: Size) -> Flight {
  var now = after_order(Flight.launch(Weather { seed }), order)
  for _ in 0..watches { now = after_watch(now) }
  now
}

// Does as the advice says, and waits for as long as it says. Where it's to lose more than the sand,
// belongings go first, though not the furs. It's none only if the advice gives no order.
fn follow(now: Flight, layer: Layer, advice: Str) -> Flight? {
  var later = copy now
  match advice.words().list() {
    ["just", "wait", ..] => {}
    ["drop", kg, ..] => later.obey(:drop_sand(try kg.to_int()))
    ["vent", volume, ..] => later.obey(:vent(try volume.to_int()))
    ["lose", kg, ..] => {
      target = now.load.kg() - try kg.to_int()
      expect target < now.load.kg() - now.load.sand
      for item in Item.all {
        if item != :furs and later.load.kg() - later.load.sand > target {
          later = after_order(later, :jettison(item))
        }
      }

      rest = later.load.kg() - target
      expect rest <= later.load.sand

      // A belonging can't be split. If too much has gone, the table says how to make up for it.
      if rest < 0 {
        return follow(later, layer, advice_for(later, layer)) else panic("it was given up")
      }

      later.obey(:drop_sand(rest))
    }
    else => return none
  }

  later = after_watch(later)
  if advice.contains("two watches)") { after_watch(later) } else { later }
}

// Whether she's there after so many watches, without meeting the ground that's below her now.
fn is_there_after(now: Flight, layer: Layer, watches: Int) -> Bool {
  var later = copy now
  for _ in 0..4 * watches {
    later = after_hour(later)
    if later.ending is not none or later.height <= now.position.terrain().height { return false }
  }

  later.height / 1000 == Int(layer)
}

// For a distant layer, the end of either watch counts.
fn reaches(now: Flight, layer: Layer) -> Bool {
  any watches in 1..=distance_to(now, layer).watches { is_there_after(now, layer, watches) }
}

// Tries each weight of sand, with her belongings and without, and up to the whole sky's worth of
// gas.
fn can_reach(now: Flight, layer: Layer) -> Bool {
  var bare = copy now
  for item in Item.all {
    if item != :furs { bare = after_order(bare, :jettison(item)) }
  }

  for kg in 0..=now.load.sand {
    if [now, bare].any(start => reaches(after_order(start, :drop_sand(kg)), layer)) { return true }
  }

  any volume in 1..=250 { reaches(after_order(now, :vent(volume)), layer) }
}

// Whether all the sand would leave her balance less than 200 m above the layer's floor or the
// ground.
fn aim_takes_more_than_the_sand(now: Flight, layer: Layer) -> Bool {
  lightest = after_order(now, :drop_sand(now.load.sand))
  lightest.trim().balance_height_after(4 * distance_to(now, layer).watches)
    < max(1000 * Int(layer), now.position.terrain().height) + 200
}

fn check_advice(seed: u32) {
  for moment in moments_aloft(seed) {
    now = moment.flight
    shown = winds.text(moment)
    for layer in Layer.all {
      row = row_at(shown, 1000 * Int(layer))
      expect row.contains(" {(1000 * Int(layer)).with_commas()}-")
      end = follow(now, layer, advice_in(row)) else continue
      match end.ending {
        none => expect end.height / 1000 == Int(layer)
        // The order is chosen by the ground below her, and higher ground is left to its mark.
        some(:grounded) => {
          expect end.position.terrain().height > now.position.terrain().height
          expect row.contains("more than the sand") or row.ends_with(clock_text(end.hour))
        }
        some(:blown_away) => {
          expect row.contains("more than the sand")
            or row.ends_with(" OFF at {clock_text(end.hour)}")
        }
        some(:arrived) => {}
      }
    }
  }
}

fn check_reason(now: Flight, layer: Layer, advice: Str) {
  is_underground = now.position.terrain().height >= 1000 * Int(layer) + 900
  expect (advice == "(the ground is too high)") == is_underground
  expect (advice == "(too cold without furs)") == (layer is :top and not now.load.has(:furs))
  if advice == "(out of reach for now)" { expect not can_reach(now, layer) }
}

// Flies each weight of sand that the row says is too little.
fn check_thrift(now: Flight, layer: Layer, advice: Str) {
  if advice == "(the ground is too high)" or advice == "(too cold without furs)" { return }

  is_short = advice.contains("more than the sand") or aim_takes_more_than_the_sand(now, layer)
  if is_short and not advice.contains("only just") {
    expect every kg in 0..=now.load.sand { not reaches(after_order(now, :drop_sand(kg)), layer) }
  }

  if advice.contains("only just") {
    end = follow(now, layer, advice) else panic("it gives an order")
    expect end.ending is not none or end.height / 1000 == Int(layer)
    named = now.load.sand - end.load.sand
    expect advice.starts_with(if named == 0 { "just wait (" } else { "drop {named} (" })
    expect every kg in 0..named { not reaches(after_order(now, :drop_sand(kg)), layer) }
    if advice.contains("two watches") {
      expect not is_there_after(after_order(now, :drop_sand(named)), layer, 1)
    }
  }
}

test "the advised order ends the watch in that layer" (seed: u32, flown: Flown, layer: Layer) {
  var now = Flight.launch(Weather { seed })
  now.obey(:drop_sand(80))
  for _ in 0..flown { _ = now.fly_watch() }
  (order, count) = match way_to(now, layer) {
    :no_order(watches) => (Order.drop_sand(0), watches)
    :drop(kg, watches) | :only_just(kg, watches) | :lose(kg, watches) =>
      (Order.drop_sand(kg), watches)
    :vent(volume, watches) => (Order.vent(volume), watches)
    :underground | :too_cold | :out_of_reach => panic("the west is low, and the furs are aboard")
  }

  now.obey(order)
  for _ in 0..count { _ = now.fly_watch() }
  if now.ending == :blown_away { return }
  expect layer_at(now.height) == layer
}

test "a layer that's more than a watch away is marked" {
  now = Flight.launch(Weather { seed: 0 })
  expect advice_for(now, :top).ends_with("(takes two watches)")
  expect not advice_for(now, :high).contains("(")
}

test "the top layer is out of reach without furs" {
  var now = Flight.launch(Weather { seed: 1 })
  now.obey(:jettison(:furs))
  expect way_to(now, :top) == :too_cold
  expect way_to(now, :high) is :drop(_, _)
}

test "the printed advice comes true all through a game" { check_advice(each(usual_seeds)) }

test "the printed advice comes true in any weather" (seed: u32) { check_advice(seed) }

test "a layer is ruled out only for a true reason" {
  for moment in moments_aloft(each(usual_seeds)) {
    shown = winds.text(moment)
    for layer in Layer.all {
      check_reason(moment.flight, layer, advice_in(row_at(shown, 1000 * Int(layer))))
    }
  }
}

// Whole games seldom get into the corners, so this puts her there. The chart's middle row has every
// height of ground that matters: the downs, the desert, the hills, the mountains and the peaks.
test "a layer is ruled out only for a true reason over any ground, at any watch" (seed: u32) {
  for east in [400, 1500, 1720, 1820, 1870] {
    position = Position { east, north: 600 }
    for hour in 0..24 by 4 {
      for height in position.terrain().height + 100..4900 by 700 {
        for now in [
          floating(seed, position, height, hour),
          floating(seed, position, height, hour, [:jettison(:furs)]),
        ] {
          for layer in Layer.all { check_reason(now, layer, advice_for(now, layer)) }
        }
      }
    }
  }
}

test "more than the sand is asked for only when no sand would do, all through a game" {
  for moment in moments_aloft(each(usual_seeds)) {
    shown = winds.text(moment)
    for layer in Layer.all {
      check_thrift(moment.flight, layer, advice_in(row_at(shown, 1000 * Int(layer))))
    }
  }
}

test "more than the sand is asked for only when no sand would do, wherever it runs low" (
  seed: u32,
  sand: Little,
  vented: Little,
) {
  for east in [400, 1720, 1870] {
    position = Position { east, north: 600 }
    for hour in 0..24 by 4 {
      for height in position.terrain().height + 100..4900 by 700 {
        level = floating(seed, position, height, hour, [:drop_sand(300 - sand)])
        sinking = after_order(level, :vent(vented))
        for now in [sinking, after_order(sinking, :jettison(:furs))] {
          for layer in Layer.all { check_thrift(now, layer, advice_for(now, layer)) }
        }
      }
    }
  }
}

test "the least sand is named whichever belongings are gone, and with no sand left" (
  seed: u32,
  sand: Little,
  kept: List<Item>,
) {
  for aboard in [kept, [Item.furs], []] {
    orders = Item.all.filter(item => not aboard.has(item)).map(item => Order.jettison(item))
    for left in [0, sand] {
      for hour in 0..24 by 4 {
        for height in 200..4900 by 330 {
          now = floating(seed, land.launch_field, height, hour, orders + [:drop_sand(300 - left)])
          for layer in Layer.all { check_thrift(now, layer, advice_for(now, layer)) }
        }
      }
    }
  }
}

// From these heights, one watch's climb or fall only just reaches a distant layer.
test "every kind of row is true where one watch would do for a distant layer" {
  var one_watch_rows = List<Text>()
  for (height, layer) in [(700, Layer.high), (1700, :top), (3300, :ground), (4300, :low)] {
    for hour in 0..24 by 4 {
      for sand in 0..=160 by 8 {
        level = floating(1, land.launch_field, height, hour, [:drop_sand(300 - sand)])
        for now in [level, after_order(level, :vent(250))] {
          advice = advice_for(now, layer)
          check_reason(now, layer, advice)
          check_thrift(now, layer, advice)
          end = follow(now, layer, advice) else continue
          expect end.ending is none and end.height / 1000 == Int(layer)
          if not advice.contains("two watches") { one_watch_rows.push(advice) }
        }
      }
    }
  }

  for kind in ["drop", "just wait", "lose"] {
    expect one_watch_rows.any(advice => advice.starts_with(kind))
  }
}

test "the gas that's vented at 04:00 leaves her clear of the ground until the sun is up" {
  now = drifted(3, :drop_sand(60), 17)

  // This would leave her balance at 800 m.
  expect follow(now, :ground, "vent 27")?.ending == :grounded
  expect advice_for(now, :ground) == "vent 21"
  expect after_watch(after_order(now, :vent(21))).ending is none
}

test "without the furs, the advice allows for the gas that goes at the ceiling" {
  now = after_order(drifted(2, :drop_sand(100), 2), :jettison(:furs))
  expect after_watch(after_order(now, :drop_sand(9))).height < 3000
  expect advice_for(now, :high) == "drop 23"
  expect after_watch(after_order(now, :drop_sand(23))).height >= 3000
}

test "a climb that takes more than the sand says how long it takes, or that it can't be made" {
  now = after_order(drifted(1, :drop_sand(200), 0), :vent(200))
  expect advice_for(now, :top) == "lose 157 kg (more than the sand, two watches)"
  expect advice_for(after_order(now, :vent(100)), :top) == "(out of reach for now)"
}

test "the advice may take all but the furs and test balloons, even to scrape into the layer" {
  now = after_order(drifted(1, :drop_sand(200), 0), :vent(257))
  expect now.load.droppable_kg() == 207 + 18 + 8
  expect advice_for(now, :top) == "lose 207 kg (more than the sand, two watches)"
  expect advice_for(after_order(now, :vent(5)), :top) == "(out of reach for now)"
}

test "the table doesn't count on test balloons, which the crew won't part with as ballast" {
  var game = played(1, "drop 300,vent 265,test,{keep_only_the_furs},test,drop test balloons")
  expect expedition_in(game).flight.load.test_balloons == 7
  expect game.respond("look").contains("4,000-4,999  SE  35 km/h    (out of reach for now)")
}

test "over the peaks without furs, the table finds the sand that would hold her up until dusk" {
  to_the_peaks =
    "w,t,w,d furs,w,d 16,w,w,w,w,d 39,w,w,d 22,w,v 8,w,d 3,w,t,w,d 29,w,w,d 84,w,w,w,w,w"
  var game = played(1523, to_the_peaks)
  evening = game.respond("look")

  _ = game.respond("drop 76")
  expect game.respond("wait").contains("Height 3,201 m")
  expect evening.contains("3,000-3,999  E   23 km/h    drop 76")
}

test "the table doesn't ask for a belonging when just waiting would do" {
  expect reply_to(1, "drop 300,vent 300,wait").contains("Height 1,072 m")

  shown = reply_to(1, "drop 300,vent 300,look")
  expect row_at(shown, 1000).ends_with("  just wait (only just)")
  expect row_at(shown, 2000).ends_with("  lose 57 kg (more than the sand)")
}

test "the table names the least sand that would scrape into a distant layer" {
  expect reply_to(1, "drop 150,vent 150,drop 147,wait,wait").contains("Height 4,017 m")

  shown = reply_to(1, "drop 150,vent 150,look")
  expect row_at(shown, 4000).ends_with("  drop 147 (only just, two watches)")
  expect row_at(shown, 3000).ends_with("  drop 105")
}

test "sand that has her in a distant layer after one watch counts, though she then sinks out" {
  expect reply_to(1, "drop 175,vent 148,wait,drop 120,wait").contains("Height 4,017 m")
  expect row_at(reply_to(1, "drop 175,vent 148,wait"), 4000).ends_with("  drop 120 (only just)")
}

test "a distant layer's row names one watch when that takes less sand than two" {
  expect row_at(reply_to(1, "drop 150,vent 125,wait"), 4000).ends_with("  drop 121 (only just)")
}

test "a distant layer isn't out of reach if losing belongings would end this watch there" {
  shown = reply_to(1, "drop 285,vent 254,wait")
  expect row_at(shown, 4000).ends_with("  lose 117 kg (more than the sand)")
  expect row_at(shown, 3000).ends_with("  lose 77 kg (more than the sand)")
  expect row_at(reply_to(1, "drop 300,vent 300,look"), 4000).ends_with("  (out of reach for now)")
}

test "with only the furs left, the table names the least sand and not all of it" {
  shown = reply_to(1, "{keep_only_the_furs},drop 243,vent 350,look")
  expect row_at(shown, 2000).ends_with("  drop 48 (only just)")
  expect row_at(shown, 1000).ends_with("  drop 8")
}

test "with only the furs left, and little sand or none, just waiting may only just do" {
  orders = each("drop 295,vent 402", "drop 300,vent 407")
  shown = reply_to(1, "{keep_only_the_furs},{orders},look")
  expect row_at(shown, 1000).ends_with("  just wait (only just)")
}

test "a loss that ends this watch in a distant layer may be all that she can spare, but no more" {
  noon = "drop 285,vent 259,wait"
  expect row_at(reply_to(1, noon), 4000).ends_with("  lose 122 kg (more than the sand)")
  expect row_at(reply_to(1, "drop 285,vent 260,wait"), 4000).ends_with("  (out of reach for now)")

  expect reply_to(1, noon).contains("Load 817 kg, with 15 kg of sand")
  stripped = reply_to(1, "{noon},drop 15,{keep_only_the_furs},wait")
  expect stripped.contains("Height 4,004 m") and stripped.contains("Load 695 kg")
}
