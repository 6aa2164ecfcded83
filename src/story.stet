// The expedition's prose.
import ./expedition { Expedition }
import ./flight { Ending, Flight, Order }
import ./land { Terrain }
import ./load { Item }
import ./score
import ./shortage { Shortage }
import ./words { metres, paragraph }

pub fn opening(seed: u32) -> Text {
  """
    ACROSS BY BALLOON (weather no. {seed})

    Nobody has crossed Orrowen by air. You mean to, in the Perseverance, with
    Ottoline Marsh to navigate and old Bram Tully to work the valve. A brass band
    is waiting at Port Aurel, on the Amber Coast, 2,800 km to the east.

    She has no rudder. Each layer of air blows its own way, so you steer by
    rising and sinking. To rise you drop weight, to sink you vent gas, and you
    will never see either again. The ropes are off.

    """
}

pub const help = """
  drop 10       drop 10 kg of sand; each kilogram lifts her 20 m
  drop anchor   throw something else overboard
  vent 10       let out 10 m3 of gas; each sinks her about 20 m
  test          release a test balloon, to learn the winds above you
  wait          fly the watch, which is four hours
  wait 3        fly three watches, or any number from 1 to 6
  plot          try a plan on paper, as in plot drop 10, wait, vent 5
  look, load    show where you are, or all that she carries
  map, log      show the chart and its mountains, or read the log
  quit          give up the expedition

  Orders take no time, so give as many as you like before you wait. The sun
  lifts her by day, the night lets her down, and a little gas always seeps away.
  The winds hold for about a day, and then all change. One of them always blows
  east. Reach the Amber Coast without touching the ground. The letters d, v, t,
  w, p, l and m are short for drop, vent, test, wait, plot, look and map.

  A long wait gives all the news, and just the last report. It ends early if
  the flight does. If it began with no warning, it stops as soon as there's one.

  A plot spends nothing. Its plan is any drops, vents and waits, with commas
  between, and after those she goes on waiting. An x on its chart is her place
  after each hour. It stops at a wind that you don't know, or when they turn.
  A wait in a plan takes no count.

  Her ceiling is 4,900 m, or 3,500 m without the furs. Gas is lost there, since
  Bram must vent whatever would lift her higher. Test balloons aren't ballast:
  the crew won't drop one, or release one that would show nothing new.

  You score for distance, for wonders seen (pass within 100 km, best by day),
  for belongings kept, and for landing within 100 km of Port Aurel.

  """

pub const nothing_to_learn = "A test balloon would show you nothing new, so you keep it.\n"

pub const abandoned = "You pull the rip line, and leave Orrowen for somebody else to cross.\n"

table farewell(item: Item) -> Text {
  :anchor     => "The anchor goes over. Landing is now a problem for another day."
  :mail       => "The mailbag bursts, and four thousand letters set out on their own."
  :gramophone => "Bram winds the gramophone first. You can hear the waltz for a long way down."
  :stove      => "The spirit stove goes over. There will be no more tea."
  :furs       => "The furs flap away like bears. Nobody can now stand the cold above 3,500 m."
  :theodolite => "Ottoline drops her theodolite without a word. By eye, she can follow a test "
    + "balloon only into the next layer."
  :picnic     => "The picnic basket finally goes overboard, with the plum cake still uncut."
}

pub fn order_done(order: Order) -> Text {
  paragraph(match order {
    :drop_sand(kg) => "You pour {kg} kg of sand over the side."
    :jettison(item) => farewell(item)
    :vent(volume) => "Bram hauls on the valve line, and {volume.with_commas()} m3 of gas sighs out."
    :release_test_balloon => "A test balloon wobbles up past the envelope."
  })
}

pub fn refusal(shortage: Shortage) -> Text {
  paragraph(match shortage {
    :sand(left) => "You have {left} kg of sand. Type load to see what else could go."
    :item(item) => "You have already dropped the {item.title}."
    :gas(left) => "The envelope holds only {left.with_commas()} m3."
    :test_balloons => "The test balloons are all gone."
  })
}

table first_view(terrain: Terrain) -> Str {
  :sea       => "The land ends. There is nothing under you but grey water."
  :downs     => "Barley fields, and small boys running after your shadow."
  :forest    => "The Murmuring Wood closes in below. You can hear every owl and axe in it."
  :lake      => "Lake Ilmarin is so still that a second balloon sails along beneath you."
  :desert    => "The Glass Desert begins, dune after dune, ticking as it heats and cools."
  :hills     => "Goat bells. The hills are climbing to meet you, and there's worse behind them."
  :mountains => "The Sawtooth Range slides under the car, much closer than the map made it look."
  :peaks     => "You are over the White Teeth. Nobody speaks, in case it makes her heavier."
  :fens      => "The mountains are behind you! Herons rise from the fens in their thousands."
  :far_coast => "Gulls, a smell of salt, and then a long white line of surf."
}

pub fn news(expedition: Expedition) -> Text {
  var text = ""
  lost = expedition.lost_at_ceiling()
  if lost > 0 {
    ceiling = metres(expedition.flight.ceiling())
    text.add("Bram has had to vent {lost.with_commas()} m3 at her ceiling of {ceiling}.\n\n")
  }

  for discovery in expedition.news() {
    text.add(paragraph(match discovery {
      :region(terrain) => first_view(terrain)
      :sight(sight) => "You sight {sight.title}! {sight.description()}"
    }))

    text.add("\n")
  }

  text
}

pub fn ending(expedition: Expedition, how: Ending) -> Text {
  end = expedition.flight
  terrain = end.position.terrain()
  scene = match how {
    :arrived => arrival(end)
    :blown_away =>
      "The last of the chart slides away. Days later, a whaler picks up all three of you."
    :grounded if terrain.is_water() => "She settles into {terrain.title}. Wicker floats, it turns "
      + "out, for just as long as it takes a fishing boat to come."
    :grounded => "She comes down in {terrain.title}, and won't rise again. Nobody is hurt, but "
      + "it's a long walk."
  }

  paragraph(scene)
}

fn arrival(end: Flight) -> Text {
  landing = if end.load.has(:anchor) {
    "the anchor bites"
  } else {
    "she drags through three hedges"
  }

  welcome = if score.has_made_port(end) {
    "The band from Port Aurel arrives at a run, still playing."
  } else {
    "The band is {end.position.km_to(land.port_aurel)} km away, but a beachcomber shakes your hand."
  }

  supper = if end.load.has(:picnic) {
    "You open the picnic basket on the sand, and cut the plum cake."
  } else {
    "Somewhere behind you, a goat is eating a plum cake."
  }

  "You pull the rip line, {landing}, and Orrowen is crossed! {welcome} {supper}"
}
