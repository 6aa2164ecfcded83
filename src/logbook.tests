import ./load { Item }
import ./rambles { ramble, usual_seeds }

test "the log has each watch's position and stores, and what went overboard" {
  var expedition = Expedition.start(1)
  expedition.obey(:release_test_balloon)
  expedition.obey(:drop_sand(60))
  expedition.fly_watch()
  expedition.obey(:jettison(:picnic))
  expect expedition.obey(:jettison(:picnic)) fails _
  expedition.obey(:vent(14))
  expedition.fly_watch()
  expect text(expedition).lines() == [
    "day  time  km east  km north  height m  gas m3  load kg  sand kg  tests",
    "  1  08:00       0         0       860   1,145    1,102      300      8",
    "           Released a test balloon. Dropped 60 kg of sand.",
    "  1  12:00      75        46     2,382   1,143    1,041      240      7",
    "           The picnic basket went overboard (14 kg). Vented 14 m3.",
    "  1  16:00     143       110     2,338   1,127    1,027      240      7",
  ]
}

test "the printed log has the real figures of every watch, and each belonging that went" {
  moments = ramble(each(usual_seeds))
  end = moments[moments.size - 1]
  printed = text(end)
  rows = printed.lines()[1..].filter(line => not line.starts_with(" ".repeat(remark_indent)))
  expect rows.size == 1 + end.flight.hour.ceil_div(4)
  for watch, row in rows {
    hour = min(4 * watch, end.flight.hour)
    then =
      moments.first_where(moment => moment.flight.hour == hour)?.flight else panic("it's flown")
    expect row.replace(",", "").words().list().join(" ")
      == "{1 + (8 + hour) / 24} {((8 + hour) % 24).zero_pad(2)}:00 {then.position.east - 175} "
        + "{then.position.north - 600} {then.height} {then.gas} {then.load.kg()} {then.load.sand} "
        + "{then.load.test_balloons}"
  }

  remarks = printed.words().list().join(" ")
  for item in Item.all {
    expected = if end.flight.load.has(item) { 0 } else { 1 }
    expect remarks.count("The {item.title} went overboard ({item.kg} kg).") == expected
  }
}

test "the log names the amounts that were ordered" (kg: u8, volume: u8) {
  var expedition = Expedition.start(1)
  expedition.obey(:drop_sand(kg))
  expedition.obey(:vent(volume))
  expect text(expedition).ends_with(" Dropped {kg} kg of sand. Vented {volume} m3.\n")
}
