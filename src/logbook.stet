// Prints the log: a line for each watch, with remarks below it.
import ./calendar { clock_text, day }
import ./expedition { Discovery, Expedition }
import ./flight { Flight, Order }
import ./land { launch_field }
import ./words { paragraph }

pub const heading = "day  time  km east  km north  height m  gas m3  load kg  sand kg  tests\n"
const remark_indent = 11

pub fn text(expedition: Expedition) -> Text {
  var page = copy heading
  for entry in expedition.log {
    page.add(figures(entry.flight))
    remarks = ceiling_remarks(entry.lost_at_ceiling)
      + entry.discoveries.map(discovery_remark)
      + entry.orders.map(order_remark)
    if not remarks.is_empty() { page.add(paragraph(remarks.join(" "), remark_indent)) }
  }

  page
}

// Positions are measured from the launch field.
pub fn figures(then: Flight) -> Text {
  columns = [
    (then.position.east - launch_field.east, 8),
    (then.position.north - launch_field.north, 10),
    (then.height, 10),
    (then.gas, 8),
    (then.load.kg(), 9),
    (then.load.sand, 9),
    (then.load.test_balloons, 7),
  ]
  "{"{day(then.hour)}".pad_start(3)}  {clock_text(then.hour)}"
    + columns.map(((number, width)) => number.with_commas().pad_start(width)).join("")
    + "\n"
}

fn ceiling_remarks(lost: Size) -> List<Text> {
  if lost > 0 { ["Lost {lost.with_commas()} m3 at the ceiling."] } else { [] }
}

fn discovery_remark(discovery: Discovery) -> Text {
  match discovery {
    :region(terrain) => "Reached {terrain.title}."
    :sight(sight) => "Sighted {sight.title}."
  }
}

fn order_remark(order: Order) -> Text {
  match order {
    :drop_sand(kg) => "Dropped {kg} kg of sand."
    :jettison(item) => "The {item.title} went overboard ({item.kg} kg)."
    :vent(volume) => "Vented {volume.with_commas()} m3."
    :release_test_balloon => "Released a test balloon."
  }
}
