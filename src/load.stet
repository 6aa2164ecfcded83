// What the balloon carries. Every weight is a whole number of kilograms, so the sums are exact.
import ./shortage { Shortage }

pub const sand_at_launch = 300
pub const test_balloons_at_launch = 8
pub const test_balloon_kg = 1

const envelope_kg = 380
const car_kg = 85
const crew_kg = 204

// The things that can go overboard once the sand runs low.
pub table Item | kg: Int | title: Str {
  anchor       | 30      | "anchor"
  mail         | 25      | "mailbag"
  gramophone   | 16      | "gramophone"
  stove        | 12      | "spirit stove"
  furs         | 18      | "furs"
  theodolite   | 10      | "theodolite"
  picnic       | 14      | "picnic basket"
}

type Sand = Int where 0 <= it <= sand_at_launch
type TestBalloons = Int where 0 <= it <= test_balloons_at_launch

pub type Load {
  pub readonly sand: Sand = sand_at_launch,
  pub readonly test_balloons: TestBalloons = test_balloons_at_launch,
  pub readonly jettisoned: List<Item> = [],
}
  claim every method { is_no_more(self, old self) }

// Nothing is aboard `now` that wasn't aboard `before`.
pub spec fn is_no_more(now: Load, before: Load) -> Bool {
  now.sand <= before.sand
    and now.test_balloons <= before.test_balloons
    and now.kg() <= before.kg()
    and every item: Item {
      if now.has(item) { before.has(item) }
    }
}

pub data Entry { title: Text, kg: Int }

pub fn Load.full() -> Load { Load {} }

pub fn Load.has(self, item: Item) -> Bool { not @jettisoned.has(item) }

fn Load.item_kg(self, item: Item) -> Int {
  if @has(item) { item.kg } else { 0 }
}

// The weight that the gas has to lift.
pub fn Load.kg(self) -> Int { envelope_kg + car_kg + crew_kg + @droppable_kg() }

// The weight of all that could still leave the car.
pub fn Load.droppable_kg(self) -> Int {
  @sand + @test_balloons * test_balloon_kg + Item.all.sum(item => @item_kg(item))
}

// The load as the player sees it listed.
pub fn Load.entries(self) -> List<Entry> {
  claim result.sum(entry => entry.kg) == @kg()

  var entries: List<Entry> = [
    Entry { title: "envelope and net", kg: envelope_kg },
    Entry { title: "wicker car", kg: car_kg },
    Entry { title: "crew of three", kg: crew_kg },
    Entry { title: "sand", kg: @sand },
    Entry { title: "test balloons", kg: @test_balloons * test_balloon_kg },
  ]
  for item in Item.all {
    if @has(item) { entries.push(Entry { title: item.title, kg: item.kg }) }
  }

  entries
}

pub fn Load.drop_sand(edit self, kg: Size) {
  claim fails == (kg > old @sand)
  claim if fails { self == old self } else { @kg() == (old self).kg() - kg }
  claim if succeeds { self == Load { ..old self, sand: old @sand - kg } }

  if kg > @sand { fail Shortage.sand(@sand) }
  @sand -= kg
}

pub fn Load.jettison(edit self, item: Item) {
  claim succeeds == (old self).has(item)
  claim if fails { self == old self } else { @kg() == (old self).kg() - item.kg }
  claim not @has(item)

  if not @has(item) { fail Shortage.item(item) }
  @jettisoned.push(item)
}

pub fn Load.release_test_balloon(edit self) {
  claim fails == (old @test_balloons == 0)
  claim if fails { self == old self } else { @kg() == (old self).kg() - test_balloon_kg }

  if @test_balloons == 0 { fail Shortage.test_balloons }
  @test_balloons -= 1
}
