import ./load { Item }
import ./rambles { ramble, usual_seeds }
import ./typing { reply_to, unwrapped }

test "the log has each watch's position and stores, and what went overboard" {
  var expedition = Expedition.start(1)
  expedition.obey(:release_test_balloon)
  expedition.obey(:drop_sand(60))
  expedition.fly_watch()
  expedition.obey(:jettison(:picnic))
  expect expedition.obey(:jettison(:picnic)) fails _
  expedition.obey(:vent(14))
  expedition.fly_watch()
  expect text(expedition).lines() == [
    "day  time  km east  km north  height m  gas m3  load kg  sand kg  tests",
    "  1  08:00       0         0       860   1,145    1,102      300      8",
    "           Released a test balloon. Dropped 60 kg of sand.",
    "  1  12:00      75        46     2,382   1,143    1,041      240      7",
    "           The picnic basket went overboard (14 kg). Vented 14 m3.",
    "  1  16:00     143       110     2,338   1,127    1,027      240      7",
  ]
}

test "the printed log has the real figures of every watch, and each belonging that went" {
  moments = ramble(each(usual_seeds))
  end = moments[moments.size - 1]
  printed = text(end)
  rows = printed.lines()[1..].filter(line => not line.starts_with(" ".repeat(remark_indent)))
  expect rows.size == 1 + end.flight.hour.ceil_div(4)
  for watch, row in rows {
    hour = min(4 * watch, end.flight.hour)
    then =
      moments.first_where(moment => moment.flight.hour == hour)?.flight else panic("it's flown")
    expect unwrapped(row.replace(",", ""))
      == "{1 + (8 + hour) / 24} {((8 + hour) % 24).zero_pad(2)}:00 {then.position.east - 175} "
        + "{then.position.north - 600} {then.height} {then.gas} {then.load.kg()} {then.load.sand} "
        + "{then.load.test_balloons}"
  }

  remarks = unwrapped(printed)
  for item in Item.all {
    expected = if end.flight.load.has(item) { 0 } else { 1 }
    expect remarks.count("The {item.title} went overboard ({item.kg} kg).") == expected
  }
}

test "the log remarks on each wonder and new region, but not on the downs where she began" {
  printed = reply_to(1, "test,drop 51,wait 3,vent 20,wait 6,log")
  for (row, remark) in [
    ("  2  08:00 ", "Sighted the Chalk Hare."),
    ("  2  16:00 ", "Reached the Murmuring Wood."),
  ] {
    from_row = printed.cut_text(row).1 else panic("there's no such row")
    expect from_row.lines()[1].trim() == remark
  }

  expect not printed.contains("Barley Downs")
}

test "the log names the amounts that were ordered" (kg: u8, volume: u8) {
  var expedition = Expedition.start(1)
  expedition.obey(:drop_sand(kg))
  expedition.obey(:vent(volume))
  expect text(expedition).ends_with(" Dropped {kg} kg of sand. Vented {volume} m3.\n")
}

// What a reader can learn about the gas from a printed row and the remarks under it.
data Account { hour: Int, gas: Int, remarks: Text = "" }

fn number(word: Str) -> Int { word.replace(",", "").to_int() else panic("not a number") }

fn read_accounts(printed: Str) -> List<Account> {
  var accounts = List<Account>()
  for line in printed.lines()[1..] {
    if line.starts_with(" ".repeat(remark_indent)) {
      accounts[accounts.size - 1].remarks.add("{line.trim()} ")
      continue
    }

    [date, time, _, _, _, gas, ..] = line.words().list() else panic("not a row")
    hour = 24 * number(date) + number(time.cut(':').0)
    accounts.push(Account { hour, gas: number(gas) })
  }

  accounts
}

// Adds up the amounts in remarks such as "Vented 14 m3."
fn Account.total(self, verb: Str) -> Int {
  @remarks.split_text("{verb} ").list()[1..].sum(rest => number(rest.cut(' ').0))
}

fn check_accounts(end: Expedition) {
  accounts = read_accounts(text(end))
  expect accounts[0].total("Lost") == 0
  for at, row in accounts[1..] {
    above = accounts[at]
    left = above.gas - above.total("Vented") - row.total("Lost")
    seeped = min(row.hour / 2 - above.hour / 2, left)
    expect seeped >= 0 and row.gas == left - seeped
    if row.remarks.contains("ceiling") {
      expect row.total("Lost") > 0
      expect row.remarks.starts_with("Lost {row.total("Lost")} m3 at the ceiling.")
    }
  }
}

fn finished(seed: u32) -> Expedition { ramble(seed).last() else panic("a game has an end") }

test "the printed log accounts for all the gas" { check_accounts(finished(each(usual_seeds))) }

test "the printed log accounts for all the gas in any weather" (seed: u32) {
  check_accounts(finished(seed))
}

test "the printed log accounts for the gas when there's too little left to seep" {
  var expedition = Expedition.start(1)
  expedition.obey(:drop_sand(300))
  for _ in 0..2 { expedition.fly_watch() }
  expedition.obey(:vent(1000))
  expedition.obey(:vent(each(26..=29)))
  while expedition.flight.ending is none { expedition.fly_watch() }
  expect expedition.flight.gas == 0
  check_accounts(expedition)
}
