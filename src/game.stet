// The conversation: a line comes in, and some lines go out.
import ./calendar
import ./command { Command, Watches }
import ./expedition { Expedition }
import ./flight { Ending, Flight, Order, after_order, after_watch, has_gained_nothing }
import ./load
import ./logbook
import ./lookout
import ./map
import ./plot
import ./report
import ./score
import ./story
import ./winds

pub type Game { expedition: Expedition, has_quit: Bool = false }
  claim every method {
    has_gained_nothing(@expedition.flight, old @expedition.flight)
  }

const prompt = "Your orders? (drop, vent, test, wait, plot, map, load, log, help)\n"

pub fn Game.new(seed: u32) -> Game { Game { expedition: Expedition.start(seed) } }

pub fn Game.is_over(self) -> Bool { @has_quit or @expedition.flight.ending is not none }

pub fn Game.opening(self) -> Text {
  story.opening(@expedition.flight.weather.seed) + "\n" + report.status(@expedition) + prompt
}

pub fn Game.respond(edit self, line: Str) -> Text {
  require not @is_over()

  // Only an order spends anything, only `wait` takes time, and only `quit` gives up.
  spec before = old @expedition
  claim if not line.is_blank() and command.parse(line) returns given {
    @has_quit == (given is :quit) and match given {
      :order(:release_test_balloon) if not before.has_more_to_learn() =>
        identical(@expedition, before)
      :order(order) => @expedition.flight == after_order(before.flight, order)
      :wait(watches) => @expedition.flight == after_wait(before.flight, watches)
      else => identical(@expedition, before)
    }
  }

  // A line that isn't understood changes nothing at all.
  claim if line.is_blank() or command.parse(line) fails _ { identical(self, old self) }

  if line.is_blank() { return prompt }
  given = command.parse(line) catch mistake { return "{mistake.message}\n" }
  match given {
    :order(order) => @give_order(order)
    :wait(watches) => @wait(watches)
    :plot(plan) => plot.text(@expedition, plan)
    :look => report.status(@expedition)
    :load => report.load_list(@expedition.flight.load)
    :log => logbook.text(@expedition)
    :map => map.text(@expedition)
    :help => story.help
    :quit => {
      @has_quit = true
      story.abandoned
    }
  }
}

// A wait flies all its watches, unless one ends at 16:00 with a warning that the player hasn't had.
// A flight that has ended stays as it is.
spec fn after_wait(start: Flight, watches: Int) -> Flight {
  if watches <= 0 { return start }

  before = after_wait(start, watches - 1)
  is_woken = before.ending is none
    and calendar.time_of_day(before.hour) == 16
    and lookout.warning(before) is not none
    and lookout.warning(start) is none
  if is_woken { before } else { after_watch(before) }
}

fn Game.give_order(edit self, order: Order) -> Text {
  is_test = order is :release_test_balloon
  if is_test and @expedition.flight.load.test_balloons > 0 and not @expedition.has_more_to_learn() {
    return story.nothing_to_learn
  }

  @expedition.obey(order) catch _ { return story.refusal(order, @expedition.flight) }
  now = @expedition.flight
  sighting = if is_test { "\n{winds.chart(@expedition)}\n" } else { "" }
  story.order_done(order) + report.stores(now) + sighting + report.outlook(now)
}

fn Game.wait(edit self, watches: Watches) -> Text {
  start = @expedition.flight
  var news = "\n"
  for _ in 0..watches {
    @expedition.fly_watch()
    news.add(story.news(@expedition))
    if @expedition.flight.ending is some(ending) { return @closing(news, ending) }
    if lookout.has_new_evening_warning(start, @expedition.flight) { break }
  }

  news + report.status(@expedition) + prompt
}

// The long log comes first, so that the ending is what's left on the screen.
fn Game.closing(self, news: Str, ending: Ending) -> Text {
  "\n== The log of the Perseverance ==\n"
    + logbook.text(@expedition)
    + "\n"
    + map.text(@expedition)
    + news
    + story.ending(@expedition, ending)
    + "\n"
    + score.text(@expedition)
}
