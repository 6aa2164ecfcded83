// The conversation: a line comes in, and some lines go out.
part waiting

import ./command { Command, WaitCount }
import ./expedition { Expedition }
import ./flight { Ending, Flight, Order, after_order, after_watch, has_gained_nothing }
import ./load
import ./logbook
import ./lookout
import ./map
import ./plot
import ./report
import ./score
import ./story

pub type Game { expedition: Expedition, has_quit: Bool = false }
  claim every method {
    has_gained_nothing(@expedition.flight, old @expedition.flight)
  }

const prompt = "Your orders? (drop, vent, test, wait, plot, map, load, log, help)\n"

pub fn Game.new(seed: u32) -> Game { Game { expedition: Expedition.start(seed) } }

pub fn Game.is_over(self) -> Bool { @has_quit or @expedition.flight.ending is not none }

pub fn Game.opening(self) -> Text {
  story.opening(@expedition.flight.weather.seed) + "\n" + report.status(@expedition) + prompt
}

pub fn Game.respond(edit self, line: Str) -> Text {
  require not @is_over()

  // Only an order spends anything, only `wait` takes time, and only `quit` gives up.
  spec before = old @expedition
  claim if not line.is_blank() and command.parse(line) returns given {
    @has_quit == (given is :quit) and match given {
      :order(:release_test_balloon) if not before.has_more_to_learn() =>
        identical(@expedition, before)
      :order(order) => @expedition.flight == after_order(before.flight, order)
      :wait(watches) => @expedition.flight == after_wait(before.flight, watches)
      else => identical(@expedition, before)
    }
  }

  // A line that isn't understood changes nothing at all.
  claim if line.is_blank() or command.parse(line) fails _ { identical(self, old self) }

  if line.is_blank() { return prompt }
  given = command.parse(line) catch mistake { return "{mistake.message}\n" }
  match given {
    :order(:release_test_balloon) => @release_test_balloon()
    :order(order) => @give_order(order)
    :wait(watches) => @wait(watches)
    :plot(plan) => plot.text(@expedition, plan)
    :look => report.status(@expedition)
    :load => report.load_list(@expedition.flight.load)
    :log => logbook.text(@expedition)
    :map => map.text(@expedition)
    :help => story.help
    :quit => {
      @has_quit = true
      story.abandoned
    }
  }
}

fn Game.give_order(edit self, order: Order) -> Text {
  @expedition.obey(order) catch shortage { return story.refusal(shortage) }
  now = @expedition.flight
  story.order_done(order) + report.stores(now) + report.outlook(now)
}

fn Game.release_test_balloon(edit self) -> Text {
  // A crew with none left can't be told that it keeps one, so its order goes on to be refused.
  has_one = @expedition.flight.load.test_balloons > 0
  if has_one and not @expedition.has_more_to_learn() { return story.nothing_to_learn }

  @expedition.obey(:release_test_balloon) catch shortage { return story.refusal(shortage) }
  story.order_done(:release_test_balloon) + report.prospects(@expedition)
}

fn Game.wait(edit self, watches: WaitCount) -> Text {
  require @expedition.flight.ending is none
  claim @has_quit == old @has_quit
  claim @expedition.flight == after_wait(old @expedition.flight, watches)

  // The log, the track and all that the crew knows are as if each watch had been flown by itself.
  claim identical(
    @expedition,
    after_plain_waits(old @expedition, @expedition.log.size - old @expedition.log.size),
  )

  // Whoever waits with no warning is never lost, however long the wait.
  claim if lookout.warning(old @expedition.flight) returns told and told is none {
    @expedition.flight.ending is none or @expedition.flight.ending == :arrived
  }

  spec start = @expedition.flight
  was_warned = lookout.warning(@expedition.flight) is not none
  var news = "\n"
  for flown in 0..watches {
    invariant @expedition.flight == after_wait(start, flown)
    invariant not is_cut_short(start, @expedition.flight)
    invariant was_warned or lookout.warning(@expedition.flight) returns _

    // Each watch adds one entry, which is how the claim above counts the watches that were flown.
    invariant @expedition.log.size == old @expedition.log.size + flown

    // So far, this wait has left just what plain waits would.
    invariant identical(@expedition, after_plain_waits(old @expedition, flown))

    @expedition.fly_watch()
    prove identical(@expedition, after_plain_waits(old @expedition, flown + 1))
    proof the_rest_is_not_flown(start, flown + 1, watches)
    news.add(story.news(@expedition))
    if @expedition.flight.ending is some(ending) { return @closing(news, ending) }
    if not was_warned and lookout.warning(@expedition.flight) is not none { break }
  }

  news + report.status(@expedition) + prompt
}

// The long log comes first, so that the ending is what's left on the screen.
fn Game.closing(self, news: Str, ending: Ending) -> Text {
  "\n== The log of the Perseverance ==\n"
    + logbook.text(@expedition)
    + "\n"
    + map.text(@expedition)
    + news
    + story.ending(@expedition, ending)
    + "\n"
    + score.text(@expedition)
}
