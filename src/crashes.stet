// Which nodes crash, and when.
import random
import ./climate { Amount, Ticks }
import ./clusters { Node }
import ./components { Component }
import ./networks { Percent }

// It's written like ice@500 for a leader, or w3@500 for a worker.
pub data Crash { node: Node, at: Ticks }

pub Crash is Shown {
  fn text(self) -> Text {
    match @node {
      :leader(component) => "{component}@{@at}"
      :worker(id) => "w{id}@{@at}"
    }
  }
}

pub Crash is FromText {
  misfit = "must be a node and a tick, such as ice@500 or w3@500"

  fn read(text: Str) -> Crash? {
    (name, tick) = text.cut('@')
    at = try Ticks.of(try (try tick).parse_digits(10))
    if Component.from_name(name) is some(component) {
      return Crash { node: :leader(component), at }
    }

    id = try (try name.strip_prefix("w")).parse_digits(10)
    Crash { node: :worker(try Size.of(id)), at }
  }
}

pub data Outages {
  scripted: List<Crash> = [],
  rate: Percent = 0,  // each node's chance of a crash in each interval
  downtime: Amount = 0,
}

// Draws one interval's random crashes, from tick `start` to `span` ticks later. A node gets one at
// most, however long the interval then takes, so that even a rate of 100 lets the run end.
pub fn Outages.draw(
  self,
  nodes: [Node],
  start: Ticks,
  span: Ticks,
  edit rng: random.Rng,
) -> List<Crash> {
  var crashes = List<Crash>()
  for node in nodes {
    if rng.below(100) < @rate {
      crashes.push(Crash { node, at: start + rng.between(0, span) })
    }
  }

  crashes
}

test "each node crashes about as often as asked, anywhere in the span" {
  nodes: List<Node> = [:leader(:ocean), :leader(:air), :leader(:ice), :worker(0), :worker(1)]
  (rate, fewest, most) = each((0, 0, 0), (20, 160, 240), (100, 1000, 1000))
  outages = Outages { rate }
  var rng = random.new(1), drawn = List<Crash>()
  for _ in 0..1000 { drawn.append(outages.draw(nodes, 50, 9, edit rng)) }

  for node in nodes {
    ticks = drawn.filter(crash => crash.node == node).map(crash => crash.at)
    expect fewest <= ticks.size <= most
    if rate > 0 { expect ticks.min() == 50 and ticks.max() == 59 }
  }
}

expect Crash.read("ice@500") == Crash { node: :leader(:ice), at: 500 }
expect Crash.read("w3@0") == Crash { node: :worker(3), at: 0 }

test "a crash reads back as it's written" (crash: Crash) { expect Crash.read("{crash}") == crash }

test "a crash needs a node and a tick" {
  expect Crash.read(
    each("", "ice", "ice@", "ice@-1", "sea@1", "w@1", "3@1", "w1@99999999999999999999")
  ) is none
}
