// The simulated network, which decides the fate of each message.
import random
import ./climate { Positive, Ticks }

pub type Percent = Int where 0 <= it <= 100
pub type LossPercent = Int where 0 <= it <= 99  // A run can't end if every message is lost.

// A message takes from 1 to `delay` ticks, so one may overtake another.
pub data Links { delay: Positive, loss: LossPercent = 0, repeats: Percent = 0 }

pub data Traffic { sent: Size = 0, lost: Size = 0, repeated: Size = 0 }

pub type Network { links: Links, rng: random.Rng, pub readonly traffic: Traffic = Traffic {} }

pub fn Network.new(links: Links, seed: Int) -> Network { Network { links, rng: random.new(seed) } }

// Sends a message, and returns how long each copy that arrives will take.
pub fn Network.send(edit self) -> List<Ticks> {
  @traffic.sent += 1
  if @rng.below(100) < @links.loss {
    @traffic.lost += 1
    return []
  }

  var delays: List<Ticks> = [@rng.between(1, @links.delay)]
  if @rng.below(100) < @links.repeats {
    @traffic.repeated += 1
    delays.push(@rng.between(1, @links.delay))
  }

  delays
}

test "messages are lost and repeated about as often as asked, and the counts are exact" {
  var network = Network(Links { delay: 3, loss: 20, repeats: 50 }, 1)
  var delays = List<Ticks>()
  for _ in 0..1000 { delays.append(network.send()) }

  traffic = network.traffic
  expect traffic.sent == 1000 and 150 < traffic.lost < 250 and 350 < traffic.repeated < 450
  expect delays.size == traffic.sent - traffic.lost + traffic.repeated
  expect delays.min() == 1 and delays.max() == 3
}
